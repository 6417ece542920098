# Commands that are refused, among a few that aren't.
draw
ready
enter Ana first
enter Ana
enter Ana
enter Beto
draw
enter Caro
result 0 Ana Beto
result 99999999999999999999 Ana Beto
result 2 Ana Beto
result 1 Ana Caro
result 1 Ana Beto 11-9
result 1 Ana Beto
result 1 Beto Ana
player Caro
withdraw Caro
board
correct 2
preview 1 Ana Ana
opponents Caro
reinstate Ana
preview-reinstate Ana
reinstate Caro
preview-reinstate Caro
reinstate
open 0
open one
open 99999999999999999999
open 1
open 1
open 2
start 2 1
close 1
close 3
stop 2
start 2 2
start 1 2
start 3 2
start 4 2
start two 2
start 2 two
start 2
tables
