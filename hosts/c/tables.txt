# Eight players on three tables.
enter Ana
enter Beto
enter Caro
enter Dani
enter Eli
enter Fede
enter Gabi
enter Hugo
draw
tables
call
open 3
open 1
call
queue
result 2 Dani Eli
tables

# Ana is withdrawn by mistake, and Hugo has started his next match before anyone notices.
open 2
withdraw Ana
start 7 2
tables
preview-reinstate Ana
reinstate Ana
tables

# Match 1 goes in the wrong way round, and both of its players are called again.
result 1 Ana Hugo
start 5 1
start 7 2
call
preview 1 Ana Hugo
preview 1 Hugo Ana
correct 1 Hugo Ana
queue
stop 3
close 3
open 10
open 20
call
queue
