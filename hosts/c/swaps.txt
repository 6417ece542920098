# Six players, of whom Ana and Beto have byes.
enter Ana
enter Beto
enter Caro
enter Dani
enter Eli
enter Fede
draw
swap Eli Fede
swap Ana Beto
ready
opponents Ana
player Fede

# Each refusal names the player who's in the way, whether they're given first or second.
swap Caro
swap Caro Zoe
swap Zoe Yago
swap Caro Caro
swap Caro Ana
open 1
start 1 1
swap Dani Caro
result 1 Dani Fede
swap Caro Fede
withdraw Beto
swap Ana Beto
correct 1
withdraw Eli
swap Dani Caro
reinstate Eli
swap Dani Caro
ready
