# Five players, one of them unranked. Ana loses early, and comes back to win both finals.
enter Eva
enter Beto 12
enter Ana 3
enter Dani 40
enter Caro 25
draw
ready
opponents Ana
result 1 Dani Eva
result 3 Beto Caro

# Match 2 goes in the wrong way round, and two more are played before anyone notices.
result 2 Ana Dani
result 4 Caro Eva
result 6 Ana Beto
preview 2 Dani Ana
correct 2 Dani Ana

# Match 4 turns out not to have been played, since Caro had to leave.
correct 4
board
withdraw Caro
player Caro
opponents Caro
result 5 Ana Eva
result 6 Beto Dani
result 7 Ana Dani
result 8 Ana Beto
player Beto
ready
result 9 Ana Beto
player Beto
board
ready
