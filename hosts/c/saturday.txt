# Five players, one of them unranked. Ana loses early, and comes back to win both finals.
enter Eva
enter Beto 12
enter Ana 3
enter Dani 40
enter Caro 25
draw
ready
result 1 Dani Eva
result 3 Beto Caro
result 2 Dani Ana
board
withdraw Caro
player Caro
result 5 Ana Eva
result 6 Beto Dani
result 7 Ana Dani
result 8 Ana Beto
player Beto
ready
result 9 Ana Beto
player Beto
board
ready
