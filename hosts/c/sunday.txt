# Four players, and two withdrawals that have to be mended.
enter Ana 1
enter Beto 2
enter Caro 3
enter Dani 4
draw

# Ana is withdrawn by mistake, and Dani plays on before anyone notices.
withdraw Ana
result 2 Beto Caro
result 4 Dani Beto
preview-reinstate Ana
player Ana
reinstate Ana
player Ana
ready

# She beats Dani and then really has to leave, before her slip reaches the desk.
withdraw Ana
preview 1 Ana Dani
correct 1 Ana Dani
player Dani
board

# She's back in time after all.
preview-reinstate Ana
reinstate Ana
ready
