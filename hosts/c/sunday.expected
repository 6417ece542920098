Seeds: Ana Beto Caro Dani
Byes: none
Would void: 4. Dani beat Beto
Ana: seed 1, lost 0, withdrawn
Void: 4. Dani beat Beto
Ana: seed 1, lost 0, playing
Ready: 1. Ana v Dani
Would void: none
Void: none
Dani: seed 4, lost 1, playing
  1. winners 1  Ana v Dani: Ana won
  2. winners 1  Beto v Caro: Beto won
  3. losers  1  Dani v Caro: ready
  4. winners 2  Ana v Beto: Ana forfeited
  5. losers  2  Ana v winner of 3: Ana forfeited
  6. final   1  Beto v winner of 5
  7. decider 1  loser of 6 v winner of 6
Would void: none
Void: none
Ready: 3. Dani v Caro
Ready: 4. Ana v Beto
