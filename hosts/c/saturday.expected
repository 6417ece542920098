Seeds: Ana Beto Caro Dani Eva
Byes: Ana Beto Caro
Ready: 1. Dani v Eva
Ready: 3. Beto v Caro
Could play next: Dani Eva
Would void: 6. Ana beat Beto
Void: 6. Ana beat Beto
Void: none
  1. winners 1  Dani v Eva: Dani won
  2. winners 2  Ana v Dani: Dani won
  3. winners 2  Beto v Caro: Beto won
  4. losers  1  Caro v Eva: ready
  5. losers  2  winner of 4 v Ana
  6. winners 3  Dani v Beto: ready
  7. losers  3  loser of 6 v winner of 5
  8. final   1  winner of 6 v winner of 7
  9. decider 1  loser of 8 v winner of 8
Caro: seed 3, lost 1, withdrawn
Could play next: none
Beto: seed 2, lost 1, playing
Ready: 9. Beto v Ana
Beto: seed 2, lost 2, eliminated
  1. winners 1  Dani v Eva: Dani won
  2. winners 2  Ana v Dani: Dani won
  3. winners 2  Beto v Caro: Beto won
  4. losers  1  Caro v Eva: Caro forfeited
  5. losers  2  Eva v Ana: Ana won
  6. winners 3  Dani v Beto: Beto won
  7. losers  3  Dani v Ana: Ana won
  8. final   1  Beto v Ana: Ana won
  9. decider 1  Beto v Ana: Ana won
Champion: Ana
