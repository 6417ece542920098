Seeds: Ana Beto Caro Dani Eli Fede Gabi Hugo
Byes: none
Called: none
Table 1: 1. Ana v Hugo
Table 3: 2. Dani v Eli
Next: 3. Beto v Gabi
Next: 4. Caro v Fede
Table 1: 1. Ana v Hugo
Table 3: free
Table 1: free
Table 2: 7. Hugo v Dani
Table 3: free
Would void: none
Would stop: 7. Hugo v Dani on table 2
Would go back: 1. Ana v Hugo on table 1
Void: none
Stopped: 7. Hugo v Dani on table 2
Back: 1. Ana v Hugo on table 1
Table 1: 1. Ana v Hugo
Table 2: free
Table 3: free
Table 3: 3. Beto v Gabi
Would void: none
Would void: none
Would stop: 5. Hugo v Eli on table 1
Would stop: 7. Ana v Dani on table 2
Void: none
Stopped: 5. Hugo v Eli on table 1
Stopped: 7. Ana v Dani on table 2
Next: 4. Caro v Fede
Next: 5. Ana v Eli
Next: 7. Hugo v Dani
Table 1: 3. Beto v Gabi
Table 2: 4. Caro v Fede
Table 10: 5. Ana v Eli
Table 20: 7. Hugo v Dani
Next: none
