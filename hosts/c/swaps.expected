Seeds: Ana Beto Caro Dani Eli Fede
Byes: Ana Beto
Ready: 1. Dani v Fede
Ready: 2. Caro v Eli
Could play next: Caro Eli
Fede: seed 6, lost 0, playing
Line 16 is refused: that isn't a command after the draw.
Line 17 is refused: there's no such player (Zoe).
Line 18 is refused: there's no such player (Zoe).
Line 19 is refused: that's the same player twice (Caro).
Line 20 is refused: only one of them has a bye, which has to stay with that seed (Ana).
Line 23 is refused: that player is on a table (Dani).
Line 25 is refused: that player has a result (Fede).
Line 27 is refused: that player is withdrawn (Beto).
Void: none
Line 30 is refused: that player has a walkover (Caro).
Void: none
Ready: 1. Caro v Fede
Ready: 2. Dani v Eli
