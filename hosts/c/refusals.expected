Line 2 is refused: nobody has entered.
Line 3 is refused: that isn't a command before the draw.
Line 4 is refused: a ranking is a number.
Line 6 is refused: that name has already entered.
Seeds: Ana Beto
Byes: none
Line 9 is refused: that isn't a command after the draw.
Line 10 is refused: there's no such match.
Line 11 is refused: there's no such match.
Line 12 is refused: that match isn't ready to play.
Line 13 is refused: those aren't that match's players.
Line 14 is refused: that isn't a command after the draw.
Line 16 is refused: that match already has a result.
Line 17 is refused: there's no such player.
Line 18 is refused: there's no such player.
  1. winners 1  Ana v Beto: Ana won
  2. final   1  Ana v Beto: ready
  3. decider 1  loser of 2 v winner of 2
Line 20 is refused: that match has no result.
Line 21 is refused: those aren't that match's players.
Line 22 is refused: there's no such player.
Line 23 is refused: that player isn't withdrawn.
Line 24 is refused: that player isn't withdrawn.
Line 25 is refused: there's no such player.
Line 26 is refused: there's no such player.
Line 27 is refused: that isn't a command after the draw.
Line 28 is refused: a table is a number from 1 up.
Line 29 is refused: a table is a number from 1 up.
Line 30 is refused: a table is a number from 1 up.
Line 32 is refused: that table is already open.
Line 35 is refused: that table is busy.
Line 36 is refused: that table is closed.
Line 37 is refused: that table is free.
Line 38 is refused: that match is already on a table.
Line 39 is refused: that match already has a result.
Line 40 is refused: that match isn't ready to play.
Line 41 is refused: there's no such match.
Line 42 is refused: there's no such match.
Line 43 is refused: a table is a number from 1 up.
Line 44 is refused: that isn't a command after the draw.
Table 1: 2. Ana v Beto
Table 2: free
