# Notes

## Open questions
- **Does "byes go to the highest seeds" cover the losers' bracket?** Taken to mean the opening round.
  The losers' byes are fixed in the draw, with late rematches put first, so a lower seed can get one:
  - After an upset. With 7 players, if seed 2 loses at once they play on, while 4 or 5 has a bye. The
    alternative is to wait for the whole round and then pair its losers, and one correction could then
    void the results of players who had nothing to do with it.
  - With no upset, in fields of 5, 9, 11, 17, 19, 21, 23, 33 and so on: the odd ones that fill under
    three quarters of their bracket. One bye goes to the next seed down. With 5, 9, 11, 17 or 33, the
    alternative is an earlier rematch. With 19, 21, 23, 35 or 37, there's a draw that has the right
    byes and no earlier rematch, but it takes a search or a table to get it. Changing a draw stops
    that size's saved tournaments from loading.
- **What is a "path"?** Taken to be the matches that a player went through, and whether they won or
  lost each, whoever the opponent was. So if a correction turns a player's win into a walkover, their
  later results stay. If the same two players reach a match by other routes, its result is void.
- **Can a withdrawal be taken back?** The spec only corrects results, so it can't. The C program can
  build the tournament again from its saved file, without that withdrawal.

## Rules that must always hold
1. I'm not out until I've lost twice, even in the final, unless I withdraw.
2. Opening byes go to the highest seeds, and a bye is never a loss.
3. A correction keeps every result whose players and paths are unchanged, and voids just the results
   that it said it would.
4. Nothing but a correction takes a result away, and a call that's refused changes nothing.
5. I'm never called to two matches at once, or after I'm out, and there's always a match to play
   until there's a champion.
6. My possible next opponents are just the players that I could really play next.
7. I don't meet someone again in the losers' bracket while it's wide enough to keep us apart.
8. The same calls give the same tournament, in later versions too, so that saved files still load.

## Other rules
- A player who withdraws forfeits each match as soon as they reach it, even if their opponent isn't
  known yet. A forfeit isn't counted as a loss, and the field is never seeded again.
- Anyone may withdraw at any time, and more than once. A champion or an eliminated player stays so,
  but forfeits if a correction gives them another match.
- If both of a match's players have withdrawn, the side that had lost or forfeited it still loses,
  or else the bottom one. The other goes through. So a player who has withdrawn can be champion, but
  only if everyone else has withdrawn or lost twice.
- A correction may replace a walkover whose players are both known, with either as the winner. It's
  then a played match like any other, and erasing it leaves a walkover while one of them is withdrawn.
  Whoever had withdrawn still has, and forfeits the matches that they now reach.
- Recording a walkover's result is refused as not ready. Erasing a walkover, or replacing one whose
  other player isn't known, is refused as not played.
- A void result is gone. Playing the match before it again, with the same outcome, or reversing the
  correction, doesn't bring it back. The list of void results leaves out the one that was corrected.
- A player's next opponents are for the next match that they'll really play, past any bye or
  walkover. So a player whose match is ready has just one.
