# Notes

## Open questions
- **What is a "path"?** Taken to be the matches that a player went through, and whether they won or
  lost each, whoever the opponent was. So if a correction turns a player's win into a walkover, their
  later results stay. If the same two players reach a match by other routes, its result is void.
- **Which comes first in the losers' bracket, byes for the highest seeds or late rematches?** Late
  rematches. Its byes are fixed in the draw, and go to the highest seeds in their round if the
  favourites win. But in some odd-sized fields one goes to the next seed down. With five players, the
  bye goes to seed 4 and not 3, or else 4 would play 5 again at once.
- **Can a withdrawal be taken back?** The spec only corrects results, so it can't. The C program can
  build the tournament again from its saved file, without that withdrawal.

## Rules that must always hold
1. I'm not out until I've lost twice, even in the final, unless I withdraw.
2. Byes go to the highest seeds, and a bye is never a loss.
3. A correction keeps every result whose players and paths are unchanged, and voids just the results
   that it said it would.
4. Nothing but a correction takes a result away, and a call that's refused changes nothing.
5. I'm never called to two matches at once, or after I'm out, and there's always a match to play
   until there's a champion.
6. My possible next opponents are just the players that I could really play next.
7. I don't meet someone again in the losers' bracket while it's wide enough to keep us apart.

## Other rules
- A player who withdraws forfeits each match as soon as they reach it, even if their opponent isn't
  known yet. A forfeit isn't counted as a loss, and the field is never seeded again.
- Anyone may withdraw at any time, and more than once. A champion or an eliminated player stays so,
  but forfeits if a correction gives them another match.
- If both of a match's players have withdrawn, the side that had lost or forfeited it still loses,
  or else the bottom one. The other goes through. So a player who has withdrawn can be champion, but
  only if everyone else has withdrawn or lost twice.
- A void result is gone. Playing the match before it again, with the same outcome, or reversing the
  correction, doesn't bring it back. The list of void results leaves out the one that was corrected.
- A player's next opponents are for the next match that they'll really play, past any bye or
  walkover. So a player whose match is ready has just one.
