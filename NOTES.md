# Notes

## Open questions
None.

## Rules that must always hold
1. I'm not out until I've lost twice, even in the final, unless I withdraw.
2. Opening byes go to the highest seeds, and a bye is never a loss.
3. A correction keeps every result whose players and paths are unchanged, and voids just the results
   that it said it would. Replacing a walkover and taking back a withdrawal are corrections too.
4. Nothing but a correction takes a result away, and a call that's refused changes nothing.
5. I'm never called to two matches at once, or after I'm out, and there's always a match to play
   until there's a champion.
6. My possible next opponents are just the players that I could really play next.
7. I don't meet someone again in the losers' bracket while it's wide enough to keep us apart.
8. Calls that were accepted give the same tournament again, in later versions too, so that saved files
   still load.
9. If I'm withdrawn by mistake and it's taken back at once, the tournament is exactly as it was.
10. Once my withdrawal is taken back, no forfeit stands against me, and I'm not out until I've lost
    twice.

## Other rules
- "Byes go to the highest seeds" is about the opening round, as the owner has settled. The losers'
  byes are fixed in the draw, so a lower seed can get one after an upset, and in fields of 5, 9, 11,
  17, 19, 21, 23, 33 and so on: the odd ones that fill under three quarters of their bracket. The
  draws stay as they are, since saved tournaments matter more.
- A "path" is the matches that a player went through, and whether they won or lost each, whoever the
  opponent was. The owner has settled that too. So if a correction turns a player's win into a
  walkover, their later results stay. If the same two players reach a match by other routes, its
  result is void.
- A player who withdraws forfeits each match as soon as they reach it, even if their opponent isn't
  known yet. A forfeit isn't counted as a loss, and the field is never seeded again.
- Anyone may withdraw at any time, and more than once. A champion or an eliminated player stays so,
  but forfeits if a correction gives them another match. So a champion who withdraws can lose the
  title if the final is voided. Taking the withdrawal back lets them play for it.
- A withdrawal can be taken back at any time, and once is enough however often the player withdrew.
  They keep their seed, and may withdraw again. It's refused for a player who isn't withdrawn.
- Taking it back undoes all of the player's forfeits, so they're back at the first match that they
  forfeited. If their opponent there has withdrawn too, that opponent now forfeits it.
- If both of a match's players have withdrawn, the side that had lost or forfeited it still loses,
  or else the bottom one. The other goes through. So a player who has withdrawn can be champion, but
  only if everyone else has withdrawn or lost twice.
- A correction may replace a walkover whose players are both known, with either as the winner. It's
  then a played match like any other, and erasing it leaves a walkover while one of them is withdrawn.
  Whoever had withdrawn still has, and forfeits the matches that they now reach.
- Recording a walkover's result is refused as not ready. Erasing a walkover, or replacing one whose
  other player isn't known, is refused as not played.
- A void result is gone. Playing the match before it again, with the same outcome, or reversing the
  correction, doesn't bring it back. The list of void results leaves out the one that was corrected.
- A player's next opponents are for the next match that they'll really play, past any bye or
  walkover. So a player whose match is ready has just one.
