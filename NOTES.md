# Notes

## Open questions
- Should the scoreboard refuse other spaces that pasted text can have, such as the narrow no-break
  space (U+202F), or Latin-1's no-break space? They still count as part of a word, so one before a
  ranking loses it. The owner has only named U+00A0 in UTF-8, and refusing more could stop an old
  saved file from loading (rule 8).

## Rules that must always hold
1. I'm not out until I've lost twice, even in the final, unless I withdraw.
2. Opening byes go to the highest seeds, even after a swap, and a bye is never a loss.
3. A correction keeps every result whose players and paths are unchanged, and voids just the results
   that it said it would. Replacing a walkover and taking back a withdrawal are corrections too.
4. Nothing but a correction takes a result away, and a call that's refused changes nothing.
5. I'm never called to two matches at once, or after I'm out, and there's always a match to play
   until there's a champion.
6. My possible next opponents are just the players that I could really play next.
7. I don't meet someone again in the losers' bracket while it's wide enough to keep us apart.
8. Calls that were accepted give the same tournament again, in later versions too, so that saved files
   still load. That includes the matches that filling the hall started, so the queue's order is
   fixed. The only exception is a line that the scoreboard refuses as text that it could misread
   (README.md).
9. If I'm withdrawn by mistake and it's taken back at once, the tournament is exactly as it was, and
   so are the tables and the queue.
10. Once my withdrawal is taken back, no forfeit stands against me, and I'm not out until I've lost
    twice.
11. I'm never on two tables, and a table has at most one match, which is ready and has the players
    that were started there.
12. Every ready match is either on one table or in the queue, and filling the hall leaves no open
    table free while one waits.
13. A correction stops just the matches that it said it would, and puts back on tables just those
    that it said it would.
14. A swap moves just those two players, and changes no seed, result or table.
15. Swapping the same two again at once leaves the tournament exactly as it was.
16. Wherever a saved file is cut, no part of a line is carried out.

## Other rules
- "Byes go to the highest seeds" is about the opening round, as the owner has settled. The losers'
  byes are fixed in the draw, so a lower seed can get one after an upset or a swap, and in fields of
  5, 9, 11, 17, 19, 21, 23, 33 and so on: the odd ones that fill under three quarters of their
  bracket. The draws stay as they are, since saved tournaments matter more.
- A "path" is the matches that a player went through, and whether they won or lost each, whoever the
  opponent was. The owner has settled that too. So if a correction turns a player's win into a
  walkover, their later results stay. If the same two players reach a match by other routes, its
  result is void.
- A player who withdraws forfeits each match as soon as they reach it, even if their opponent isn't
  known yet. A forfeit isn't counted as a loss, and the field is never seeded again.
- Anyone may withdraw at any time, and more than once. A champion or an eliminated player stays so,
  but forfeits if a correction gives them another match. So a champion who withdraws can lose the
  title if the final is voided. Taking the withdrawal back lets them play for it.
- A withdrawal can be taken back at any time, and once is enough however often the player withdrew.
  They keep their seed, and may withdraw again. It's refused for a player who isn't withdrawn.
- Taking it back undoes all of the player's forfeits, so they're back at the first match that they
  forfeited. If their opponent there has withdrawn too, that opponent now forfeits it.
- If both of a match's players have withdrawn, the side that had lost or forfeited it still loses,
  or else the bottom one. The other goes through. So a player who has withdrawn can be champion, but
  only if everyone else has withdrawn or lost twice.
- If both finalists leave, the one who withdraws first forfeits, as the owner has settled.
- A correction may replace a walkover whose players are both known, with either as the winner. It's
  then a played match like any other, and erasing it leaves a walkover while one of them is withdrawn.
  Whoever had withdrawn still has, and forfeits the matches that they now reach.
- Recording a walkover's result is refused as not ready. Erasing a walkover, or replacing one whose
  other player isn't known, is refused as not played.
- A void result is gone. Playing the match before it again, with the same outcome, or reversing the
  correction, doesn't bring it back, as the owner has settled. The list of void results leaves out
  the one that was corrected.
- A player's next opponents are for the next match that they'll really play, past any bye or
  walkover. So a player whose match is ready has just one.
- Tables are numbered from 1, with any gaps, and none is open at first. The desk can start any ready
  match on a free open table, in or out of turn, and nothing starts by itself. A started match still
  counts as ready. Its result frees the table, and a match that wasn't started takes a result too.
- The queue is sorted by these in turn:
  1. Matches with a player from the latest result go last.
  2. Longest road first. That's the most matches that could follow one after another in the draw,
     through winners or losers, whatever has happened since. The decider's is 0.
  3. Longest rest first. It begins at the last result that either player had, and is longest if
     neither has one.
  4. Lowest number first.
- For the queue, only standing results count, in the order entered, and never walkovers. A replaced
  result keeps its place. A slip that replaces a walkover is the latest, and so is one for a match
  whose result was erased or voided.
- A match stays on its table while it's ready with the same players, by the same paths. A correction
  that changes either stops it, and names the players that it had. Reversing the correction doesn't
  start it again. A stopped, erased or voided match queues when it's ready.
- A withdrawal frees its player's table, and filling the hall treats that like any free table. If
  taking back a withdrawal makes the match ready again, it goes back there. So if both of its
  players withdrew, it goes back once both have returned, in either order.
- It doesn't go back if meanwhile its players or paths changed, it had a result, or the table was
  closed or used, even if that has since been undone. It then joins the queue.
- Starting a match that's unknown, played or otherwise not ready is refused as its result would be.
  If a call has several faults, any one of them may be given.
- In a swap, each player takes the other's place in their first match, on the same side, and goes on
  from there. Two who face each other change sides. Matches keep their numbers, and whatever is
  listed by seed still is. It may be done during play, and more than once for a player.
- A swap is refused for an unknown player, the same player twice, or one who is withdrawn, is on a
  table, or has a standing result or walkover, won or lost. Once that's undone, they can be swapped.
  The refusal names the player who's in the way.
- A bye isn't a walkover, so two players who both have an opening bye can be swapped, even once their
  opponents are known.
- The scoreboard accepts a carriage return that's followed only by spaces, tabs or more carriage
  returns on its line, since those aren't text.
