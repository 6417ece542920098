# Notes

## Rules that must always hold
1. I'm not out until I've lost twice, even in the final, unless I withdraw.
2. Opening byes go to the highest seeds, even after a swap, and a bye is never a loss.
3. A correction keeps every result whose players and paths are unchanged. It voids, stops and puts
   back on tables just what it said it would.
4. Nothing but a correction takes a result away, and a call that's refused changes nothing.
5. I'm never in two ready matches at once, or in one after I'm out, and there's always a match to
   play until there's a champion.
6. My possible next opponents are just the players that I could really play next.
7. I don't meet someone again in the losers' bracket while it's wide enough to keep us apart.
8. Calls that were accepted give the same tournament again, in later versions too, so that saved files
   still load. So the draws and the queue's order are fixed. The only exception is a line that the
   scoreboard refuses as text that it could misread (README.md).
9. Once my withdrawal is taken back, no forfeit stands against me, and only two losses put me out. If
   it's taken back at once, the tournament, the tables and the queue are exactly as they were.
10. Every ready match is either on one table or in the queue. A table has at most one match, which is
    ready and has the players that were started there, so I'm never on two. Filling the hall leaves
    no open table free while a match is queued.
11. A swap moves just those two players, and changes no seed, result or table. Swapping them again at
    once leaves the tournament exactly as it was.
12. Wherever a saved file is cut, no part of a line is carried out.

## Other rules

### The draw
- Just enough players have an opening bye to fill the smallest bracket of 2, 4, 8 or more lines, and
  a new draw pairs the rest best against worst. Nobody skips another round of the winners' bracket.
- SPEC.md's "byes go to the highest seeds" is about the opening round. The losers' byes are fixed in
  the draw, so a lower seed can get one after an upset or a swap, and in fields of 5, 9, 11, 17, 19,
  21, 23, 33 and so on: the odd ones that fill under three quarters of their bracket.
- A player's next opponents are for the next match that they'll really play, past any bye or
  walkover, so a player whose match is ready has just one. A later withdrawal, swap or correction can
  bring someone who wasn't listed.

### Swaps
- Each player takes the other's side of their first match, so two who face each other change sides.
  A swap may be made during play, and more than once for a player.
- It's refused for an unknown player, the same player twice, or one who is withdrawn, is on a table,
  or has a standing result or walkover, won or lost. The refusal names the player who's in the way.
- A bye isn't a walkover, so two players who both have an opening bye can be swapped, even once their
  opponents are known.

### Withdrawals
- A player who withdraws forfeits each match as soon as they reach it, even if their opponent isn't
  known yet. A forfeit isn't counted as a loss, and the field is never seeded again.
- Anyone may withdraw at any time, and more than once. A champion or an eliminated player stays so,
  but forfeits if a correction gives them another match. So a champion who withdraws can lose the
  title if the final is voided.
- If both of a match's players have withdrawn, the side that had lost or forfeited it still loses,
  or else the bottom one. So of two finalists who leave, the first to withdraw forfeits. A player who
  has withdrawn can be champion, but only if everyone else has withdrawn or lost twice.
- A withdrawal can be taken back at any time, and once is enough however often the player withdrew.
  They're back at the first match that they forfeited, and if their opponent there has withdrawn too,
  that opponent now forfeits it. It's refused for a player who isn't withdrawn.

### Corrections
- A "path" is the matches that a player went through, and whether they won or lost each, whoever the
  opponent was. So if a correction turns a player's win into a walkover, their later results stay. If
  the same two players reach a match by other routes, its result is void.
- A void result is gone. Playing the match before it again, with the same outcome, or reversing the
  correction, doesn't bring it back. The list of void results leaves out the one that was corrected.
- A correction may replace a walkover whose players are both known, with either as the winner. It's
  then a played match like any other, and erasing it leaves a walkover while one of them is withdrawn.
  Whoever had withdrawn still has, and forfeits the matches that they now reach.
- Recording a walkover's result is refused as not ready. Erasing a walkover, or replacing one whose
  other player isn't known, is refused as not played.

### Tables
- Tables are numbered from 1, with any gaps. None is open at first, and only a free one can be closed.
- The desk can start any ready match on a free open table, in or out of turn, and nothing starts by
  itself. A started match still counts as ready. Its result frees the table, and a match that wasn't
  started takes a result too.
- Starting a match that's unknown, played or otherwise not ready is refused as its result would be.
  If a call has several faults, any one of them may be given.
- A match stays on its table while it's ready with the same players, by the same paths. A correction
  that changes either stops it, and names the players that it had. Reversing the correction doesn't
  start it again. A stopped, erased or voided match queues when it's ready.
- A withdrawal frees its player's table for any match. The match that it took off goes back there
  once neither player is withdrawn, unless meanwhile its players or paths changed, it had a result,
  or the table was closed or used, even if that has since been undone. Otherwise it queues.

### The queue
- It's sorted by these in turn:
  1. Matches with a player from the latest result go last.
  2. Longest road first. That's the most matches that could follow one after another in the draw,
     through winners or losers, whatever has happened since. The decider's is 0.
  3. Longest rest first. It begins at the last result that either player had, and is longest if
     neither has one.
  4. Lowest number first.
- Only standing results count, in the order entered, and never walkovers. A replaced result keeps its
  place. A slip that replaces a walkover is the latest, and so is one for a match whose result was
  erased or voided.
