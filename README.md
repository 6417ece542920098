# Club Knockout Bracket

A double-elimination tournament, as a library for a program in C. You give it entrants, rankings,
results and withdrawals. It gives back the matches that are ready, each player's possible next
opponents, and the results that a correction would void. It takes any field of one or more players.

## Try it
    stet release knockout.stet --lib c -o out
    cc -O2 -iquote out hosts/c/scoreboard.c out/libknockout.a -pthread -o out/scoreboard
    out/scoreboard < hosts/c/saturday.txt

That runs a day's play through a small caller, which reads a command from each line:

| When | Commands |
|-|-|
| Before the draw | `enter NAME [RANKING]`, `draw` |
| To play | `result MATCH WINNER LOSER`, `withdraw NAME` |
| To look | `ready`, `board`, `player NAME`, `opponents NAME` |
| To mend | `preview MATCH WINNER LOSER`, `correct MATCH WINNER LOSER`. With just MATCH, they erase its result |

## Call it
```c
#include <stdio.h>
#include "knockout.h"

int main(void) {
  knockout_Entrant entrants[] = {
      {.id = 101, .ranking = {true, 12}}, {.id = 102, .ranking = {true, 3}}, {.id = 103}};
  knockout_TournamentOrProblem made = knockout_Tournament_new((knockout_EntrantSlice){entrants, 3});
  if (made.kind == knockout_TournamentOrProblem_failed) return 1;

  // 102 has the bye, so match 1 is between the others.
  knockout_Result result = {.number = 1, .winner = 103, .loser = 101};
  if (knockout_Tournament_record(&made.ok, &result).kind == knockout_NothingOrProblem_failed) {
    puts("That result was refused");
  }

  knockout_PairingList ready = knockout_Tournament_ready_matches(&made.ok);
  for (size_t i = 0; i < ready.size; i++) {
    printf("%d v %d\n", (int)ready.data[i].top, (int)ready.data[i].bottom);  // 102 v 103
  }

  knockout_drop_PairingList(&ready);
  knockout_drop_Tournament(&made.ok);
}
```
Each name below begins with `knockout_Tournament_`, and out/knockout.h has the details.

| Call | What it does |
|-|-|
| `new` | Seeds the entrants and makes the draw. A lower ranking is better, ties go by order of entry, and the unranked come last |
| `record`, `withdraw` | Take a result or a withdrawal |
| `voided_by`, `correct` | List the results that a correction would void, and make it. A correction replaces a result or erases it |
| `ready_matches`, `next_opponents` | Say what can be played now, and who a player could face next |
| `seeds`, `byes`, `matches`, `standing`, `champion` | Give what the scoreboard shows |

Free each list and tournament with its `knockout_drop_` function. To save a tournament, keep the
entrants and each `record`, `withdraw` and `correct` that was accepted, and make the same calls again
to load it. Playing a whole field of 256 takes milliseconds, and one of 10,000 a few seconds.

NOTES.md has the rules, and the choices that were made where SPEC.md is silent.

## How sure it is
**Proved,** for any field and any order of calls that return:
- A player who's shown as eliminated has lost two matches that were played. There's no champion
  until every other player has done that or withdrawn.
- Until there's a champion, some match is ready. After that, none is.
- A new result or a withdrawal changes no other result, and a call that's refused changes nothing.
- A correction keeps each other result whose match still has the same two players, each with the
  same first loss or none. It voids the rest, and those are just the matches that it lists, and that
  `voided_by` listed. It doesn't touch a match unless one that feeds it changed.

**Checked at run time:** every new draw has a place for each seed, each winner and each first-time
loser, which the proofs rest on. Indexes are checked too. A failed check would abort the program.

**Only tested:**
- The seeding, and that byes go to the highest seeds, for fields of up to 130.
- That no results can bring a rematch before the last two to five rounds of the losers' bracket, for
  fields of 5 to 128.
- That winners and losers move to the right matches and that losses are counted rightly, since the
  claims share that code. That the same first loss means the same path, that a valid result or
  correction is accepted, that nobody is called to two matches at once, and the players that each
  list names. A referee checks all these after every step of random tournaments.
- The possible next opponents, against every way that a field of up to 9 could go on from there.
- The callers in hosts/c, which test/hosts.sh runs.
