# Club Knockout Bracket

This library runs a club's knockout tournament, in which players stay in until they've lost twice.
Your program, in C, gives it the entrants, their rankings, the results and any withdrawals. It makes
the draw for any number of players, and says which matches are ready, who each player could face next,
and which table plays what. If a result went in wrong, it undoes only the matches that depended on it.

## Try it
The library is written in Stet, and comes with a small scoreboard in C. Build both from this folder:

    stet release knockout.stet --lib c -o out
    cc -O2 -iquote out hosts/c/scoreboard.c out/libknockout.a -pthread -o out/scoreboard

The scoreboard reads one command from each line. Type this to run a tournament for three. Ana has
the best ranking, which is the lowest number, so she skips the first round. Match 1 goes in the wrong
way round, and is corrected after match 2 has been played.
```sh
out/scoreboard <<END
enter Ana 1
enter Beto 2
enter Caro 3
draw
ready
result 1 Beto Caro
result 2 Ana Beto
correct 1 Caro Beto
ready
result 2 Ana Caro
result 3 Caro Beto
result 4 Ana Caro
board
ready
END
```
It prints this. The correction voids Ana's win over Beto, since she should have played Caro.
```text
Seeds: Ana Beto Caro
Byes: Ana
Ready: 1. Beto v Caro
Void: 2. Ana beat Beto
Ready: 2. Ana v Caro
  1. winners 1  Beto v Caro: Caro won
  2. winners 2  Ana v Caro: Ana won
  3. losers  1  Caro v Beto: Caro won
  4. final   1  Ana v Caro: Ana won
Champion: Ana
```
For a longer day, run `out/scoreboard < hosts/c/saturday.txt`. In the same folder, tables.txt uses
tables, and swaps.txt shows swaps and their refusals.

## The scoreboard's commands
| When | Commands |
|-|-|
| Before the draw | `enter NAME [RANKING]`, `draw` |
| To swap two players in the draw | `swap NAME NAME` |
| To play | `result MATCH WINNER LOSER`, `withdraw NAME` |
| To look | `ready`, `board`, `player NAME`, `opponents NAME` |
| To mend | `preview MATCH WINNER LOSER`, `correct MATCH WINNER LOSER`. With just MATCH, they erase its result |
| To take back a withdrawal | `preview-reinstate NAME`, `reinstate NAME` |
| To run the tables | `open TABLE`, `close TABLE`, `start MATCH TABLE`, `stop TABLE`, and `call`, which fills the hall |
| To look at them | `tables`, `queue` |

Previews and corrections list the results that they void, then any matches that they stop, and then
any that go back on their tables.

A NAME is one word, and a line that begins with `#` is a comment. A line that's refused changes
nothing, and the later ones still run. The scoreboard exits with 1 if it refused a line, and with 2 as
soon as it can't read its input or write its output.

A file of the day's commands is also a saved tournament, so the scoreboard refuses text that it could
misread:
- **A last line that has no line feed,** even a comment or just spaces, since the file may be cut
  short. A file that's cut just after a line feed looks whole.
- **A line that has a zero byte,** as a power cut can leave.
- **A command that has a no-break space** (U+00A0, in UTF-8), as pasted text can. A comment may have
  them.
- **A line in which a carriage return comes before more text,** even a comment, since it may be
  several lines. Carriage returns among the spaces and tabs at the end of a line are accepted.

Other odd spaces, such as U+202F, aren't refused, and stay part of a word. So one that comes before a
ranking makes it part of the name, and the player is unranked. Names are compared byte for byte, so a
José typed in two encodings is two players.

## Call it
This program makes a draw, records a result and prints the next match. Build it as you did the
scoreboard. For a full caller to copy from, read hosts/c/scoreboard.c.
```c
#include <stdio.h>
#include "knockout.h"

int main(void) {
  knockout_Entrant entrants[] = {
      {.id = 101, .ranking = {true, 12}}, {.id = 102, .ranking = {true, 3}}, {.id = 103}};
  knockout_TournamentOrProblem made = knockout_Tournament_new((knockout_EntrantSlice){entrants, 3});
  if (made.kind == knockout_TournamentOrProblem_failed) return 1;

  // 102 has the bye, so match 1 is between the others.
  knockout_Result result = {.number = 1, .winner = 103, .loser = 101};
  if (knockout_Tournament_record(&made.ok, &result).kind == knockout_NothingOrProblem_failed) {
    puts("That result was refused");
  }

  knockout_PairingList ready = knockout_Tournament_ready_matches(&made.ok);
  for (size_t i = 0; i < ready.size; i++) {
    printf("%d v %d\n", (int)ready.data[i].top, (int)ready.data[i].bottom);  // 102 v 103
  }

  knockout_drop_PairingList(&ready);
  knockout_drop_Tournament(&made.ok);
}
```
Each name below begins with `knockout_Tournament_`, and out/knockout.h has the details.

| Call | What it does |
|-|-|
| `new` | Seeds one or more entrants, each with their own id, and makes the draw. A match's number never changes. A lower ranking is better, ties go by order of entry, and the unranked come last |
| `swap` | Gives each of two players the other's place in their first match. Both keep their seeds. A player with an opening bye can only be swapped with another who has one. So the opening pair can't be parted in a field of 3, 5, 9, 17 and so on, where everyone else has a bye |
| `record`, `withdraw` | Take a ready match's result, which has to name both of its players, or a withdrawal |
| `voided_by`, `correct` | List the results that a correction would void, and make it. A correction can `replace` a result or a walkover, `erase` a result, or `reinstate` a player who has withdrawn |
| `ready_matches`, `next_opponents` | Say what can be played now, and who a player could face next |
| `open_table`, `close_table`, `start`, `stop` | Open or close a table, and put a ready match on one or take it off |
| `tables`, `queue` | List the open tables with their matches, and the ready matches that are on no table, in the order of play |
| `fill_hall` | Starts the head of the queue on the lowest free table until either runs out, and returns what it started |
| `stopped_by`, `put_back_by` | List the matches that a correction would stop, and those that it would put back on their tables, in table order. `correct` only returns the void results, so ask these first |
| `seeds`, `byes`, `matches`, `standing`, `champion` | Give what the scoreboard shows |

Free each list and tournament with its `knockout_drop_` function. To save a tournament, keep the
entrants and each `swap`, `record`, `withdraw`, `correct`, `open_table`, `close_table`, `start`,
`stop` and `fill_hall` that was accepted, and make the same calls again to load it.

With the hall filled after every result, a whole tournament of 256 players took 4 milliseconds. One
of 10,000 took 4 to 5 seconds, on 1 to 5,000 tables, and has taken 9 to 11 on another machine.

NOTES.md has the rules, and the choices that were made where SPEC.md is silent.

## Survive a lack of memory
A call that runs out of memory aborts the program, unless it's made inside `knockout_TRY`. **Pass
`NULL` as the first argument,** where the example in out/knockout_rt.h passes a heap. Using a heap on a
tournament that was made without it corrupts memory, even if the call reports success.
```c
#include <stdio.h>
#include "knockout.h"

int main(void) {
  knockout_Entrant entrants[8];
  for (int i = 0; i < 8; i++) entrants[i] = (knockout_Entrant){.id = i + 1};
  knockout_TournamentOrProblem made = knockout_Tournament_new((knockout_EntrantSlice){entrants, 8});
  if (made.kind == knockout_TournamentOrProblem_failed) return 1;

  knockout_Result result = {.number = 1, .winner = 1, .loser = 8};
  if (knockout_Tournament_record(&made.ok, &result).kind == knockout_NothingOrProblem_failed) {
    puts("That result was refused");
  }

  // Only this call is protected. Any other can be wrapped in the same way.
  knockout_Correction erase = {.kind = knockout_Correction_erase, .erase = 1};
  knockout_ResultListOrProblem voided;
  knockout_TryStatus status =
      knockout_TRY(NULL, voided = knockout_Tournament_correct(&made.ok, &erase));
  if (status != knockout_RETURNED) {
    printf("Load the tournament again (%s)\n", knockout_stopped());
    return 1;
  }

  if (voided.kind == knockout_ResultListOrProblem_ok) {
    printf("Erased, with %zu void\n", voided.ok.size);  // Erased, with 0 void
    knockout_drop_ResultList(&voided.ok);
  }
  knockout_drop_Tournament(&made.ok);
}
```
If a call stops, it has no result, and the tournament that it was changing is lost. Don't use or free
that one, but load it again from the calls that you saved. Its memory isn't given back.

## How sure it is
**These are proved,** for any field and any order of calls:
- No call panics or runs forever. A call is refused just when the rules say so, and then it changes
  nothing and gives a true reason.
- Players are seeded by ranking, and the opening byes go to the highest seeds. A swap moves just its
  two players, and swapping them again at once undoes it.
- Every match has the players that the earlier ones send it. Nobody is in two ready matches at once,
  and there's one to play until there's a champion.
- Nobody is out before two losses unless they withdraw, and a bye or a forfeit is never a loss.
- Only a correction takes a result away. It keeps just the other results whose players and paths are
  unchanged, and it voids, stops and puts back just what its previews listed.
- Once a withdrawal is taken back, no forfeit stands against that player. If a player who wasn't
  withdrawn is withdrawn and reinstated at once, the tournament is as it was.
- A player's next opponents are just those who are still in, and have a route through the draw to the
  other side of that player's match.
- Nobody is on two tables. The queue has just the ready matches that are on none, in the order that
  NOTES.md gives, and filling the hall starts them in that order on the lowest free tables.

**These are only tested:**
- No rematch comes before the last two to six rounds of the losers' bracket, in fields of 5 to 128 and
  seven larger ones. In fields of up to 130 with no swap, if the favourites win, the best seeds are
  kept apart, there's no rematch before the losers' final, and the losers' byes fall as NOTES.md says.
- Some run of results really brings each of a player's next opponents.
- Saved files still load, since the draws (up to 130 players) and the order of play (up to 40) don't
  change between versions.
- The scoreboard does what this page says, even with damaged files and failed reads and writes. The
  examples here run as shown, and 256 players take under a second.

The proofs are about the Stet source, and not the compiler or your C, which has to pass valid pointers
and sizes. A call still aborts the program if it runs out of memory or stack, or is given a
`Correction` whose `kind` is none of the three. `knockout_TRY(NULL, …)` survives that bad `kind` too.
The header from `stet release` lists each call's claims.

To check it all, run `stet prove --thorough` and then `stet test --thorough --scripts`. The tests also
play random tournaments against a referee, and against a slow model of the tables and the queue.
