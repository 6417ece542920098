# Club Knockout Bracket

A double-elimination tournament, as a library for a program in C. You give it entrants, rankings,
results and withdrawals. It gives back the matches that are ready, each player's possible next
opponents, and the results that a correction would void. It also runs the tables and the order of
play. It takes any field of one or more players.

## Try it
    stet release knockout.stet --lib c -o out
    cc -O2 -iquote out hosts/c/scoreboard.c out/libknockout.a -pthread -o out/scoreboard
    out/scoreboard < hosts/c/saturday.txt

That runs a day's play through a small caller, which reads a command from each line:

| When | Commands |
|-|-|
| Before the draw | `enter NAME [RANKING]`, `draw` |
| To swap two players in the draw | `swap NAME NAME` |
| To play | `result MATCH WINNER LOSER`, `withdraw NAME` |
| To look | `ready`, `board`, `player NAME`, `opponents NAME` |
| To mend | `preview MATCH WINNER LOSER`, `correct MATCH WINNER LOSER`. With just MATCH, they erase its result |
| To take back a withdrawal | `preview-reinstate NAME`, `reinstate NAME` |
| To run the tables | `open TABLE`, `close TABLE`, `start MATCH TABLE`, `stop TABLE`, and `call`, which fills the hall |
| To look at them | `tables`, `queue` |

Previews and corrections list the results that they void, then any matches that they stop, and then
any that go back on their tables. hosts/c/tables.txt is a day that uses tables, and hosts/c/swaps.txt
shows swaps and their refusals.

A NAME is one word. A line that's refused changes nothing, and the later ones still run. The caller
exits with 1 if it refused a line, and with 2 as soon as it can't read its input or write its output.

It also refuses text that it could misread:
- **A last line that has no line feed,** even a comment or just spaces, since the file may be cut
  short. A file that's cut just after a line feed looks whole.
- **A command that has a no-break space** (U+00A0, in UTF-8), as pasted text can. A comment, which is
  a line that begins with `#`, may have them.
- **A line in which a carriage return comes before more text,** even a comment, since it may be
  several lines. Carriage returns among the spaces and tabs at the end of a line are accepted.

Other odd spaces, such as U+202F, aren't refused, and stay part of a word. So one that comes before a
ranking makes it part of the name, and the player is unranked. Names are compared byte for byte, so a
José typed in two encodings is two players.

## Call it
```c
#include <stdio.h>
#include "knockout.h"

int main(void) {
  knockout_Entrant entrants[] = {
      {.id = 101, .ranking = {true, 12}}, {.id = 102, .ranking = {true, 3}}, {.id = 103}};
  knockout_TournamentOrProblem made = knockout_Tournament_new((knockout_EntrantSlice){entrants, 3});
  if (made.kind == knockout_TournamentOrProblem_failed) return 1;

  // 102 has the bye, so match 1 is between the others.
  knockout_Result result = {.number = 1, .winner = 103, .loser = 101};
  if (knockout_Tournament_record(&made.ok, &result).kind == knockout_NothingOrProblem_failed) {
    puts("That result was refused");
  }

  knockout_PairingList ready = knockout_Tournament_ready_matches(&made.ok);
  for (size_t i = 0; i < ready.size; i++) {
    printf("%d v %d\n", (int)ready.data[i].top, (int)ready.data[i].bottom);  // 102 v 103
  }

  knockout_drop_PairingList(&ready);
  knockout_drop_Tournament(&made.ok);
}
```
Each name below begins with `knockout_Tournament_`, and out/knockout.h has the details.

| Call | What it does |
|-|-|
| `new` | Seeds the entrants and makes the draw. A lower ranking is better, ties go by order of entry, and the unranked come last |
| `swap` | Gives each of two players the other's place in their first match. Both keep their seeds. A player with an opening bye can only be swapped with another who has one. So the opening pair can't be parted in a field of 3, 5, 9, 17 and so on, where everyone else has a bye |
| `record`, `withdraw` | Take a result or a withdrawal |
| `voided_by`, `correct` | List the results that a correction would void, and make it. A correction can `replace` a result or a walkover, `erase` a result, or `reinstate` a player who has withdrawn |
| `ready_matches`, `next_opponents` | Say what can be played now, and who a player could face next |
| `open_table`, `close_table`, `start`, `stop` | Open or close a table, and put a ready match on one or take it off |
| `tables`, `queue` | List the open tables with their matches, and the ready matches that wait, in the order of play |
| `fill_hall` | Starts the head of the queue on the lowest free table until either runs out, and returns what it started |
| `stopped_by`, `put_back_by` | List the matches that a correction would stop, and those that it would put back on their tables. `correct` only returns the void results, so ask these first |
| `seeds`, `byes`, `matches`, `standing`, `champion` | Give what the scoreboard shows |

Free each list and tournament with its `knockout_drop_` function. To save a tournament, keep the
entrants and each `swap`, `record`, `withdraw`, `correct`, `open_table`, `close_table`, `start`,
`stop` and `fill_hall` that was accepted, and make the same calls again to load it. Playing a whole
field of 256 takes milliseconds, and one of 10,000 a few seconds, even if the hall is filled after
every result.

NOTES.md has the rules, and the choices that were made where SPEC.md is silent.

## Survive a lack of memory
A call that runs out of memory aborts the program, unless it's made inside `knockout_TRY`. **Pass
`NULL` as the first argument,** where the example in out/knockout_rt.h passes a heap. Using a heap on a
tournament that was made without it corrupts memory, even if the call reports success.
```c
#include <stdio.h>
#include "knockout.h"

int main(void) {
  knockout_Entrant entrants[8];
  for (int i = 0; i < 8; i++) entrants[i] = (knockout_Entrant){.id = i + 1};
  knockout_TournamentOrProblem made = knockout_Tournament_new((knockout_EntrantSlice){entrants, 8});
  if (made.kind == knockout_TournamentOrProblem_failed) return 1;

  knockout_Result result = {.number = 1, .winner = 1, .loser = 8};
  if (knockout_Tournament_record(&made.ok, &result).kind == knockout_NothingOrProblem_failed) {
    puts("That result was refused");
  }

  // Only this call is protected. Any other can be wrapped in the same way.
  knockout_Correction erase = {.kind = knockout_Correction_erase, .erase = 1};
  knockout_ResultListOrProblem voided;
  knockout_TryStatus status =
      knockout_TRY(NULL, voided = knockout_Tournament_correct(&made.ok, &erase));
  if (status != knockout_RETURNED) {
    printf("Load the tournament again (%s)\n", knockout_stopped());
    return 1;
  }

  if (voided.kind == knockout_ResultListOrProblem_ok) {
    printf("Erased, with %zu void\n", voided.ok.size);  // Erased, with 0 void
    knockout_drop_ResultList(&voided.ok);
  }
  knockout_drop_Tournament(&made.ok);
}
```
If a call stops, it has no result, and the tournament that it was changing is lost. Don't use or free
that one, but load it again from the calls that you saved. Its memory isn't given back.

## How sure it is
**Proved,** for any field and any order of calls:
- **Calls.** No call panics or runs forever. A refused call changes nothing, and its reason is true
  of the match, player or table that it names. These are accepted, and all else is refused:
  - A field that has players, and no id twice.
  - A result that names both players of a ready match.
  - The withdrawal of a player who entered.
  - A correction, or its preview, that erases a result, reinstates a withdrawn player, or replaces a
    result or a walkover and names both of its players.
  - Opening a closed table that's numbered from 1, closing a free one, or stopping a busy one.
  - Starting a ready match on a free table, unless it's on one already.
  - A swap of two different players, if neither is withdrawn, is on a table or has a result or a
    walkover, and both or neither have an opening bye.
- **Seeding.** Each entrant is seeded once, by ranking and then by order of entry, with the unranked
  last. The seeding never changes, and only a swap changes the draw.
- **Opening byes.** Just enough players skip the first round to fill the smallest bracket of 2, 4, 8
  or more lines, and they're the highest seeds, even after a swap. A new draw pairs the rest best
  against worst. Nobody skips another round of the winners' bracket.
- **Swaps.** The two players take each other's places, on the same sides. Nobody else moves, and no
  seed, match number, result, walkover, withdrawal or table changes. Swapping them again at once, in
  either order, is accepted and leaves the tournament exactly as it was.
- **Moving on.** The draw has just one place for each seed, each winner and each first-time loser,
  and every match has the players that the earlier ones send it. `matches` shows them and its outcome.
- **Losses.** Only a match that was played is a loss, and never a bye or a forfeit. A player is shown
  as eliminated just when they have two, and as playing just when they have a match to come, which
  is until they're eliminated, withdraw or take the title. The champion has fewer than two losses,
  and everyone else has two or has withdrawn.
- **Ready matches.** The list has just the matches whose players are both known, and that have no
  result or walkover. Nobody is in it twice, or after they're out. It's empty just when there's a
  champion.
- **Results and withdrawals.** A result is stored as it was given, and a withdrawal withdraws that
  player alone. Neither changes another result or a walkover, or takes anyone's place in a match
  away. A champion who withdraws is still champion.
- **Corrections.** Each kind keeps every other result whose players both have the same paths: they
  reach its match through the same matches, winning or losing each as before. It voids the rest, and
  those are just the results that it lists, and that `voided_by` listed. It doesn't touch another
  match unless one that feeds it changed.
- **Replacing and erasing.** A replacement is stored as a played result, even for a walkover. Neither
  it nor an erasure changes who's withdrawn.
- **When both have withdrawn.** If a correction leaves a walkover between two such players, it goes
  against the side that had lost that match, or the bottom side if neither had.
- **Taking back a withdrawal.** It ends that player's withdrawal alone, and is a correction of the
  first match that they forfeited, which they're back in. No forfeit stands against them, and they're
  out only if they've lost twice. If a player who wasn't withdrawn is withdrawn and reinstated at
  once, nothing is void, and the tournament, its tables and its queue are as they were.
- **Next opponents.** Each is another player who's still in. A player who's out has none, and one
  whose match is ready has just that opponent. One who's waiting has just those who have a route
  through the draw to the other side of their match. That results could really bring each of them
  there is only tested. A later withdrawal, swap or correction can bring someone who wasn't listed.
- **Tables.** None is open at first. `tables` lists the open ones in order. Nobody is on two, and a
  table's match is ready and has the players that were started there. Opening, closing, starting and
  stopping change just their own table. A result frees its match's table, and a withdrawal its
  player's, and no other.
- **The queue.** It has just the ready matches that are on no table, in the order that NOTES.md gives.
  It goes by the standing results in the order entered, where a replaced result keeps its place, and
  a slip that replaces a walkover is the latest.
- **Filling the hall.** It starts matches from the head of the queue on the lowest free tables, in
  order, and returns just those. It leaves no table free while a match waits.
- **Stopped matches.** A correction leaves a match on its table if both players still reach it by the
  same paths. It stops the rest, and those are just the ones that `stopped_by` listed, in table
  order.
- **Going back to a table.** If a withdrawal took a match off its table, and taking one back makes it
  ready again, it goes back there. It doesn't if meanwhile its players or paths changed, it had a
  result, or the table was closed or used. A correction puts no other match on a table. Those that
  it puts back, and their tables, are just the ones that `put_back_by` listed, in table order.

**Where the proofs stop.** They're about the Stet source, and not the compiler or the C caller. The
program is still aborted if it runs out of memory or stack, or passes a `Correction` whose `kind` is
none of the three. `knockout_TRY(NULL, …)`, as above, survives a bad `kind` as well as a lack of
memory. The program has to pass valid pointers and sizes. The header from `stet release` lists each
call's claims. One from `stet build`, which proves nothing, lists them all as not proved.

**Checked at run time:** only that `kind`. No proof rests on a check.

**Only tested:**
- That the losers' bracket has byes only in its first round, and that they go to its highest seeds if
  the favourites win, with the exception in NOTES.md. That the best seeds stay apart after the first
  round. Both are for fields of up to 130, with no swap.
- That no results can bring a rematch before the last two to six rounds of the losers' bracket, for
  fields of 5 to 128, and seven larger ones of up to 2,048. That if the favourites win, there's none
  before the losers' final, for fields of up to 130 with no swap.
- That the draws for up to 130 players don't change between versions, which saved files rely on. Nor
  does the order of play, for up to 40 players on three tables when the favourites win.
- That playing 256 entrants, and filling the hall after every result, takes under a second.
- That some run of results really gives each of a waiting player's next opponents, and that they're
  listed once each, by seed. That's against every way that a field of up to 9 could go on from random
  positions, with and without swaps, and one result ahead in four larger fields.
- The scoreboard in hosts/c, which the scripts in test/ run, also with failed reads and writes, and with
  files that are damaged or cut at any byte. That the scoreboard announces each match that comes onto
  a table, unless the desk started it by hand, is tested on random days.
- The two examples above, which test/readme.sh runs as they're shown, and the second with each of its
  correction's allocations failing in turn.

A referee who sees only what a caller does also checks the rules on play, withdrawals, swaps and each
kind of correction after every step of random tournaments. A slow model of the tables and the queue
is compared with the library in the same way.
