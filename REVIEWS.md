# Reviews

## 2027-01-08, of 5935d6d: no bug found

What I tried, all through C callers:
- **Random days.** I wrote a separate model from NOTES.md, which takes only the new draw's layout
  from the library. It agreed with the scoreboard over 5,000 tournaments of 1 to 33 players, with
  tied, missing and extreme rankings. That was 539,000 steps of results, withdrawals, corrections,
  previews, swaps and table calls. In fields of up to 9, next opponents matched every way that play
  could go on. 500 of the tournaments ran with the caller under address and undefined-behaviour
  sanitizers, which reported nothing.
- **Rematches,** in every field of 4 to 1,100, and in 2,048. None is possible before the last six
  rounds of the losers' bracket, or the last four for up to 64 players. If the favourites win,
  there's none before the losers' final.
- **Size.** A million entrants are drawn in under half a second, whether their rankings are tied,
  reversed or missing. Playing 10,000 and filling the hall after every result took 5 to 9 seconds on
  1 to 5,000 tables, and 256 took 7 ms.
- **Odd calls.** The largest and smallest ids, match numbers and tables, an empty field, an id twice,
  a bad `kind` inside `knockout_TRY`, and four threads with a tournament each. README.md's example
  prints what it says.
- **Odd files.** Names like `#1` and `draw`, accents, CR LF, a byte-order mark (its line is refused),
  the same day twice, and a file cut short (see 2 below).

### For the owner to decide
These follow the rules as they're written, but could hurt someone.

1. **In a field of 3, 5, 9, 17, 33 and so on, the two who play the opening match can't be parted.**
   Everyone else has a bye, so the only swap that they're allowed is with each other. Enter Ana, Beto,
   Caro, Dani and Eli, and match 1 is Dani v Eli. `swap Eli Caro` is refused because of Caro's bye,
   and likewise with Ana or Beto. If Dani and Eli are brothers, the desk can't do what the ticket for
   swaps was for. The open question in NOTES.md covers this, but only mentions the field of three.
2. **A saved file that's cut short in a `correct` line can erase a result, and the scoreboard exits
   with 0.** A last line needs no newline, and `correct 2` is a command too. Cut hosts/c/saturday.txt
   just after the `2` of `correct 2 Dani Ana`, and match 2 is erased instead of turned round. In the
   same way, `correct 12 …` could become `correct 1`. Refusing a last line that has no newline would
   catch it, but would also refuse some files that were typed by hand.
3. **A mistaken correction can't be undone.** Enter Ana, Beto, Caro and Dani, and record
   `1 Ana Dani`, `2 Beto Caro` and `4 Ana Beto`. `correct 1 Dani Ana` voids 4, and
   `correct 1 Ana Dani` straight afterwards doesn't bring it back, so Ana and Beto are called again.
   NOTES.md says so. The desk has to enter each void result again from the list that was printed.

## 2027-01-08, of 146a78b: no bug found

I looked where the review above didn't, through C callers of the release build:
- **Old saved files** (rule 8). I built the last version of each of the five earlier jobs, and saved
  1,000 random days with each, of 1 to 33 players. Today's scoreboard gave the same answers after
  every one of their 206,000 accepted calls.
- **Every position of 1 to 4 players** that results, withdrawals, corrections and swaps can reach,
  without tables. That's 818,000 positions and 25 million calls. In each, the losses, the champion,
  who's still to play, and what a correction keeps and voids were as SPEC.md says. Fields of 5 and 6
  didn't finish in nine minutes, and had found nothing by then.
- **Whether another draw would delay rematches longer** (rule 7). In fields of 4 to 32, no other
  order of drops puts off the first possible rematch by a round.
- **The C side.** I failed each allocation of a random day in turn inside `knockout_TRY`, with and
  without a heap, and loading again always worked. So did moving a tournament in memory, handing it
  between threads, four threads reading one, a 32 KB stack, and callers in C99 and C++.
- **Times.** Among 10,000 entrants, a swap, a withdrawal or taking one back takes under a
  millisecond, however the ids and tables are numbered. The scoreboard enters 10,000 names in 0.2
  seconds, and 100,000 in 17.
- **Odd input.** A name of 5 MB, names of two words, comments after a command, closed input, a full
  disk, the scoreboard fed its own output, and the text in 4 below.

### For the owner to decide
None of these breaks a written rule, but each could hurt someone.

1. **If both finalists leave, the order in which the desk types it picks the champion.** Enter Ana
   and Beto, and record `1 Ana Beto`. After `withdraw Ana` and `withdraw Beto`, Beto is champion,
   though he lost the only match. The other way round, Ana is. Likewise, if a day is called off and
   all four entrants are withdrawn, the last is champion without playing. NOTES.md allows a withdrawn
   champion, but a club might want no champion, or the unbeaten finalist.
2. **README.md's advice on `knockout_TRY` can lead to a crash.** It says to "make the call inside"
   it. Make a tournament of eight and record match 1 as usual, and then erase that result inside
   `knockout_TRY(&heap, …)`, passing a heap as the example in knockout_rt.h does. The call returns,
   but memory is corrupt, and `knockout_drop_Tournament` aborts the program. That header does say
   that all of a tournament's calls need the same heap, so it's the caller's mistake. With `NULL` for
   the heap it works, and README.md could say so.
3. **Taking back a withdrawal can put a match on a table without telling the desk.** Enter Ana, Beto,
   Caro and Dani, and then `open 1`, `call`, `withdraw Ana`, `result 2 Beto Caro` and
   `reinstate Ana`. That prints only `Void: none`, and then `call` and `queue` both say none. Ana v
   Dani is back on table 1, as NOTES.md says, but only `tables` shows that it's there. A desk that
   announces what `call` prints never calls them back.
4. **Some text that looks right is misread, and the scoreboard exits with 0.** `enter Caro 1` with a
   no-break space before the 1, as pasted text can have, enters an unranked player called "Caro 1",
   who's seeded last. José can enter twice, if the accent is encoded in two ways. And
   hosts/c/saturday.txt with only CR at its line ends is read as one comment, so nothing is loaded.
