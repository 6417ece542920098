# Reviews

## 2027-01-08, of 5935d6d: no bug found

What I tried, all through C callers:
- **Random days.** I wrote a separate model from NOTES.md, which takes only the new draw's layout
  from the library. It agreed with the scoreboard over 5,000 tournaments of 1 to 33 players, with
  tied, missing and extreme rankings. That was 539,000 steps of results, withdrawals, corrections,
  previews, swaps and table calls. In fields of up to 9, next opponents matched every way that play
  could go on. 500 of the tournaments ran with the caller under address and undefined-behaviour
  sanitizers, which reported nothing.
- **Rematches,** in every field of 4 to 1,100, and in 2,048. None is possible before the last six
  rounds of the losers' bracket, or the last four for up to 64 players. If the favourites win,
  there's none before the losers' final.
- **Size.** A million entrants are drawn in under half a second, whether their rankings are tied,
  reversed or missing. Playing 10,000 and filling the hall after every result took 5 to 9 seconds on
  1 to 5,000 tables, and 256 took 7 ms.
- **Odd calls.** The largest and smallest ids, match numbers and tables, an empty field, an id twice,
  a bad `kind` inside `knockout_TRY`, and four threads with a tournament each. README.md's example
  prints what it says.
- **Odd files.** Names like `#1` and `draw`, accents, CR LF, a byte-order mark (its line is refused),
  the same day twice, and a file cut short (see 2 below).

### For the owner to decide
These follow the rules as they're written, but could hurt someone.

1. **In a field of 3, 5, 9, 17, 33 and so on, the two who play the opening match can't be parted.**
   Everyone else has a bye, so the only swap that they're allowed is with each other. Enter Ana, Beto,
   Caro, Dani and Eli, and match 1 is Dani v Eli. `swap Eli Caro` is refused because of Caro's bye,
   and likewise with Ana or Beto. If Dani and Eli are brothers, the desk can't do what the ticket for
   swaps was for. The open question in NOTES.md covers this, but only mentions the field of three.
2. **A saved file that's cut short in a `correct` line can erase a result, and the scoreboard exits
   with 0.** A last line needs no newline, and `correct 2` is a command too. Cut hosts/c/saturday.txt
   just after the `2` of `correct 2 Dani Ana`, and match 2 is erased instead of turned round. In the
   same way, `correct 12 …` could become `correct 1`. Refusing a last line that has no newline would
   catch it, but would also refuse some files that were typed by hand.
3. **A mistaken correction can't be undone.** Enter Ana, Beto, Caro and Dani, and record
   `1 Ana Dani`, `2 Beto Caro` and `4 Ana Beto`. `correct 1 Dani Ana` voids 4, and
   `correct 1 Ana Dani` straight afterwards doesn't bring it back, so Ana and Beto are called again.
   NOTES.md says so. The desk has to enter each void result again from the list that was printed.
