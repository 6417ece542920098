#!/bin/sh
# Plays days through the scoreboard: the long ones in hosts/c, and some short ones.
. test/common.sh
compile hosts/c/scoreboard.c

# replay STATUS DAY runs DAY.txt, which has to print DAY.expected.
replay() {
  prints_file "$1" "$scoreboard" "hosts/c/$2.expected" <"hosts/c/$2.txt"
}

replay 0 saturday
replay 0 sunday
replay 0 tables
replay 1 refusals
replay 1 swaps

# Only a swap's refusal names a player, and the name doesn't carry over to the next line.
lines 'swap Ana Zoe' 'withdraw Zoe' 'result 1 Ana Dani' 'swap Beto Dani' nonsense |
  four_players 1 "Line 6 is refused: there's no such player (Zoe)." \
    "Line 7 is refused: there's no such player." \
    'Line 9 is refused: that player has a result (Dani).' \
    "Line 10 is refused: that isn't a command after the draw."

# Of two finalists who leave, the first to withdraw forfeits.
one_match_played() { lines 'enter Ana' 'enter Beto' draw 'result 1 Ana Beto' "$@"; }
one_match_played 'withdraw Ana' 'withdraw Beto' ready 'player Ana' |
  prints 0 "$scoreboard" 'Seeds: Ana Beto' 'Byes: none' 'Champion: Beto' \
    'Ana: seed 1, lost 0, withdrawn'
one_match_played 'withdraw Beto' 'withdraw Ana' ready |
  prints 0 "$scoreboard" 'Seeds: Ana Beto' 'Byes: none' 'Champion: Ana'

# Reversing a correction doesn't bring back what it voided.
lines 'result 1 Ana Dani' 'result 2 Beto Caro' 'result 4 Ana Beto' 'correct 1 Dani Ana' \
  'correct 1 Ana Dani' ready |
  four_players 0 'Void: 4. Ana beat Beto' 'Void: none' 'Ready: 3. Dani v Caro' \
    'Ready: 4. Ana v Beto'

# In a field of five, the opening pair can only be swapped with each other.
has_bye='only one of them has a bye, which has to stay with that seed'
lines 'enter Ana' 'enter Beto' 'enter Caro' 'enter Dani' 'enter Eli' draw 'swap Eli Caro' \
  'swap Eli Dani' ready |
  prints 1 "$scoreboard" 'Seeds: Ana Beto Caro Dani Eli' 'Byes: Ana Beto Caro' \
    "Line 7 is refused: $has_bye (Caro)." 'Ready: 1. Eli v Dani' 'Ready: 3. Beto v Caro'

# A lone entrant is the champion, and has nothing to play.
lines 'enter Ana' draw board 'open 1' call queue 'opponents Ana' ready |
  prints 0 "$scoreboard" 'Seeds: Ana' 'Byes: none' 'Called: none' 'Next: none' \
    'Could play next: none' 'Champion: Ana'

# Tabs part words, but a narrow no-break space (U+202F) doesn't, and a comment takes a whole line.
narrow=$(printf '\342\200\257')
lines 'enter Ana 3' "enter Beto${narrow}1" "$(printf '\t%s' enter Caro -2)" '  # note' \
  'enter Dani 3' 'enter Eli 9223372036854775808' 'draw # now' draw |
  prints 1 "$scoreboard" 'Line 6 is refused: a ranking is a number.' \
    "Line 7 is refused: that isn't a command before the draw." \
    "Seeds: Caro Ana Dani Beto${narrow}1" 'Byes: none'
