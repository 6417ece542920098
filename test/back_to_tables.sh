#!/bin/sh
# Tests that the scoreboard says when a match goes back on its table.
. test/common.sh
compile hosts/c/scoreboard.c

# Taking back a withdrawal says which match goes back on its table, and the preview moves nothing.
back='1. Ana v Dani on table 1'
lines 'open 1' call 'withdraw Ana' 'result 2 Beto Caro' 'preview-reinstate Ana' tables \
  'reinstate Ana' |
  four_players 0 'Table 1: 1. Ana v Dani' 'Would void: none' "Would go back: $back" \
    'Table 1: free' 'Void: none' "Back: $back"
lines 'open 1' 'open 2' call 'withdraw Ana' 'result 2 Beto Caro' 'start 4 2' 'reinstate Ana' |
  four_players 0 'Table 1: 1. Ana v Dani' 'Table 2: 2. Beto v Caro' \
    'Void: none' 'Stopped: 4. Dani v Beto on table 2' "Back: $back"

# Void results come first, then stopped matches, and then those that go back, which leave the queue.
lines 'open 1' 'open 2' call 'withdraw Ana' 'result 2 Beto Caro' 'result 4 Dani Beto' 'start 5 2' \
  'preview-reinstate Ana' 'reinstate Ana' queue |
  four_players 0 'Table 1: 1. Ana v Dani' 'Table 2: 2. Beto v Caro' \
    'Would void: 4. Dani beat Beto' 'Would stop: 5. Beto v Caro on table 2' "Would go back: $back" \
    'Void: 4. Dani beat Beto' 'Stopped: 5. Beto v Caro on table 2' "Back: $back" 'Next: none'

# It says nothing while the opponent is still withdrawn, or if the table has been used since.
lines 'open 1' call 'withdraw Ana' 'withdraw Dani' 'reinstate Ana' 'reinstate Dani' |
  four_players 0 'Table 1: 1. Ana v Dani' 'Void: none' 'Void: none' "Back: $back"
lines 'open 1' call 'withdraw Ana' call 'reinstate Ana' queue |
  four_players 0 'Table 1: 1. Ana v Dani' 'Table 1: 2. Beto v Caro' \
    'Void: none' 'Next: 1. Ana v Dani'

# Whatever the command, no match comes onto a table unannounced. These days put many back.
for field_size in 2 3 4 5 6 8; do
  for seed in $(seq 10); do
    awk -v seed="$seed" -v field_size="$field_size" -f test/random_day.awk >"$dist/day"
    exits_with 1 "$scoreboard" <"$dist/day" >"$dist/printed" 2>"$dist/errors"
    head -n 1 "$dist/errors" | grep -q '^Line '
    awk -f test/announcer.awk "$dist/day" "$dist/printed"
  done
done >"$dist/went_back"
test "$(wc -l <"$dist/went_back")" -ge 100
