#!/bin/sh
# Plays the days in hosts/c through the scoreboard.
. test/common.sh
compile hosts/c/scoreboard.c

# replay STATUS DAY runs DAY.txt, which has to print DAY.expected.
replay() {
  prints_file "$1" "$scoreboard" "hosts/c/$2.expected" <"hosts/c/$2.txt"
}

replay 0 saturday
replay 0 sunday
replay 0 tables
replay 1 refusals
replay 1 swaps
