#!/bin/sh
# Plays large tournaments through the library.
. test/common.sh
compile test/large.c
compile test/busy_hall.c

"$dist/large" 3000

# Playing 256 entrants has to take under a second, however many tables they have.
for tables in 1 8 128 1000; do timeout 1 "$dist/busy_hall" 256 "$tables"; done
"$dist/busy_hall" 3000 1000
