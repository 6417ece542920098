#!/bin/sh
set -e
# Builds the library for C, and tests it through the callers in hosts/c.

stet build --lib c knockout.stet -o dist/c

compile() {
  cc -O2 -Wall -Wextra -Werror -iquote dist/c "hosts/c/$1.c" dist/c/libknockout.a -pthread -o "dist/$1"
}

# Runs hosts/c/NAME.txt, which has to end with the given status and print hosts/c/NAME.expected.
replay() {
  status=0
  dist/scoreboard <"hosts/c/$1.txt" >"dist/$1.printed" 2>&1 || status=$?
  diff -u "hosts/c/$1.expected" "dist/$1.printed"
  test "$status" = "$2"
}

# Runs a command, which has to end with the given status and begin its errors with the given words.
complains() {
  expected="$1 $2"
  shift 2
  status=0
  complaint=$({ "$@" >&3; } 2>&1) || status=$?
  case "$status $complaint" in
    "$expected"*) ;;
    *) echo "$* should end with '$expected', and not '$status $complaint'" >&2 && exit 1 ;;
  esac
} 3>&1

gives_up() {
  job=$1
  shift
  complains 2 "scoreboard: can't $job: " "$@"
}

offsets() {
  seq 0 $(($(wc -c <"$1") - 1))
}

compile scoreboard
replay saturday 0
replay sunday 0
replay tables 0
replay refusals 1
replay swaps 1

gives_up read dist/scoreboard <hosts/c
gives_up write dist/scoreboard <hosts/c/saturday.txt 1</dev/null

# Cuts the day short at each byte of a file. The scoreboard has to say so, and all that it printed
# before then has to be right.
cut_at_each_byte() {
  for bytes in $(offsets "$2"); do
    gives_up "$1" dist/cut_short "$1" "$bytes" dist/scoreboard <hosts/c/saturday.txt >dist/cut.printed
    head -c "$(wc -c <dist/cut.printed)" hosts/c/saturday.expected | cmp - dist/cut.printed
  done
}

cc -Wall -Wextra -Werror test/cut_short.c -o dist/cut_short
cut_at_each_byte read hosts/c/saturday.txt
cut_at_each_byte write hosts/c/saturday.expected

# A power cut can leave zero bytes in a saved file. Up to its zero, this correction is an erasure.
printf 'enter Ana\nenter Beto\ndraw\nresult 1 Ana Beto\ncorrect 1\0Beto Ana\n' |
  dist/scoreboard 2>&1 | grep -q '^Line 5 is refused'

# Whichever byte of the day is zeroed, its line is the first to be refused.
for at in $(offsets hosts/c/saturday.txt); do
  head -c "$at" hosts/c/saturday.txt >dist/zeroed.txt
  line=$(($(wc -l <dist/zeroed.txt) + 1))
  { printf '\0' && tail -c "+$((at + 2))" hosts/c/saturday.txt; } >>dist/zeroed.txt
  complains 1 "Line $line is refused" dist/scoreboard <dist/zeroed.txt >/dev/null
done

compile large
dist/large 3000

# Playing 256 entrants has to take under a second, however many tables they have.
compile busy_hall
for tables in 1 8 128 1000; do timeout 1 dist/busy_hall 256 "$tables"; done
dist/busy_hall 3000 1000
