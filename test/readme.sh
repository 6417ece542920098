#!/bin/sh
set -e
# Builds the examples in README.md just as they're shown, and runs them.

dist=dist/readme
stet build --lib c knockout.stet -o $dist

# Builds the example that's under a heading. The other arguments are for the compiler.
compile() {
  sed -n "/^## $1\$/,/^## /p" README.md | sed -n '/^```c$/,/^```$/p' |
    sed '/^```/d' >$dist/example.c
  test -s $dist/example.c || { echo "README.md has no example under '$1'" >&2 && exit 1; }
  shift
  cc -O2 -Wall -Wextra -Werror "$@" -iquote $dist $dist/example.c $dist/libknockout.a -pthread \
    -o $dist/example
}

# Runs the example, which has to end with the given status and print just the given line.
prints() {
  status=0
  $dist/example >$dist/printed 2>&1 || status=$?
  echo "$2" | diff -u - $dist/printed
  test "$status" = "$1"
}

# Takes a heading, and the line that its example prints, with or without a watch on its memory.
runs_as_shown() {
  compile "$1"
  prints 0 "$2"
  compile "$1" -include test/strict_memory.h
  prints 0 "$2"
}

runs_as_shown 'Call it' '102 v 103'

# It records a result as usual, erases it inside knockout_TRY, and frees all that it was given.
runs_as_shown 'Survive a lack of memory' 'Erased, with 0 void'

# It survives whichever of the correction's allocations fails.
export ALLOWED=0
until $dist/example >/dev/null 2>&1; do
  prints 1 'Load the tournament again (Memory)'
  ALLOWED=$((ALLOWED + 1))
done
test "$ALLOWED" -gt 0

# README.md has no other example.
test "$(grep -c '^```c$' README.md)" = 2
