#!/bin/sh
# Builds the examples in README.md just as they're shown, and runs them.
. test/common.sh

# block HEADING LANGUAGE prints the code in that language that's under a heading.
block() {
  sed -n "/^## $1\$/,/^## /p" README.md | sed -n "/^\`\`\`$2\$/,/^\`\`\`\$/p" | sed '/^```/d' |
    grep '' || fail "README.md has no $2 under '$1'"
}

# Takes a heading, and the line that its example prints, with or without a watch on its memory.
runs_as_shown() {
  block "$1" c >"$dist/example.c"
  compile "$dist/example.c"
  prints 0 "$dist/example" "$2"
  compile "$dist/example.c" -include test/strict_memory.h
  prints 0 "$dist/example" "$2"
}

# The short tournament is typed where out/ is this script's build.
compile hosts/c/scoreboard.c
block 'Try it' sh >"$dist/typed"
block 'Try it' text >"$dist/shown"
type_it() { sed "s|^out/|$dist/|" "$dist/typed" | sh; }
prints_file 0 type_it "$dist/shown"

runs_as_shown 'Call it' '102 v 103'

# It records a result as usual, erases it inside knockout_TRY, and frees all that it was given.
runs_as_shown 'Survive a lack of memory' 'Erased, with 0 void'

# It survives whichever of the correction's allocations fails.
export ALLOWED=0
until "$dist/example" >/dev/null 2>&1; do
  prints 1 "$dist/example" 'Load the tournament again (Memory)'
  ALLOWED=$((ALLOWED + 1))
done
test "$ALLOWED" -gt 0

# README.md has no other example in C.
test "$(grep -c '^```c$' README.md)" = 2
