#!/bin/sh
set -e
# Builds the examples in README.md just as they're shown, and runs them.

dist=dist/readme
stet build --lib c knockout.stet -o $dist

# Builds the example that's under a heading.
compile() {
  sed -n "/^## $1\$/,/^## /p" README.md | sed -n '/^```c$/,/^```$/p' | sed '/^```/d' >$dist/example.c
  test -s $dist/example.c || { echo "README.md has no example under '$1'" >&2 && exit 1; }
  cc -O2 -Wall -Wextra -Werror -iquote $dist $dist/example.c $dist/libknockout.a -pthread \
    -o $dist/example
}

# Runs the example, which has to end with the given status and print just the given line.
prints() {
  status=0
  $dist/example >$dist/printed 2>&1 || status=$?
  echo "$2" | diff -u - $dist/printed
  test "$status" = "$1"
}

# It records a result as usual, erases it inside knockout_TRY, and frees all that it was given.
compile 'Survive a lack of memory'
prints 0 'Erased, with 0 void'
