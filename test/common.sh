# The helpers that the scripts here share. Including this builds the library for C, in a folder of
# the script's own, since the scripts run side by side.
set -e

dist=dist/$(basename "$0" .sh)
scoreboard=$dist/scoreboard
stet build --lib c knockout.stet -o "$dist"

# This keeps the script's own errors apart from those of a command that it's testing.
exec 3>&2

fail() {
  echo "$0: $1" >&3
  exit 1
}

# compile FOLDER/NAME.c FLAG... builds a program with the library, as $dist/NAME.
compile() {
  cc -O2 -Wall -Wextra -Werror -iquote "$dist" "$@" "$dist/libknockout.a" -pthread \
    -o "$dist/$(basename "$1" .c)"
}

# Prints each argument on a line of its own.
lines() {
  local line
  for line; do printf '%s\n' "$line"; done
}

# Prints the offset of each byte in a file.
offsets() {
  seq 0 $(($(wc -c <"$1") - 1))
}

# exits_with STATUS COMMAND... runs a command, which has to end with that status.
exits_with() {
  local expected="$1" status=0
  shift
  "$@" || status=$?
  test "$status" = "$expected" || fail "$* should exit with $expected, and not $status"
}

# prints_file STATUS PROGRAM FILE also expects its output and its errors, together, to be that file.
prints_file() {
  exits_with "$1" "$2" >"$dist/printed" 2>&1
  diff -u "$3" "$dist/printed" >&3 || fail "$2 printed something else"
}

# prints STATUS PROGRAM LINE... expects just those lines instead.
prints() {
  (shift 2 && lines "$@") >"$dist/expected"
  prints_file "$1" "$2" "$dist/expected"
}

# four_players STATUS LINE... gives its input to the scoreboard after five lines that draw Ana v
# Dani as match 1, and Beto v Caro as match 2. It expects just those lines to follow the draw's.
four_players() {
  local status="$1"
  shift
  { lines 'enter Ana' 'enter Beto' 'enter Caro' 'enter Dani' draw && cat; } |
    prints "$status" "$scoreboard" 'Seeds: Ana Beto Caro Dani' 'Byes: none' "$@"
}
