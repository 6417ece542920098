#!/bin/sh
set -e
# Builds the library for C, and gives the scoreboard damaged text.

stet build --lib c knockout.stet -o dist/c

compile() {
  cc -O2 -Wall -Wextra -Werror -iquote dist/c "hosts/c/$1.c" dist/c/libknockout.a -pthread -o "dist/$1"
}

# Runs DAY.txt, which has to end with the given status and print DAY.expected.
replay() {
  status=0
  dist/scoreboard <"$1.txt" >dist/day.printed 2>&1 || status=$?
  diff -u "$1.expected" dist/day.printed
  test "$status" = "$2"
}

# Runs a command, which has to end with the given status and begin its errors with the given words.
complains() {
  expected="$1 $2"
  shift 2
  status=0
  complaint=$({ "$@" >&3; } 2>&1) || status=$?
  case "$status $complaint" in
    "$expected"*) ;;
    *) echo "$* should end with '$expected', and not '$status $complaint'" >&2 && exit 1 ;;
  esac
} 3>&1

# Runs its input, which has to end with the given status and print just the given lines.
prints() {
  expected=$1
  shift
  status=0
  dist/scoreboard >dist/case.printed 2>&1 || status=$?
  for wanted; do echo "$wanted"; done | diff -u - dist/case.printed
  test "$status" = "$expected"
}

# The same, for input that follows a draw in which match 1 is Ana v Dani, and 2 is Beto v Caro.
four_players() {
  expected=$1
  shift
  { printf 'enter %s\n' Ana Beto Caro Dani && echo draw && cat; } |
    prints "$expected" 'Seeds: Ana Beto Caro Dani' 'Byes: none' "$@"
}

offsets() {
  seq 0 $(($(wc -c <"$1") - 1))
}

compile scoreboard

# A power cut can leave zero bytes in a saved file. Up to its zero, this correction is an erasure.
printf 'enter Ana\nenter Beto\ndraw\nresult 1 Ana Beto\ncorrect 1\0Beto Ana\n' |
  dist/scoreboard 2>&1 | grep -q '^Line 5 is refused'

# Whichever byte of the day is zeroed, its line is the first to be refused.
for at in $(offsets hosts/c/saturday.txt); do
  head -c "$at" hosts/c/saturday.txt >dist/zeroed.txt
  line=$(($(wc -l <dist/zeroed.txt) + 1))
  { printf '\0' && tail -c "+$((at + 2))" hosts/c/saturday.txt; } >>dist/zeroed.txt
  complains 1 "Line $line is refused" dist/scoreboard <dist/zeroed.txt >/dev/null
done

# A file can end in the middle of a line. Up to there, this correction is an erasure.
no_line_feed='is refused: it has no line feed, so the file may be cut short.'
results='result 1 Ana Dani\nresult 2 Beto Caro\nresult 4 Ana Beto'
printf "$results\ncorrect 1" | four_players 1 "Line 9 $no_line_feed"
printf "$results\ncorrect 1\n" | four_players 0 'Void: 4. Ana beat Beto'
for unfinished in '# Saturday' '  ' 'ready\r'; do
  printf "$unfinished" | four_players 1 "Line 6 $no_line_feed"
done
prints 0 </dev/null

# Wherever a file ends, its whole lines are carried out, and whatever follows them is just refused.
end_at_each_byte() {
  for bytes in $(offsets "$1"); do
    head -c "$bytes" "$1" >dist/ended.txt
    whole=$(wc -l <dist/ended.txt)
    head -n "$whole" "$1" | dist/scoreboard >dist/ended.expected
    if [ "$(tail -c 1 dist/ended.txt)" ]; then
      echo "Line $((whole + 1)) $no_line_feed" >>dist/ended.expected
      replay dist/ended 1
    else
      replay dist/ended 0
    fi
  done
}

end_at_each_byte hosts/c/saturday.txt
awk '{ print $0 "\r" }' hosts/c/tables.txt >dist/crlf.txt
end_at_each_byte dist/crlf.txt

# Pasted text can have a no-break space. In UTF-8, an à ends with the same byte.
nbsp=$(printf '\302\240')
has_nbsp='is refused: it has a no-break space, which looks like a space but is part of a word.'
printf '%s\n' 'enter Ana 2' 'enter Beto 3' "enter Caro${nbsp}1" 'enter Adrià 4' \
  "# A${nbsp}note" draw |
  prints 1 "Line 3 $has_nbsp" 'Seeds: Ana Beto Adrià' 'Byes: Ana'

# Puts some text into the day at an offset. Sets `line`, and what's `before` and `after` it there.
insert() {
  head -c "$2" hosts/c/saturday.txt >dist/spoilt.txt
  line=$(($(wc -l <dist/spoilt.txt) + 1))
  before=$(sed -n "${line}p" dist/spoilt.txt)
  after=$(tail -c "+$(($2 + 1))" hosts/c/saturday.txt | sed -n 1p)
  { printf %s "$1" && tail -c "+$(($2 + 1))" hosts/c/saturday.txt; } >>dist/spoilt.txt
}

day_is_unchanged() {
  cp hosts/c/saturday.expected dist/spoilt.expected
  replay dist/spoilt 0
}

# Apart from the given reason, the day has to go just as it would if that line were nonsense.
line_is_refused() {
  sed "${line}s/.*/nonsense/" hosts/c/saturday.txt | dist/scoreboard 2>&1 |
    sed "s/^Line $line is refused.*/Line $line $1/" >dist/spoilt.expected
  replay dist/spoilt 1
}

# Wherever a no-break space is, its line is refused, unless it's inside a comment.
for at in $(offsets hosts/c/saturday.txt); do
  insert "$nbsp" "$at"
  case $before in
    '#'*) day_is_unchanged ;;
    *) line_is_refused "$has_nbsp" ;;
  esac
done

# A name may have any other character of two bytes, or either of a no-break space's bytes alone.
LC_ALL=C awk 'BEGIN {
  for (code = 128; code < 2048; code++) {
    if (code != 160) printf "enter A%c%ca\n", 192 + int(code / 64), 128 + code % 64
  }
  printf "enter A%ca\nenter A%ca\n", 194, 160
}' | prints 0

# With only carriage returns between its lines, a whole day is one line, which may be a comment.
has_return='is refused: it has a carriage return before more text,'
has_return="$has_return but only a line feed ends a line."
printf '%s\r' '# Saturday' 'enter Ana' 'enter Beto' draw >dist/returns.txt
prints 1 "Line 1 $has_return" <dist/returns.txt
{ cat dist/returns.txt && echo; } | prints 1 "Line 1 $has_return"
printf '%s\r\n' '# Saturday' 'enter Ana' 'enter Beto' draw | prints 0 'Seeds: Ana Beto' 'Byes: none'

# Wherever a carriage return is, its line is refused just if more than blanks follows.
for at in $(offsets hosts/c/saturday.txt); do
  insert "$(printf '\r')" "$at"
  if [ "$after" ]; then line_is_refused "$has_return"; else day_is_unchanged; fi
done
for ending in '\r' '\r\r' ' \r' '\r \t'; do
  awk -v ending="$ending" '{ print $0 ending }' hosts/c/saturday.txt >dist/spoilt.txt
  day_is_unchanged
done
