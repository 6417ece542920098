#!/bin/sh
# Tests that the scoreboard refuses text that it could misread, and just that.
. test/common.sh
compile hosts/c/scoreboard.c

day=hosts/c/saturday
spoilt=$dist/spoilt

nbsp=$(printf '\302\240')
has_nbsp='is refused: it has a no-break space, which looks like a space but is part of a word.'
has_zero='is refused: it has a zero byte, so the file may be damaged.'
no_line_feed='is refused: it has no line feed, so the file may be cut short.'
has_return='is refused: it has a carriage return before more text,'
has_return="$has_return but only a line feed ends a line."

# splice OFFSET COUNT FORMAT prints the day with that many bytes replaced by what printf gives.
splice() {
  head -c "$1" $day.txt
  printf "$3"
  tail -c "+$(($1 + $2 + 1))" $day.txt
}

# These print the number of the day's line at an offset, and that line's text before it and from it.
line_at() { echo $(($(head -c "$1" $day.txt | wc -l) + 1)); }
text_before() { head -c "$1" $day.txt | sed -n "$(line_at "$1")p"; }
text_from() { tail -c "+$(($1 + 1))" $day.txt | sed -n 1p; }

goes_as_usual() {
  prints_file 0 "$scoreboard" $day.expected <"$spoilt"
}

# refuses_line NUMBER REASON expects the spoilt day to go just as it would if that line were
# nonsense, apart from the reason.
refuses_line() {
  LC_ALL=C sed "$1s/.*/nonsense/" "$spoilt" | "$scoreboard" 2>&1 |
    sed "s/^Line $1 is refused.*/Line $1 $2/" >"$dist/expected"
  prints_file 1 "$scoreboard" "$dist/expected" <"$spoilt"
}

# truncate_at_each_byte FILE expects that wherever the file ends, its whole lines are carried out,
# and whatever follows them is just refused.
truncate_at_each_byte() {
  local bytes whole status
  for bytes in $(offsets "$1"); do
    head -c "$bytes" "$1" >"$spoilt"
    whole=$(wc -l <"$spoilt")
    head -n "$whole" "$1" | "$scoreboard" >"$dist/expected"
    status=0
    if [ "$(tail -c 1 "$spoilt")" ]; then
      echo "Line $((whole + 1)) $no_line_feed" >>"$dist/expected"
      status=1
    fi
    prints_file $status "$scoreboard" "$dist/expected" <"$spoilt"
  done
}

## Zero bytes

# A power cut can leave them in a saved file. Up to its zero, this correction is an erasure.
printf 'enter Ana\nenter Beto\ndraw\nresult 1 Ana Beto\ncorrect 1\0Beto Ana\n' |
  prints 1 "$scoreboard" 'Seeds: Ana Beto' 'Byes: none' "Line 5 $has_zero"

# Whichever byte of the day is zeroed, its line is refused.
for at in $(offsets $day.txt); do
  splice "$at" 1 '\0' >"$spoilt"
  refuses_line "$(line_at "$at")" "$has_zero"
done

## Files that end early

# A file can end in the middle of a line. Up to there, this correction is an erasure.
results='result 1 Ana Dani\nresult 2 Beto Caro\nresult 4 Ana Beto'
printf "$results\ncorrect 1" | four_players 1 "Line 9 $no_line_feed"
printf "$results\ncorrect 1\n" | four_players 0 'Void: 4. Ana beat Beto'
for unfinished in '# Saturday' '  ' 'ready\r'; do
  printf "$unfinished" | four_players 1 "Line 6 $no_line_feed"
done
prints 0 "$scoreboard" </dev/null

truncate_at_each_byte $day.txt
awk '{ print $0 "\r" }' hosts/c/tables.txt >"$dist/crlf"
truncate_at_each_byte "$dist/crlf"

## No-break spaces

# Pasted text can have one. In UTF-8, an à ends with the same byte.
lines 'enter Ana 2' 'enter Beto 3' "enter Caro${nbsp}1" 'enter Adrià 4' "# A${nbsp}note" draw |
  prints 1 "$scoreboard" "Line 3 $has_nbsp" 'Seeds: Ana Beto Adrià' 'Byes: Ana'

# Wherever one is, its line is refused, unless it's inside a comment.
for at in $(offsets $day.txt); do
  splice "$at" 0 "$nbsp" >"$spoilt"
  case $(text_before "$at") in
    '#'*) goes_as_usual ;;
    *) refuses_line "$(line_at "$at")" "$has_nbsp" ;;
  esac
done

# A name may have any other character of two bytes, or either of a no-break space's bytes alone.
LC_ALL=C awk 'BEGIN {
  for (code = 128; code < 2048; code++) {
    if (code != 160) printf "enter A%c%ca\n", 192 + int(code / 64), 128 + code % 64
  }
  printf "enter A%ca\nenter A%ca\n", 194, 160
}' | prints 0 "$scoreboard"

## Carriage returns

# With only those between its lines, a whole day is one line, which may be a comment.
for ending in '' '\n'; do
  printf "# Saturday\renter Ana\renter Beto\rdraw\r$ending" |
    prints 1 "$scoreboard" "Line 1 $has_return"
done
printf '%s\r\n' '# Saturday' 'enter Ana' 'enter Beto' draw |
  prints 0 "$scoreboard" 'Seeds: Ana Beto' 'Byes: none'

# Wherever one is, its line is refused just if more than blanks follows.
for at in $(offsets $day.txt); do
  splice "$at" 0 '\r' >"$spoilt"
  if [ "$(text_from "$at")" ]; then
    refuses_line "$(line_at "$at")" "$has_return"
  else
    goes_as_usual
  fi
done
for ending in '\r' '\r\r' ' \r' '\r \t'; do
  awk -v ending="$ending" '{ print $0 ending }' $day.txt >"$spoilt"
  goes_as_usual
done
