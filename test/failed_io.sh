#!/bin/sh
# Tests that the scoreboard says so, and stops, when a read or a write fails.
. test/common.sh
compile hosts/c/scoreboard.c
compile test/failing_io.c

day=hosts/c/saturday

# gives_up read|write COMMAND... expects a command's first error to be that it can't do that.
gives_up() {
  local job="$1" errors
  shift
  errors=$(exits_with 2 "$@" 2>&1 >&4)
  case $errors in
    "scoreboard: can't $job: "*) ;;
    *) fail "$* should say that it can't $job, and not '$errors'" ;;
  esac
} 4>&1

# fail_at_each_byte read|write FILE has that job fail at each byte of the file. All that the
# scoreboard printed before it gave up has to be right.
fail_at_each_byte() {
  local bytes
  for bytes in $(offsets "$2"); do
    gives_up "$1" "$dist/failing_io" "$1" "$bytes" "$scoreboard" <$day.txt >"$dist/printed"
    head -c "$(wc -c <"$dist/printed")" $day.expected | cmp - "$dist/printed"
  done
}

# A folder can't be read, and a file that's open for reading can't be written.
gives_up read "$scoreboard" <hosts/c
gives_up write "$scoreboard" <$day.txt 1</dev/null

fail_at_each_byte read $day.txt
fail_at_each_byte write $day.expected
