# Reads a day from test/random_day.awk, and then what the scoreboard printed for it. After each
# step, the matches that have come onto tables have to be just those that were announced, in table
# order. Prints a line for each that went back, and exits with 1 at the first step that's wrong.

# Rewords "…: MATCH on table N" as `tables` would show it.
function as_table(line) {
  sub(/^[^:]*: /, "", line)
  sub(/ on table .*/, "", line)
  return "Table " $NF ": " line "\n"
}

function expect_same(title, lines, other_title, other_lines) {
  if (lines == other_lines) return
  printf "Step %d. %s:\n%s%s:\n%s", step, title, lines, other_title, other_lines >"/dev/stderr"
  exit 1
}

# The desk needn't be told of a match that it starts by hand.
FNR == NR {
  if ($1 == "start") by_hand[step_count + 1] = $3 ":"
  if ($1 == "tables") step_count++
  next
}

/^P1: / && !is_listing { is_listing = 1; step++; next }

/^P1: / {
  expect_same("Came onto tables", arrived, "Announced", called back)
  expect_same("Would go back", promised, "Back", back)
  printf "%s", back
  is_listing = 0
  arrived = called = promised = back = ""
}

/^Table / && is_listing {
  if ($3 != "free" && $0 != shown[$2] && $2 != by_hand[step]) arrived = arrived $0 "\n"
  shown[$2] = $0
}

/^Table / && !is_listing { called = called $0 "\n" }
/^Would go back: / { promised = promised as_table($0) }
/^Back: / { back = back as_table($0) }

END { if (step != step_count) exit 1 }
