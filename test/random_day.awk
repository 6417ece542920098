# Prints a random day for the given `seed` and `field_size`, in which many commands are refused.
# After each step it lists the tables, between two `player` lines that test/announcer.awk looks for.

function pick(count) { return 1 + int(rand() * count) }

function player() { return "P" pick(field_size) }

function match_number() { return pick(2 * field_size - 1) }

function slip() { return match_number() " " player() " " player() }

function previewed(preview, command, words) { return preview " " words "\n" command " " words }

function step(kind) {
  if (kind <= 1) return "close " pick(3)
  if (kind <= 3) return "open " pick(3)
  if (kind <= 4) return "stop " pick(3)
  if (kind <= 6) return "start " match_number() " " pick(3)
  if (kind <= 9) return "call"
  if (kind <= 10) return "swap " player() " " player()
  if (kind <= 13) return "withdraw " player()
  if (kind <= 25) return previewed("preview-reinstate", "reinstate", player())
  if (kind <= 26) return previewed("preview", "correct", match_number())
  if (kind <= 30) return previewed("preview", "correct", slip())
  return "result " slip()
}

BEGIN {
  srand(seed)
  for (id = 1; id <= field_size; id++) print "enter P" id
  print "draw"
  for (done = 0; done < 3000; done++) print step(pick(60)) "\nplayer P1\ntables\nplayer P1"
}
