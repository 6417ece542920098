// The calls with which the desk runs the tables and the order of play.

part of knockout

// An open table, and the match that's on it unless it's free.
pub data Table { number: TableNumber, pairing: Pairing? }

// A match on a table.
pub data Assignment { table: TableNumber, pairing: Pairing }

export fn Tournament.open_table(edit self, table: TableNumber) fails Problem {
  if table < 1 { fail :invalid_table(table) }
  if @hall.open_tables.has(table) { fail :table_open(table) }
  @hall.open(table)
}

// Closes a table that's free.
export fn Tournament.close_table(edit self, table: TableNumber) fails Problem {
  if @is_busy(table) { fail :table_busy(table) }
  @hall.close(table)
}

// Starts any ready match on a free table. It still counts as ready.
export fn Tournament.start(edit self, number: MatchNumber, table: TableNumber) fails Problem {
  if @is_busy(table) { fail :table_busy(table) }
  at = @index_of_ready(number)
  if @hall.is_booked(at) { fail :already_started(number) }
  @hall.start(table, Booking { at, game: @bracket.games[at] })
}

// Takes a table's match off it, without a result.
export fn Tournament.stop(edit self, table: TableNumber) fails Problem {
  if not @is_busy(table) { fail :table_free(table) }
  @hall.stop(table)
}

// Returns the open tables, in order.
export fn Tournament.tables(self) -> List<Table> {
  @hall.tables().map(number => Table {
    number,
    pairing: @hall.game_on(number, @bracket.games).map(at => @pairing_at(at)),
  })
}

// Returns the ready matches that aren't on a table. Those with a player from the latest result go
// last. Then it's longest road first, longest rest first and lowest number first (see NOTES.md).
export fn Tournament.queue(self) -> List<Pairing> { @queued().map(at => @pairing_at(at)) }

// Starts the head of the queue on the lowest free table, until either runs out. Returns what it
// started, in that order.
export fn Tournament.fill_hall(edit self) -> List<Assignment> {
  queue = @queued()
  free = @hall.tables().filter(table => @hall.game_on(table, @bracket.games) is none)
  var started = List<Assignment>()
  for turn in 0..min(queue.size, free.size) {
    invariant identical(self, Tournament { ..old self, hall: @hall })
    invariant identical(@hall.open_tables, old @hall.open_tables) and @hall.fits(@bracket.games)
    invariant every later in turn..queue.size { not @hall.has_booking_for(queue[later]) }

    (at, table) = (queue[turn], free[turn])
    @hall.start(table, Booking { at, game: @bracket.games[at] })
    started.push(Assignment { table, pairing: @pairing_at(at) })
  }

  started
}

// Returns the matches that a correction would stop, in table order, and changes nothing. A match is
// stopped unless it's still ready with the same players, by the same paths.
export fn Tournament.stopped_by(self, correction: Correction) -> List<Assignment> fails Problem {
  after = @bracket.corrected(@checked(correction))
  var stopped = List<Assignment>()
  for table in @hall.tables() {
    if @hall.game_on(table, @bracket.games) is some(at) and @hall.game_on(table, after) is none {
      stopped.push(Assignment { table, pairing: @pairing_at(at) })
    }
  }

  stopped
}

fn Tournament.queued(self) -> List<Size> {
  claim every at in result { @is_waiting(at + 1) }
  claim every at in 0..@bracket.games.size {
    if @is_waiting(at + 1) { result.has(at) }
  }

  claim result.all_distinct(at => at)

  proof games_are_of_field(@bracket)
  in_turn(@hall.waiting(@bracket.games), @bracket.draw, @bracket.games, @results)
}

// Fails unless the table is open.
fn Tournament.is_busy(self, table: TableNumber) -> Bool fails Problem {
  if table < 1 { fail :invalid_table(table) }
  if not @hall.open_tables.has(table) { fail :table_closed(table) }
  @hall.game_on(table, @bracket.games) is not none
}

// The rest are the terms that the claims use. They call none of the code that they judge.

// Whether a match is ready, and on no table.
spec fn Tournament.is_waiting(self, number: Int) -> Bool {
  @bracket.games.get(number - 1) is some(game)
    and is_playable(game)
    and not @hall.has_booking_for(number - 1)
}
