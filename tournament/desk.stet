// The calls with which the desk runs the tables and the order of play.

part of knockout

export fn Tournament.open_table(edit self, table: TableNumber) fails Problem {
  claim succeeds == (table >= 1 and not (old self).is_open(table))
  claim if fails { identical(self, old self) }
  claim if fails Problem(problem) { @is_fault_of_table(problem, table) }
  claim @has_same_play(old self) and @has_same_other_tables(old self, table)
  claim if succeeds { @is_free(table) and not @hall.bookings.has(table) }

  if table < 1 { fail :invalid_table(table) }
  if @hall.open_tables.has(table) { fail :table_open(table) }
  @hall.open(table)
}

// Closes a table that's free.
export fn Tournament.close_table(edit self, table: TableNumber) fails Problem {
  claim succeeds == (old self).is_free(table)
  claim if fails { identical(self, old self) }
  claim if fails Problem(problem) { @is_fault_of_table(problem, table) }
  claim @has_same_play(old self) and @has_same_other_tables(old self, table)
  claim if succeeds { not @is_open(table) and not @hall.bookings.has(table) }

  @check_open(table)
  if @is_busy(table) { fail :table_busy(table) }
  @hall.close(table)
}

// Starts any ready match on a free table. It still counts as ready.
export fn Tournament.start(edit self, number: MatchNumber, table: TableNumber) fails Problem {
  claim succeeds == ((old self).is_free(table) and (old self).is_queued(number))
  claim if fails { identical(self, old self) }
  claim if fails Problem(problem) {
    @is_fault_of_table(problem, table) or @is_fault_of_start(problem, number)
  }

  claim @has_same_play(old self) and @has_same_other_tables(old self, table)
  claim if succeeds { @match_on(table) == number }

  @check_open(table)
  if @is_busy(table) { fail :table_busy(table) }
  at = @index_of_ready(number)
  if @hall.is_booked(at) { fail :already_started(number) }
  @hall.start(table, Booking { at, game: @bracket.games[at] })
}

// Takes a table's match off it, without a result.
export fn Tournament.stop(edit self, table: TableNumber) fails Problem {
  claim succeeds == ((old self).match_on(table) is not none)
  claim if fails { identical(self, old self) }
  claim if fails Problem(problem) { @is_fault_of_table(problem, table) }
  claim @has_same_play(old self) and @has_same_other_tables(old self, table)
  claim if succeeds { @is_free(table) and not @hall.bookings.has(table) }

  @check_open(table)
  if not @is_busy(table) { fail :table_free(table) }
  @hall.stop(table)
}

// Returns the open tables, in order.
export fn Tournament.tables(self) -> List<Table> {
  claim every number: TableNumber {
    result.any(table => table.number == number) == @is_open(number)
  }

  claim every table in result {
    if table.pairing is some(pairing) {
      @is_on(table.number, pairing)
    } else {
      @is_free(table.number)
    }
  }

  // Nobody is on two tables.
  claim every at, later in result {
    every earlier in result[..at] {
      earlier.number < later.number
        and if earlier.pairing is some(one) and later.pairing is some(other) {
          are_apart(one, other)
        }
    }
  }

  proof ready_matches_are_fair(self)
  @hall.tables().map(number => Table {
    number,
    pairing: @hall.game_on(number, @bracket.games).map(at => @pairing_at(at)),
  })
}

// Returns the ready matches that aren't on a table. Those with a player from the latest result go
// last. Then it's longest road first, longest rest first and lowest number first (see NOTES.md).
export fn Tournament.queue(self) -> List<Pairing> {
  claim @is_queue(result)

  @queued().map(at => @pairing_at(at))
}

// Starts the head of the queue on the lowest free table, until either runs out. Returns what it
// started, in that order.
export fn Tournament.fill_hall(edit self) -> List<Assignment> {
  claim @has_same_play(old self) and identical(@hall.open_tables, old @hall.open_tables)
  claim every it in result {
    (old self).is_queued(it.pairing.number)
      and (old self).is_free(it.table)
      and @is_on(it.table, it.pairing)
  }

  claim every table: TableNumber {
    result.any(it => it.table == table)
      or @hall.bookings.get(table) == (old @hall.bookings).get(table)
  }

  // It takes the matches and the tables in order, and passes over neither.
  claim every turn in 1..result.size {
    (earlier, later) = (result[turn - 1], result[turn])
    earlier.table < later.table and @is_ahead(earlier.pairing.number, later.pairing.number)
  }

  claim every number: MatchNumber {
    if @is_queued(number) {
      every it in result { @is_ahead(it.pairing.number, number) }
    }
  }

  claim every table: TableNumber {
    if @is_free(table) {
      every it in result { it.table < table }
    }
  }

  // No table is left free while a match is queued.
  claim every table: TableNumber {
    every number: MatchNumber { not (@is_free(table) and @is_queued(number)) }
  }

  queue = @queued()
  tables = @hall.fill(queue, @bracket.games)

  // What was on a table still is, and so is the head of the queue, so only its tail is left.
  prove every at in 0..@bracket.games.size {
    if (old @hall).has_booking_for(at) and is_playable(@bracket.games[at]) { @is_started(at + 1) }
  }

  prove every turn in 0..tables.size { @is_started(queue[turn] + 1) }

  List.filled_by(tables.size, turn => Assignment {
    table: tables[turn],
    pairing: @pairing_at(queue[turn]),
  })
}

fn Tournament.queued(self) -> List<Size> {
  claim every at in result { @is_queued(at + 1) }
  claim every at in 0..@bracket.games.size {
    if @is_queued(at + 1) { result.has(at) }
  }

  claim every turn, later in result {
    every earlier in result[..turn] { earlier != later and @is_ahead(earlier + 1, later + 1) }
  }

  proof games_are_of_field(@bracket)
  in_turn(@hall.ready_to_start(@bracket.games), @bracket.draw, @bracket.games, @results)
}

fn Tournament.check_open(self, table: TableNumber) fails Problem {
  if table < 1 { fail :invalid_table(table) }
  if not @hall.open_tables.has(table) { fail :table_closed(table) }
}

fn Tournament.is_busy(self, table: TableNumber) -> Bool {
  @hall.game_on(table, @bracket.games) is not none
}

// The rest are the terms that the claims use. They call none of the code that they judge.

spec fn Tournament.is_open(self, table: TableNumber) -> Bool { @hall.open_tables.has(table) }

// A match is on the table that it was started on while it's ready, and has the runs that it had.
spec fn Tournament.match_on(self, table: TableNumber) -> Int? {
  booking = try @hall.bookings.get(table)
  game = try @bracket.games.get(booking.at)
  if is_playable(game) and has_same_runs(booking.game, game) { booking.at + 1 } else { none }
}

spec fn Tournament.is_on(self, table: TableNumber, pairing: Pairing) -> Bool {
  @match_on(table) == pairing.number and @is_ready(pairing)
}

spec fn Tournament.is_free(self, table: TableNumber) -> Bool {
  @is_open(table) and @match_on(table) is none
}

// Whether nothing but the tables has changed.
spec fn Tournament.has_same_play(self, before: Tournament) -> Bool {
  identical(self, Tournament { ..before, hall: @hall })
}

spec fn Tournament.has_same_other_tables(self, before: Tournament, table: TableNumber) -> Bool {
  every other: TableNumber {
    other == table
      or @is_open(other) == before.is_open(other)
        and @hall.bookings.get(other) == before.hall.bookings.get(other)
  }
}

// Whether a reason for refusing a call is true of its table.
spec fn Tournament.is_fault_of_table(self, problem: Problem, table: TableNumber) -> Bool {
  problem == :invalid_table(table) and table < 1
    or problem == :table_open(table) and @is_open(table)
    or problem == :table_closed(table) and not @is_open(table)
    or problem == :table_busy(table) and @match_on(table) is not none
    or problem == :table_free(table) and @is_free(table)
}

// Whether a reason for not starting a match is true of it.
spec fn Tournament.is_fault_of_start(self, problem: Problem, number: MatchNumber) -> Bool {
  if problem == :already_started(number) { return @is_started(number) }
  problem != :wrong_players(number) and @is_fault_of_slip(problem, number)
}

spec fn Tournament.is_started(self, number: Int) -> Bool {
  any table in @hall.open_tables { @match_on(table) == number }
}

// Whether these are the ready matches that are on no table, in turn.
spec fn Tournament.is_queue(self, queue: [Pairing]) -> Bool {
  every pairing: Pairing {
    queue.has(pairing) == (@is_ready(pairing) and not @is_started(pairing.number))
  }
    and every turn, later in queue {
      every earlier in queue[..turn] { @is_ahead(earlier.number, later.number) }
    }
}

spec fn Tournament.is_ahead(self, one: Int, other: Int) -> Bool {
  goes_before(one - 1, other - 1, @bracket.draw.fixtures, @bracket.games, @results)
}

// Whether a match is ready, and on no table.
spec fn Tournament.is_queued(self, number: Int) -> Bool {
  @bracket.games.get(number - 1) is some(game) and is_playable(game) and not @is_started(number)
}
