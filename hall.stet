// Tracks which tables are open, and which game was started on each.

import ./bracket { Game, has_same_runs, is_playable }

// The desk chooses its tables' numbers, from 1 up.
pub type TableNumber = Int

// A game that was started on a table: its index in the draw, and the game as it was then.
pub data Booking { at: Size, game: Game }

// A game is on its table just while it's as it was started. So a withdrawal, which makes it a
// walkover, frees the table but leaves the booking, and taking that back puts the game on again.
pub type Hall {
  pub readonly open_tables: Set<TableNumber>,
  pub readonly bookings: Map<TableNumber, Booking>,
}
  claim every table in @open_tables { table >= 1 }
  claim every table, booking in @bookings { @open_tables.has(table) and is_playable(booking.game) }

  // No game is booked on two tables.
  claim every table, booking in @bookings {
    every other, rival in @bookings { table == other or booking.at != rival.at }
  }

pub fn Hall.new() -> Hall { Hall { open_tables: Set(), bookings: Map() } }

pub fn Hall.open(edit self, table: TableNumber) {
  proved require table >= 1

  @open_tables.add(table)
}

pub fn Hall.close(edit self, table: TableNumber) {
  @bookings.swap_remove(table)
  _ = @open_tables.swap_remove(table)
}

// This takes the place of any booking that a withdrawal left on the table.
pub fn Hall.start(edit self, table: TableNumber, booking: Booking) {
  proved require @open_tables.has(table) and is_playable(booking.game)
  proved require not @has_booking_for(booking.at)

  @bookings[table] = booking
}

pub fn Hall.stop(edit self, table: TableNumber) { @bookings.swap_remove(table) }

// Starts the queue's games on the free tables, both in order. Returns the tables that it used.
pub fn Hall.fill(edit self, queue: [Size], games: [Game]) -> List<TableNumber> {
  proved require @fits(games) and queue.all_distinct(at => at)
  proved require every at in queue {
    at < games.size and is_playable(games[at]) and not @has_booking_for(at)
  }

  claim identical(@open_tables, old @open_tables) and @fits(games) and result.size <= queue.size
  claim every turn, table in result {
    (old self).is_free(table, games)
      and @bookings.get(table) is some(booking)
      and booking.at == queue[turn]
  }

  claim every table: TableNumber {
    result.has(table) or @bookings.get(table) == (old @bookings).get(table)
  }

  claim every turn in 1..result.size { result[turn - 1] < result[turn] }
  claim every table: TableNumber {
    if (old self).is_free(table, games) and not result.has(table) {
      result.size == queue.size and every used in result { used < table }
    }
  }

  var tables = @free_tables(games)
  tables.truncate(queue.size)
  for turn, table in tables {
    invariant every later in turn..queue.size { not @has_booking_for(queue[later]) }
    invariant every done in 0..turn {
      @bookings.get(tables[done]) is some(booking) and booking.at == queue[done]
    }

    @start(table, Booking { at: queue[turn], game: games[queue[turn]] })
  }

  tables
}

// Ends each booking whose game now has a result, or other players or paths.
pub fn Hall.follow(edit self, games: [Game]) {
  proved require every _, booking in @bookings { booking.at < games.size }
  claim identical(@open_tables, old @open_tables) and @fits(games)
  claim every table: TableNumber {
    before = (old @bookings).get(table)
    @bookings.get(table)
      == if before is some(booking) and booking.fits(games) { before } else { none }
  }

  @bookings.retain((_, booking) => booking.stands(games[booking.at]))
}

fn Booking.stands(self, now: Game) -> Bool {
  now.outcome is not :played(_) and now.top == @game.top and now.bottom == @game.bottom
}

// Returns the open tables, in order.
pub fn Hall.tables(self) -> List<TableNumber> {
  claim every table: TableNumber { result.has(table) == @open_tables.has(table) }
  claim every at, later in result {
    every earlier in result[..at] { earlier < later }
  }

  @open_tables.keys().sorted()
}

fn Hall.free_tables(self, games: [Game]) -> List<TableNumber> {
  proved require @fits(games)
  claim every table: TableNumber { result.has(table) == @is_free(table, games) }
  claim every at, later in result {
    every earlier in result[..at] { earlier < later }
  }

  tables = @tables()
  var free = List<TableNumber>()
  for done, table in tables {
    invariant every other: TableNumber {
      free.has(other) == (tables[..done].has(other) and @is_free(other, games))
    }

    if @game_on(table, games) is none { free.push(table) }
  }

  free
}

// Returns the index of the game that's on a table.
pub fn Hall.game_on(self, table: TableNumber, games: [Game]) -> Size? {
  proved require every _, booking in @bookings { booking.at < games.size }

  booking = try @bookings.get(table)
  if games[booking.at] == booking.game { booking.at } else { none }
}

pub fn Hall.is_booked(self, at: Size) -> Bool { @bookings.any((_, booking) => booking.at == at) }

// Returns the indexes of the games that are ready and on no table, in order.
pub fn Hall.ready_to_start(self, games: [Game]) -> List<Size> {
  claim every at in result {
    at < games.size and is_playable(games[at]) and not @has_booking_for(at)
  }

  claim every at, game in games {
    if is_playable(game) and not @has_booking_for(at) { result.has(at) }
  }

  claim result.all_distinct(at => at)

  booked = Set.of(@bookings.map((_, booking) => booking.at))
  var ready = List<Size>()
  for at, game in games {
    invariant every listed in ready { listed < at }

    if game.is_ready() and not booked.has(at) { ready.push(at) }
  }

  ready
}

// The rest are the terms that the claims use. They call none of the code that they judge.

// Whether its game has no result, and still has the runs that it was started with.
pub spec fn Booking.fits(self, games: [Game]) -> Bool {
  games.get(@at) is some(now) and has_same_runs(@game, now) and now.outcome is not :played(_)
}

pub spec fn Hall.fits(self, games: [Game]) -> Bool {
  every _, booking in @bookings { booking.fits(games) }
}

pub spec fn Hall.is_free(self, table: TableNumber, games: [Game]) -> Bool {
  @open_tables.has(table)
    and not (@bookings.get(table) is some(booking) and games.get(booking.at) == booking.game)
}

pub spec fn Hall.has_booking_for(self, at: Int) -> Bool {
  any _, booking in @bookings { booking.at == at }
}
