// Tracks which tables are open, and which game was started on each.

import ./bracket { Game }

// The desk chooses its tables' numbers, from 1 up.
pub type TableNumber = Int

// A game that was started on a table: its index in the draw, and the game as it was then.
pub data Booking { at: Size, game: Game }

// A game is on its table just while it's as it was started. So a withdrawal, which makes it a
// walkover, frees the table but leaves the booking, and taking that back puts the game on again.
pub type Hall {
  pub readonly open_tables: Set<TableNumber>,
  pub readonly bookings: Map<TableNumber, Booking>,
}

pub fn Hall.new() -> Hall { Hall { open_tables: Set(), bookings: Map() } }

pub fn Hall.open(edit self, table: TableNumber) { @open_tables.add(table) }

pub fn Hall.close(edit self, table: TableNumber) {
  @bookings.swap_remove(table)
  _ = @open_tables.swap_remove(table)
}

// This takes the place of any booking that a withdrawal left on the table.
pub fn Hall.start(edit self, table: TableNumber, booking: Booking) { @bookings[table] = booking }

pub fn Hall.stop(edit self, table: TableNumber) { @bookings.swap_remove(table) }

// Ends each booking whose game now has a result, or other players or paths.
pub fn Hall.follow(edit self, games: [Game]) {
  @bookings.retain((_, booking) => booking.stands(games[booking.at]))
}

fn Booking.stands(self, now: Game) -> Bool {
  now.outcome is not :played(_) and now.top == @game.top and now.bottom == @game.bottom
}

// Returns the open tables, in order.
pub fn Hall.tables(self) -> List<TableNumber> { @open_tables.keys().sorted() }

// Returns the index of the game that's on a table.
pub fn Hall.game_on(self, table: TableNumber, games: [Game]) -> Size? {
  booking = try @bookings.get(table)
  if games[booking.at] == booking.game { booking.at } else { none }
}

pub fn Hall.is_booked(self, at: Size) -> Bool { @bookings.any((_, booking) => booking.at == at) }

// Returns the indexes of the games that are ready and on no table, in order.
pub fn Hall.waiting(self, games: [Game]) -> List<Size> {
  booked = Set.of(@bookings.map((_, booking) => booking.at))
  var waiting = List<Size>()
  for at, game in games {
    if game.is_ready() and not booked.has(at) { waiting.push(at) }
  }

  waiting
}
