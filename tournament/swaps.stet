// Swaps two players in the draw.

part of knockout

// Gives each of two players the other's place in their first match. Both keep their seeds. Neither
// may be withdrawn, be on a table, or have a result or a walkover. Opening byes stay with the
// highest seeds, so a player who has one can only be swapped with another who has.
export fn Tournament.swap(edit self, one: PlayerId, other: PlayerId) fails Problem {
  claim succeeds == (old self).can_swap(one, other)
  claim if fails { identical(self, old self) }
  claim if fails Problem(problem) {
    @is_fault_of_swap(problem, one, other) or @is_fault_of_swap(problem, other, one)
  }

  claim if succeeds and @seeding.find(one) is some(first) and @seeding.find(other) is some(second) {
    @bracket.is_swap_of(old @bracket, first, second)
  }

  // No seed, result or table changes, and nobody who's on a table is moved.
  claim identical(self, Tournament { ..old self, bracket: @bracket })
  claim has_same_results(old @bracket.games, @bracket.games)
  claim every it: Assignment {
    @is_on(it.table, it.pairing) == (old self).is_on(it.table, it.pairing)
  }

  (seed, other_seed) = (@movable_seed(one), @movable_seed(other))
  if one == other { fail :same_player(one) }

  byes = @bracket.draw.byes()
  if byes.has(seed) != byes.has(other_seed) {
    fail :has_bye(if byes.has(seed) { one } else { other })
  }

  @bracket.swap(seed, other_seed)
}

// Returns a player's seed, if nothing ties them to their place in the draw.
fn Tournament.movable_seed(self, player: PlayerId) -> Seed fails Problem {
  claim succeeds == @is_movable(player)
  claim if fails Problem(problem) { @is_fault_of_player(problem, player) }
  claim if succeeds {
    @seeding.find(player) == result and @bracket.is_yet_to_play(result)
  }

  claim if succeeds {
    every _, booking in @hall.bookings { part_in(booking.game, result) == :absent }
  }

  seed = @seed_of(player)
  if @bracket.withdrawn.has(seed) { fail :has_withdrawn(player) }

  for at, game in @bracket.games {
    if game.has_player(seed) {
      if game.outcome is :played(_) { fail :has_result(player) }
      if game.outcome is :forfeited(_) { fail :has_walkover(player) }
      if @hall.is_booked(at) { fail :on_table(player) }
    }
  }

  seed
}

// The rest are the terms that the claims use. They call none of the code that they judge.

spec fn Tournament.can_swap(self, one: PlayerId, other: PlayerId) -> Bool {
  one != other and @is_movable(one) and @is_movable(other) and @has_bye(one) == @has_bye(other)
}

spec fn Tournament.is_movable(self, player: PlayerId) -> Bool {
  @seeding.has(player)
    and not @is_withdrawn(player)
    and not @is_on_table(player)
    and not @has_result(player)
    and not @has_walkover(player)
}

spec fn Tournament.has_bye(self, player: PlayerId) -> Bool {
  @seeding.find(player) is some(seed) and @bracket.draw.has_bye(seed)
}

spec fn Tournament.is_in_game(self, player: PlayerId, game: Game) -> Bool {
  @is_in_seat(player, game.top) or @is_in_seat(player, game.bottom)
}

spec fn Tournament.is_on_table(self, player: PlayerId) -> Bool {
  any at, game in @bracket.games { @is_in_game(player, game) and @is_started(at + 1) }
}

spec fn Tournament.has_result(self, player: PlayerId) -> Bool {
  any game in @bracket.games { @is_in_game(player, game) and game.outcome is :played(_) }
}

spec fn Tournament.has_walkover(self, player: PlayerId) -> Bool {
  any game in @bracket.games { @is_in_game(player, game) and game.outcome is :forfeited(_) }
}

// Whether a reason for refusing a swap names the first of these players, and is true of them.
spec fn Tournament.is_fault_of_swap(
  self,
  problem: Problem,
  player: PlayerId,
  partner: PlayerId,
) -> Bool {
  @is_fault_of_player(problem, player)
    or problem == :same_player(player) and player == partner and @seeding.has(player)
    or problem == :has_bye(player) and @has_bye(player) and not @has_bye(partner)
}

spec fn Tournament.is_fault_of_player(self, problem: Problem, player: PlayerId) -> Bool {
  problem == :unknown_player(player) and not @seeding.has(player)
    or problem == :has_withdrawn(player) and @is_withdrawn(player)
    or problem == :on_table(player) and @is_on_table(player)
    or problem == :has_result(player) and @has_result(player)
    or problem == :has_walkover(player) and @has_walkover(player)
}
