// Lists the matches that can be played, and takes results and withdrawals.

part of knockout

// Returns the matches that can be played now, in order. They can all be played at the same time.
export fn Tournament.ready_matches(self) -> List<Pairing> {
  claim result.size == @bracket.games.count(game => is_playable(game))
  claim every pairing: Pairing { result.has(pairing) == @is_ready(pairing) }

  // Nobody is listed to play themselves, or after they're out, or in two matches at once.
  claim every pairing in result {
    pairing.top != pairing.bottom and @is_still_in(pairing.top) and @is_still_in(pairing.bottom)
  }

  claim every at, later in result {
    every earlier in result[..at] { earlier.number < later.number and are_apart(earlier, later) }
  }

  proof ready_matches_are_fair(self)
  var ready = List<Pairing>()
  for at, game in @bracket.games {
    invariant every pairing in ready { pairing.number <= at and @is_ready(pairing) }
    invariant every pairing: Pairing {
      if pairing.number <= at and @is_ready(pairing) { ready.has(pairing) }
    }

    if game.is_ready() { ready.push(@pairing_at(at)) }
  }

  ready
}

// Records the result of a match that's ready, and frees its table if it's on one.
export fn Tournament.record(edit self, slip: Result) fails Problem {
  claim succeeds == (old self).can_record(slip)
  claim @has_same_draw(old self) and identical(@bracket.withdrawn, old @bracket.withdrawn)
  claim if fails { identical(self, old self) }
  claim if fails Problem(problem) { (old self).is_fault_of_slip(problem, slip.number) }
  claim if succeeds { @is_recorded(slip) }
  claim takes_nothing_back(old @bracket.games, @bracket.games)

  claim if succeeds {
    at = slip.number - 1
    has_same_results((old @bracket.games).with_item_at(at, @bracket.games[at]), @bracket.games)
  }

  claim if succeeds { @results == old @results + [slip.number - 1] }

  // It frees its match's table, and leaves the others alone.
  claim identical(@hall.open_tables, old @hall.open_tables)
  claim if succeeds {
    every table: TableNumber {
      if (old self).match_on(table) == slip.number {
        not @hall.bookings.has(table)
      } else {
        @match_on(table) == (old self).match_on(table)
          and @hall.bookings.get(table) == (old @hall.bookings).get(table)
      }
    }
  }

  at = @index_of_ready(slip.number)
  proof games_are_of_field(@bracket)
  @bracket.record(at, @losing_side(@bracket.games[at], slip))
  @hall.follow(@bracket.games)
  @results.push(at)
}

// Has a player forfeit all that they haven't played, which frees their table. Their results stay.
export fn Tournament.withdraw(edit self, player: PlayerId) fails Problem {
  claim fails == not @seeding.has(player)
  claim if fails Problem(problem) { problem == :unknown_player(player) }
  claim @has_same_draw(old self)
  claim if fails { identical(self, old self) }
  claim has_same_results(old @bracket.games, @bracket.games)
  claim takes_nothing_back(old @bracket.games, @bracket.games)
  claim every seed: Seed {
    if (old @bracket).has_title(seed) { @bracket.has_title(seed) }
  }

  claim every seed: Seed {
    @bracket.withdrawn.has(seed)
      == ((old @bracket.withdrawn).has(seed) or @seeding.get(seed) == player)
  }

  // It frees that player's table and no other, and every booking stays.
  claim identical(@hall, old @hall) and @results == old @results
  claim every it: Assignment {
    @is_on(it.table, it.pairing)
      == ((old self).is_on(it.table, it.pairing)
        and it.pairing.top != player
        and it.pairing.bottom != player)
  }

  @bracket.withdraw(@seed_of(player))
}
