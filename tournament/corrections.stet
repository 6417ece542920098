// Makes a correction, or says beforehand what it would void, stop and put back on tables.

part of knockout

// Returns the later results that a correction would void, in order, and changes nothing. A result
// is void unless the same two players still reach its match by the same paths.
export fn Tournament.voided_by(self, correction: Correction) -> List<Result> fails Problem {
  claim succeeds == @can_correct(correction)
  claim if fails Problem(problem) { @is_fault_of_correction(problem, correction) }
  claim if succeeds {
    every at, listed in result {
      @is_recorded(listed) and (at == 0 or result[at - 1].number < listed.number)
    }
  }

  claim if succeeds {
    after = @bracket.corrected(@checked(correction))
    every index, game in @bracket.games {
      result.any(listed => listed.number == index + 1)
        == (index + 1 != @match_of(correction) and is_voided(game, after[index]))
    }
  }

  @bracket.voided_by(@checked(correction)).map(index => @result_at(index))
}

// Returns the matches that a correction would stop, in table order, and changes nothing. A match is
// stopped unless it's still ready with the same players, by the same paths.
export fn Tournament.stopped_by(self, correction: Correction) -> List<Assignment> fails Problem {
  claim succeeds == @can_correct(correction)
  claim if fails Problem(problem) { @is_fault_of_correction(problem, correction) }
  claim if succeeds {
    every at in 1..result.size { result[at - 1].table < result[at].table }
  }

  claim if succeeds {
    every it: Assignment {
      result.has(it) == @is_stopped_in(@bracket.corrected(@checked(correction)), it)
    }
  }

  @taken_off_tables(@bracket.games, @bracket.corrected(@checked(correction)))
}

// Returns the matches that a correction would put back on their tables, in table order, and changes
// nothing. Only taking back a withdrawal puts any back.
export fn Tournament.put_back_by(self, correction: Correction) -> List<Assignment> fails Problem {
  claim succeeds == @can_correct(correction)
  claim if fails Problem(problem) { @is_fault_of_correction(problem, correction) }
  claim if succeeds {
    every at in 1..result.size { result[at - 1].table < result[at].table }
  }

  claim if succeeds {
    after = @bracket.corrected(@checked(correction))
    every it: Assignment { result.has(it) == @is_taken_off(after, @bracket.games, it) }
  }

  // They're the ones that undoing the correction would take off again.
  @taken_off_tables(@bracket.corrected(@checked(correction)), @bracket.games)
}

// Makes a correction, and returns the results that it voided. To learn which matches it stops or
// puts back on their tables, call `stopped_by` or `put_back_by` first.
export fn Tournament.correct(edit self, correction: Correction) -> List<Result> fails Problem {
  spec before = old @bracket.games
  spec number = (old self).match_of(correction)

  // Refusals: just a proper correction is accepted, and any other changes nothing.
  claim succeeds == (old self).can_correct(correction)
  claim if fails { identical(self, old self) }
  claim if fails Problem(problem) { (old self).is_fault_of_correction(problem, correction) }

  // The draw and the seeding stay.
  claim @has_same_draw(old self)

  // Results: its own match has the new result, or else none.
  claim if succeeds and correction is :replace(right) { @is_recorded(right) }
  claim if succeeds and correction is not :replace(_) { not @is_played(number) }

  // Results: each other one stays just if its players' paths do.
  claim if succeeds { keeps_same_paths(before, @bracket.games, number - 1) }

  // Results: no other match changes unless one that feeds it did.
  claim if succeeds {
    is_correction(before, @bracket.games, @bracket.draw.fixtures, number - 1)
  }

  // Results: it returns just those that it voided, which are those that it said it would.
  claim if succeeds { result == (old self).voided_by(correction) }
  claim if succeeds {
    every index, game in before {
      result.any(listed => listed.number == index + 1)
        == (index + 1 != number and is_voided(game, @bracket.games[index]))
    }
  }

  // Withdrawals: only the one that's taken back ends, and none begins.
  claim correction is :reinstate(_) or identical(@bracket.withdrawn, old @bracket.withdrawn)
  claim every seed, player in @seeding {
    @bracket.withdrawn.has(seed)
      == ((old @bracket.withdrawn).has(seed) and correction != :reinstate(player))
  }

  // Withdrawals: once mine is taken back, no forfeit stands against me, and only losses put me out.
  claim if succeeds and correction is :reinstate(player) and @seeding.find(player) is some(seed) {
    @is_still_in(player) == (defeats(@bracket.games, seed) < 2)
      and every game in @bracket.games { not is_forfeit(game, seed) }
  }

  // Withdrawals: if both of a match's players have left, the side that had lost it still loses.
  claim if succeeds {
    keeps_losing_sides(before, @bracket.games, @bracket.withdrawn)
  }

  // The queue: standing results keep their order, and one that replaces a walkover is the latest.
  claim if succeeds {
    if correction is :replace(_) and not (old self).is_played(number) {
      @results == still_standing(old @results + [number - 1], @bracket.games)
    } else {
      @results == still_standing(old @results, @bracket.games)
    }
  }

  // Tables: none opens or closes, and a match keeps its own while its players' paths are the same.
  claim identical(@hall.open_tables, old @hall.open_tables)
  claim if succeeds {
    every table: TableNumber { @keeps_table(old self, table, correction) }
  }

  // Tables: it stops just the matches that it said it would.
  claim if succeeds {
    every it: Assignment {
      (old self).stopped_by(correction).has(it)
        == ((old self).is_on(it.table, it.pairing) and @match_on(it.table) is none)
    }
  }

  // Tables: it puts back just the matches that it said it would.
  claim if succeeds {
    every it: Assignment {
      (old self).put_back_by(correction).has(it)
        == (@is_on(it.table, it.pairing) and not (old self).is_on(it.table, it.pairing))
    }
  }

  voided = @voided_by(correction)
  change = @checked(correction)
  @bracket.correct(change)
  proof same_runs_are_same_paths(old @bracket, @bracket)
  @hall.follow(@bracket.games)
  amend_results(edit @results, change, @bracket.games)
  voided
}

// Returns what a correction does to the bracket, if it can be made.
fn Tournament.checked(self, correction: Correction) -> Change fails Problem {
  proof games_are_of_field(@bracket)
  match correction {
    :replace(right) => {
      at = @index_of(right.number)
      if not @bracket.games[at].is_decided() { fail :not_played(right.number) }
      :replace(at, @losing_side(@bracket.games[at], right))
    }
    :erase(number) => {
      at = @index_of(number)
      if @bracket.games[at].outcome is not :played(_) { fail :not_played(number) }
      :erase(at)
    }
    :reinstate(player) => {
      seed = @seed_of(player)
      if not @bracket.withdrawn.has(seed) { fail :not_withdrawn(player) }
      :reinstate(seed)
    }
  }
}

fn Tournament.result_at(self, at: Size) -> Result {
  proved require at < @bracket.games.size and @bracket.games[at].outcome is :played(_)
  claim result.number == at + 1 and @is_recorded(result)

  game = @bracket.games[at]
  proof games_are_of_field(@bracket)
  Result { number: at + 1, winner: @id_in(game.winner()), loser: @id_in(game.loser()) }
}

// Returns the matches that would leave their tables if the games went from `before` to `after`, in
// table order.
fn Tournament.taken_off_tables(self, before: [Game], after: [Game]) -> List<Assignment> {
  proved require before.size == @bracket.games.size and after.size == before.size
  claim every at in 1..result.size { result[at - 1].table < result[at].table }
  claim every it: Assignment { result.has(it) == @is_taken_off(before, after, it) }

  var listed = List<Assignment>()
  tables = @hall.tables()
  for done, table in tables {
    invariant every it in listed {
      tables[..done].has(it.table) and @is_taken_off(before, after, it)
    }

    invariant every it: Assignment {
      if tables[..done].has(it.table) and @is_taken_off(before, after, it) { listed.has(it) }
    }

    if @hall.game_on(table, before) is some(at) and @hall.game_on(table, after) is none {
      listed.push(Assignment { table, pairing: @pairing_at(at) })
    }
  }

  listed
}

// The rest are the terms that the claims use. They call none of the code that they judge.

// Any slip that has the right players can be entered: as a correction, if it can't be recorded.
spec fn Tournament.can_correct(self, correction: Correction) -> Bool {
  match correction {
    :replace(right) => @has_players_of(right) and not @can_record(right)
    :erase(number) => @is_played(number)
    :reinstate(player) => @is_withdrawn(player)
  }
}

// Whether a slip names both of its match's players, whatever became of the match.
spec fn Tournament.has_players_of(self, slip: Result) -> Bool {
  @bracket.games.get(slip.number - 1) is some(game)
    and (@is_in_seat(slip.winner, game.top) and @is_in_seat(slip.loser, game.bottom)
      or @is_in_seat(slip.loser, game.top) and @is_in_seat(slip.winner, game.bottom))
}

// Whether a reason for refusing a correction is true of its match or its player.
spec fn Tournament.is_fault_of_correction(self, problem: Problem, correction: Correction) -> Bool {
  if correction is :reinstate(player) {
    if not @seeding.has(player) { return problem == :unknown_player(player) }
    return problem == :not_withdrawn(player) and not @is_withdrawn(player)
  }

  number = @match_of(correction)
  game = @bracket.games.get(number - 1) else return problem == :unknown_match(number)
  if correction is :replace(_) and is_filled(game) and game.outcome != :open {
    problem == :wrong_players(number)
  } else {
    problem == :not_played(number) and game.outcome is not :played(_)
  }
}

// The match that a correction is for. For a withdrawal, that's the first one that it forfeited.
spec fn Tournament.match_of(self, correction: Correction) -> MatchNumber {
  match correction {
    :replace(Result { number, .. }) | :erase(number) => number
    :reinstate(player) => first_forfeit(@bracket.games, @seeding.find(player) else -1) + 1
  }
}

spec fn Tournament.is_played(self, number: MatchNumber) -> Bool {
  @bracket.games.get(number - 1) is some(game) and game.outcome is :played(_)
}

// Whether a match is on a table, but in `after` isn't ready with the same runs.
spec fn Tournament.is_stopped_in(self, after: [Game], it: Assignment) -> Bool {
  at = it.pairing.number - 1
  @is_on(it.table, it.pairing) and after.get(at) != @bracket.games.get(at)
}

// Whether a match was started on a table, and is as it was then in `before` but not in `after`.
spec fn Tournament.is_taken_off(self, before: [Game], after: [Game], it: Assignment) -> Bool {
  @hall.bookings.get(it.table) is some(booking)
    and it.pairing.number == booking.at + 1
    and @is_in_seat(it.pairing.top, booking.game.top)
    and @is_in_seat(it.pairing.bottom, booking.game.bottom)
    and before.get(booking.at) == booking.game
    and after.get(booking.at) != booking.game
}

// Whether a correction has left a table as it should. A booking stays unless its match has a
// result, or other players or paths. If it stays, so does a match that was on, and one that a
// withdrawal took off only goes back when one is taken back.
spec fn Tournament.keeps_table(
  self,
  before: Tournament,
  table: TableNumber,
  correction: Correction,
) -> Bool {
  if before.hall.bookings.get(table) is some(booking)
      and has_same_paths(before.bracket.games, @bracket.games, booking.at)
      and not @is_played(booking.at + 1) {
    @hall.bookings.get(table) == booking
      and (@match_on(table) == before.match_on(table)
        or before.is_free(table) and correction is :reinstate(_))
  } else {
    not @hall.bookings.has(table)
  }
}
