// The lemmas that say that a player is in one place at a time, and carries their own history.

part of bracket

// Returns the source that brought a game's winner or loser to it.
spec fn came_by(bracket: Bracket, at: Size, has_won: Bool) -> Source {
  require at < bracket.games.size

  bottom_lost = bracket.games[at].outcome is :played(:bottom) | :forfeited(:bottom)
  if bottom_lost == has_won {
    bracket.draw.fixtures[at].top
  } else {
    bracket.draw.fixtures[at].bottom
  }
}

// Returns where the player from a source was, just before the game at `at`.
spec fn one_back(bracket: Bracket, source: Source, at: Size) -> Source {
  require at < bracket.games.size

  if source == :winner_of(at) {
    came_by(bracket, at, true)
  } else if source == :loser_of(at) {
    came_by(bracket, at, false)
  } else {
    source
  }
}

proof fn step_back(bracket: Bracket, source: Source, at: Size, seed: Int) {
  require is_unused(bracket.draw.fixtures, source, at + 1)
  require holds(sent_by(bracket.games, source), seed)
  claim is_unused(bracket.draw.fixtures, one_back(bracket, source, at), at)
  claim holds(sent_by(bracket.games, one_back(bracket, source, at)), seed)

  sources_go_one_way(bracket.draw, at)
}

// After the first `count` games, only one source that's left has a given player.
proof fn one_source_each(bracket: Bracket, one: Source, other: Source, count: Size, seed: Int) {
  require is_unused(bracket.draw.fixtures, one, count)
    and is_unused(bracket.draw.fixtures, other, count)
  require holds(sent_by(bracket.games, one), seed) and holds(sent_by(bracket.games, other), seed)
  claim one == other
  decreases count

  if count > 0 {
    at = count - 1
    sources_go_one_way(bracket.draw, at)

    // One game earlier, both were the same source, and a game sends each of its players one way.
    step_back(bracket, one, at, seed)
    step_back(bracket, other, at, seed)
    one_source_each(bracket, one_back(bracket, one, at), one_back(bracket, other, at), at, seed)
  }
}

// Whether a player has finished with the first `count` games, and lost just the one that their run
// says.
spec fn has_history(games: [Game], count: Int, run: Run) -> Bool {
  count <= games.size
    and (run.first_loss is none or run.first_loss is some(lost) and lost < count)
    and every at in 0..count {
      part_in(games[at], run.seed) != :due
        and (part_in(games[at], run.seed) == :lost) == (run.first_loss == at)
    }
}

proof fn source_has_history(bracket: Bracket, source: Source, count: Size, run: Run) {
  require is_unused(bracket.draw.fixtures, source, count)
  require needs_place(bracket.draw.field_size, bracket.draw.fixtures, source)
  require sent_by(bracket.games, source) == :player(run)
  claim run.seed < bracket.draw.field_size and has_history(bracket.games, count, run)
  decreases count

  if count > 0 {
    at = count - 1
    fixture = bracket.draw.fixtures[at]
    back = one_back(bracket, source, at)
    sources_go_one_way(bracket.draw, at)
    step_back(bracket, source, at, run.seed)
    prove is_seated(bracket.games, fixture, bracket.games[at])
    if holds(bracket.games[at].top, run.seed) {
      one_source_each(bracket, back, fixture.top, at, run.seed)
    }

    if holds(bracket.games[at].bottom, run.seed) {
      one_source_each(bracket, back, fixture.bottom, at, run.seed)
    }

    if sent_by(bracket.games, back) is :player(earlier) {
      source_has_history(bracket, back, at, earlier)
    }
  }
}

// A game's players are two different members of the field, who are done with the games before it.
pub proof fn seats_have_history(bracket: Bracket, at: Size) {
  require at < bracket.games.size

  spec game = bracket.games[at]
  claim if game.top is :player(run) {
    run.seed < bracket.draw.field_size
      and has_history(bracket.games, at, run)
      and not holds(game.bottom, run.seed)
  }

  claim if game.bottom is :player(run) {
    run.seed < bracket.draw.field_size and has_history(bracket.games, at, run)
  }

  fixture = bracket.draw.fixtures[at]
  sources_go_one_way(bracket.draw, at)
  if game.top is :player(run) {
    source_has_history(bracket, fixture.top, at, run)
    if holds(game.bottom, run.seed) {
      one_source_each(bracket, fixture.top, fixture.bottom, at, run.seed)
    }
  }

  // The same goes for the other seat.
  if game.bottom is :player(run) { source_has_history(bracket, fixture.bottom, at, run) }
}

proof fn champion_has_history(bracket: Bracket) {
  claim if sent_by(bracket.games, bracket.draw.champion) is :player(run) {
    run.seed < bracket.draw.field_size
      and defeats(bracket.games, run.seed) < 2
      and not has_match_to_come(bracket.games, run.seed)
  }

  // No game takes the champion's source, so their history covers every game.
  champion_goes_nowhere(bracket.draw)
  if sent_by(bracket.games, bracket.draw.champion) is :player(run) {
    source_has_history(bracket, bracket.draw.champion, bracket.games.size, run)
    one_defeat_at_most(bracket.games, run.seed, run.first_loss else 0)
  }
}

proof fn one_defeat_at_most(games: [Game], seed: Int, only: Int) {
  require every at, game in games { at == only or not is_defeat(game, seed) }
  claim defeats(games, seed) <= Int(0 <= only < games.size)
}

// A player who's due in a game is in no later one, and isn't out.
pub proof fn due_player_is_in(bracket: Bracket, at: Size, seed: Seed) {
  require at < bracket.games.size and part_in(bracket.games[at], seed) == :due
  claim not bracket.is_out(seed) and seed < bracket.draw.field_size
  claim every other, game in bracket.games { other == at or part_in(game, seed) != :due }

  seats_have_history(bracket, at)
  prove every later in at + 1..bracket.games.size {
    part_in(bracket.games[later], seed) == :absent
  } by {
    seats_have_history(bracket, later)
  }

  seat = if holds(bracket.games[at].top, seed) {
    bracket.games[at].top
  } else {
    bracket.games[at].bottom
  }

  if seat is :player(run) {
    one_defeat_at_most(bracket.games, seed, run.first_loss else 0)
  }
}

proof fn no_third_defeat(bracket: Bracket, seed: Seed, count: Size) {
  require count <= bracket.games.size
  claim defeats(bracket.games[..count], seed) <= 2
  decreases count

  if count > 0 {
    at = count - 1
    no_third_defeat(bracket, seed, at)
    seats_have_history(bracket, at)
    if is_defeat(bracket.games[at], seed) and parting(bracket.games[at]).1 is :player(run) {
      prove every other, game in bracket.games[..at] {
        run.first_loss == other or not is_defeat(game, seed)
      }
    }
  }
}

// A player has a match to come just as long as they're neither out nor champion.
pub proof fn player_has_one_status(bracket: Bracket, seed: Seed) {
  require seed < bracket.draw.field_size
  claim has_match_to_come(bracket.games, seed)
    == not (bracket.is_out(seed) or bracket.has_title(seed))
  claim defeats(bracket.games, seed) <= if bracket.has_title(seed) { 1 } else { 2 }

  nobody_vanishes(bracket)
  champion_has_history(bracket)
  no_third_defeat(bracket, seed, bracket.games.size)
  if bracket.games.find_where(game => part_in(game, seed) == :due) is some(at) {
    due_player_is_in(bracket, at, seed)
  }
}

// Whether a player is due in a given seat, or in a game before it.
spec fn is_due_by(bracket: Bracket, seed: Int, at: Size, side: Side) -> Bool {
  at < bracket.games.size
    and (holds(seat_on(bracket.games[at], side), seed)
      or any earlier in 0..at { part_in(bracket.games[earlier], seed) == :due })
}

spec fn is_in_play(bracket: Bracket, at: Size, side: Side) -> Bool {
  at < bracket.games.size
    and (bracket.games[at].outcome == :open or seat_on(bracket.games[at], side) == :pending)
}

// A seat that's in play has a player who's still in, or waits for seats that are in play.
proof fn seat_in_play(bracket: Bracket, at: Size, side: Side) {
  require is_in_play(bracket, at, side)

  spec source = source_on(bracket.draw.fixtures[at], side)
  claim if seat_on(bracket.games[at], side) is :player(run) {
    part_in(bracket.games[at], run.seed) == :due and bracket.is_contender(run.seed)
  } else if source is :winner_of(earlier) | :loser_of(earlier) {
    earlier < at
      and (bracket.games[earlier].outcome == :forfeited(:top) or is_in_play(bracket, earlier, :top))
      and (bracket.games[earlier].outcome == :forfeited(:bottom)
        or is_in_play(bracket, earlier, :bottom))
  }

  only_decider_has_nobody(bracket.draw.fixtures, bracket.games, bracket.withdrawn, at)
  if seat_on(bracket.games[at], side) is :player(run) {
    due_player_is_in(bracket, at, run.seed)
  } else if source is :winner_of(earlier) | :loser_of(earlier) {
    only_decider_has_nobody(bracket.draw.fixtures, bracket.games, bracket.withdrawn, earlier)
  }
}

// Whether a search has listed a seat's player, or has been to the game that the seat waits for.
spec fn is_searched(
  bracket: Bracket,
  seeds: [Int],
  visited: Set<Size>,
  at: Size,
  side: Side,
) -> Bool {
  game = bracket.games.get(at) else return false
  if seat_on(game, side) is :player(run) {
    seeds.has(run.seed) or bracket.withdrawn.has(run.seed)
  } else if source_on(bracket.draw.fixtures[at], side) is :winner_of(earlier) | :loser_of(earlier) {
    visited.has(earlier)
  } else {
    true
  }
}

proof fn search_misses_nobody(
  bracket: Bracket,
  seeds: [Int],
  visited: Set<Size>,
  seed: Seed,
  at: Size,
  side: Side,
) {
  require is_searched(bracket, seeds, visited, at, side)
  require every earlier in visited {
    every from: Side { is_searched(bracket, seeds, visited, earlier, from) }
  }

  claim if bracket.may_reach(seed, at, side) { seeds.has(seed) }
  decreases at

  if seat_on(bracket.games[at], side) is not :player(_)
      and source_on(bracket.draw.fixtures[at], side) is :winner_of(earlier) | :loser_of(earlier) {
    search_misses_nobody(bracket, seeds, visited, seed, earlier, :top)
    search_misses_nobody(bracket, seeds, visited, seed, earlier, :bottom)
  }
}

spec fn unvisited(visited: Set<Size>, count: Size) -> Int {
  claim result >= 0

  if count == 0 {
    0
  } else {
    unvisited(visited, count - 1) + Int(not visited.has(count - 1))
  }
}

proof fn one_more_visited(before: Set<Size>, after: Set<Size>, added: Size, count: Size) {
  require not before.has(added)
    and every at: Size { after.has(at) == (at == added or before.has(at)) }
  claim unvisited(after, count) == unvisited(before, count) - Int(added < count)
}

pub proof fn games_are_of_field(bracket: Bracket) {
  claim every at, game in bracket.games { is_of_field(game, bracket.draw.field_size) } by {
    seats_have_history(bracket, at)
  }
}
