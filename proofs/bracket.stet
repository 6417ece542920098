// The lemmas behind the claims in bracket.stet.

part of bracket

// An unbeaten player's source gives someone with no loss, and a beaten one's someone with one.
proof fn lives_fit_source(
  fixtures: [Fixture],
  games: [Game],
  withdrawn: Set<Seed>,
  source: Source,
) {
  require is_wired(fixtures) and is_settled(games, fixtures, withdrawn)
  require comes_before(source, games.size)
  claim if is_unbeaten(fixtures, source) { is_fresh(arrival(games, source)) }
  claim if is_beaten(fixtures, source) { has_dropped(arrival(games, source)) }
  decreases rank(source)

  if source is :winner_of(at) | :loser_of(at) {
    prove fits_stage(fixtures, at)
    lives_fit_source(fixtures, games, withdrawn, fixtures[at].top)
    lives_fit_source(fixtures, games, withdrawn, fixtures[at].bottom)
  }
}

spec fn is_fresh(seat: Seat) -> Bool {
  seat == :pending or seat is :player(run) and run.first_loss is none
}

spec fn has_dropped(seat: Seat) -> Bool {
  seat == :pending or seat is :player(run) and run.first_loss is not none
}

spec fn rank(source: Source) -> Int {
  claim result >= 0

  if source is :winner_of(at) | :loser_of(at) { at + 1 } else { 0 }
}

// Whether a game has at most gained players and an outcome.
spec fn is_filled_in(before: Game, after: Game) -> Bool {
  (before.top == :pending or after.top == before.top)
    and (before.bottom == :pending or after.bottom == before.bottom)
    and (before.outcome == :open or after.outcome == before.outcome)
}

// Settling after a new result or a withdrawal takes nothing away from the first `count` games.
proof fn only_fills_in(
  before: Bracket,
  changed: [Game],
  after: [Game],
  withdrawn: Set<Seed>,
  count: Size,
) {
  require count <= after.size and changed.size == after.size and before.games.size == after.size
  require every seed in before.withdrawn { withdrawn.has(seed) }
  require is_settled(after, before.draw.fixtures, withdrawn)
  require every at, game in before.games {
    changed[at] == game
      or game.is_ready() and changed[at].outcome is :played(_) and is_filled_in(game, changed[at])
  }

  require every at, game in after {
    game == reseated(changed[at], game.top, game.bottom, withdrawn)
  }

  claim every at in 0..count { is_filled_in(changed[at], after[at]) }
  decreases count

  if count > 0 {
    at = count - 1
    only_fills_in(before, changed, after, withdrawn, at)
    fixture = before.draw.fixtures[at]
    prove fits_stage(before.draw.fixtures, at)
    prove is_seated(before.games, fixture, before.games[at])
      and is_sound(before.games[at], before.withdrawn)
    prove is_seated(after, fixture, after[at])
    prove every earlier in 0..at { is_filled_in(before.games[earlier], after[earlier]) }
    prove before.games[at].top == :pending or after[at].top == before.games[at].top
    prove before.games[at].bottom == :pending or after[at].bottom == before.games[at].bottom
    prove after[at].top != :nobody or before.games[at].outcome is :open | :not_needed by {
      only_decider_has_nobody(before.draw.fixtures, after, withdrawn, at)
    }

    prove is_filled_in(changed[at], after[at])
  }
}

proof fn only_decider_has_nobody(
  fixtures: [Fixture],
  games: [Game],
  withdrawn: Set<Seed>,
  at: Size,
) {
  require is_wired(fixtures) and is_settled(games, fixtures, withdrawn) and at < games.size
  claim games[at].bottom != :nobody
  claim games[at].top != :nobody or fixtures[at].stage == :decider

  prove fits_stage(fixtures, at)

  lives_fit_source(fixtures, games, withdrawn, fixtures[at].top)
  lives_fit_source(fixtures, games, withdrawn, fixtures[at].bottom)
  if fixtures[at].stage == :decider and fixtures[at].bottom is :winner_of(final) {
    prove fits_stage(fixtures, final)
    lives_fit_source(fixtures, games, withdrawn, fixtures[final].top)
    lives_fit_source(fixtures, games, withdrawn, fixtures[final].bottom)
  }
}

// Settling after a change to the game at `at` leaves the first `count` games as they were.
proof fn earlier_games_stay(before: Bracket, after: [Game], at: Size, count: Size) {
  require count <= at < after.size and is_settled(after, before.draw.fixtures, before.withdrawn)
  require every index in 0..at {
    after[index]
      == reseated(before.games[index], after[index].top, after[index].bottom, before.withdrawn)
  }

  claim every index in 0..count { after[index] == before.games[index] }
  decreases count

  if count > 0 {
    last = count - 1
    earlier_games_stay(before, after, at, last)
    prove fits_stage(before.draw.fixtures, last)
    prove is_seated(before.games, before.draw.fixtures[last], before.games[last])
    prove is_seated(after, before.draw.fixtures[last], after[last])
    prove has_same_runs(before.games[last], after[last])
  }
}
