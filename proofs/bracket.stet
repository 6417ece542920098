// The lemmas behind the claims in bracket.stet.

part of bracket

// An unbeaten player's source gives someone with no loss, and a beaten one's someone with one.
proof fn lives_fit_source(
  fixtures: [Fixture],
  games: [Game],
  withdrawn: Set<Seed>,
  source: Source,
) {
  require is_wired(fixtures) and is_settled(games, fixtures, withdrawn)
  require comes_before(source, games.size)
  claim if is_unbeaten(fixtures, source) { is_fresh(sent_by(games, source)) }
  claim if is_beaten(fixtures, source) { has_dropped(sent_by(games, source)) }
  decreases rank(source)

  if source is :winner_of(at) | :loser_of(at) {
    lives_fit_source(fixtures, games, withdrawn, fixtures[at].top)
    lives_fit_source(fixtures, games, withdrawn, fixtures[at].bottom)
  }
}

spec fn is_fresh(seat: Seat) -> Bool {
  seat == :pending or seat is :player(run) and run.first_loss is none
}

spec fn has_dropped(seat: Seat) -> Bool {
  seat == :pending or seat is :player(run) and run.first_loss is not none
}

spec fn rank(source: Source) -> Int {
  claim result >= 0

  if source is :winner_of(at) | :loser_of(at) { at + 1 } else { 0 }
}

// Settling after a new result or a withdrawal takes nothing away from the first `count` games.
proof fn only_fills_in(
  before: Bracket,
  changed: [Game],
  after: [Game],
  withdrawn: Set<Seed>,
  count: Size,
) {
  require count <= after.size and changed.size == after.size and before.games.size == after.size
  require every seed in before.withdrawn { withdrawn.has(seed) }
  require is_settled(after, before.draw.fixtures, withdrawn)
  require every at, game in before.games {
    changed[at] == game
      or is_playable(game) and changed[at].outcome is :played(_) and is_filled_in(game, changed[at])
  }

  require every at, game in after {
    game == reseated(changed[at], game.top, game.bottom, withdrawn)
  }

  claim every at in 0..count { is_filled_in(changed[at], after[at]) }
  decreases count

  if count > 0 {
    at = count - 1
    only_fills_in(before, changed, after, withdrawn, at)
    fixture = before.draw.fixtures[at]
    prove fits_stage(before.draw.fixtures, at)
    prove is_seated(before.games, fixture, before.games[at])
      and is_sound(before.games[at], before.withdrawn)
    prove is_seated(after, fixture, after[at])
    prove every earlier in 0..at { is_filled_in(before.games[earlier], after[earlier]) }
    prove before.games[at].top == :pending or after[at].top == before.games[at].top
    prove before.games[at].bottom == :pending or after[at].bottom == before.games[at].bottom
    prove after[at].top != :nobody or before.games[at].outcome is :open | :not_needed by {
      only_decider_has_nobody(before.draw.fixtures, after, withdrawn, at)
    }

    prove is_filled_in(changed[at], after[at])
  }
}

proof fn only_decider_has_nobody(
  fixtures: [Fixture],
  games: [Game],
  withdrawn: Set<Seed>,
  at: Size,
) {
  require is_wired(fixtures) and is_settled(games, fixtures, withdrawn) and at < games.size
  claim games[at].bottom != :nobody
  claim games[at].top != :nobody or fixtures[at].stage == :decider

  lives_fit_source(fixtures, games, withdrawn, fixtures[at].top)
  lives_fit_source(fixtures, games, withdrawn, fixtures[at].bottom)
  if fixtures[at].stage == :decider and fixtures[at].bottom is :winner_of(final) {
    lives_fit_source(fixtures, games, withdrawn, fixtures[final].bottom)
  }
}

// Whether settling would make `after` of `before`, given who's now in its seats.
spec fn is_reseated(before: Game, after: Game, withdrawn: Set<Seed>) -> Bool {
  after == reseated(before, after.top, after.bottom, withdrawn)
}

// Settling leaves the first `count` games as they were, if each suits the withdrawals as it is.
proof fn earlier_games_stay(before: Bracket, after: [Game], withdrawn: Set<Seed>, count: Size) {
  require count <= after.size and is_settled(after, before.draw.fixtures, withdrawn)
  require every at in 0..count {
    is_sound(before.games[at], withdrawn) and is_reseated(before.games[at], after[at], withdrawn)
  }

  claim every at in 0..count { after[at] == before.games[at] }
  decreases count

  if count > 0 {
    last = count - 1
    earlier_games_stay(before, after, withdrawn, last)
  }
}

// Taking back a withdrawal amounts to correcting just the first game that it forfeited.
proof fn first_forfeit_is_corrected(before: Bracket, after: Bracket, seed: Seed) {
  require identical(before.draw, after.draw)
  require every other: Seed {
    after.withdrawn.has(other) == (other != seed and before.withdrawn.has(other))
  }

  require every at, game in before.games { is_reseated(game, after.games[at], after.withdrawn) }

  spec first = first_forfeit(before.games, seed)
  claim is_correction(before.games, after.games, before.draw.fixtures, first)

  earlier_games_stay(before, after.games, after.withdrawn, first)
  prove every later in first + 1..before.games.size {
    if is_forfeit(before.games[later], seed) {
      not has_same_runs(before.games[later], after.games[later])
    }
  } by {
    // The player no longer lost the first, so they can't reach another by the same path.
    seats_have_history(after, first)
    prove part_in(before.games[first], seed) == :lost
    prove part_in(after.games[first], seed) != :lost
    run_is_path(before, after, later)
  }
}

// A correction that restores the withdrawals, with no result in between, restores the games too.
pub proof fn games_come_back(
  before: Bracket,
  between: [Game],
  after: Bracket,
  at: Int,
  count: Size,
) {
  require identical(before.draw, after.draw) and count <= before.games.size
  require every seed: Seed { after.withdrawn.has(seed) == before.withdrawn.has(seed) }
  require has_same_results(before.games, between) and takes_nothing_back(before.games, between)
  require is_correction(between, after.games, before.draw.fixtures, at)
  require keeps_losing_sides(between, after.games, after.withdrawn)
  require if 0 <= at < between.size {
    between[at].outcome is not :played(_) and after.games[at].outcome is not :played(_)
  }

  claim every index in 0..count { after.games[index] == before.games[index] }
  decreases count

  if count > 0 {
    last = count - 1
    games_come_back(before, between, after, at, last)
  }
}

// Settling after a swap changes nothing in the first `count` games but those two players' seats.
proof fn only_two_move(
  before: Bracket,
  draw: Draw,
  after: [Game],
  one: Seed,
  other: Seed,
  count: Size,
) {
  require before.is_yet_to_play(one) and before.is_yet_to_play(other)
  require draw.is_swap_of(before.draw, one, other)
  require count <= after.size and is_settled(after, draw.fixtures, before.withdrawn)
  require every at, game in before.games { is_reseated(game, after[at], before.withdrawn) }
  claim every at in 0..count { after[at] == game_after_swap(before.games[at], one, other) }
  decreases count

  if count > 0 {
    at = count - 1
    only_two_move(before, draw, after, one, other, at)
    prove fits_stage(before.draw.fixtures, at)
    prove is_seated(before.games, before.draw.fixtures[at], before.games[at])
      and is_sound(before.games[at], before.withdrawn)
    prove is_seated(after, draw.fixtures[at], after[at])
    prove after[at].top == seat_after_swap(before.games[at].top, one, other)
    prove after[at].bottom == seat_after_swap(before.games[at].bottom, one, other)
    prove after[at] == game_after_swap(before.games[at], one, other)
  }
}

// The title is pending just as long as a game is open, and then one is ready.
proof fn title_waits_for_games(bracket: Bracket) {
  spec title = sent_by(bracket.games, bracket.draw.champion)
  claim title != :nobody
  claim (title == :pending) == bracket.games.any(game => is_playable(game))
  claim title == :pending or every game in bracket.games { game.outcome != :open }

  if bracket.draw.champion is :winner_of(last) {
    only_decider_has_nobody(bracket.draw.fixtures, bracket.games, bracket.withdrawn, last)
  }

  pending_has_cause(bracket, bracket.draw.champion)
  prove every at, game in bracket.games { game.outcome != :open or title == :pending } by {
    pending_reaches_title(bracket, at)
  }
}

proof fn pending_has_cause(bracket: Bracket, source: Source) {
  require comes_before(source, bracket.games.size)
  claim sent_by(bracket.games, source) != :pending or bracket.games.any(game => is_playable(game))
  decreases rank(source)

  if source is :winner_of(at) | :loser_of(at) {
    only_decider_has_nobody(bracket.draw.fixtures, bracket.games, bracket.withdrawn, at)
    pending_has_cause(bracket, bracket.draw.fixtures[at].top)
    pending_has_cause(bracket, bracket.draw.fixtures[at].bottom)
  }
}

proof fn pending_reaches_title(bracket: Bracket, at: Size) {
  require at < bracket.games.size
  claim parting(bracket.games[at]).0 != :pending
    or sent_by(bracket.games, bracket.draw.champion) == :pending
  decreases bracket.games.size - at

  if place_of(bracket.draw.fixtures, :winner_of(at)) is some(next) {
    pending_reaches_title(bracket, next)
  }
}

spec fn place_of(fixtures: [Fixture], source: Source) -> Int? {
  fixtures.find_where(fixture => fixture.top == source or fixture.bottom == source)
}

// Whether a player is champion, has a match to come, or has lost two that were played.
spec fn is_accounted_for(bracket: Bracket, seed: Seed) -> Bool {
  bracket.has_title(seed)
    or has_match_to_come(bracket.games, seed)
    or defeats(bracket.games, seed) >= 2
}

proof fn nobody_vanishes(bracket: Bracket) {
  claim every seed in 0..bracket.draw.field_size {
    bracket.withdrawn.has(seed) or is_accounted_for(bracket, seed)
  }

  prove every seed in 0..bracket.draw.field_size {
    if not bracket.withdrawn.has(seed) { is_accounted_for(bracket, seed) }
  } by {
    follow_player(bracket, :seed(seed), Run { seed })
  }
}

// Follows a player who hasn't withdrawn from one source to the next, until their run ends.
proof fn follow_player(bracket: Bracket, source: Source, run: Run) {
  require comes_before(source, bracket.games.size)
  require has_place(bracket.draw.fixtures, bracket.draw.champion, source)
  require sent_by(bracket.games, source) == :player(run) and not bracket.withdrawn.has(run.seed)
  require if run.first_loss is some(lost) {
    lost < rank(source) and is_defeat(bracket.games[lost], run.seed)
  }

  claim is_accounted_for(bracket, run.seed)
  decreases bracket.games.size - rank(source)

  if place_of(bracket.draw.fixtures, source) is some(at) {
    game = bracket.games[at]
    prove game.top == :player(run) or game.bottom == :player(run)
    if parting(game).0 == :player(run) {
      follow_player(bracket, :winner_of(at), run)
    } else if game.outcome != :open {
      prove is_defeat(game, run.seed) and parting(game).1 == :player(run)
      if run.first_loss is some(lost) {
        // This is their second loss, so their run ends here.
        two_losses(bracket, run.seed, lost, at)
      } else {
        last_lives(bracket, at)
        follow_player(bracket, :loser_of(at), Run { ..run, first_loss: at })
      }
    }
  }
}

proof fn two_losses(bracket: Bracket, seed: Seed, first: Size, second: Size) {
  require first < second < bracket.games.size
  require is_defeat(bracket.games[first], seed) and is_defeat(bracket.games[second], seed)
  claim defeats(bracket.games, seed) >= 2
}

// A game whose loser has nowhere to drop is only played by those who have lost before.
proof fn last_lives(bracket: Bracket, at: Size) {
  require at < bracket.games.size and bracket.games[at].outcome is :played(_)
  claim bracket.draw.fixtures[at].stage is :winners | :final
    or has_dropped(parting(bracket.games[at]).1)

  fixtures = bracket.draw.fixtures
  lives_fit_source(fixtures, bracket.games, bracket.withdrawn, fixtures[at].top)
  lives_fit_source(fixtures, bracket.games, bracket.withdrawn, fixtures[at].bottom)
  if fixtures[at].stage == :decider and fixtures[at].bottom is :winner_of(final) {
    lives_fit_source(fixtures, bracket.games, bracket.withdrawn, fixtures[final].bottom)
  }
}
