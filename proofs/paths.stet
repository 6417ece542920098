// The code compares two paths by the first loss alone. These lemmas say that that's enough.

part of bracket

pub proof fn same_runs_are_same_paths(before: Bracket, after: Bracket) {
  require identical(before.draw, after.draw)
  claim every at, game in before.games {
    if is_filled(game) {
      has_same_runs(game, after.games[at]) == has_same_paths(before.games, after.games, at)
    }
  } by {
    run_is_path(before, after, at)
  }
}

proof fn run_is_path(before: Bracket, after: Bracket, at: Size) {
  require identical(before.draw, after.draw) and at < before.games.size
  claim if before.games[at].top is :player(run) {
    (after.games[at].top == :player(run)) == has_same_path(before.games, after.games, run.seed, at)
  }

  claim if before.games[at].bottom is :player(run) {
    (after.games[at].bottom == :player(run))
      == has_same_path(before.games, after.games, run.seed, at)
  }

  seats_have_history(before, at)
  seats_have_history(after, at)
  if before.games[at].top is :player(run) {
    if after.games[at].top == :player(run) { same_run_same_parts(before, after, run, at, at) }
    if has_same_parts(before.games, after.games, run.seed, at) {
      same_parts_same_seat(before, after, run.seed, at)
    }
  }

  if before.games[at].bottom is :player(run) {
    // The same goes for the other seat.
    if after.games[at].bottom == :player(run) { same_run_same_parts(before, after, run, at, at) }
    if has_same_parts(before.games, after.games, run.seed, at) {
      same_parts_same_seat(before, after, run.seed, at)
    }
  }
}

proof fn same_run_same_parts(before: Bracket, after: Bracket, run: Run, end: Size, count: Size) {
  require identical(before.draw, after.draw) and count <= end
  require has_history(before.games, end, run) and has_history(after.games, end, run)
  claim has_same_parts(before.games, after.games, run.seed, count)
  decreases count

  if count > 0 {
    at = count - 1
    same_run_same_parts(before, after, run, end, at)
    same_parts_same_seat(before, after, run.seed, at)
    same_parts_same_seat(after, before, run.seed, at)
  }
}

proof fn same_parts_same_seat(before: Bracket, after: Bracket, seed: Seed, at: Size) {
  require identical(before.draw, after.draw) and at < before.games.size
  require has_same_parts(before.games, after.games, seed, at)
  claim if holds(before.games[at].top, seed) { after.games[at].top == before.games[at].top }
  claim if holds(before.games[at].bottom, seed) {
    after.games[at].bottom == before.games[at].bottom
  }

  fixture = before.draw.fixtures[at]
  sources_go_one_way(before.draw, at)
  prove is_seated(before.games, fixture, before.games[at])
    and is_seated(after.games, fixture, after.games[at])
  if before.games[at].top is :player(run) and run.seed == seed {
    same_parts_same_source(before, after, fixture.top, at, run)
  }

  if before.games[at].bottom is :player(run) and run.seed == seed {
    same_parts_same_source(before, after, fixture.bottom, at, run)
  }
}

proof fn same_parts_same_source(
  before: Bracket,
  after: Bracket,
  source: Source,
  count: Size,
  run: Run,
) {
  require identical(before.draw, after.draw) and is_unused(before.draw.fixtures, source, count)
  require sent_by(before.games, source) == :player(run)
  require has_same_parts(before.games, after.games, run.seed, count)
  claim sent_by(after.games, source) == :player(run)

  if source is :winner_of(at) | :loser_of(at) {
    seats_have_history(before, at)
    seats_have_history(after, at)
    (was, now) = (parting(before.games[at]), parting(after.games[at]))
    (was_seat, now_seat) = if source is :winner_of(_) { (was.0, now.0) } else { (was.1, now.1) }
    prove holds(was_seat, run.seed) and holds(now_seat, run.seed)
    if was_seat is :player(one) and now_seat is :player(other) {
      same_parts_same_run(before.games, after.games, at, one, other)
    }
  }
}

proof fn same_parts_same_run(before: [Game], after: [Game], count: Size, one: Run, other: Run) {
  require has_history(before, count, one) and has_history(after, count, other)
  require before.size == after.size and one.seed == other.seed
  require has_same_parts(before, after, one.seed, count)
  claim one == other

  if one.first_loss is some(lost) { prove part_in(after[lost], one.seed) == :lost }
  if other.first_loss is some(lost) { prove part_in(before[lost], one.seed) == :lost }
}
