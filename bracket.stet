// Tracks who is in each match of a draw, and how each match ended. Players are known by their
// seeds.

part proofs/bracket, proofs/players, proofs/paths

import ./draw {
  Draw, Fixture, Seed, Side, Source, are_seeded, champion_goes_nowhere, comes_before, fits_stage,
  has_place, is_beaten, is_unbeaten, is_unused, is_wired, needs_place, sources_go_one_way, stand_in,
}

// A player, and the path that brought them to a match. In a fixed draw, the match that they first
// lost settles the whole path, since they won all the others.
pub data Run { seed: Seed, first_loss: Size? = none }

// One side of a match. `nobody` is what a player's second loss leaves to drop, so it's in the
// decider when the first final has settled the title.
pub type Seat = pending | nobody | player(Run)

// A match that has ended names the side that lost it.
pub type Outcome = open | played(Side) | forfeited(Side) | not_needed

pub data Game { top: Seat = :pending, bottom: Seat = :pending, outcome: Outcome = :open }

// What a correction does. `replace` makes a game a played one, which the given side lost.
pub type Change = replace(Size, Side) | erase(Size) | reinstate(Seed)

pub fn Seat.seed(self) -> Seed? {
  if self is :player(run) { run.seed } else { none }
}

pub fn Game.seat(self, side: Side) -> Seat {
  if side == :top { @top } else { @bottom }
}

pub fn Game.is_ready(self) -> Bool { @outcome == :open and @has_players() }

// Whether it has both a winner and a loser, by play or by a walkover.
pub fn Game.is_decided(self) -> Bool { @outcome != :open and @has_players() }

pub fn Game.has_player(self, seed: Seed) -> Bool { @top.seed() == seed or @bottom.seed() == seed }

fn Game.has_players(self) -> Bool { @top is :player(_) and @bottom is :player(_) }

pub fn Game.winner(self) -> Seat {
  match @outcome {
    :open => :pending
    :played(side) | :forfeited(side) => @seat(side.other())
    :not_needed => @bottom
  }
}

pub fn Game.loser(self) -> Seat {
  match @outcome {
    :open => :pending
    :played(side) | :forfeited(side) => @seat(side)
    :not_needed => :nobody
  }
}

// There's a game for each of the draw's fixtures, at the same index.
pub type Bracket {
  pub readonly draw: Draw,
  pub readonly games: List<Game>,
  pub readonly withdrawn: Set<Seed>,
}
  claim is_settled(@games, @draw.fixtures, @withdrawn)
  claim every method except [swap] { identical(@draw, old @draw) }
  claim every method except [withdraw, correct] { identical(@withdrawn, old @withdrawn) }

pub fn Bracket.new(field_size: Size) -> Bracket {
  require field_size >= 1
  claim result.draw.field_size == field_size and result.is_unplayed()
  claim are_seeded(field_size, result.draw.fixtures)

  draw = Draw.new(field_size)
  var games = List.filled(draw.fixtures.size, Game {})
  withdrawn = Set<Seed>()
  settle(edit games, draw.fixtures, withdrawn)
  Bracket { draw, games, withdrawn }
}

pub fn Bracket.record(edit self, at: Size, loser: Side) {
  require at < @games.size and @games[at].is_ready()
  claim @games[at] == Game { ..(old @games)[at], outcome: :played(loser) }
  claim has_same_results((old @games).with_item_at(at, @games[at]), @games)
  claim takes_nothing_back(old @games, @games)

  @games[at].outcome = :played(loser)
  spec changed = @games
  settle(edit @games, @draw.fixtures, @withdrawn)
  proof only_fills_in(old self, changed, @games, @withdrawn, @games.size)
}

pub fn Bracket.withdraw(edit self, seed: Seed) {
  claim has_same_results(old @games, @games)
  claim takes_nothing_back(old @games, @games)
  claim every other: Seed {
    @withdrawn.has(other) == (other == seed or (old @withdrawn).has(other))
  }

  @withdrawn.add(seed)
  settle(edit @games, @draw.fixtures, @withdrawn)
  proof only_fills_in(old self, old @games, @games, @withdrawn, @games.size)
}

// Gives each of two players the other's place in the draw.
pub fn Bracket.swap(edit self, one: Seed, other: Seed) {
  proved require @draw.may_swap(one, other) and @is_yet_to_play(one) and @is_yet_to_play(other)
  claim @is_swap_of(old self, one, other)
  claim has_same_results(old @games, @games)

  @draw.swap(one, other)
  settle(edit @games, @draw.fixtures, @withdrawn)
  proof only_two_move(old self, @draw, @games, one, other, @games.size)
}

pub fn Bracket.correct(edit self, change: Change) {
  proved require @can_make(change)

  spec at = game_of(change, old @games)
  claim @games == (old self).corrected(change)
  claim is_correction(old @games, @games, @draw.fixtures, at)
  claim keeps_same_paths(old @games, @games, at)
  claim identical(@withdrawn, withdrawn_after(old @withdrawn, change))
  claim every index, game in @games {
    if game.outcome is :played(_) {
      (old @games)[index].outcome is :played(_) or change is :replace(_, _) and index == at
    }
  }

  @games = @corrected(change)
  @withdrawn = withdrawn_after(@withdrawn, change)
  if change is :reinstate(seed) {
    proof first_forfeit_is_corrected(old self, self, seed)
  }

  proof same_runs_are_same_paths(old self, self)
}

// Returns the other games whose results `correct` would take away, in order.
pub fn Bracket.voided_by(self, change: Change) -> List<Size> {
  proved require @can_make(change)
  claim every index in result { index < @games.size and @games[index].outcome is :played(_) }
  claim every later in 1..result.size { result[later - 1] < result[later] }
  claim every index, game in @games {
    result.has(index)
      == (index != game_of(change, @games) and is_voided(game, @corrected(change)[index]))
  }

  after = @corrected(change)
  var voided = List<Size>()
  for index, game in @games {
    invariant every listed in voided { listed < index }

    if game.outcome is :played(_)
        and after[index].outcome is not :played(_)
        and change != :erase(index) {
      voided.push(index)
    }
  }

  voided
}

// Returns the games as `correct` would leave them.
pub fn Bracket.corrected(self, change: Change) -> List<Game> {
  proved require @can_make(change)
  claim is_settled(result, @draw.fixtures, withdrawn_after(@withdrawn, change))
  claim if change is :replace(at, _) | :erase(at) {
    is_correction(@games, result, @draw.fixtures, at)
  }

  claim keeps_losing_sides(@games, result, withdrawn_after(@withdrawn, change))
  claim if change is :replace(at, loser) { result[at].outcome == :played(loser) }
  claim if change is :erase(at) { result[at].outcome is not :played(_) }
  claim if change is :reinstate(_) {
    every at, game in @games {
      is_reseated(game, result[at], withdrawn_after(@withdrawn, change))
    }
  }

  var games = copy @games
  if change is :replace(at, loser) { games[at].outcome = :played(loser) }
  if change is :erase(at) and games[at].outcome is :played(loser) {
    games[at].outcome = :forfeited(loser)
  }

  // Settling opens a forfeited game again, unless one of its players is really withdrawn.
  settle(edit games, @draw.fixtures, withdrawn_after(@withdrawn, change))
  if change is :replace(at, _) | :erase(at) {
    proof earlier_games_stay(self, games, @withdrawn, at)
  }

  games
}

fn withdrawn_after(take withdrawn: Set<Seed>, change: Change) -> Set<Seed> {
  if change is :reinstate(seed) { _ = withdrawn.swap_remove(seed) }
  withdrawn
}

pub fn Bracket.champion(self) -> Seed? {
  claim (result is none) == @games.any(game => is_playable(game))
  claim every seed in 0..@draw.field_size { @has_title(seed) == (result == seed) }
  claim if result is some(champion) {
    champion < @draw.field_size
      and defeats(@games, champion) < 2
      and every seed in 0..@draw.field_size { seed == champion or @is_out(seed) }
  }

  proof title_waits_for_games(self)
  proof nobody_vanishes(self)
  proof champion_has_history(self)
  arrival(@games, @draw.champion).seed()
}

// Counts only matches that were played.
pub fn Bracket.losses(self, seed: Seed) -> Size {
  claim result == defeats(@games, seed)

  @games.count(game => game.outcome is :played(_) and game.loser().seed() == seed)
}

// Returns who a player could face in the next match that they play, in order, if nobody else
// withdraws.
pub fn Bracket.next_opponents(self, seed: Seed) -> List<Seed> {
  claim every other in result { other != seed and @is_contender(other) }
  claim has_match_to_come(@games, seed) or result.is_empty()
  claim every game in @games {
    if game.outcome == :open and game.top is :player(top) and game.bottom is :player(bottom) {
      (top.seed != seed or result == [bottom.seed])
        and (bottom.seed != seed or result == [top.seed])
    }
  }

  claim every other: Seed { result.has(other) == @may_face(seed, other) }

  for at, game in @games {
    for side in Side.all {
      if game.outcome == :open and game.seat(side).seed() == seed {
        proof seats_have_history(self, at)
        proof due_player_is_in(self, at, seed)
        return @contenders(at, side.other())
      }
    }
  }

  []
}

// Returns who could come to be in a seat, in order. Either player may win a match that's open, so
// both could go on to either of the places that it leads to.
fn Bracket.contenders(self, at: Size, side: Side) -> List<Seed> {
  proved require at < @games.size and @games[at].outcome == :open
  claim every seed in result { is_due_by(self, seed, at, side) and @is_contender(seed) }
  claim if seat_on(@games[at], side) is :player(run) { result == [run.seed] }
  claim every seed: Seed { result.has(seed) == @may_reach(seed, at, side) }

  var seeds = List<Seed>(), seats: List<(Size, Side)> = [(at, side)], visited = Set<Size>()
  while seats.pop() is some((index, seat_side)) {
    invariant every seat in seats {
      is_in_play(self, seat.0, seat.1) and (seat.0 < at or seat == (at, side))
    }

    invariant every seed in seeds { is_due_by(self, seed, at, side) and @is_contender(seed) }
    invariant if seat_on(@games[at], side) is :player(run) {
      seeds == [run.seed] and seats.is_empty() or seeds.is_empty() and seats == [(at, side)]
    }

    // All that's found leads to the seat that was asked about, and nothing that does is dropped.
    invariant every seed in seeds { @may_reach(seed, at, side) }
    invariant every seat in seats {
      every seed: Seed {
        if @may_reach(seed, seat.0, seat.1) { @may_reach(seed, at, side) }
      }
    }

    invariant seats.has((at, side)) or is_searched(self, seeds, visited, at, side)
    invariant every earlier in visited {
      every from: Side {
        seats.has((earlier, from)) or is_searched(self, seeds, visited, earlier, from)
      }
    }

    decreases (unvisited(visited, @games.size), seats.size)

    proof seat_in_play(self, index, seat_side)
    if @games[index].seat(seat_side) is :player(run) {
      seeds.push(run.seed)
    } else if @draw.fixtures[index].source(seat_side) is :winner_of(earlier) | :loser_of(earlier)
        and not visited.has(earlier) {
      spec before = visited
      visited.add(earlier)
      proof one_more_visited(before, visited, earlier, @games.size)
      for from in Side.all {
        if @games[earlier].outcome != :forfeited(from) { seats.push((earlier, from)) }
      }
    }
  }

  prove every seed: Seed {
    if @may_reach(seed, at, side) { seeds.has(seed) }
  } by {
    search_misses_nobody(self, seeds, visited, seed, at, side)
  }

  seeds.sorted()
}

// Brings each game into line with the ones before it, after a change to one of them.
fn settle(edit games: [Game], fixtures: [Fixture], withdrawn: Set<Seed>) {
  proved require is_wired(fixtures) and games.size == fixtures.size
  proved require every game in games { game.outcome is not :played(_) or is_filled(game) }
  claim is_settled(games, fixtures, withdrawn)
  claim every at, game in games {
    game == reseated((old games)[at], game.top, game.bottom, withdrawn)
  }

  for at, fixture in fixtures {
    // One pass is enough, since a game's players only come from the games before it.
    invariant every done in 0..at { is_seated(games, fixtures[done], games[done]) }

    (top, bottom) = (arrival(games, fixture.top), arrival(games, fixture.bottom))
    games[at] = reseated(games[at], top, bottom, withdrawn)
  }
}

fn arrival(games: [Game], source: Source) -> Seat {
  proved require comes_before(source, games.size)
  claim result == sent_by(games, source)

  match source {
    :seed(seed) => :player(Run { seed })
    :winner_of(at) => games[at].winner()
    :loser_of(at) => after_losing(games[at].loser(), at)
  }
}

fn after_losing(loser: Seat, at: Size) -> Seat {
  :player(run) = loser else return loser
  if run.first_loss is none { :player(Run { ..run, first_loss: at }) } else { :nobody }
}

// Returns what becomes of a game once these are in its seats.
//
// A player who has withdrawn forfeits at once, even if their opponent isn't known yet, and drops
// like any other loser. So nobody waits for a match whose outcome can't matter to them.
fn reseated(before: Game, top: Seat, bottom: Seat, withdrawn: Set<Seed>) -> Game {
  if before.outcome is :played(_) and before.top == top and before.bottom == bottom {
    return before
  }

  // If both have withdrawn, the same side loses as before, since the other may have played on.
  top_lost = before.outcome is :played(:top) | :forfeited(:top)
  outcome: Outcome = if top == :nobody {
    :not_needed
  } else if is_absent(top, withdrawn) and (top_lost or not is_absent(bottom, withdrawn)) {
    :forfeited(:top)
  } else if is_absent(bottom, withdrawn) {
    :forfeited(:bottom)
  } else {
    :open
  }

  Game { top, bottom, outcome }
}

fn is_absent(seat: Seat, withdrawn: Set<Seed>) -> Bool {
  seat is :player(run) and withdrawn.has(run.seed)
}

// The rest are the terms that the claims use. They call none of the code that they judge.

// Whether each game has the players that the earlier ones send it, and an outcome that suits them.
pub spec fn is_settled(games: [Game], fixtures: [Fixture], withdrawn: Set<Seed>) -> Bool {
  games.size == fixtures.size and every at, game in games {
    is_seated(games, fixtures[at], game) and is_sound(game, withdrawn)
  }
}

spec fn is_seated(games: [Game], fixture: Fixture, game: Game) -> Bool {
  comes_before(fixture.top, games.size)
    and comes_before(fixture.bottom, games.size)
    and game.top == sent_by(games, fixture.top)
    and game.bottom == sent_by(games, fixture.bottom)
}

// Who a source gives. A winner goes on as they were, and a loser only if it's their first loss.
spec fn sent_by(games: [Game], source: Source) -> Seat {
  require comes_before(source, games.size)

  match source {
    :seed(seed) => :player(Run { seed })
    :winner_of(at) => parting(games[at]).0
    :loser_of(at) => match parting(games[at]).1 {
      :player(Run { seed, first_loss: none }) => :player(Run { seed, first_loss: at })
      :player(_) | :nobody => :nobody
      :pending => :pending
    }
  }
}

// Who leaves a game as its winner, and who as its loser.
pub spec fn parting(game: Game) -> (Seat, Seat) {
  match game.outcome {
    :open => (:pending, :pending)
    :played(:top) | :forfeited(:top) => (game.bottom, game.top)
    :played(:bottom) | :forfeited(:bottom) => (game.top, game.bottom)
    :not_needed => (game.bottom, :nobody)
  }
}

spec fn is_sound(game: Game, withdrawn: Set<Seed>) -> Bool {
  (game.outcome == :not_needed) == (game.top == :nobody) and match game.outcome {
    :open => not has_left(game.top, withdrawn) and not has_left(game.bottom, withdrawn)
    :played(_) => is_filled(game)
    :forfeited(side) => has_left(seat_on(game, side), withdrawn)
    :not_needed => true
  }
}

spec fn seat_on(game: Game, side: Side) -> Seat {
  if side == :top { game.top } else { game.bottom }
}

spec fn has_left(seat: Seat, withdrawn: Set<Seed>) -> Bool {
  seat is :player(run) and withdrawn.has(run.seed)
}

pub spec fn is_filled(game: Game) -> Bool { game.top is :player(_) and game.bottom is :player(_) }

pub spec fn is_of_field(game: Game, field_size: Int) -> Bool {
  (if game.top is :player(run) { run.seed < field_size })
    and (if game.bottom is :player(run) { run.seed < field_size })
}

pub spec fn is_playable(game: Game) -> Bool { game.outcome == :open and is_filled(game) }

pub spec fn holds(seat: Seat, seed: Int) -> Bool { seat is :player(run) and run.seed == seed }

// How many matches a player has played and lost.
pub spec fn defeats(games: [Game], seed: Int) -> Int { games.count(game => is_defeat(game, seed)) }

spec fn is_defeat(game: Game, seed: Int) -> Bool {
  game.outcome == :played(:top) and holds(game.top, seed)
    or game.outcome == :played(:bottom) and holds(game.bottom, seed)
}

// What a player had to do with a game. Here a walkover is a win, and a forfeit a loss.
pub spec type Part = absent | due | won | lost

pub spec fn part_in(game: Game, seed: Int) -> Part {
  if not holds(game.top, seed) and not holds(game.bottom, seed) { return :absent }
  if game.outcome == :open { return :due }
  if holds(parting(game).1, seed) { :lost } else { :won }
}

pub spec fn has_match_to_come(games: [Game], seed: Int) -> Bool {
  any game in games { part_in(game, seed) == :due }
}

pub spec fn Bracket.is_unplayed(self) -> Bool {
  @withdrawn.is_empty() and every game in @games { game.outcome is not :played(_) }
}

// Whether a player hasn't withdrawn, and has no result or walkover, won or lost.
pub spec fn Bracket.is_yet_to_play(self, seed: Seed) -> Bool {
  not @withdrawn.has(seed) and every game in @games {
    if game.outcome is :played(_) | :forfeited(_) { part_in(game, seed) == :absent }
  }
}

// Whether two players have each other's places, in the draw and in its games, and that's all.
pub spec fn Bracket.is_swap_of(self, before: Bracket, one: Seed, other: Seed) -> Bool {
  @draw.is_swap_of(before.draw, one, other)
    and identical(@withdrawn, before.withdrawn)
    and @games.size == before.games.size
    and every at, game in before.games { @games[at] == game_after_swap(game, one, other) }
}

spec fn game_after_swap(game: Game, one: Seed, other: Seed) -> Game {
  Game {
    ..game,
    top: seat_after_swap(game.top, one, other),
    bottom: seat_after_swap(game.bottom, one, other),
  }
}

spec fn seat_after_swap(seat: Seat, one: Seed, other: Seed) -> Seat {
  if seat is :player(run) {
    :player(Run { ..run, seed: stand_in(run.seed, one, other) })
  } else {
    seat
  }
}

pub spec fn Bracket.has_title(self, seed: Int) -> Bool {
  holds(sent_by(@games, @draw.champion), seed)
}

pub spec fn Bracket.is_out(self, seed: Seed) -> Bool {
  @withdrawn.has(seed) or defeats(@games, seed) >= 2
}

pub spec fn Bracket.is_contender(self, seed: Seed) -> Bool {
  seed < @draw.field_size and not @is_out(seed)
}

// Whether a player has a match to come, and the other could take the seat that faces them.
pub spec fn Bracket.may_face(self, seed: Seed, other: Seed) -> Bool {
  any at, game in @games {
    game.outcome == :open
      and (holds(game.top, seed) and @may_reach(other, at, :bottom)
        or holds(game.bottom, seed) and @may_reach(other, at, :top))
  }
}

// Whether a player who hasn't withdrawn is in a seat, or could reach the game that it waits for.
spec fn Bracket.may_reach(self, seed: Seed, at: Size, side: Side) -> Bool {
  decreases at

  game = @games.get(at) else return false
  if seat_on(game, side) is :player(run) { return run.seed == seed and not @withdrawn.has(seed) }

  source_on(@draw.fixtures[at], side) is :winner_of(earlier) | :loser_of(earlier)
    and (@may_reach(seed, earlier, :top) or @may_reach(seed, earlier, :bottom))
}

spec fn source_on(fixture: Fixture, side: Side) -> Source {
  if side == :top { fixture.top } else { fixture.bottom }
}

// Whether no result was added, changed or taken away.
pub spec fn has_same_results(before: [Game], after: [Game]) -> Bool {
  before.size == after.size and every at, game in before {
    if game.outcome is :played(_) or after[at].outcome is :played(_) { after[at] == game }
  }
}

// Whether everyone keeps their places, and each game that had ended, even by a walkover, stays so.
pub spec fn takes_nothing_back(before: [Game], after: [Game]) -> Bool {
  before.size == after.size and every at, game in before { is_filled_in(game, after[at]) }
}

// Whether a game has at most gained players and an outcome.
spec fn is_filled_in(before: Game, after: Game) -> Bool {
  (before.top == :pending or after.top == before.top)
    and (before.bottom == :pending or after.bottom == before.bottom)
    and (before.outcome == :open or after.outcome == before.outcome)
}

// Whether each walkover between two players who have left goes against the side that had lost that
// game, or against the bottom one if neither had.
pub spec fn keeps_losing_sides(before: [Game], after: [Game], withdrawn: Set<Seed>) -> Bool {
  before.size == after.size and every at, game in after {
    if game.outcome is :forfeited(side)
        and has_left(game.top, withdrawn)
        and has_left(game.bottom, withdrawn) {
      side == if before[at].outcome is :played(lost) | :forfeited(lost) { lost } else { :bottom }
    }
  }
}

pub spec fn Bracket.can_make(self, change: Change) -> Bool {
  match change {
    :replace(at, _) => at < @games.size and @games[at].outcome != :open and is_filled(@games[at])
    :erase(at) => at < @games.size and @games[at].outcome is :played(_)
    :reinstate(seed) => @withdrawn.has(seed)
  }
}

// The game that a change is for. Any others only change as a result.
spec fn game_of(change: Change, games: [Game]) -> Int {
  match change {
    :replace(at, _) | :erase(at) => at
    :reinstate(seed) => first_forfeit(games, seed)
  }
}

// This is past the last game if the player has forfeited none.
pub spec fn first_forfeit(games: [Game], seed: Int) -> Int {
  games.find_where(game => is_forfeit(game, seed)) else games.size
}

pub spec fn is_forfeit(game: Game, seed: Int) -> Bool {
  game.outcome is :forfeited(side) and holds(seat_on(game, side), seed)
}

pub spec fn is_voided(before: Game, after: Game) -> Bool {
  before.outcome is :played(_) and after.outcome is not :played(_)
}

// Whether each result but the one at `at` stays if both its players still reach it by the same
// path, and is void if not, and no other game gains one.
pub spec fn keeps_same_paths(before: [Game], after: [Game], at: Int) -> Bool {
  before.size == after.size and every index, game in before {
    if index == at {
      true
    } else if game.outcome is :played(_) and has_same_paths(before, after, index) {
      after[index] == game
    } else {
      after[index].outcome is not :played(_)
    }
  }
}

// Whether a game had both of its players, and they still reach it by the same paths.
pub spec fn has_same_paths(before: [Game], after: [Game], at: Int) -> Bool {
  before.size == after.size
    and before.get(at) is some(game)
    and game.top is :player(top)
    and has_same_path(before, after, top.seed, at)
    and game.bottom is :player(bottom)
    and has_same_path(before, after, bottom.seed, at)
}

// Whether a player still reaches a game, through the same games, and won or lost each as before.
spec fn has_same_path(before: [Game], after: [Game], seed: Int, at: Int) -> Bool {
  require 0 <= at < before.size and before.size == after.size

  part_in(after[at], seed) != :absent and has_same_parts(before, after, seed, at)
}

spec fn has_same_parts(before: [Game], after: [Game], seed: Int, count: Int) -> Bool {
  require count <= before.size and before.size == after.size

  every at in 0..count { part_in(before[at], seed) == part_in(after[at], seed) }
}

// Whether a game has the same players, each with the same first loss or none.
pub spec fn has_same_runs(before: Game, after: Game) -> Bool {
  before.top == after.top and before.bottom == after.bottom
}

// Whether `after` is `before` with the game at `at` corrected, and no more undone than has to be.
pub spec fn is_correction(before: [Game], after: [Game], fixtures: [Fixture], at: Int) -> Bool {
  before.size == after.size and fixtures.size == after.size and every index, game in before {
    if index == at {
      has_same_runs(game, after[index])
    } else if index < at
        or is_untouched(before, after, fixtures[index].top)
          and is_untouched(before, after, fixtures[index].bottom) {
      after[index] == game
    } else if game.outcome is :played(_) and has_same_runs(game, after[index]) {
      after[index] == game
    } else {
      after[index].outcome is not :played(_)
    }
  }
}

spec fn is_untouched(before: [Game], after: [Game], source: Source) -> Bool {
  if source is :winner_of(at) | :loser_of(at) {
    at < before.size and at < after.size and before[at] == after[at]
  } else {
    true
  }
}
