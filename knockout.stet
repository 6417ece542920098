// A double-elimination tournament, for a program in C to call. That program keeps the names, the
// scores and the saved files. The same calls in the same order always give the same tournament.

// A panic would end the club's program in the middle of a tournament, and a loop would hang it.
must not panic
must terminate

part tournament/desk
part tournament/types
part tournament/corrections
part tournament/swaps
part tournament/laws
part proofs/knockout

import ./bracket {
  Bracket, Change, games_come_back, first_forfeit, is_forfeit, has_same_runs, Game, Outcome, Seat,
  defeats, due_player_is_in, games_are_of_field, has_match_to_come, has_same_results, is_correction,
  is_filled, is_of_field, is_playable, is_voided, keeps_losing_sides, keeps_same_paths, parting,
  part_in, player_has_one_status, seats_have_history, has_same_paths, same_runs_are_same_paths,
  takes_nothing_back,
}
import ./draw { Seed, Side, Source, Stage, are_seeded, bye_count }
import ./hall { Booking, Hall, TableNumber }
import ./order { amend_results, goes_before, in_turn, lists_results, still_standing }

pub type Tournament {
  entrants: ProofOnly<List<Entrant>>,
  seeding: List<PlayerId>,
  bracket: Bracket,
  hall: Hall,

  // The index of each game that has a result, in the order that those were entered.
  results: List<Size>,
}
  claim @seeding.size == @bracket.draw.field_size
  claim @seeding.all_distinct(player => player)

  // The field is never seeded again.
  claim is_seeding(@seeding, @entrants)

  // A table is only booked for a match that still has the players that were started there.
  claim @hall.fits(@bracket.games)

  // The queue goes by each standing result once, and by nothing else.
  claim lists_results(@results, @bracket.games)

// Seeds the entrants and makes the draw.
export fn Tournament.new(entrants: [Entrant]) -> Tournament fails Problem {
  claim succeeds == (entrants.size > 0 and entrants.all_distinct(entrant => entrant.id))
  claim if succeeds { is_seeding(result.seeding, entrants) }
  claim if succeeds { are_seeded(entrants.size, result.bracket.draw.fixtures) }
  claim if succeeds {
    result.bracket.is_unplayed() and result.hall.open_tables.is_empty()
  }

  claim if fails {
    if entrants.is_empty() {
      fails :no_entrants
    } else {
      fails :entered_twice(id) and entrants.count(entrant => entrant.id == id) >= 2
    }
  }

  if entrants.is_empty() { fail :no_entrants }

  var entered = Set<PlayerId>()
  for at, entrant in entrants {
    invariant every id: PlayerId { entered.has(id) == entrants[..at].any(each => each.id == id) }

    if entered.has(entrant.id) { fail :entered_twice(entrant.id) }
    entered.add(entrant.id)
  }

  ranked = entrants.sorted_by(entrant => (entrant.ranking is none, entrant.ranking else 0))
  Tournament {
    entrants: proof_only(entrants),
    seeding: ranked.map(entrant => entrant.id),
    bracket: Bracket.new(entrants.size),
    hall: Hall.new(),
    results: [],
  }
}

// Returns the players, from the best seed to the worst.
export fn Tournament.seeds(self) -> List<PlayerId> {
  claim result == @seeding

  @seeding
}

// Returns the players who skip the first round, from the best seed to the worst.
export fn Tournament.byes(self) -> List<PlayerId> {
  claim result == @seeding[..bye_count(@seeding.size)]

  @bracket.draw.byes().map(seed => @seeding[seed])
}

// Returns every match in the draw, in order. A bye isn't a match.
export fn Tournament.matches(self) -> List<Match> {
  claim result.size == @bracket.games.size
  claim every at, entry in result { @is_shown_as(at, entry) }

  proof games_are_of_field(@bracket)
  var matches = List<Match>()
  for at, fixture in @bracket.draw.fixtures {
    invariant matches.size == at and every index, entry in matches { @is_shown_as(index, entry) }

    game = @bracket.games[at]
    matches.push(Match {
      number: at + 1,
      stage: fixture.stage,
      round: fixture.round,
      top: @slot(game.top, fixture.top),
      bottom: @slot(game.bottom, fixture.bottom),
      progress: @progress(game),
    })
  }

  matches
}

// Returns the matches that can be played now, in order. They can all be played at the same time.
export fn Tournament.ready_matches(self) -> List<Pairing> {
  claim result.size == @bracket.games.count(game => is_playable(game))
  claim every pairing: Pairing { result.has(pairing) == @is_ready(pairing) }

  // Nobody is listed to play themselves, or after they're out, or in two matches at once.
  claim every pairing in result {
    pairing.top != pairing.bottom and @is_still_in(pairing.top) and @is_still_in(pairing.bottom)
  }

  claim every at, later in result {
    every earlier in result[..at] { earlier.number < later.number and are_apart(earlier, later) }
  }

  proof ready_matches_are_fair(self)
  var ready = List<Pairing>()
  for at, game in @bracket.games {
    invariant every pairing in ready { pairing.number <= at and @is_ready(pairing) }
    invariant every pairing: Pairing {
      if pairing.number <= at and @is_ready(pairing) { ready.has(pairing) }
    }

    if game.is_ready() { ready.push(@pairing_at(at)) }
  }

  ready
}

// Records the result of a match that's ready, and frees its table if it's on one.
export fn Tournament.record(edit self, slip: Result) fails Problem {
  claim succeeds == (old self).can_record(slip)
  claim @has_same_draw(old self) and identical(@bracket.withdrawn, old @bracket.withdrawn)
  claim if fails { identical(self, old self) }
  claim if fails Problem(problem) { (old self).is_fault_of_slip(problem, slip.number) }
  claim if succeeds { @is_recorded(slip) }
  claim takes_nothing_back(old @bracket.games, @bracket.games)

  claim if succeeds {
    at = slip.number - 1
    has_same_results((old @bracket.games).with_item_at(at, @bracket.games[at]), @bracket.games)
  }

  claim if succeeds { @results == old @results + [slip.number - 1] }

  // It frees its match's table, and leaves the others alone.
  claim identical(@hall.open_tables, old @hall.open_tables)
  claim if succeeds {
    every table: TableNumber {
      if (old self).match_on(table) == slip.number {
        not @hall.bookings.has(table)
      } else {
        @match_on(table) == (old self).match_on(table)
          and @hall.bookings.get(table) == (old @hall.bookings).get(table)
      }
    }
  }

  at = @index_of_ready(slip.number)
  proof games_are_of_field(@bracket)
  @bracket.record(at, @losing_side(@bracket.games[at], slip))
  @hall.follow(@bracket.games)
  @results.push(at)
}

// Has a player forfeit all that they haven't played, which frees their table. Their results stay.
export fn Tournament.withdraw(edit self, player: PlayerId) fails Problem {
  claim fails == not @seeding.has(player)
  claim if fails Problem(problem) { problem == :unknown_player(player) }
  claim @has_same_draw(old self)
  claim if fails { identical(self, old self) }
  claim has_same_results(old @bracket.games, @bracket.games)
  claim takes_nothing_back(old @bracket.games, @bracket.games)
  claim every seed: Seed {
    if (old @bracket).has_title(seed) { @bracket.has_title(seed) }
  }

  claim every seed: Seed {
    @bracket.withdrawn.has(seed)
      == ((old @bracket.withdrawn).has(seed) or @seeding.get(seed) == player)
  }

  // It frees that player's table and no other, and every booking stays.
  claim identical(@hall, old @hall) and @results == old @results
  claim every it: Assignment {
    @is_on(it.table, it.pairing)
      == ((old self).is_on(it.table, it.pairing)
        and it.pairing.top != player
        and it.pairing.bottom != player)
  }

  @bracket.withdraw(@seed_of(player))
}

export fn Tournament.standing(self, player: PlayerId) -> Standing fails Problem {
  claim fails == not @seeding.has(player)
  claim if fails Problem(problem) { problem == :unknown_player(player) }
  claim if succeeds {
    seed = result.seed - 1
    @seeding[seed] == player
      and result.losses == defeats(@bracket.games, seed)
      and result.losses <= 2
      and (result.status == :eliminated) == (result.losses == 2)
      and (result.status == :playing) == has_match_to_come(@bracket.games, seed)
      and (result.status == :champion) == @bracket.has_title(seed)
      and (result.status == :withdrawn)
        == (@bracket.withdrawn.has(seed) and result.losses < 2 and not @bracket.has_title(seed))
  }

  seed = @seed_of(player)
  proof player_has_one_status(@bracket, seed)
  losses = @bracket.losses(seed)
  status: Status = if @bracket.champion() == seed {
    :champion
  } else if losses >= 2 {
    :eliminated
  } else if @bracket.withdrawn.has(seed) {
    :withdrawn
  } else {
    :playing
  }

  Standing { seed: seed + 1, losses, status }
}

// Returns who a player could face in the next match that they play, from the best seed to the
// worst, if nobody else withdraws. It's empty for a player who has no more to play.
export fn Tournament.next_opponents(self, player: PlayerId) -> List<PlayerId> fails Problem {
  claim fails == not @seeding.has(player)
  claim if fails Problem(problem) { problem == :unknown_player(player) }
  claim if succeeds {
    every opponent in result { opponent != player and @is_still_in(opponent) }
  }

  claim if succeeds and @seeding.find(player) is some(own) {
    every other, opponent in @seeding { result.has(opponent) == @bracket.may_face(own, other) }
  }

  claim if succeeds and not @is_still_in(player) { result.is_empty() }
  claim if succeeds {
    every pairing: Pairing {
      if @is_ready(pairing) {
        (pairing.top != player or result == [pairing.bottom])
          and (pairing.bottom != player or result == [pairing.top])
      }
    }
  }

  seed = @seed_of(player)
  proof player_has_one_status(@bracket, seed)
  @bracket.next_opponents(seed).map(opponent => @seeding[opponent])
}

// Returns none until the tournament is over.
export fn Tournament.champion(self) -> PlayerId? {
  claim (result is none) == @bracket.games.any(game => is_playable(game))
  claim if result is some(champion) { @seeding.has(champion) }
  claim every seed, player in @seeding { (result == player) == @bracket.has_title(seed) }
  claim if result is some(champion) {
    every seed, player in @seeding {
      if player == champion { defeats(@bracket.games, seed) < 2 } else { @bracket.is_out(seed) }
    }
  }

  @seeding[try @bracket.champion()]
}

fn Tournament.seed_of(self, player: PlayerId) -> Seed fails Problem {
  @seeding.find(player) else fail :unknown_player(player)
}

fn Tournament.index_of(self, number: MatchNumber) -> Size fails Problem {
  if not 1 <= number <= @bracket.games.size { fail :unknown_match(number) }
  number - 1
}

fn Tournament.index_of_ready(self, number: MatchNumber) -> Size fails Problem {
  at = @index_of(number)
  if @bracket.games[at].outcome is :played(_) { fail :already_played(number) }
  if not @bracket.games[at].is_ready() { fail :not_ready(number) }
  at
}

fn Tournament.id_in(self, seat: Seat) -> PlayerId {
  proved require seat is :player(run) and run.seed < @seeding.size

  @seeding[seat.seed() else panic("the seat has a player")]
}

fn Tournament.losing_side(self, game: Game, result: Result) -> Side fails Problem {
  proved require is_filled(game) and is_of_field(game, @seeding.size)

  players = (@id_in(game.top), @id_in(game.bottom))
  if players == (result.winner, result.loser) { return :bottom }
  if players == (result.loser, result.winner) { return :top }
  fail :wrong_players(result.number)
}

fn Tournament.pairing_at(self, at: Size) -> Pairing {
  proved require at < @bracket.games.size and is_filled(@bracket.games[at])
  claim result.number == at + 1
  claim @has_game(at + 1, result.top, result.bottom, @bracket.games[at].outcome)

  game = @bracket.games[at]
  proof games_are_of_field(@bracket)
  Pairing { number: at + 1, top: @id_in(game.top), bottom: @id_in(game.bottom) }
}

fn Tournament.slot(self, seat: Seat, source: Source) -> Slot {
  proved require seat is not :player(_) or seat is :player(run) and run.seed < @seeding.size
  proved require source is not :seed(_) or seat is :player(_)

  if seat is :player(run) { return :player(@seeding[run.seed]) }

  match source {
    :seed(seed) => :player(@seeding[seed])
    :winner_of(at) => :winner_of(at + 1)
    :loser_of(at) => :loser_of(at + 1)
  }
}

fn Tournament.progress(self, game: Game) -> Progress {
  proved require @bracket.games.has(game)

  proof games_are_of_field(@bracket)
  match game.outcome {
    :open => if game.is_ready() { :ready } else { :waiting }
    :played(_) => :won_by(@id_in(game.winner()))
    :forfeited(_) => :forfeited_by(@id_in(game.loser()))
    :not_needed => :not_needed
  }
}

// The rest are the terms that the claims use. They call none of the code that they judge.

// Whether these are the entrants, each once, with everyone above those that they outrank.
spec fn is_seeding(seeding: [PlayerId], entrants: [Entrant]) -> Bool {
  seeding.size == entrants.size
    and every entrant in entrants { seeding.has(entrant.id) }
    and every lower, below in seeding {
      every above in seeding[..lower] {
        every first, one in entrants {
          every second, other in entrants {
            if one.id == above and other.id == below { outranks(one, other, first < second) }
          }
        }
      }
    }
}

spec fn outranks(one: Entrant, other: Entrant, entered_first: Bool) -> Bool {
  if one.ranking == other.ranking { return entered_first }
  ranking = one.ranking else return false
  other_ranking = other.ranking else return true
  ranking < other_ranking
}

// Each method that edits a tournament, but `swap`, claims this for itself. An `every method` claim
// would say it once, but the C header lists such a claim as not proved, even when it is.
spec fn Tournament.has_same_draw(self, before: Tournament) -> Bool {
  @seeding == before.seeding and identical(@bracket.draw, before.bracket.draw)
}

spec fn Tournament.is_in_seat(self, player: PlayerId, seat: Seat) -> Bool {
  seat is :player(run) and @seeding.get(run.seed) == player
}

// Whether a match has these players, on these sides, and this outcome.
spec fn Tournament.has_game(
  self,
  number: MatchNumber,
  top: PlayerId,
  bottom: PlayerId,
  outcome: Outcome,
) -> Bool {
  @bracket.games.get(number - 1) is some(game)
    and @is_in_seat(top, game.top)
    and @is_in_seat(bottom, game.bottom)
    and game.outcome == outcome
}

spec fn Tournament.is_ready(self, pairing: Pairing) -> Bool {
  @has_game(pairing.number, pairing.top, pairing.bottom, :open)
}

spec fn Tournament.is_still_in(self, player: PlayerId) -> Bool {
  @seeding.find(player) is some(seed) and not @bracket.is_out(seed)
}

spec fn Tournament.is_withdrawn(self, player: PlayerId) -> Bool {
  @seeding.find(player) is some(seed) and @bracket.withdrawn.has(seed)
}

spec fn are_apart(one: Pairing, other: Pairing) -> Bool {
  one.top != other.top
    and one.top != other.bottom
    and one.bottom != other.top
    and one.bottom != other.bottom
}

spec fn Tournament.is_shown_as(self, at: Int, entry: Match) -> Bool {
  require 0 <= at < @bracket.games.size

  (fixture, game) = (@bracket.draw.fixtures[at], @bracket.games[at])
  entry.number == at + 1
    and (entry.stage, entry.round) == (fixture.stage, fixture.round)
    and @is_slot_of(entry.top, game.top, fixture.top)
    and @is_slot_of(entry.bottom, game.bottom, fixture.bottom)
    and match entry.progress {
      :waiting => game.outcome == :open and not is_playable(game)
      :ready => is_playable(game)
      :won_by(winner) => game.outcome is :played(_) and @is_in_seat(winner, parting(game).0)
      :forfeited_by(absent) =>
        game.outcome is :forfeited(_) and @is_in_seat(absent, parting(game).1)
      :not_needed => game.outcome == :not_needed
    }
}

spec fn Tournament.is_slot_of(self, slot: Slot, seat: Seat, source: Source) -> Bool {
  match slot {
    :player(player) => @is_in_seat(player, seat)
    :winner_of(number) => seat is not :player(_) and source is :winner_of(at) and number == at + 1
    :loser_of(number) => seat is not :player(_) and source is :loser_of(at) and number == at + 1
  }
}

spec fn Tournament.is_recorded(self, result: Result) -> Bool {
  @has_game(result.number, result.winner, result.loser, :played(:bottom))
    or @has_game(result.number, result.loser, result.winner, :played(:top))
}

// Whether a slip names both players of a match that's still to be played.
spec fn Tournament.can_record(self, slip: Result) -> Bool {
  @has_game(slip.number, slip.winner, slip.loser, :open)
    or @has_game(slip.number, slip.loser, slip.winner, :open)
}

// Whether a reason for refusing a result is true of its match.
spec fn Tournament.is_fault_of_slip(self, problem: Problem, number: MatchNumber) -> Bool {
  game = @bracket.games.get(number - 1) else return problem == :unknown_match(number)
  problem == :already_played(number) and game.outcome is :played(_)
    or problem == :wrong_players(number) and is_playable(game)
    or problem == :not_ready(number) and game.outcome is not :played(_) and not is_playable(game)
}
