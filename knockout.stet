// A double-elimination tournament, for a program in C to call. That program keeps the names, the
// scores and the saved files. The same calls in the same order always give the same tournament.

// A panic would end the club's program in the middle of a tournament, and a loop would hang it.
must not panic
must terminate

// This file has the tournament's state, its seeding, and the lookups that its parts share.
part tournament/types        // What a caller passes and gets back.
part tournament/play         // Ready matches, results and withdrawals.
part tournament/board        // Every match, standings, next opponents and the champion.
part tournament/corrections  // Corrections and their previews.
part tournament/swaps        // Swapping two players in the draw.
part tournament/desk         // The tables and the queue.
part tournament/laws         // The rules about two calls in a row.
part tournament/terms        // The terms that several parts' claims use.
part proofs/knockout

import ./bracket {
  Bracket, Change, Game, Outcome, Seat, defeats, due_player_is_in, first_forfeit,
  games_are_of_field, games_come_back, has_match_to_come, has_same_paths, has_same_results,
  has_same_runs, is_correction, is_filled, is_forfeit, is_of_field, is_playable, is_voided,
  keeps_losing_sides, keeps_same_paths, part_in, parting, player_has_one_status,
  same_runs_are_same_paths, seats_have_history, takes_nothing_back,
}
import ./draw { Seed, Side, Source, Stage, are_seeded, bye_count }
import ./hall { Booking, Hall, TableNumber }
import ./order { amend_results, goes_before, in_turn, lists_results, still_standing }

pub type Tournament {
  entrants: ProofOnly<List<Entrant>>,
  seeding: List<PlayerId>,
  bracket: Bracket,
  hall: Hall,

  // The index of each game that has a result, in the order that those were entered.
  results: List<Size>,
}
  claim @seeding.size == @bracket.draw.field_size
  claim @seeding.all_distinct(player => player)

  // The field is never seeded again.
  claim is_seeding(@seeding, @entrants)

  // A table is only booked for a match that still has the players that were started there.
  claim @hall.fits(@bracket.games)

  // The queue goes by each standing result once, and by nothing else.
  claim lists_results(@results, @bracket.games)

// Seeds the entrants and makes the draw.
export fn Tournament.new(entrants: [Entrant]) -> Tournament fails Problem {
  claim succeeds == (entrants.size > 0 and entrants.all_distinct(entrant => entrant.id))
  claim if succeeds { is_seeding(result.seeding, entrants) }
  claim if succeeds { are_seeded(entrants.size, result.bracket.draw.fixtures) }
  claim if succeeds {
    result.bracket.is_unplayed() and result.hall.open_tables.is_empty()
  }

  claim if fails {
    if entrants.is_empty() {
      fails :no_entrants
    } else {
      fails :entered_twice(id) and entrants.count(entrant => entrant.id == id) >= 2
    }
  }

  if entrants.is_empty() { fail :no_entrants }

  var entered = Set<PlayerId>()
  for at, entrant in entrants {
    invariant every id: PlayerId { entered.has(id) == entrants[..at].any(each => each.id == id) }

    if entered.has(entrant.id) { fail :entered_twice(entrant.id) }
    entered.add(entrant.id)
  }

  ranked = entrants.sorted_by(entrant => (entrant.ranking is none, entrant.ranking else 0))
  Tournament {
    entrants: proof_only(entrants),
    seeding: ranked.map(entrant => entrant.id),
    bracket: Bracket.new(entrants.size),
    hall: Hall.new(),
    results: [],
  }
}

// Returns the players, from the best seed to the worst.
export fn Tournament.seeds(self) -> List<PlayerId> {
  claim result == @seeding

  @seeding
}

// Returns the players who skip the first round, from the best seed to the worst.
export fn Tournament.byes(self) -> List<PlayerId> {
  claim result == @seeding[..bye_count(@seeding.size)]

  @bracket.draw.byes().map(seed => @seeding[seed])
}

fn Tournament.seed_of(self, player: PlayerId) -> Seed fails Problem {
  @seeding.find(player) else fail :unknown_player(player)
}

fn Tournament.index_of(self, number: MatchNumber) -> Size fails Problem {
  if not 1 <= number <= @bracket.games.size { fail :unknown_match(number) }
  number - 1
}

fn Tournament.index_of_ready(self, number: MatchNumber) -> Size fails Problem {
  at = @index_of(number)
  if @bracket.games[at].outcome is :played(_) { fail :already_played(number) }
  if not @bracket.games[at].is_ready() { fail :not_ready(number) }
  at
}

fn Tournament.id_in(self, seat: Seat) -> PlayerId {
  proved require seat is :player(run) and run.seed < @seeding.size

  @seeding[seat.seed() else panic("the seat has a player")]
}

fn Tournament.losing_side(self, game: Game, result: Result) -> Side fails Problem {
  proved require is_filled(game) and is_of_field(game, @seeding.size)

  players = (@id_in(game.top), @id_in(game.bottom))
  if players == (result.winner, result.loser) { return :bottom }
  if players == (result.loser, result.winner) { return :top }
  fail :wrong_players(result.number)
}

fn Tournament.pairing_at(self, at: Size) -> Pairing {
  proved require at < @bracket.games.size and is_filled(@bracket.games[at])
  claim result.number == at + 1
  claim @has_game(at + 1, result.top, result.bottom, @bracket.games[at].outcome)

  game = @bracket.games[at]
  proof games_are_of_field(@bracket)
  Pairing { number: at + 1, top: @id_in(game.top), bottom: @id_in(game.bottom) }
}

// The rest are the terms that the claims use. They call none of the code that they judge.

// Whether these are the entrants, each once, with everyone above those that they outrank.
spec fn is_seeding(seeding: [PlayerId], entrants: [Entrant]) -> Bool {
  seeding.size == entrants.size
    and every entrant in entrants { seeding.has(entrant.id) }
    and every lower, below in seeding {
      every above in seeding[..lower] {
        every first, one in entrants {
          every second, other in entrants {
            if one.id == above and other.id == below { outranks(one, other, first < second) }
          }
        }
      }
    }
}

spec fn outranks(one: Entrant, other: Entrant, entered_first: Bool) -> Bool {
  if one.ranking == other.ranking { return entered_first }
  ranking = one.ranking else return false
  other_ranking = other.ranking else return true
  ranking < other_ranking
}
