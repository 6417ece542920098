// A double-elimination tournament, for a program in C to call. That program keeps the names, the
// scores and the saved files. The same calls in the same order always give the same tournament.

// A panic would end the club's program in the middle of a tournament, and a loop would hang it.
must not panic
must terminate

// This file has the tournament's state, and the lookups that its parts share.
part tournament/types        // What a caller passes and gets back.
part tournament/seeding      // Making a tournament.
part tournament/play         // Ready matches, results and withdrawals.
part tournament/board        // Every match, standings, next opponents and the champion.
part tournament/corrections  // Corrections and their previews.
part tournament/swaps        // Swapping two players in the draw.
part tournament/desk         // The tables and the queue.
part tournament/laws         // The rules about two calls in a row.
part tournament/terms        // The terms that several parts' claims use.
part proofs/knockout

import ./bracket {
  Bracket, Change, Game, Outcome, Seat, defeats, due_player_is_in, first_forfeit,
  games_are_of_field, games_come_back, has_match_to_come, has_same_paths, has_same_results,
  has_same_runs, is_correction, is_filled, is_forfeit, is_of_field, is_playable, is_voided,
  keeps_losing_sides, keeps_same_paths, part_in, parting, player_has_one_status,
  same_runs_are_same_paths, seats_have_history, takes_nothing_back,
}
import ./draw { Seed, Side, Source, Stage, are_seeded, bye_count }
import ./hall { Booking, Hall, TableNumber }
import ./order { amend_results, goes_before, in_turn, lists_results, still_standing }

pub type Tournament {
  entrants: ProofOnly<List<Entrant>>,
  seeding: List<PlayerId>,
  bracket: Bracket,
  hall: Hall,

  // The index of each game that has a result, in the order that those were entered.
  results: List<Size>,
}
  claim @seeding.size == @bracket.draw.field_size
  claim @seeding.all_distinct(player => player)

  // The field is never seeded again.
  claim is_seeding(@seeding, @entrants)

  // A table is only booked for a match that still has the players that were started there.
  claim @hall.fits(@bracket.games)

  // The queue goes by each standing result once, and by nothing else.
  claim lists_results(@results, @bracket.games)

fn Tournament.seed_of(self, player: PlayerId) -> Seed fails Problem {
  @seeding.find(player) else fail :unknown_player(player)
}

fn Tournament.index_of(self, number: MatchNumber) -> Size fails Problem {
  if not 1 <= number <= @bracket.games.size { fail :unknown_match(number) }
  number - 1
}

fn Tournament.index_of_ready(self, number: MatchNumber) -> Size fails Problem {
  at = @index_of(number)
  if @bracket.games[at].outcome is :played(_) { fail :already_played(number) }
  if not @bracket.games[at].is_ready() { fail :not_ready(number) }
  at
}

fn Tournament.id_in(self, seat: Seat) -> PlayerId {
  proved require seat is :player(run) and run.seed < @seeding.size

  @seeding[seat.seed() else panic("the seat has a player")]
}

fn Tournament.losing_side(self, game: Game, result: Result) -> Side fails Problem {
  proved require is_filled(game) and is_of_field(game, @seeding.size)

  players = (@id_in(game.top), @id_in(game.bottom))
  if players == (result.winner, result.loser) { return :bottom }
  if players == (result.loser, result.winner) { return :top }
  fail :wrong_players(result.number)
}

fn Tournament.pairing_at(self, at: Size) -> Pairing {
  proved require at < @bracket.games.size and is_filled(@bracket.games[at])
  claim result.number == at + 1
  claim @has_game(at + 1, result.top, result.bottom, @bracket.games[at].outcome)

  game = @bracket.games[at]
  proof games_are_of_field(@bracket)
  Pairing { number: at + 1, top: @id_in(game.top), bottom: @id_in(game.bottom) }
}
