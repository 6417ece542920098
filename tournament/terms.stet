// The terms that claims on several subjects use. They call none of the code that they judge. A term
// that belongs to one subject is at the end of that subject's part.

part of knockout

// Each method that edits a tournament, but `swap`, claims this for itself. An `every method` claim
// would say it once, but the C header lists such a claim as not proved, even when it is.
spec fn Tournament.has_same_draw(self, before: Tournament) -> Bool {
  @seeding == before.seeding and identical(@bracket.draw, before.bracket.draw)
}

spec fn Tournament.is_in_seat(self, player: PlayerId, seat: Seat) -> Bool {
  seat is :player(run) and @seeding.get(run.seed) == player
}

// Whether a match has these players, on these sides, and this outcome.
spec fn Tournament.has_game(
  self,
  number: MatchNumber,
  top: PlayerId,
  bottom: PlayerId,
  outcome: Outcome,
) -> Bool {
  @bracket.games.get(number - 1) is some(game)
    and @is_in_seat(top, game.top)
    and @is_in_seat(bottom, game.bottom)
    and game.outcome == outcome
}

spec fn Tournament.is_ready(self, pairing: Pairing) -> Bool {
  @has_game(pairing.number, pairing.top, pairing.bottom, :open)
}

spec fn Tournament.is_still_in(self, player: PlayerId) -> Bool {
  @seeding.find(player) is some(seed) and not @bracket.is_out(seed)
}

spec fn Tournament.is_withdrawn(self, player: PlayerId) -> Bool {
  @seeding.find(player) is some(seed) and @bracket.withdrawn.has(seed)
}

spec fn are_apart(one: Pairing, other: Pairing) -> Bool {
  one.top != other.top
    and one.top != other.bottom
    and one.bottom != other.top
    and one.bottom != other.bottom
}

spec fn Tournament.is_recorded(self, result: Result) -> Bool {
  @has_game(result.number, result.winner, result.loser, :played(:bottom))
    or @has_game(result.number, result.loser, result.winner, :played(:top))
}

// Whether a slip names both players of a match that's still to be played.
spec fn Tournament.can_record(self, slip: Result) -> Bool {
  @has_game(slip.number, slip.winner, slip.loser, :open)
    or @has_game(slip.number, slip.loser, slip.winner, :open)
}

// Whether a reason for refusing a result is true of its match.
spec fn Tournament.is_fault_of_slip(self, problem: Problem, number: MatchNumber) -> Bool {
  game = @bracket.games.get(number - 1) else return problem == :unknown_match(number)
  problem == :already_played(number) and game.outcome is :played(_)
    or problem == :wrong_players(number) and is_playable(game)
    or problem == :not_ready(number) and game.outcome is not :played(_) and not is_playable(game)
}
