// Returns a tournament in which each player's id is their seed.
fn field_of(size: Size) -> Tournament {
  Tournament.new(List.filled_by(size, at => Entrant { id: at + 1, ranking: at + 1 }))
}

fn result(number: MatchNumber, winner: PlayerId, loser: PlayerId) -> Result {
  Result { number, winner, loser }
}

// Records results, each given as its match, its winner and its loser.
fn Tournament.play(edit self, results: [(MatchNumber, PlayerId, PlayerId)]) {
  for (number, winner, loser) in results { @record(result(number, winner, loser)) }
}

fn Tournament.called(self) -> List<(MatchNumber, PlayerId, PlayerId)> {
  @ready_matches().map(pairing => (pairing.number, pairing.top, pairing.bottom))
}

test "seeds go by ranking, then by order of entry, with the unranked last" {
  tournament = Tournament.new([
    Entrant { id: 50 },
    Entrant { id: 40, ranking: Int.max_value() },
    Entrant { id: 30, ranking: 7 },
    Entrant { id: -20 },
    Entrant { id: 10, ranking: 7 },
    Entrant { id: 0, ranking: -3 },
  ])

  expect tournament.seeds() == [0, 30, 10, 40, 50, -20]
  expect tournament.byes() == [0, 30]
  expect tournament.called() == [(1, 40, 50), (2, 10, -20)]
  expect tournament.standing(10) == Standing { seed: 3, losses: 0, status: :playing }
}

test "a field that's empty or has a player twice is refused" {
  expect Tournament.new([]) fails :no_entrants
  expect Tournament.new([
    Entrant { id: 4 },
    Entrant { id: 5 },
    Entrant { id: 4, ranking: 1 },
  ]) fails :entered_twice(4)
}

test "a lone entrant is the champion" {
  tournament = field_of(1)
  expect tournament.champion() == 1 and tournament.matches() == [] and tournament.byes() == []
}

test "a player who had a bye still has two lives" {
  var tournament = field_of(3)
  tournament.play([(1, 2, 3), (2, 2, 1)])
  expect tournament.standing(1) == Standing { seed: 1, losses: 1, status: :playing }
  expect tournament.called() == [(3, 1, 3)]

  tournament.play([(3, 1, 3), (4, 1, 2)])
  expect tournament.standing(3) == Standing { seed: 3, losses: 2, status: :eliminated }
  expect tournament.standing(2).status == :playing and tournament.champion() is none

  tournament.play([(5, 1, 2)])
  expect tournament.standing(1) == Standing { seed: 1, losses: 1, status: :champion }
  expect tournament.champion() == 1 and tournament.called() == []
}

test "the scoreboard shows each match's players, or where they'll come from" {
  var tournament = field_of(3)
  tournament.play([(1, 3, 2)])
  expect tournament.matches()
      .map(it => (it.number, it.stage, it.round, it.top, it.bottom, it.progress))
    == [
      (1, :winners, 1, :player(2), :player(3), :won_by(3)),
      (2, :winners, 2, :player(1), :player(3), :ready),
      (3, :losers, 1, :loser_of(2), :player(2), :waiting),
      (4, :final, 1, :winner_of(2), :winner_of(3), :waiting),
      (5, :decider, 1, :loser_of(4), :winner_of(4), :waiting),
    ]

  tournament.play([(2, 1, 3), (3, 2, 3), (4, 1, 2)])
  expect tournament.matches()[4].progress == :not_needed
  expect tournament.record(result(5, 2, 1)) fails :not_ready(5)
}

test "a result that doesn't fit its match is refused" {
  var tournament = field_of(4)
  tournament.play([(1, 1, 4)])
  before = tournament.matches()
  for number in [0, 8, Int.min_value(), Int.max_value()] {
    expect tournament.record(result(number, 2, 3)) fails :unknown_match(_)
  }

  expect tournament.record(result(1, 4, 1)) fails :already_played(1)
  expect tournament.record(result(4, 1, 2)) fails :not_ready(4)
  expect tournament.record(result(2, 2, 4)) fails :wrong_players(2)
  expect tournament.record(result(2, 2, 2)) fails :wrong_players(2)
  expect tournament.standing(9) fails :unknown_player(9)
  expect tournament.matches() == before
}

test "a withdrawal gives walkovers in both brackets, which aren't losses" {
  var tournament = field_of(4)
  tournament.withdraw(4)
  tournament.play([(2, 2, 3)])
  expect tournament.matches().map(it => it.progress)[..3]
    == [:forfeited_by(4), :won_by(2), :forfeited_by(4)]
  expect tournament.called() == [(4, 1, 2)]
  expect tournament.standing(4) == Standing { seed: 4, losses: 0, status: :withdrawn }
  expect tournament.record(result(1, 4, 1)) fails :not_ready(1)
  expect tournament.withdraw(9) fails :unknown_player(9)
}

test "a player who had a walkover and played on keeps their results when they withdraw too" {
  (first, second) = each((1, 4), (4, 1))
  var tournament = field_of(4)
  tournament.withdraw(first)
  tournament.play([(2, 2, 3), (4, second, 2)])
  tournament.withdraw(second)
  expect tournament.matches()[3].progress == :won_by(second)
  expect tournament.called() == [(5, 2, 3)]

  tournament.play([(5, 3, 2)])
  expect tournament.champion() == 3
}

test "a walkover doesn't wait for an opponent" {
  var tournament = field_of(5)
  tournament.play([(3, 2, 3)])
  tournament.withdraw(1)
  expect tournament.matches()[1].progress == :forfeited_by(1)
  expect tournament.matches()[4].progress == :forfeited_by(1)
}

test "a finalist who withdraws gives up the title" {
  var tournament = field_of(2)
  tournament.play([(1, 1, 2)])
  if each(false, true) { tournament.play([(2, 2, 1)]) }

  leaving = each(1, 2)
  tournament.withdraw(leaving)
  expect tournament.champion() == 3 - leaving
}

test "withdrawing twice, or after the end, changes nothing" {
  var tournament = field_of(2)
  tournament.play([(1, 1, 2), (2, 1, 2)])
  before = tournament.matches()
  for player in [1, 2, 1] { tournament.withdraw(player) }
  expect tournament.matches() == before
  expect tournament.standing(1).status == :champion and tournament.standing(2).status == :eliminated
}
