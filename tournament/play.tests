// Results.

test "a player who had a bye still has two lives" {
  var tournament = field_of(3)
  tournament.play([(1, 2, 3), (2, 2, 1)])
  expect tournament.standing(1) == Standing { seed: 1, losses: 1, status: :playing }
  expect listed(tournament.ready_matches()) == [(3, 1, 3)]

  tournament.play([(3, 1, 3), (4, 1, 2)])
  expect tournament.standing(3) == Standing { seed: 3, losses: 2, status: :eliminated }
  expect tournament.standing(2).status == :playing and tournament.champion() is none

  tournament.play([(5, 1, 2)])
  expect tournament.standing(1) == Standing { seed: 1, losses: 1, status: :champion }
  expect tournament.champion() == 1 and listed(tournament.ready_matches()) == []
}

test "a result that doesn't fit its match is refused" {
  var tournament = field_of(4)
  tournament.play([(1, 1, 4)])
  before = tournament.matches()
  for number in [0, 8, Int.min_value(), Int.max_value()] {
    expect tournament.record(beat(number, 2, 3)) fails :unknown_match(number)
  }

  expect tournament.record(beat(1, 4, 1)) fails :already_played(1)
  expect tournament.record(beat(4, 1, 2)) fails :not_ready(4)
  expect tournament.record(beat(2, 2, 4)) fails :wrong_players(2)
  expect tournament.record(beat(2, 2, 2)) fails :wrong_players(2)
  expect tournament.standing(9) fails :unknown_player(9)
  expect tournament.matches() == before
}

// Withdrawals.

test "a withdrawal gives walkovers in both brackets, which aren't losses" {
  var tournament = field_of(4)
  tournament.withdraw(4)
  tournament.play([(2, 2, 3)])
  expect tournament.matches().map(it => it.progress)[..3]
    == [:forfeited_by(4), :won_by(2), :forfeited_by(4)]
  expect listed(tournament.ready_matches()) == [(4, 1, 2)]
  expect tournament.standing(4) == Standing { seed: 4, losses: 0, status: :withdrawn }
  expect tournament.record(beat(1, 4, 1)) fails :not_ready(1)
  expect tournament.withdraw(9) fails :unknown_player(9)
}

test "a player who had a walkover and played on keeps their results when they withdraw too" {
  (first, second) = each((1, 4), (4, 1))
  var tournament = field_of(4)
  tournament.withdraw(first)
  tournament.play([(2, 2, 3), (4, second, 2)])
  tournament.withdraw(second)
  expect tournament.matches()[3].progress == :won_by(second)
  expect listed(tournament.ready_matches()) == [(5, 2, 3)]

  tournament.play([(5, 3, 2)])
  expect tournament.champion() == 3
}

test "a walkover doesn't wait for an opponent" {
  var tournament = field_of(5)
  tournament.play([(3, 2, 3)])
  tournament.withdraw(1)
  expect tournament.matches()[1].progress == :forfeited_by(1)
  expect tournament.matches()[4].progress == :forfeited_by(1)
}

test "a finalist who withdraws gives up the title" {
  var tournament = field_of(2)
  tournament.play([(1, 1, 2)])
  if each(false, true) { tournament.play([(2, 2, 1)]) }

  leaving = each(1, 2)
  tournament.withdraw(leaving)
  expect tournament.champion() == 3 - leaving
}

test "withdrawing twice, or after the end, changes nothing" {
  var tournament = field_of(2)
  tournament.play([(1, 1, 2), (2, 1, 2)])
  before = tournament.matches()
  for player in [1, 2, 1] { tournament.withdraw(player) }
  expect tournament.matches() == before
  expect tournament.standing(1).status == :champion and tournament.standing(2).status == :eliminated
}
