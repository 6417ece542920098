test "the scoreboard shows each match's players, or where they'll come from" {
  var tournament = field_of(3)
  tournament.play([(1, 3, 2)])
  expect tournament.matches()
      .map(it => (it.number, it.stage, it.round, it.top, it.bottom, it.progress))
    == [
      (1, :winners, 1, :player(2), :player(3), :won_by(3)),
      (2, :winners, 2, :player(1), :player(3), :ready),
      (3, :losers, 1, :loser_of(2), :player(2), :waiting),
      (4, :final, 1, :winner_of(2), :winner_of(3), :waiting),
      (5, :decider, 1, :loser_of(4), :winner_of(4), :waiting),
    ]

  tournament.play([(2, 1, 3), (3, 2, 3), (4, 1, 2)])
  expect tournament.matches()[4].progress == :not_needed
  expect tournament.record(beat(5, 2, 1)) fails :not_ready(5)
}

test "the possible next opponents narrow as results come in" {
  var tournament = field_of(6)
  expect tournament.next_opponents(1) == [4, 5]
  expect tournament.next_opponents(4) == [5]

  tournament.play([(1, 4, 5)])
  expect tournament.next_opponents(1) == [4]
  expect tournament.next_opponents(5) == [2, 3, 6]

  tournament.play([(2, 3, 6), (4, 2, 3), (5, 3, 5)])
  expect tournament.next_opponents(3) == [1, 4, 6]
  expect tournament.next_opponents(5) == []
  expect tournament.next_opponents(9) fails :unknown_player(9)
}

test "the possible next opponents are those beyond any walkover" {
  var tournament = field_of(6)
  tournament.play([(1, 4, 5)])
  tournament.withdraw(2)
  expect tournament.next_opponents(2) == []
  expect tournament.next_opponents(5) == [1, 3, 4, 6]

  tournament.play([(3, 1, 4)])
  expect tournament.next_opponents(1) == [3, 6]
}
