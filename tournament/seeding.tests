test "seeds go by ranking, then by order of entry, with the unranked last" {
  tournament = Tournament.new([
    Entrant { id: 50 },
    Entrant { id: 40, ranking: Int.max_value() },
    Entrant { id: 30, ranking: 7 },
    Entrant { id: -20 },
    Entrant { id: 10, ranking: 7 },
    Entrant { id: 0, ranking: -3 },
  ])

  expect tournament.seeds() == [0, 30, 10, 40, 50, -20]
  expect tournament.byes() == [0, 30]
  expect listed(tournament.ready_matches()) == [(1, 40, 50), (2, 10, -20)]
  expect tournament.standing(10) == Standing { seed: 3, losses: 0, status: :playing }
}

test "a field that's empty or has a player twice is refused" {
  expect Tournament.new([]) fails :no_entrants
  expect Tournament.new([
    Entrant { id: 4 },
    Entrant { id: 5 },
    Entrant { id: 4, ranking: 1 },
  ]) fails :entered_twice(4)
}

test "a lone entrant is the champion" {
  tournament = field_of(1)
  expect tournament.champion() == 1 and tournament.matches() == [] and tournament.byes() == []
}
