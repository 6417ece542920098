// These helpers are for the tests in tournament/ too. Each player's id is their seed.
//
// In a field of four, match 1 is Ana v Dani, and 2 is Beto v Caro. Their losers meet in 3 and their
// winners in 4. Match 5 is the losers' final, 6 the final and 7 the decider.
//
// In a field of eight, match 1 is Ana v Hugo, 2 Dani v Eli, 3 Beto v Gabi and 4 Caro v Fede.

const ana = 1
const beto = 2
const caro = 3
const dani = 4
const eli = 5
const fede = 6
const gabi = 7
const hugo = 8
const zoe = 26

fn field_of(size: Size) -> Tournament {
  Tournament.new(List.filled_by(size, at => Entrant { id: at + 1 }))
}

fn beat(number: MatchNumber, winner: PlayerId, loser: PlayerId) -> Result {
  Result { number, winner, loser }
}

// Records results, each given as its match, its winner and its loser.
fn Tournament.play(edit self, results: [(MatchNumber, PlayerId, PlayerId)]) {
  for (number, winner, loser) in results { @record(beat(number, winner, loser)) }
}

fn listed(pairings: [Pairing]) -> List<(MatchNumber, PlayerId, PlayerId)> {
  pairings.map(it => (it.number, it.top, it.bottom))
}

test "seeds go by ranking, then by order of entry, with the unranked last" {
  tournament = Tournament.new([
    Entrant { id: 50 },
    Entrant { id: 40, ranking: Int.max_value() },
    Entrant { id: 30, ranking: 7 },
    Entrant { id: -20 },
    Entrant { id: 10, ranking: 7 },
    Entrant { id: 0, ranking: -3 },
  ])

  expect tournament.seeds() == [0, 30, 10, 40, 50, -20]
  expect tournament.byes() == [0, 30]
  expect listed(tournament.ready_matches()) == [(1, 40, 50), (2, 10, -20)]
  expect tournament.standing(10) == Standing { seed: 3, losses: 0, status: :playing }
}

test "a field that's empty or has a player twice is refused" {
  expect Tournament.new([]) fails :no_entrants
  expect Tournament.new([
    Entrant { id: 4 },
    Entrant { id: 5 },
    Entrant { id: 4, ranking: 1 },
  ]) fails :entered_twice(4)
}

test "a lone entrant is the champion" {
  tournament = field_of(1)
  expect tournament.champion() == 1 and tournament.matches() == [] and tournament.byes() == []
}

test "a refusal names the player who isn't in the field" {
  var tournament = field_of(4)
  stranger = each(0, 5, Int.min_value(), Int.max_value())
  expect tournament.withdraw(stranger) fails :unknown_player(stranger)
  expect tournament.correct(:reinstate(stranger)) fails :unknown_player(stranger)
  expect tournament.standing(stranger) fails :unknown_player(stranger)
  expect tournament.next_opponents(stranger) fails :unknown_player(stranger)
}
