// The helpers that the tests in tournament/ share. Each player's id is their seed.
//
// In a field of four, match 1 is Ana v Dani, and 2 is Beto v Caro. Their losers meet in 3 and their
// winners in 4. Match 5 is the losers' final, 6 the final and 7 the decider.
//
// In a field of eight, match 1 is Ana v Hugo, 2 Dani v Eli, 3 Beto v Gabi and 4 Caro v Fede.

const ana = 1
const beto = 2
const caro = 3
const dani = 4
const eli = 5
const fede = 6
const gabi = 7
const hugo = 8
const zoe = 26

fn field_of(size: Size) -> Tournament {
  Tournament.new(List.filled_by(size, at => Entrant { id: at + 1 }))
}

fn beat(number: MatchNumber, winner: PlayerId, loser: PlayerId) -> Result {
  Result { number, winner, loser }
}

// Records results, each given as its match, its winner and its loser.
fn Tournament.play(edit self, results: [(MatchNumber, PlayerId, PlayerId)]) {
  for (number, winner, loser) in results { @record(beat(number, winner, loser)) }
}

fn listed(pairings: [Pairing]) -> List<(MatchNumber, PlayerId, PlayerId)> {
  pairings.map(it => (it.number, it.top, it.bottom))
}

test "a refusal names the player who isn't in the field" {
  var tournament = field_of(4)
  stranger = each(0, 5, Int.min_value(), Int.max_value())
  expect tournament.withdraw(stranger) fails :unknown_player(stranger)
  expect tournament.correct(:reinstate(stranger)) fails :unknown_player(stranger)
  expect tournament.standing(stranger) fails :unknown_player(stranger)
  expect tournament.next_opponents(stranger) fails :unknown_player(stranger)
}
