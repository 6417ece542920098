// What a correction does to the tables and the queue is tested in desk.tests.

// Makes a correction, and returns the numbers of the matches that it voided.
fn Tournament.amend(edit self, correction: Correction) -> List<MatchNumber> {
  preview = @voided_by(correction)
  expect @correct(correction) == preview
  preview.map(voided => voided.number)
}

// Eight players, after two rounds of each bracket.
fn halfway() -> Tournament {
  var tournament = field_of(8)
  tournament.play([(1, 1, 8), (2, 4, 5), (3, 2, 7), (4, 3, 6), (5, 5, 8), (6, 6, 7)])
  tournament.play([(7, 1, 4), (8, 2, 3), (9, 3, 5), (10, 4, 6)])
  tournament
}

// Dani has gone through on Ana's walkover, and has beaten Beto.
fn past_the_walkover() -> Tournament {
  var tournament = field_of(4)
  tournament.withdraw(ana)
  tournament.play([(2, beto, caro), (4, dani, beto)])
  tournament
}

fn won_by_ana() -> Tournament {
  var tournament = field_of(4)
  tournament.play([(1, ana, dani), (2, beto, caro), (3, caro, dani)])
  tournament.play([(4, ana, beto), (5, beto, caro), (6, ana, beto)])
  tournament
}

// Replacing and erasing a result.

test "a correction voids what followed from the wrong result, and nothing else" {
  var tournament = halfway()
  voided = [beat(5, 5, 8), beat(7, 1, 4), beat(9, 3, 5), beat(10, 4, 6)]
  expect tournament.correct(:replace(beat(2, 5, 4))) == voided
  expect listed(tournament.ready_matches()) == [(5, 8, 4), (7, 1, 5)]
  expect tournament.standing(8) == Standing { seed: 8, losses: 1, status: :playing }
  expect tournament.standing(7).status == :eliminated

  // This slip is from before the correction.
  expect tournament.record(beat(7, 1, 4)) fails :wrong_players(7)
}

test "a correction in the losers' bracket leaves the winners' alone" {
  var tournament = halfway()
  tournament.play([(12, 1, 2)])
  expect tournament.amend(:replace(beat(5, 8, 5))) == [9]
}

test "a correction that keeps the winner changes nothing" {
  var tournament = halfway()
  expect tournament.amend(:replace(beat(1, 1, 8))) == []
  expect tournament.matches() == halfway().matches()
}

test "an erased result's match is ready again" {
  var tournament = halfway()
  expect tournament.amend(:erase(8)) == [9]
  expect listed(tournament.ready_matches()) == [(8, 2, 3)]
}

test "correcting the final calls for the decider, or voids it" {
  var tournament = field_of(2)
  tournament.play([(1, 1, 2), (2, 1, 2)])
  expect tournament.amend(:replace(beat(2, 2, 1))) == []
  expect tournament.champion() is none

  tournament.play([(3, 2, 1)])
  expect tournament.amend(:replace(beat(2, 1, 2))) == [3]
  expect tournament.champion() == 1
}

test "only a match that has ended can be corrected, and only between its players" {
  var tournament = field_of(4)
  tournament.play([(1, 1, 4)])
  tournament.withdraw(3)
  before = tournament.matches()
  expect tournament.correct(:erase(0)) fails :unknown_match(0)
  expect tournament.correct(:erase(4)) fails :not_played(4)
  expect tournament.correct(:replace(beat(4, 1, 2))) fails :not_played(4)
  expect tournament.correct(:replace(beat(1, 2, 1))) fails :wrong_players(1)
  expect tournament.matches() == before
}

// Which results stay, once players have withdrawn.

test "a result is void if its players come by other paths, even to the same sides" {
  var tournament = field_of(3)
  tournament.play([(1, 2, 3), (2, 1, 2)])
  tournament.withdraw(3)
  tournament.play([(4, 1, 2)])
  expect tournament.amend(:replace(beat(1, 3, 2))) == [2, 4]
  expect listed(tournament.ready_matches()) == [(4, 1, 2)]
}

test "results beyond a walkover are kept, though its other player is no longer known" {
  var tournament = field_of(8)
  tournament.play([(1, 1, 8), (2, 4, 5), (3, 2, 7), (4, 3, 6), (6, 6, 7), (7, 4, 1)])
  tournament.play([(10, 1, 6)])
  tournament.withdraw(1)

  // Player 1 now forfeits match 7, and drops to the same match against player 6.
  expect tournament.amend(:erase(2)) == [7]
  expect tournament.matches()[9].progress == :won_by(1)
}

test "a win that becomes a walkover keeps the winner's later results" {
  var tournament = halfway()
  tournament.play([(12, 1, 2)])
  tournament.withdraw(5)
  expect tournament.amend(:replace(beat(2, 5, 4))) == [5, 7, 9, 10]
  expect tournament.matches()[11].progress == :won_by(1)
}

test "erasing a match between two players who have left keeps what they went on to play" {
  var tournament = field_of(4)
  (winner, loser) = each((1, 4), (4, 1))
  tournament.play([(1, winner, loser), (2, 2, 3), (3, 3, loser), (4, 2, winner)])
  for player in [1, 4] { tournament.withdraw(player) }
  expect tournament.amend(:erase(1)) == []
}

test "a winner who has left keeps their later results, though their new opponent has left too" {
  var tournament = field_of(8)
  tournament.play([(1, 1, 8), (2, 4, 5), (3, 2, 7), (4, 3, 6), (8, 2, 3)])

  // The winner is on the top side of match 7 in one case, and on the bottom in the other.
  (winner, loser, corrected, newcomer) = each((1, 4, 2, 5), (4, 1, 1, 8))
  tournament.play([(7, winner, loser), (12, winner, 2)])
  for player in [winner, newcomer] { tournament.withdraw(player) }
  expect tournament.amend(:replace(beat(corrected, newcomer, loser))) == [7]
  expect tournament.matches()[6].progress == :forfeited_by(newcomer)
  expect tournament.matches()[11].progress == :won_by(winner)
}

// Replacing a walkover.

test "a slip that arrives after its winner has withdrawn goes in as a correction" {
  var tournament = field_of(4)
  tournament.withdraw(ana)
  expect tournament.record(beat(1, ana, dani)) fails :not_ready(1)
  expect tournament.amend(:replace(beat(1, ana, dani))) == []
  expect tournament.standing(dani) == Standing { seed: 4, losses: 1, status: :playing }
  expect tournament.standing(ana) == Standing { seed: 1, losses: 0, status: :withdrawn }

  board = tournament.matches()
  expect board[2].top == :player(dani)
  expect board.map(it => it.progress)[2..5] == [:waiting, :forfeited_by(ana), :forfeited_by(ana)]
  expect listed(tournament.ready_matches()) == [(2, beto, caro)]
}

test "turning a walkover round voids what its winner went on to play" {
  var tournament = past_the_walkover()
  expect tournament.voided_by(:replace(beat(1, ana, dani))) == [beat(4, dani, beto)]
  expect tournament.amend(:replace(beat(1, ana, dani))) == [4]
  expect tournament.matches()[1].progress == :won_by(beto)
  expect listed(tournament.ready_matches()) == [(3, dani, caro)]
  expect tournament.matches()[5].top == :player(beto)
  expect tournament.matches()[5].progress == :waiting
  expect tournament.standing(beto) == Standing { seed: 2, losses: 0, status: :playing }
}

test "a walkover that becomes a win for the same player voids nothing, and counts as a loss" {
  var tournament = past_the_walkover()
  expect tournament.amend(:replace(beat(1, dani, ana))) == []
  expect tournament.standing(ana) == Standing { seed: 1, losses: 1, status: :withdrawn }
  expect listed(tournament.ready_matches()) == [(5, beto, caro)]
}

test "a walkover can't be erased, given other players, or replaced before both are known" {
  var tournament = field_of(4)
  tournament.withdraw(ana)
  before = tournament.matches()
  expect tournament.correct(:erase(1)) fails :not_played(1)
  expect tournament.correct(:replace(beat(1, ana, beto))) fails :wrong_players(1)
  expect tournament.correct(:replace(beat(3, ana, caro))) fails :not_played(3)
  expect tournament.matches() == before
}

test "a replaced walkover can be corrected again, and erasing it leaves a walkover" {
  var tournament = field_of(4)
  tournament.withdraw(ana)
  have_both_left = each(false, true)
  if have_both_left { tournament.withdraw(dani) }

  for (winner, loser) in [(dani, ana), (ana, dani)] {
    expect tournament.amend(:replace(beat(1, winner, loser))) == []
    expect tournament.standing(winner).losses == 0 and tournament.standing(loser).losses == 1
  }

  expect tournament.amend(:erase(1)) == []
  expect tournament.matches()[0].progress == :forfeited_by(if have_both_left { dani } else { ana })
}

test "a decider that isn't needed can't be given a result" {
  var tournament = field_of(2)
  tournament.withdraw(2)
  expect tournament.correct(:replace(beat(3, 2, 1))) fails :not_played(3)
}

// Taking back a withdrawal.

test "only a player who's withdrawn can have it taken back" {
  var tournament = field_of(4)
  tournament.withdraw(ana)
  before = copy tournament.bracket
  expect tournament.voided_by(:reinstate(beto)) fails :not_withdrawn(beto)
  expect tournament.correct(:reinstate(beto)) fails :not_withdrawn(beto)
  expect tournament.correct(:reinstate(9)) fails :unknown_player(9)
  expect tournament.bracket == before
}

test "taking back a withdrawal voids what followed from its walkovers" {
  var tournament = past_the_walkover()
  expect tournament.voided_by(:reinstate(ana)) == [beat(4, dani, beto)]
  expect tournament.amend(:reinstate(ana)) == [4]
  expect tournament.matches()[1].progress == :won_by(beto)
  expect listed(tournament.ready_matches()) == [(1, ana, dani)]
  expect tournament.standing(ana) == Standing { seed: 1, losses: 0, status: :playing }
}

test "an opponent who has withdrawn too forfeits to the player who comes back" {
  var tournament = field_of(4)
  for player in [ana, dani] { tournament.withdraw(player) }
  expect tournament.amend(:reinstate(ana)) == []

  board = tournament.matches()
  expect board.map(it => it.progress)[..4]
    == [:forfeited_by(dani), :ready, :forfeited_by(dani), :waiting]
  expect board[3].top == :player(ana)
  expect tournament.next_opponents(ana) == [beto, caro]
}

test "a champion who withdrew and lost the title to a correction can come back to play for it" {
  var tournament = won_by_ana()
  tournament.withdraw(ana)
  expect tournament.amend(:replace(beat(5, caro, beto))) == [6]
  expect tournament.champion() == caro
  expect tournament.amend(:reinstate(ana)) == []
  expect tournament.champion() is none and listed(tournament.ready_matches()) == [(6, ana, caro)]
}

test "a champion's or an eliminated player's withdrawal can be taken back" {
  var tournament = won_by_ana()
  player = each(ana, beto, dani)
  tournament.withdraw(player)
  expect tournament.amend(:reinstate(player)) == []
  expect tournament.bracket == won_by_ana().bracket
}

test "repeated withdrawals are taken back together, and the player may withdraw again" {
  var tournament = past_the_walkover()
  tournament.withdraw(ana)
  expect tournament.amend(:reinstate(ana)) == [4]
  expect tournament.correct(:reinstate(ana)) fails :not_withdrawn(ana)

  // The void result doesn't come back with the walkover.
  tournament.withdraw(ana)
  expect listed(tournament.ready_matches()) == [(4, dani, beto)]
}

test "taking back a withdrawal keeps a late result, unless a forfeit led to it" {
  var tournament = field_of(4)
  tournament.withdraw(ana)
  tournament.play([(2, beto, caro)])
  expect tournament.amend(:replace(beat(3, caro, ana))) == []
  if each(false, true) {
    expect tournament.amend(:replace(beat(1, dani, ana))) == []
    expect tournament.amend(:reinstate(ana)) == []
    expect tournament.standing(ana) == Standing { seed: 1, losses: 2, status: :eliminated }
  } else {
    expect tournament.amend(:reinstate(ana)) == [3]
    expect tournament.standing(ana) == Standing { seed: 1, losses: 0, status: :playing }
  }
}
