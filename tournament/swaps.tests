// Tries a swap both ways round. It has to be refused for this reason, and change nothing.
fn Tournament.refuses(edit self, one: PlayerId, other: PlayerId, reason: Problem) {
  before = (@matches(), @seeds(), @tables(), @queue())
  expect @swap(one, other) fails Problem(problem) and problem == reason
  expect @swap(other, one) fails Problem(problem) and problem == reason
  expect (@matches(), @seeds(), @tables(), @queue()) == before
}

test "two players change places and keep their seeds, and can be swapped back" {
  var tournament = field_of(8)
  tournament.swap(hugo, eli)
  expect listed(tournament.ready_matches())
    == [(1, ana, eli), (2, dani, hugo), (3, beto, gabi), (4, caro, fede)]
  expect tournament.seeds() == [ana, beto, caro, dani, eli, fede, gabi, hugo]
  expect tournament.standing(eli).seed == 5 and tournament.standing(hugo).seed == 8

  tournament.swap(eli, hugo)
  expect tournament.matches() == field_of(8).matches()
}

test "results and corrections go by the new places" {
  var tournament = field_of(8)
  tournament.swap(hugo, eli)
  expect tournament.record(beat(1, ana, hugo)) fails :wrong_players(1)
  tournament.record(beat(1, ana, eli))
  tournament.record(beat(2, dani, hugo))
  expect listed(tournament.ready_matches())[2..] == [(5, eli, hugo), (7, ana, dani)]

  expect tournament.correct(:replace(beat(1, eli, ana))) == []
  expect listed(tournament.ready_matches())[2..] == [(5, ana, hugo), (7, eli, dani)]
}

// Ana has beaten Hugo, and match 2 is on table 1.
fn under_way() -> Tournament {
  var tournament = field_of(8)
  tournament.record(beat(1, ana, hugo))
  tournament.open_table(1)
  tournament.start(2, 1)
  tournament
}

test "other matches may be under way or finished" {
  var tournament = under_way()
  tournament.swap(gabi, fede)
  expect tournament.matches()[0].progress == :won_by(ana)
  expect tournament.tables()
    == [Table { number: 1, pairing: Pairing { number: 2, top: dani, bottom: eli } }]
  expect listed(tournament.queue()) == [(3, beto, fede), (4, caro, gabi)]
}

test "two who face each other change sides, and a player may be swapped again" {
  var tournament = field_of(8)
  tournament.swap(ana, hugo)
  expect listed(tournament.ready_matches())[0] == (1, hugo, ana)

  tournament.swap(ana, beto)
  expect listed(tournament.ready_matches())
    == [(1, hugo, beto), (2, dani, eli), (3, ana, gabi), (4, caro, fede)]
}

test "the possible next opponents are still listed by seed" {
  var tournament = field_of(8)
  tournament.swap(dani, gabi)
  expect listed(tournament.ready_matches())[1] == (2, gabi, eli)
  tournament.record(beat(1, ana, hugo))
  expect tournament.next_opponents(ana) == [eli, gabi]
}

test "a refused swap names who's in the way, and is accepted once that's undone" {
  var tournament = under_way()
  tournament.withdraw(gabi)
  tournament.refuses(caro, zoe, :unknown_player(zoe))
  tournament.refuses(zoe, zoe, :unknown_player(zoe))
  tournament.refuses(caro, caro, :same_player(caro))
  tournament.refuses(caro, hugo, :has_result(hugo))
  tournament.refuses(caro, ana, :has_result(ana))
  tournament.refuses(caro, dani, :on_table(dani))
  tournament.refuses(caro, gabi, :has_withdrawn(gabi))
  tournament.refuses(caro, beto, :has_walkover(beto))

  expect tournament.correct(:erase(1)) == []
  tournament.stop(1)
  expect tournament.correct(:reinstate(gabi)) == []
  tournament.swap(hugo, gabi)
  tournament.swap(eli, fede)
  expect listed(tournament.ready_matches())
    == [(1, ana, gabi), (2, dani, fede), (3, beto, hugo), (4, caro, eli)]
}

test "a match that a withdrawal took off its table keeps its players, and goes back" {
  var tournament = under_way()
  tournament.withdraw(eli)
  tournament.refuses(caro, dani, :has_walkover(dani))
  tournament.swap(caro, beto)
  expect tournament.correct(:reinstate(eli)) == []
  expect tournament.tables() == under_way().tables()
}

test "a swap can't hand a bye to a lower seed" {
  var tournament = field_of(6)
  with_bye = each(ana, beto)
  tournament.refuses(with_bye, each(caro, dani, eli, fede), :has_bye(with_bye))
}

test "two players with byes can be swapped, even once an opponent is known" {
  var tournament = field_of(6)
  tournament.record(beat(1, dani, eli))
  tournament.swap(ana, beto)
  expect tournament.byes() == [ana, beto]
  expect listed(tournament.ready_matches()) == [(2, caro, fede), (3, beto, dani)]
  expect tournament.next_opponents(ana) == [caro, fede]
}

test "a player may be swapped into the way of a walkover that nobody has yet" {
  var tournament = field_of(6)
  tournament.withdraw(ana)
  tournament.swap(dani, caro)
  tournament.record(beat(1, caro, eli))
  expect tournament.matches()[2].bottom == :player(caro)
  expect tournament.matches()[2].progress == :forfeited_by(ana)
}

test "the smallest fields" {
  var lone = field_of(1), pair = field_of(2)
  lone.refuses(ana, ana, :same_player(ana))
  pair.swap(ana, beto)
  expect listed(pair.ready_matches()) == [(1, beto, ana)]
}
