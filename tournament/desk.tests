import crc

fn eight_with_tables(tables: [Int]) -> Tournament {
  var tournament = field_of(8)
  for table in tables { tournament.open_table(table) }
  tournament
}

// Records the better seed's win in each match.
fn Tournament.play_by_form(edit self, numbers: [MatchNumber]) {
  for number in numbers {
    Pairing { top, bottom, .. } =
      @ready_matches().first_where(it => it.number == number) else panic("the match isn't ready")
    @record(beat(number, min(top, bottom), max(top, bottom)))
  }
}

// Describes the open tables, as in "1: 4, 2: free".
fn Tournament.shown(self) -> Text {
  @tables()
    .map(it => if it.pairing is some(on) {
      "{it.number}: {on.number}"
    } else {
      "{it.number}: free"
    })
    .join(", ")
}

fn Tournament.next(self) -> List<MatchNumber> { @queue().map(pairing => pairing.number) }

fn on_table(table: Int, number: MatchNumber, top: PlayerId, bottom: PlayerId) -> Assignment {
  Assignment { table, pairing: Pairing { number, top, bottom } }
}

// Ana has withdrawn from match 1 on table 1, and Hugo has gone on to start match 7 on table 2.
fn ana_off_her_table() -> Tournament {
  var tournament = eight_with_tables([1, 2])
  tournament.play_by_form([2])
  tournament.start(1, 1)
  tournament.withdraw(ana)
  expect tournament.shown() == "1: free, 2: free"

  tournament.start(7, 2)
  tournament
}

// Opening, closing, starting and stopping.

test "tables are listed in order, whatever their numbers" {
  expect eight_with_tables([]).tables() == []

  var tournament = eight_with_tables([Int.max_value(), 7, 1, 30])
  tournament.close_table(7)
  tournament.start(2, 30)
  expect tournament.tables() == [
    Table { number: 1, pairing: none },
    Table { number: 30, pairing: Pairing { number: 2, top: dani, bottom: eli } },
    Table { number: Int.max_value(), pairing: none },
  ]
}

test "a started match is still ready, and its result or a stop frees its table" {
  var tournament = eight_with_tables([1, 2])
  tournament.start(4, 1)
  tournament.start(1, 2)
  expect tournament.ready_matches() == eight_with_tables([]).ready_matches()

  tournament.play_by_form([2, 4])
  expect tournament.shown() == "1: free, 2: 1"

  tournament.stop(2)
  tournament.start(1, 1)
  expect tournament.shown() == "1: 1, 2: free"
}

test "a call that doesn't fit its table or its match is refused" {
  var tournament = eight_with_tables([1, 2])
  tournament.start(1, 1)
  before = copy tournament
  for table in [0, -1, Int.min_value()] {
    expect tournament.open_table(table) fails :invalid_table(table)
    expect tournament.close_table(table) fails :invalid_table(table)
    expect tournament.start(2, table) fails :invalid_table(table)
    expect tournament.stop(table) fails :invalid_table(table)
  }

  expect tournament.open_table(2) fails :table_open(2)
  expect tournament.close_table(1) fails :table_busy(1)
  expect tournament.close_table(3) fails :table_closed(3)
  expect tournament.stop(2) fails :table_free(2)
  expect tournament.stop(3) fails :table_closed(3)
  expect tournament.start(2, 1) fails :table_busy(1)
  expect tournament.start(2, 3) fails :table_closed(3)
  expect tournament.start(1, 2) fails :already_started(1)
  expect tournament.start(5, 2) fails :not_ready(5)
  expect tournament.start(16, 2) fails :unknown_match(16)
  expect tournament.tables() == before.tables() and tournament.matches() == before.matches()
  expect tournament.next() == [2, 3, 4]

  tournament.play_by_form([2])
  tournament.withdraw(ana)
  expect tournament.start(2, 2) fails :already_played(2)
  expect tournament.start(1, 2) fails :not_ready(1)
}

// The matches that a correction stops.

test "a correction stops the matches whose players change, though they're still ready" {
  var tournament = eight_with_tables([1, 2, 3])
  tournament.play_by_form([1, 2])
  for (number, table) in [(5, 1), (7, 2), (3, 3)] { tournament.start(number, table) }
  expect tournament.stopped_by(:replace(beat(1, ana, hugo))) == []
  expect tournament.stopped_by(:replace(beat(1, hugo, ana)))
    == [on_table(1, 5, hugo, eli), on_table(2, 7, ana, dani)]
  expect tournament.correct(:replace(beat(1, hugo, ana))) == []
  expect tournament.shown() == "1: free, 2: free, 3: 3"
  expect listed(tournament.queue()) == [(4, caro, fede), (5, ana, eli), (7, hugo, dani)]

  _ = tournament.correct(:replace(beat(1, ana, hugo)))
  expect tournament.shown() == "1: free, 2: free, 3: 3"
}

test "a correction stops a match whose players now come by other paths" {
  var tournament = field_of(3)
  tournament.play_by_form([1, 2])
  tournament.withdraw(caro)
  tournament.open_table(1)
  tournament.start(4, 1)
  expect tournament.stopped_by(:replace(beat(1, caro, beto))) == [on_table(1, 4, ana, beto)]

  _ = tournament.correct(:replace(beat(1, caro, beto)))
  expect tournament.ready_matches() == [Pairing { number: 4, top: ana, bottom: beto }]
  expect tournament.shown() == "1: free"
}

test "a walkover that becomes a win for the same player stops nothing" {
  var tournament = ana_off_her_table()
  for correction in [Correction.replace(beat(1, hugo, ana)), :reinstate(ana)] {
    expect tournament.stopped_by(correction) == []
    _ = tournament.correct(correction)
  }

  expect tournament.shown() == "1: free, 2: 7" and tournament.next() == [3, 4, 5]
}

test "the preview of what's stopped is refused as the correction is" {
  tournament = eight_with_tables([1])
  expect tournament.stopped_by(:erase(16)) fails :unknown_match(16)
  expect tournament.stopped_by(:replace(beat(1, ana, hugo))) fails :not_played(1)
  expect tournament.stopped_by(:reinstate(ana)) fails :not_withdrawn(ana)
}

// Going back to a table.

test "taking back a withdrawal stops what followed from it, and puts its match back" {
  var tournament = ana_off_her_table()
  expect tournament.stopped_by(:reinstate(ana)) == [on_table(2, 7, hugo, dani)]
  expect tournament.put_back_by(:reinstate(ana)) == [on_table(1, 1, ana, hugo)]
  expect tournament.correct(:reinstate(ana)) == []
  expect tournament.shown() == "1: 1, 2: free" and tournament.next() == [3, 4]
}

test "a match goes back to its table once both of its players have returned" {
  var tournament = eight_with_tables([1])
  tournament.start(1, 1)
  for player in [ana, hugo] { tournament.withdraw(player) }

  (first, second) = each((ana, hugo), (hugo, ana))
  expect tournament.put_back_by(:reinstate(first)) == []
  _ = tournament.correct(:reinstate(first))
  expect tournament.shown() == "1: free"
  expect tournament.stop(1) fails :table_free(1)

  expect tournament.put_back_by(:reinstate(second)) == [on_table(1, 1, ana, hugo)]
  _ = tournament.correct(:reinstate(second))
  expect tournament.shown() == "1: 1"
}

test "a match whose result is erased doesn't go back to its table" {
  var tournament = eight_with_tables([1])
  tournament.start(1, 1)
  tournament.play_by_form([1])
  _ = tournament.correct(:erase(1))
  expect tournament.shown() == "1: free" and tournament.next() == [1, 2, 3, 4]
}

test "a match doesn't go back to a table that was used meanwhile" {
  var tournament = ana_off_her_table()
  tournament.start(3, 1)
  tournament.stop(1)
  _ = tournament.correct(:reinstate(ana))
  expect tournament.shown() == "1: free, 2: free" and tournament.next() == [1, 3, 4]
}

type Meanwhile = nothing_happens | players_change | has_result | table_closes | table_is_used

test "a match doesn't go back after a change to it or its table, even one that's undone" {
  var tournament = eight_with_tables([1])
  tournament.play_by_form([1, 2])
  tournament.start(7, 1)
  tournament.withdraw(ana)

  meanwhile = each(Meanwhile.all)
  match meanwhile {
    :nothing_happens => {}
    :players_change => for slip in [beat(2, eli, dani), beat(2, dani, eli)] {
      _ = tournament.correct(:replace(slip))
    }
    :has_result => for correction in [Correction.replace(beat(7, dani, ana)), :erase(7)] {
      _ = tournament.correct(correction)
    }
    :table_closes => {
      tournament.close_table(1)
      tournament.open_table(1)
    }
    :table_is_used => {
      tournament.start(3, 1)
      tournament.stop(1)
    }
  }

  expect tournament.put_back_by(:reinstate(ana))
    == if meanwhile == :nothing_happens { [on_table(1, 7, ana, dani)] } else { [] }

  _ = tournament.correct(:reinstate(ana))
  expect tournament.ready_matches().has(Pairing { number: 7, top: ana, bottom: dani })
  expect tournament.shown() == if meanwhile == :nothing_happens { "1: 7" } else { "1: free" }
}

test "the preview of what's put back is refused as the correction is" {
  var tournament = eight_with_tables([1])
  tournament.play_by_form([2])
  expect tournament.put_back_by(:erase(16)) fails :unknown_match(16)
  expect tournament.put_back_by(:replace(beat(1, ana, hugo))) fails :not_played(1)
  expect tournament.put_back_by(:replace(beat(2, ana, hugo))) fails :wrong_players(2)
  expect tournament.put_back_by(:reinstate(ana)) fails :not_withdrawn(ana)
  expect tournament.put_back_by(:reinstate(9)) fails :unknown_player(9)
}

// The queue.

test "the longest rested go first, and those who have just played go last" {
  var tournament = eight_with_tables([])
  tournament.play_by_form([3, 4, 1, 2])
  expect tournament.next() == [6, 8, 5, 7]

  tournament.play_by_form([5])
  expect tournament.next() == [6, 8, 7]
}

test "a replaced result keeps its place, and an erased one loses it" {
  var tournament = eight_with_tables([])
  tournament.play_by_form([1, 2, 3, 4, 7, 8, 5, 6])
  expect tournament.next() == [9, 12, 10]

  _ = tournament.correct(:replace(beat(5, hugo, eli)))
  expect tournament.next() == [9, 12, 10]
  expect tournament.queue()[0] == Pairing { number: 9, top: caro, bottom: hugo }

  _ = tournament.correct(:erase(6))
  expect tournament.next() == [6, 12, 9]
}

test "a walkover doesn't end a rest, but a slip that replaces it is the latest result" {
  var tournament = eight_with_tables([])
  tournament.play_by_form([2, 3, 4])
  tournament.withdraw(hugo)
  expect tournament.next() == [7, 6, 8]

  _ = tournament.correct(:replace(beat(1, ana, hugo)))
  expect tournament.next() == [6, 8, 7]

  _ = tournament.correct(:erase(1))
  expect tournament.next() == [7, 6, 8]
}

test "a rest begins at the result that was entered last, even if it's for an earlier match" {
  var tournament = eight_with_tables([])
  tournament.withdraw(hugo)
  tournament.play_by_form([2, 3, 4])
  tournament.record(beat(7, dani, ana))
  tournament.play_by_form([6, 8])
  expect tournament.next() == [10, 9, 12]

  // This is now Ana's last result, though she has played match 7 since, and dropped to 10.
  _ = tournament.correct(:replace(beat(1, ana, hugo)))
  expect tournament.next() == [9, 12, 10]
}

// Filling the hall.

test "filling the hall starts the head of the queue on the lowest free table" {
  var tournament = eight_with_tables([3, 1])
  expect tournament.fill_hall() == [on_table(1, 1, ana, hugo), on_table(3, 2, dani, eli)]
  expect tournament.next() == [3, 4]

  tournament.play_by_form([2])
  expect tournament.shown() == "1: 1, 3: free"
  expect tournament.fill_hall().map(it => (it.table, it.pairing.number)) == [(3, 3)]

  tournament.stop(1)
  expect tournament.next() == [1, 4]

  tournament.close_table(1)
  expect tournament.fill_hall() == []
  expect tournament.ready_matches().map(it => it.number) == [1, 3, 4]
}

test "filling the hall stops when the queue runs out" {
  var tournament = eight_with_tables([6, 5, 4, 3, 2, 1])
  tournament.start(3, 2)
  expect tournament.fill_hall().size == 3
  expect tournament.shown() == "1: 1, 2: 3, 3: 2, 4: 4, 5: free, 6: free"
  expect tournament.next() == [] and tournament.fill_hall() == []
}

test "filling the hall uses a table that a withdrawal freed" {
  var tournament = ana_off_her_table()
  _ = tournament.fill_hall()
  _ = tournament.correct(:reinstate(ana))
  expect tournament.shown() == "1: 3, 2: free" and tournament.next() == [1, 4]
}

// A saved file only says that the hall was filled, so it loads as it was played only if that starts
// the same matches. If this changes, tell the club.
test "the order of play is the one that saved tournaments were played in" {
  var checksum: u32 = 0
  for field_size in 1..=40 {
    var tournament = field_of(field_size)
    for table in 1..=3 { tournament.open_table(table) }
    while tournament.champion() is none {
      numbers = tournament.fill_hall().map(it => it.pairing.number)
      checksum = crc.crc32(checksum, "{numbers}")
      tournament.play_by_form(numbers)
    }
  }

  expect checksum == 0xc94f3c72
}
