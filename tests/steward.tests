// A slow model of the tables and the queue, from the rules in NOTES.md. A steward who sees only the
// board keeps the tables on paper, and the library has to agree after every random call.

import random
import ../knockout {
  Assignment, Correction, Match, MatchNumber, Pairing, PlayerId, Result, Table, Tournament,
}
import ./random_play {
  backwards_field, each_rng, late_slips, path, random_correction, random_result,
}

const table_count = 4

type Steward {
  tournament: Tournament,
  players: List<PlayerId>,
  roads: List<Int>,
  slips: List<Result> = [],
  open: Set<Int> = Set(),
  playing: List<Assignment> = [],

  // The matches that a withdrawal took off their tables, and that could still go back.
  interrupted: List<Assignment> = [],
}

fn Steward.new(field_size: Size) -> Steward {
  (players, tournament) = backwards_field(field_size)
  poster = tournament.matches()
  Steward { players, roads: poster.map(entry => road(poster, entry.number)), tournament }
}

fn road(poster: [Match], number: MatchNumber) -> Int {
  poster
      .filter(
        it => [it.top, it.bottom].any(
          slot => slot == :winner_of(number) or slot == :loser_of(number)
        )
      )
      .map(it => 1 + road(poster, it.number))
      .max()
    else 0
}

fn shares_player(slip: Result, pairing: Pairing) -> Bool {
  [slip.winner, slip.loser].any(player => player == pairing.top or player == pairing.bottom)
}

fn Steward.queue(self) -> List<Pairing> {
  @tournament.ready_matches()
    .filter(pairing => not @playing.any(it => it.pairing == pairing))
    .sorted_by(
      pairing => (
        @slips.last() is some(latest) and shares_player(latest, pairing),
        -@roads[pairing.number - 1],
        @slips.find_last_where(slip => shares_player(slip, pairing)) else -1,
        pairing.number,
      )
    )
}

fn Steward.pairing_on(self, table: Int) -> Pairing? {
  @playing.first_where(it => it.table == table)?.pairing
}

fn Steward.is_free(self, table: Int) -> Bool { @open.has(table) and @pairing_on(table) is none }

fn Steward.check(self) {
  tables = @open.keys().sorted().map(number => Table { number, pairing: @pairing_on(number) })
  expect @tournament.tables() == tables
  expect @tournament.queue() == @queue()

  ready = @tournament.ready_matches()
  expect (tables.filter_map(it => it.pairing) + @queue()).sorted_by(it => it.number) == ready
}

fn Steward.note_start(edit self, started: Assignment) {
  @playing.push(started)
  @interrupted.retain(it => it.table != started.table)
}

fn Steward.open_table(edit self, table: Int) {
  if table < 1 or @open.has(table) {
    expect @tournament.open_table(table) fails _
  } else {
    @tournament.open_table(table)
    @open.add(table)
  }
}

fn Steward.close_table(edit self, table: Int) {
  if @is_free(table) {
    @tournament.close_table(table)
    @open.retain(it => it != table)
    @interrupted.retain(it => it.table != table)
  } else {
    expect @tournament.close_table(table) fails _
  }
}

fn Steward.start(edit self, number: MatchNumber, table: Int) {
  if @is_free(table) and @queue().first_where(it => it.number == number) is some(pairing) {
    @tournament.start(number, table)
    @note_start(Assignment { table, pairing })
  } else {
    expect @tournament.start(number, table) fails _
  }
}

fn Steward.stop(edit self, table: Int) {
  if @pairing_on(table) is none {
    expect @tournament.stop(table) fails _
  } else {
    @tournament.stop(table)
    @playing.retain(it => it.table != table)
  }
}

fn Steward.fill_hall(edit self) {
  var started = List<Assignment>()
  for table in 1..=table_count {
    if @is_free(table) and @queue().first() is some(pairing) {
      started.push(Assignment { table, pairing })
      @note_start(Assignment { table, pairing })
    }
  }

  expect @tournament.fill_hall() == started
}

fn Steward.record(edit self, slip: Result) {
  @tournament.record(slip)
  @slips.push(slip)
  @playing.retain(it => it.pairing.number != slip.number)
}

fn Steward.withdraw(edit self, player: PlayerId) {
  @tournament.withdraw(player)
  if @playing.find_where(it => it.pairing.top == player or it.pairing.bottom == player)
      is some(at) {
    @interrupted.push(@playing.remove(at))
  }
}

// The referee checks the other reasons for a refusal. A swap leaves the steward's paper as it was.
fn Steward.swap(edit self, one: PlayerId, other: PlayerId) {
  on_tables = @playing.flat_map(it => [it.pairing.top, it.pairing.bottom])
  @tournament.swap(one, other) catch problem {
    if problem is :on_table(player) { expect on_tables.has(player) and [one, other].has(player) }
    return
  }

  expect not on_tables.has(one) and not on_tables.has(other)
}

fn has_same_paths(before: [Match], after: [Match], pairing: Pairing) -> Bool {
  [pairing.top, pairing.bottom].all(
    player => path(before, player, pairing.number) == path(after, player, pairing.number)
  )
}

fn Steward.correct(edit self, correction: Correction) {
  before = @tournament.matches()
  would_stop = @tournament.stopped_by(correction)
  would_go_back = @tournament.put_back_by(correction)
  voided = @tournament.correct(correction)
  (after, ready) = (@tournament.matches(), @tournament.ready_matches())

  @slips.retain(slip => not voided.has(slip) and correction != :erase(slip.number))
  if correction is :replace(right) {
    match @slips.find_where(slip => slip.number == right.number) {
      some(place) => @slips[place] = right
      none => @slips.push(right)
    }

    @interrupted.retain(it => it.pairing.number != right.number)
  }

  stopped =
    @playing.filter(it => not (ready.has(it.pairing) and has_same_paths(before, after, it.pairing)))
  expect would_stop == stopped.sorted_by(it => it.table)
  @playing.retain(it => not stopped.has(it))

  @interrupted.retain(it => has_same_paths(before, after, it.pairing))
  put_back = @interrupted.filter(it => correction is :reinstate(_) and ready.has(it.pairing))
  expect would_go_back == put_back.sorted_by(it => it.table)
  for back in put_back { @note_start(back) }
}

fn Steward.take_step(edit self, edit rng: random.Rng, edit gone: List<PlayerId>) {
  table = rng.below(table_count + 1)
  ready = @tournament.ready_matches()
  match rng.below(20) {
    0 | 1 => @open_table(table)
    2 => @close_table(table)
    3 => @stop(table)
    4 => @start(rng.below(@roads.size + 2), table)
    5 | 6 => if rng.choice(ready) is some(pairing) { @start(pairing.number, table) }
    7 => @fill_hall()
    8 | 9 => {
      on_tables = @playing.flat_map(it => [it.pairing.top, it.pairing.bottom])
      player = rng.choice(on_tables + [@players[rng.below(@players.size)]]) else return
      @withdraw(player)
      gone.push_unique(player)
    }
    10..=12 => if not gone.is_empty() { @correct(:reinstate(gone.remove(rng.below(gone.size)))) }
    13 => if rng.choice(@slips) is some(slip) { @correct(random_correction(slip, edit rng)) }
    14 => if rng.choice(late_slips(@tournament.matches())) is some(slip) {
      @correct(:replace(slip))
    }
    else => if rng.choice(ready) is some(pairing) { @record(random_result(pairing, edit rng)) }
  }
}

test "the tables and the queue agree with the steward's through any mix of calls" {
  field_size = each(1, 2, 3, 4, 5, 6, 7, 8, 9, 12, 16, 21)
  var steward = Steward.new(field_size), rng = each_rng(40, field_size)
  var gone = List<PlayerId>()
  has_swaps = each(false, true)
  for _ in 0..20 * field_size + 40 {
    if has_swaps {
      steward.swap(steward.players[rng.below(field_size)], steward.players[rng.below(field_size)])
      steward.check()
    }

    steward.take_step(edit rng, edit gone)
    steward.check()

    // A withdrawal that's taken back at once stops nothing, and leaves all as it was.
    player = steward.players[rng.below(field_size)]
    if not gone.has(player) {
      steward.tournament.withdraw(player)
      expect steward.tournament.put_back_by(:reinstate(player))
        == steward.playing.filter(it => it.pairing.top == player or it.pairing.bottom == player)
      expect steward.tournament.stopped_by(:reinstate(player)) == []
      _ = steward.tournament.correct(:reinstate(player))
      steward.check()
    }
  }
}
