// Runs tournaments with random results, withdrawals, corrections and swaps. A referee who keeps
// their own slips, and sees only what a caller does, checks the rules in NOTES.md after every step.

import random
import ../knockout { Correction, Match, Pairing, PlayerId, Problem, Result, Slot, Tournament }
import ./random_play {
  backwards_field, did_lose, each_rng, has_player, late_slips, path, random_correction,
  random_result,
}

type Referee {
  tournament: Tournament,
  players: List<PlayerId>,

  // The board before any play, with the swaps made. It shows where each match's players come from.
  poster: List<Match>,
  slips: List<Result> = [],
  gone: Set<PlayerId> = Set(),
}

fn Referee.new(field_size: Size) -> Referee {
  (players, tournament) = backwards_field(field_size)
  Referee { players, poster: tournament.matches(), tournament }
}

// Returns what a slot on the poster should show by now.
fn filled(board: [Match], slot: Slot) -> Slot {
  (:winner_of(number) | :loser_of(number)) = slot else return slot
  entry = board[number - 1]
  if entry.progress is :waiting | :ready { return slot }

  for side in [entry.top, entry.bottom] {
    if side is :player(player) and did_lose(entry, player) == (slot is :loser_of(_)) { return side }
  }

  slot
}

fn Referee.losses(self, player: PlayerId) -> Size { @slips.count(slip => slip.loser == player) }

fn Referee.is_in(self, player: PlayerId) -> Bool { @losses(player) < 2 and not @gone.has(player) }

fn Referee.check_board(self) {
  board = @tournament.matches()
  for at, entry in board {
    if @slips.first_where(slip => slip.number == entry.number) is some(slip) {
      expect entry.progress == :won_by(slip.winner) and did_lose(entry, slip.loser)
    } else if entry.progress == :not_needed {
      expect entry.stage == :decider
      continue
    } else if @gone.any(player => has_player(entry, player)) {
      expect entry.progress is :forfeited_by(absent) and @gone.has(absent)
    } else {
      expect entry.progress
        == if entry.top is :player(_) and entry.bottom is :player(_) { :ready } else { :waiting }
    }

    expect entry.top == filled(board, @poster[at].top)
    expect entry.bottom == filled(board, @poster[at].bottom)
  }

  ready = board.filter(it => it.progress == :ready).map(it => (it.number, it.top, it.bottom))
  expect @tournament.ready_matches()
      .map(it => (it.number, Slot.player(it.top), Slot.player(it.bottom)))
    == ready
}

fn Referee.check_players(self) {
  champion = @tournament.champion()
  due = @tournament.ready_matches().flat_map(pairing => [pairing.top, pairing.bottom])
  expect due.is_empty() == (champion is not none)
  expect due.all(player => @is_in(player)) and Set.of(due).size == due.size

  for player in @players {
    standing = @tournament.standing(player)
    expect standing.losses == @losses(player)
    expect (standing.status == :champion) == (champion == player)
    expect (standing.status == :eliminated) == (@losses(player) == 2)
    expect (standing.status == :playing) == (champion is none and @is_in(player))
    expect (standing.status == :playing) == not @tournament.next_opponents(player).is_empty()
    if champion is some(winner) and winner != player { expect not @is_in(player) }
  }
}

fn Referee.correct(edit self, correction: Correction) {
  before = @tournament.matches()
  preview = @tournament.voided_by(correction)
  expect @tournament.correct(correction) == preview
  after = @tournament.matches()

  match correction {
    :replace(Result { number, .. }) | :erase(number) => @slips.retain(it => it.number != number)
    :reinstate(player) => @gone.retain(it => it != player)
  }

  voided = @slips.filter(
    other => [other.winner, other.loser].any(
      player => path(before, player, other.number) != path(after, player, other.number)
    )
  )
  expect preview == voided.sorted_by(other => other.number)

  @slips.retain(other => not voided.has(other))
  if correction is :replace(right) { @slips.push(right) }
}

fn Referee.withdraw(edit self, player: PlayerId) {
  @tournament.withdraw(player)
  @gone.add(player)
}

fn Referee.take_step(edit self, edit rng: random.Rng) {
  roll = rng.below(22)
  player = @players[rng.below(@players.size)]
  if roll == 0 {
    @withdraw(player)
  } else if roll <= 2 and not @slips.is_empty() {
    slip = @slips[rng.below(@slips.size)]
    @correct(random_correction(slip, edit rng))
  } else if roll == 3 and rng.choice(late_slips(@tournament.matches())) is some(slip) {
    @correct(:replace(slip))
  } else if roll == 4 and @gone.has(player) {
    @correct(:reinstate(player))
  } else if rng.choice(@tournament.ready_matches()) is some(pairing) {
    slip = random_result(pairing, edit rng)
    @tournament.record(slip)
    @slips.push(slip)
  }
}

test "the rules hold through any mix of results, withdrawals and corrections" {
  field_size = each(1, 2, 3, 4, 5, 6, 7, 8, 9, 12, 16, 21)
  var referee = Referee.new(field_size), rng = each_rng(60, field_size)
  for _ in 0..10 * field_size {
    referee.take_step(edit rng)
    referee.check_board()
    referee.check_players()
  }
}

// Whoever is withdrawn by mistake, taking it back at once leaves all as it was.
fn Referee.check_mistake(self, player: PlayerId) {
  var mended = copy @tournament
  mended.withdraw(player)
  expect mended.correct(:reinstate(player)) == []
  expect mended.matches() == @tournament.matches()
  expect mended.standing(player) == @tournament.standing(player)
}

test "the rules hold while players keep leaving and coming back" {
  field_size = each(1, 2, 3, 4, 5, 6, 7, 8, 9, 12, 16)
  var referee = Referee.new(field_size), rng = each_rng(30, field_size)
  for _ in 0..12 * field_size {
    player = referee.players[rng.below(field_size)]
    if rng.below(3) > 0 {
      referee.take_step(edit rng)
    } else if referee.gone.has(player) {
      referee.correct(:reinstate(player))
    } else {
      referee.check_mistake(player)
      if rng.below(3) == 0 { referee.withdraw(player) }
    }

    referee.check_board()
    referee.check_players()
  }
}

// Returns the players whose first match is after the first round.
fn Referee.byes(self) -> List<PlayerId> {
  @players.filter(player => @poster.any(it => it.round > 1 and has_player(it, player)))
}

// Returns every true reason for refusing a swap. The referee opens no tables.
fn Referee.objections(self, one: PlayerId, other: PlayerId) -> List<Problem> {
  var reasons = List<Problem>()
  if one == other { reasons.push(:same_player(one)) }

  walkovers = @tournament.matches().filter(it => it.progress is :forfeited_by(_))
  for (player, partner) in [(one, other), (other, one)] {
    if @gone.has(player) { reasons.push(:has_withdrawn(player)) }
    if @slips.any(it => it.winner == player or it.loser == player) {
      reasons.push(:has_result(player))
    }

    if walkovers.any(it => has_player(it, player)) { reasons.push(:has_walkover(player)) }
    if @byes().has(player) and not @byes().has(partner) { reasons.push(:has_bye(player)) }
  }

  reasons
}

fn Referee.swap(edit self, one: PlayerId, other: PlayerId) {
  (before, reasons) = (@tournament.matches(), @objections(one, other))
  if not reasons.is_empty() {
    expect @tournament.swap(one, other) fails Problem(problem) and reasons.has(problem)
    expect @tournament.matches() == before
    return
  }

  @tournament.swap(one, other)
  for edit entry in @poster {
    entry.top = exchanged(entry.top, one, other)
    entry.bottom = exchanged(entry.bottom, one, other)
  }

  var undone = copy @tournament
  undone.swap(other, one)
  expect undone.matches() == before
}

fn exchanged(slot: Slot, one: PlayerId, other: PlayerId) -> Slot {
  if slot == :player(one) {
    :player(other)
  } else if slot == :player(other) {
    :player(one)
  } else {
    slot
  }
}

fn Referee.swap_any(edit self, edit rng: random.Rng) {
  (one, other) = (@players[rng.below(@players.size)], @players[rng.below(@players.size)])
  @swap(one, other)
}

test "the rules hold while players are swapped" {
  field_size = each(1, 2, 3, 4, 5, 6, 7, 8, 9, 12, 16, 21)
  var referee = Referee.new(field_size), rng = each_rng(30, field_size)
  byes = referee.tournament.byes()
  for _ in 0..12 * field_size {
    // Erasing results and taking back withdrawals keep freeing players to be swapped.
    match rng.below(8) {
      0..=3 => referee.swap_any(edit rng)
      4 => if rng.choice(referee.slips) is some(slip) { referee.correct(:erase(slip.number)) }
      5 => if rng.choice(referee.gone.keys()) is some(back) { referee.correct(:reinstate(back)) }
      else => referee.take_step(edit rng)
    }

    referee.check_board()
    referee.check_players()
    expect referee.tournament.seeds() == referee.players
    expect referee.tournament.byes() == byes and referee.byes() == byes
    for seed, player in referee.players {
      expect referee.tournament.standing(player).seed == seed + 1
    }
  }
}

// Plays a tournament out in every way, and adds who each of `watched` meets first.
fn add_meetings(tournament: Tournament, watched: [PlayerId], edit met: Set<(PlayerId, PlayerId)>) {
  pairing = tournament.ready_matches().first() else return
  orders = [(pairing.top, pairing.bottom), (pairing.bottom, pairing.top)]
  for (player, opponent) in orders {
    if watched.has(player) { met.add((player, opponent)) }
  }

  still_watched = watched.filter(player => player != pairing.top and player != pairing.bottom)
  if still_watched.is_empty() { return }

  for (winner, loser) in orders {
    var next = copy tournament
    next.record(Result { number: pairing.number, winner, loser })
    add_meetings(next, still_watched, edit met)
  }
}

test "the possible next opponents are those that some run of results would give" {
  field_size = each(2..=9)
  var referee = Referee.new(field_size), rng = each_rng(20, field_size)
  has_swaps = each(false, true)
  for _ in 0..4 * field_size {
    if has_swaps { referee.swap_any(edit rng) }

    var met = Set<(PlayerId, PlayerId)>()
    add_meetings(referee.tournament, referee.players.filter(it => referee.is_in(it)), edit met)
    for player in referee.players {
      expected = referee.players.filter(opponent => met.has((player, opponent)))
      expect referee.tournament.next_opponents(player) == expected
    }

    referee.take_step(edit rng)
  }
}

// These fields are too large to play out in every way. But a player who's waiting could face just
// those that they could after one result or the other, until their match is ready.
test "in a larger field, the possible next opponents are those that either result would leave" {
  field_size = each(11, 16, 19, 33)
  var referee = Referee.new(field_size), rng = each_rng(5, field_size)
  for _ in 0..4 * field_size {
    if rng.choice(referee.tournament.ready_matches()) is some(Pairing { number, top, bottom }) {
      var one = copy referee.tournament, other = copy referee.tournament
      one.record(Result { number, winner: top, loser: bottom })
      other.record(Result { number, winner: bottom, loser: top })
      for player in referee.players.filter(it => it != top and it != bottom) {
        either = Set.of(one.next_opponents(player) + other.next_opponents(player))
        expect referee.tournament.next_opponents(player)
          == referee.players.filter(it => either.has(it))
      }
    }

    referee.take_step(edit rng)
  }
}
