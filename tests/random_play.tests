// What the referee and the steward share: their fields, their random choices, and how they read the
// board. Like them, it sees only what a caller does.

import random
import ../knockout {
  Correction, Entrant, Match, MatchNumber, Pairing, PlayerId, Result, Tournament,
}

// Returns a field's players by seed, and its tournament. The ids and the order of entry both run
// against the seeds, to show up a place that mistakes one for another.
pub fn backwards_field(size: Size) -> (List<PlayerId>, Tournament) {
  players = List.filled_by(size, seed => 900 - 7 * seed)
  (players, Tournament.new(players.reversed().map(id => Entrant { id, ranking: 1000 - id })))
}

// Has a test run this many times for a size of field, with other random numbers each time.
pub fn each_rng(run_count: Size, field_size: Size) -> random.Rng {
  random.new(each(0..run_count) * 100 + field_size)
}

pub fn random_result(pairing: Pairing, edit rng: random.Rng) -> Result {
  slip = Result { number: pairing.number, winner: pairing.top, loser: pairing.bottom }
  if rng.below(2) == 0 { slip } else { turned_round(slip) }
}

pub fn random_correction(slip: Result, edit rng: random.Rng) -> Correction {
  if rng.below(3) == 0 { :erase(slip.number) } else { :replace(turned_round(slip)) }
}

fn turned_round(slip: Result) -> Result {
  Result { ..slip, winner: slip.loser, loser: slip.winner }
}

// Returns each slip that could arrive for a match after it has become a walkover.
pub fn late_slips(board: [Match]) -> List<Result> {
  var slips = List<Result>()
  for entry in board {
    if entry.progress is :forfeited_by(_)
        and entry.top is :player(winner)
        and entry.bottom is :player(loser) {
      slip = Result { number: entry.number, winner, loser }
      slips.extend([slip, turned_round(slip)])
    }
  }

  slips
}

pub fn has_player(entry: Match, player: PlayerId) -> Bool {
  entry.top == :player(player) or entry.bottom == :player(player)
}

pub fn did_lose(entry: Match, player: PlayerId) -> Bool {
  has_player(entry, player) and match entry.progress {
    :won_by(winner) => winner != player
    :forfeited_by(absent) => absent == player
    else => false
  }
}

// Returns each match that a player went through on the way to one, and whether they lost it.
pub fn path(board: [Match], player: PlayerId, number: MatchNumber) -> List<(MatchNumber, Bool)> {
  board[..number]
    .filter(it => has_player(it, player))
    .map(it => (it.number, it.number < number and did_lose(it, player)))
}
