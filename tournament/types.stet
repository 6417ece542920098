// What a caller passes to the library, and what it gets back.

part of knockout

// Any number that the club uses for a player.
pub type PlayerId = Int

// Matches are numbered from 1, in an order that they can be played in. A number never changes.
pub type MatchNumber = Int

// A lower ranking is better. Unranked players are seeded last, and ties go by order of entry.
pub data Entrant { id: PlayerId, ranking: Int? = none }

// It names both players, so that a slip for a pairing that has since changed is refused.
pub data Result { number: MatchNumber, winner: PlayerId, loser: PlayerId }

// `replace` gives the right result for a match that has a wrong one, or for a walkover whose
// players are both known. `erase` takes away a result that was entered for a match that wasn't
// played. `reinstate` takes back a player's withdrawal, and undoes all of their forfeits.
pub type Correction = replace(Result) | erase(MatchNumber) | reinstate(PlayerId)

// A match that can be played now.
pub data Pairing { number: MatchNumber, top: PlayerId, bottom: PlayerId }

// An open table, and the match that's on it unless it's free.
pub data Table { number: TableNumber, pairing: Pairing? }

// A match on a table.
pub data Assignment { table: TableNumber, pairing: Pairing }

// One side of a match: its player, or where that player will come from.
pub type Slot = player(PlayerId) | winner_of(MatchNumber) | loser_of(MatchNumber)

// A match is `waiting` until both of its players are known, and is forfeited by a player who has
// withdrawn. Only the decider can be `not_needed`.
pub type Progress = waiting | ready | won_by(PlayerId) | forfeited_by(PlayerId) | not_needed

// A match as the scoreboard shows it. Each stage counts its rounds from 1.
pub data Match {
  number: MatchNumber,
  stage: Stage,
  round: Int,
  top: Slot,
  bottom: Slot,
  progress: Progress,
}

// A player who was already eliminated or champion stays so if they withdraw.
pub type Status = playing | withdrawn | eliminated | champion

// Seeds are counted from 1. Only matches that were played count as losses.
pub data Standing { seed: Int, losses: Int, status: Status }

// Why a call was refused. A call that's refused changes nothing.
pub type Problem =
  | no_entrants
  | entered_twice(PlayerId)
  | unknown_player(PlayerId)
  | unknown_match(MatchNumber)
  | not_ready(MatchNumber)
  | already_played(MatchNumber)
  | not_played(MatchNumber)
  | wrong_players(MatchNumber)
  | not_withdrawn(PlayerId)
  | invalid_table(TableNumber)
  | table_open(TableNumber)
  | table_closed(TableNumber)
  | table_busy(TableNumber)
  | table_free(TableNumber)
  | already_started(MatchNumber)
  | same_player(PlayerId)
  | has_withdrawn(PlayerId)
  | on_table(PlayerId)
  | has_result(PlayerId)
  | has_walkover(PlayerId)
  | has_bye(PlayerId)
