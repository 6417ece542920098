// The lemmas that carry the bracket's rules from seeds over to the club's ids.

part of knockout

proof fn ready_matches_are_fair(tournament: Tournament) {
  claim every pairing: Pairing {
    if tournament.is_ready(pairing) { is_fair(tournament, pairing) }
  } by {
    ready_match_is_fair(tournament, pairing)
  }
}

spec fn is_fair(tournament: Tournament, pairing: Pairing) -> Bool {
  pairing.top != pairing.bottom
    and tournament.is_still_in(pairing.top)
    and tournament.is_still_in(pairing.bottom)
    and every other: Pairing {
      if tournament.is_ready(other) and other.number != pairing.number { are_apart(pairing, other) }
    }
}

proof fn ready_match_is_fair(tournament: Tournament, pairing: Pairing) {
  require tournament.is_ready(pairing)
  claim is_fair(tournament, pairing)

  at = pairing.number - 1
  seats_have_history(tournament.bracket, at)
  if tournament.bracket.games[at].top is :player(run) {
    due_player_is_in(tournament.bracket, at, run.seed)
  }

  if tournament.bracket.games[at].bottom is :player(run) {
    due_player_is_in(tournament.bracket, at, run.seed)
  }
}

// The queue's rules leave just one list that it could be.
proof fn queues_agree(one: Tournament, other: Tournament, first: [Pairing], second: [Pairing]) {
  require one.has_same_draw(other) and one.bracket.games == other.bracket.games
  require one.hall == other.hall and one.results == other.results
  require one.is_queue(first) and other.is_queue(second)
  claim first == second

  prove every table: TableNumber { one.match_on(table) == other.match_on(table) }

  // Both lists have the same matches, and no two matches tie.
  prove every pairing: Pairing { first.has(pairing) == second.has(pairing) }

  same_members_sorted(first, second, (a, b) => one.is_ahead(a.number, b.number))
}
