// Makes a tournament from its entrants.

part of knockout

// Seeds the entrants and makes the draw.
export fn Tournament.new(entrants: [Entrant]) -> Tournament fails Problem {
  claim succeeds == (entrants.size > 0 and entrants.all_distinct(entrant => entrant.id))
  claim if succeeds { is_seeding(result.seeding, entrants) }
  claim if succeeds { are_seeded(entrants.size, result.bracket.draw.fixtures) }
  claim if succeeds {
    result.bracket.is_unplayed() and result.hall.open_tables.is_empty()
  }

  claim if fails {
    if entrants.is_empty() {
      fails :no_entrants
    } else {
      fails :entered_twice(id) and entrants.count(entrant => entrant.id == id) >= 2
    }
  }

  if entrants.is_empty() { fail :no_entrants }

  var entered = Set<PlayerId>()
  for at, entrant in entrants {
    invariant every id: PlayerId { entered.has(id) == entrants[..at].any(each => each.id == id) }

    if entered.has(entrant.id) { fail :entered_twice(entrant.id) }
    entered.add(entrant.id)
  }

  ranked = entrants.sorted_by(entrant => (entrant.ranking is none, entrant.ranking else 0))
  Tournament {
    entrants: proof_only(entrants),
    seeding: ranked.map(entrant => entrant.id),
    bracket: Bracket.new(entrants.size),
    hall: Hall.new(),
    results: [],
  }
}

// Returns the players, from the best seed to the worst.
export fn Tournament.seeds(self) -> List<PlayerId> {
  claim result == @seeding

  @seeding
}

// Returns the players who skip the first round, from the best seed to the worst.
export fn Tournament.byes(self) -> List<PlayerId> {
  claim result == @seeding[..bye_count(@seeding.size)]

  @bracket.draw.byes().map(seed => @seeding[seed])
}

// The rest are the terms that the claims use. They call none of the code that they judge.

// Whether these are the entrants, each once, with everyone above those that they outrank.
spec fn is_seeding(seeding: [PlayerId], entrants: [Entrant]) -> Bool {
  seeding.size == entrants.size
    and every entrant in entrants { seeding.has(entrant.id) }
    and every lower, below in seeding {
      every above in seeding[..lower] {
        every first, one in entrants {
          every second, other in entrants {
            if one.id == above and other.id == below { outranks(one, other, first < second) }
          }
        }
      }
    }
}

spec fn outranks(one: Entrant, other: Entrant, entered_first: Bool) -> Bool {
  if one.ranking == other.ranking { return entered_first }
  ranking = one.ranking else return false
  other_ranking = other.ranking else return true
  ranking < other_ranking
}
