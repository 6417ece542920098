// Decides the order of play. `results` has the index of each game that has a standing result, in
// the order that those were entered.

import ./bracket { Game }
import ./draw { Draw, Fixture, Seed }

// Sorts games that are ready, given by their indexes, into the order that they should be called in.
pub fn in_turn(waiting: [Size], draw: Draw, games: [Game], results: [Size]) -> List<Size> {
  roads = roads_of(draw.fixtures)
  last_played = last_results(draw.field_size, games, results)
  waiting.sorted_by(at => {
    (top, bottom) = players_of(games[at])
    rest_began = max(last_played[top], last_played[bottom])
    has_just_played = rest_began > 0 and rest_began == results.size
    (has_just_played, -roads[at], rest_began, at)
  })
}

// Returns the most matches that could follow each one, one after another.
fn roads_of(fixtures: [Fixture]) -> List<Size> {
  var roads = List.filled(fixtures.size, Size(0))
  for at, fixture in reverse fixtures {
    for source in [fixture.top, fixture.bottom] {
      if source is :winner_of(earlier) | :loser_of(earlier) {
        roads[earlier] = max(roads[earlier], roads[at] + 1)
      }
    }
  }

  roads
}

// Returns the place of each seed's last result, counted from 1, or 0 if they have none.
fn last_results(field_size: Size, games: [Game], results: [Size]) -> List<Size> {
  var places = List.filled(field_size, Size(0))
  for place, at in results {
    (top, bottom) = players_of(games[at])
    places[top] = place + 1
    places[bottom] = place + 1
  }

  places
}

fn players_of(game: Game) -> (Seed, Seed) {
  (:player(top), :player(bottom)) = (game.top, game.bottom) else panic("the game has its players")
  (top.seed, bottom.seed)
}
