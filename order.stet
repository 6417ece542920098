// Decides the order of play. `results` has the index of each game that has a standing result, in
// the order that those were entered.

import ./bracket { Change, Game, is_filled, is_of_field }
import ./draw { Draw, Fixture, Seed, is_wired }

// Sorts games that are ready, given by their indexes, into the order that they should be called in.
pub fn in_turn(waiting: [Size], draw: Draw, games: [Game], results: [Size]) -> List<Size> {
  proved require games.size == draw.fixtures.size
  proved require have_players(waiting, games, draw.field_size)
  proved require have_players(results, games, draw.field_size)
  claim is_permutation(result, waiting)

  roads = roads_of(draw.fixtures)
  last_played = last_results(draw.field_size, games, results)
  waiting.sorted_by(at => {
    (top, bottom) = players_of(games[at])
    rest_began = max(last_played[top], last_played[bottom])
    has_just_played = rest_began > 0 and rest_began == results.size
    (has_just_played, -roads[at], rest_began, at)
  })
}

// Brings `results` into line with the games that a correction has left.
pub fn amend_results(edit results: List<Size>, change: Change, games: [Game]) {
  proved require results.all_distinct(at => at) and every at in results { at < games.size }
  proved require if change is :replace(at, _) { at < games.size }
  proved require every at, game in games {
    if game.outcome is :played(_) {
      results.has(at) or change is :replace(replaced, _) and replaced == at
    }
  }

  claim lists_results(results, games)
  claim results == entered(old results, change).filter(at => games[at].outcome is :played(_))

  // A replaced result keeps its place, but a walkover had none.
  if change is :replace(at, _) { results.push_unique(at) }
  results.retain(at => games[at].outcome is :played(_))
}

// Returns the most matches that could follow each one, one after another.
fn roads_of(fixtures: [Fixture]) -> List<Size> {
  proved require is_wired(fixtures)
  claim result.size == fixtures.size

  var roads = List.filled(fixtures.size, Size(0))
  for at, fixture in reverse fixtures {
    invariant roads.size == fixtures.size
    invariant every road in roads { road <= fixtures.size - at }

    for source in [fixture.top, fixture.bottom] {
      if source is :winner_of(earlier) | :loser_of(earlier) {
        roads[earlier] = max(roads[earlier], roads[at] + 1)
      }
    }
  }

  roads
}

// Returns the place of each seed's last result, counted from 1, or 0 if they have none.
fn last_results(field_size: Size, games: [Game], results: [Size]) -> List<Size> {
  proved require have_players(results, games, field_size)
  claim result.size == field_size

  var places = List.filled(field_size, Size(0))
  for place, at in results {
    (top, bottom) = players_of(games[at])
    places[top] = place + 1
    places[bottom] = place + 1
  }

  places
}

fn players_of(game: Game) -> (Seed, Seed) {
  proved require is_filled(game)

  (:player(top), :player(bottom)) = (game.top, game.bottom) else panic("the game has its players")
  (top.seed, bottom.seed)
}

// The rest are the terms that the claims use. They call none of the code that they judge.

// Whether these are the games that have a result, each once.
pub spec fn lists_results(results: [Size], games: [Game]) -> Bool {
  results.all_distinct(at => at)
    and every at in results { at < games.size and games[at].outcome is :played(_) }
    and every at, game in games {
      if game.outcome is :played(_) { results.has(at) }
    }
}

// A slip that replaces a walkover is the latest.
spec fn entered(results: [Size], change: Change) -> [Size] {
  if change is :replace(at, _) and not results.has(at) { results + [at] } else { results }
}

spec fn have_players(indexes: [Size], games: [Game], field_size: Int) -> Bool {
  every at in indexes {
    at < games.size and is_filled(games[at]) and is_of_field(games[at], field_size)
  }
}
