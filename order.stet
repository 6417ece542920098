// Decides the order of play. `results` has the index of each game that has a standing result, in
// the order that those were entered.

import ./bracket { Change, Game, holds, is_filled, is_of_field }
import ./draw { Draw, Fixture, Seed, Source, is_wired }

// Sorts games that are ready, given by their indexes, into the order that they should be called in.
pub fn in_turn(ready: [Size], draw: Draw, games: [Game], results: [Size]) -> List<Size> {
  proved require games.size == draw.fixtures.size
  proved require have_players(ready, games, draw.field_size)
  proved require have_players(results, games, draw.field_size)
  proved require ready.all_distinct(at => at)
  claim is_permutation(result, ready)
  claim every turn, later in result {
    every earlier in result[..turn] { goes_before(earlier, later, draw.fixtures, games, results) }
  }

  roads = roads_of(draw.fixtures)
  last_played = last_results(draw.field_size, games, results)
  ready.sorted_by(at => {
    (top, bottom) = players_of(games[at])
    rest_began = max(last_played[top], last_played[bottom])
    is_tired = rest_began > 0 and rest_began == results.size
    (is_tired, -roads[at], rest_began, at)
  })
}

// Brings `results` into line with the games that a correction has left.
pub fn amend_results(edit results: List<Size>, change: Change, games: [Game]) {
  proved require results.all_distinct(at => at) and every at in results { at < games.size }
  proved require if change is :replace(at, _) { at < games.size }
  proved require every at, game in games {
    if game.outcome is :played(_) {
      results.has(at) or change is :replace(replaced, _) and replaced == at
    }
  }

  claim lists_results(results, games)
  claim if change is :replace(at, _) and not (old results).has(at) {
    results == still_standing(old results + [at], games)
  } else {
    results == still_standing(old results, games)
  }

  // A replaced result keeps its place, but a walkover had none.
  if change is :replace(at, _) { results.push_unique(at) }
  results.retain(at => games[at].outcome is :played(_))
}

// Returns the most matches that could follow each one, one after another.
fn roads_of(fixtures: [Fixture]) -> List<Size> {
  proved require is_wired(fixtures)
  claim result.size == fixtures.size
  claim every at, found in result { found == road(fixtures, at) }

  var roads = List.filled(fixtures.size, Size(0))
  for at, fixture in reverse fixtures {
    invariant every index, found in roads {
      found == road_from(fixtures, index, max(at, index + 1))
    }

    for source in [fixture.top, fixture.bottom] {
      if source is :winner_of(earlier) | :loser_of(earlier) {
        roads[earlier] = max(roads[earlier], roads[at] + 1)
      }
    }
  }

  roads
}

// Returns the place of each seed's last result, counted from 1, or 0 if they have none.
fn last_results(field_size: Size, games: [Game], results: [Size]) -> List<Size> {
  proved require have_players(results, games, field_size)
  claim result.size == field_size
  claim every seed, found in result { found == last_result(games, results, seed, results.size) }

  var places = List.filled(field_size, Size(0))
  for place, at in results {
    (top, bottom) = players_of(games[at])
    places[top] = place + 1
    places[bottom] = place + 1
  }

  places
}

fn players_of(game: Game) -> (Seed, Seed) {
  proved require is_filled(game)

  (:player(top), :player(bottom)) = (game.top, game.bottom) else panic("the game has its players")
  (top.seed, bottom.seed)
}

// The rest are the terms that the claims use. They call none of the code that they judge.

// Whether one game comes before another in the queue.
pub spec fn goes_before(
  one: Int,
  other: Int,
  fixtures: [Fixture],
  games: [Game],
  results: [Size],
) -> Bool {
  if has_just_played(games, results, one) != has_just_played(games, results, other) {
    has_just_played(games, results, other)
  } else if road(fixtures, one) != road(fixtures, other) {
    road(fixtures, one) > road(fixtures, other)
  } else if rest_start(games, results, one) != rest_start(games, results, other) {
    rest_start(games, results, one) < rest_start(games, results, other)
  } else {
    one < other
  }
}

// Whether a game has a player from the latest result.
spec fn has_just_played(games: [Game], results: [Size], at: Int) -> Bool {
  results.last() is some(latest)
    and games.get(at) is some(Game { top: :player(top), bottom: :player(bottom), .. })
    and (is_in(games, latest, top.seed) or is_in(games, latest, bottom.seed))
}

spec fn rest_start(games: [Game], results: [Size], at: Int) -> Int {
  some(Game { top: :player(top), bottom: :player(bottom), .. }) = games.get(at) else return 0
  max(
    last_result(games, results, top.seed, results.size),
    last_result(games, results, bottom.seed, results.size),
  )
}

// The place of a player's last result among the first `count`, from 1, or 0 if they have none.
spec fn last_result(games: [Game], results: [Size], seed: Int, count: Int) -> Int {
  require 0 <= count <= results.size
  claim 0 <= result <= count

  if count == 0 or is_in(games, results[count - 1], seed) {
    count
  } else {
    last_result(games, results, seed, count - 1)
  }
}

spec fn is_in(games: [Game], at: Int, seed: Int) -> Bool {
  games.get(at) is some(game) and (holds(game.top, seed) or holds(game.bottom, seed))
}

// The most matches that could follow one, one after another, through winners or losers.
spec fn road(fixtures: [Fixture], at: Int) -> Int { road_from(fixtures, at, at + 1) }

// The same, if the first of them is `next` or a later one.
spec fn road_from(fixtures: [Fixture], at: Int, next: Int) -> Int {
  claim 0 <= result <= max(fixtures.size - next, 0)
  decreases max(fixtures.size - next, 0)

  fixture = fixtures.get(next) else return 0
  others = road_from(fixtures, at, next + 1)
  if comes_from(fixture.top, at) or comes_from(fixture.bottom, at) {
    max(others, 1 + road_from(fixtures, next, next + 1))
  } else {
    others
  }
}

spec fn comes_from(source: Source, at: Int) -> Bool {
  source is :winner_of(earlier) | :loser_of(earlier) and earlier == at
}

// Whether these are the games that have a result, each once.
pub spec fn lists_results(results: [Size], games: [Game]) -> Bool {
  results.all_distinct(at => at)
    and every at in results { at < games.size and games[at].outcome is :played(_) }
    and every at, game in games {
      if game.outcome is :played(_) { results.has(at) }
    }
}

pub spec fn still_standing(results: [Int], games: [Game]) -> [Int] {
  results.filter(at => games.get(at) is some(game) and game.outcome is :played(_))
}

spec fn have_players(indexes: [Size], games: [Game], field_size: Int) -> Bool {
  every at in indexes {
    at < games.size and is_filled(games[at]) and is_of_field(games[at], field_size)
  }
}
