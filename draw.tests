import crc

// Writes a draw as it would go on the wall, with seeds and matches counted from 1.
fn poster(field_size: Size) -> List<Text> {
  Draw.new(field_size).fixtures
    .map(it => "{it.stage} {it.round}: {label(it.top)} {label(it.bottom)}")
}

fn label(source: Source) -> Text {
  match source {
    :seed(seed) => "{seed + 1}"
    :winner_of(at) => "W{at + 1}"
    :loser_of(at) => "L{at + 1}"
  }
}

test "a lone player is the champion" {
  expect Draw.new(1) == Draw { field_size: 1, fixtures: [], champion: :seed(0) }
}

test "two players go from their first match to the final" {
  expect poster(2) == ["winners 1: 1 2", "final 1: W1 L1", "decider 1: L2 W2"]
}

test "six players" {
  expect poster(6) == [
    "winners 1: 4 5",
    "winners 1: 3 6",
    "winners 2: 1 W1",
    "winners 2: 2 W2",
    "losers 1: L4 L1",
    "losers 1: L3 L2",
    "losers 2: W5 W6",
    "winners 3: W3 W4",
    "losers 3: L8 W7",
    "final 1: W8 W9",
    "decider 1: L10 W10",
  ]
}

// The club's saved files name matches by number, so they only load into the draw that they were
// played in. If this changes, tell the club which sizes of field it's for.
test "the draws are the ones that saved tournaments were played in" {
  var checksum: u32 = 0
  for field_size in 1..=130 {
    checksum = crc.crc32(checksum, poster(field_size).join("\n"))
  }

  expect checksum == 0x1fac4b7d
}

test "every seed, winner and first-time loser has just one place to go" {
  field_size = each(1..=130)
  draw = Draw.new(field_size)
  expect draw.fixtures.size == if field_size == 1 { 0 } else { 2 * field_size - 1 }

  var unplaced = Set.of(List.filled_by(field_size, seed => Source.seed(seed)))
  for at, fixture in draw.fixtures {
    for source in [fixture.top, fixture.bottom] {
      expect unplaced.has(source)
      _ = unplaced.swap_remove(source)
    }

    unplaced.add(:winner_of(at))
    if fixture.stage is :winners | :final { unplaced.add(:loser_of(at)) }
  }

  expect unplaced.keys() == [draw.champion]
}

// Returns each match's two seeds, the better first, if the better seed always wins.
fn by_form(draw: Draw) -> List<(Seed, Seed)> {
  var pairs = List<(Seed, Seed)>()
  for fixture in draw.fixtures {
    seeds = [fixture.top, fixture.bottom].map(source => match source {
      :seed(seed) => seed
      :winner_of(at) => pairs[at].0
      :loser_of(at) => pairs[at].1
    })

    pairs.push((min(seeds[0], seeds[1]), max(seeds[0], seeds[1])))
  }

  pairs
}

// Returns the seeds that play in a round, in order, if the better seed always wins.
fn seeds_in(draw: Draw, stage: Stage, round: Int) -> List<Seed> {
  var seeds = List<Seed>()
  for at, (better, worse) in by_form(draw) {
    if draw.fixtures[at].stage == stage and draw.fixtures[at].round == round {
      seeds.extend([better, worse])
    }
  }

  seeds.sorted()
}

fn seeds_between(from: Int, to: Int) -> List<Seed> { List.filled_by(to - from, at => from + at) }

fn bracket_size(field_size: Size) -> Int {
  var size = 2
  while size < field_size { size *= 2 }
  size
}

test "the opening byes go to the highest seeds" {
  field_size = each(2..=130)
  byes = bracket_size(field_size) - field_size
  draw = Draw.new(field_size)
  expect draw.byes() == seeds_between(0, byes)
  expect seeds_in(draw, :winners, 1) == seeds_between(byes, field_size)
}

test "the best seeds are kept apart in the winners' bracket for as long as they can be" {
  field_size = each(3..=130)
  draw = Draw.new(field_size)
  var left = bracket_size(field_size) / 2, round = 2
  while left > 1 {
    expect seeds_in(draw, :winners, round) == seeds_between(0, left)
    left /= 2
    round += 1
  }
}

test "by form, the byes that open the losers' bracket go to its highest seeds" {
  field_size = each(5..=130)
  full = bracket_size(field_size)
  playing = seeds_in(Draw.new(field_size), :losers, 1)
  var expected = seeds_between(field_size - playing.size, field_size)

  // Here the best of them gives up a bye to the next seed, who might otherwise have a rematch.
  if field_size % 2 == 1 and field_size < full * 3 / 4 { expected[0] -= 1 }
  expect playing == expected
}

fn rounds_in(fixtures: [Fixture], stage: Stage) -> Int {
  fixtures.filter(it => it.stage == stage).map(it => it.round).max() else 0
}

test "the losers' bracket has no byes after its first round" {
  fixtures = Draw.new(each(2..=130)).fixtures
  (winners, losers) = (rounds_in(fixtures, :winners), rounds_in(fixtures, :losers))
  for fixture in fixtures.filter(it => it.stage == :losers) {
    for source in [fixture.top, fixture.bottom] {
      if source is :winner_of(at) { expect fixtures[at].round == fixture.round - 1 }

      // After the first two, each round of the winners' bracket drops into every other round here.
      if source is :loser_of(at) {
        from = fixtures[at].round
        expect if from <= 2 {
          fixture.round <= 2
        } else {
          fixture.round == losers - 2 * (winners - from)
        }
      }
    }
  }
}

// Returns the matches that a player from this source may have won, and the ones that they may have
// dropped from.
fn past(fixtures: [Fixture], source: Source) -> (Set<Size>, Set<Size>) {
  var won = Set<Size>(), dropped = Set<Size>(), sources: List<Source> = [source]
  while sources.pop() is some(next) {
    match next {
      :seed(_) => continue
      :winner_of(at) => won.add(at)
      :loser_of(at) => dropped.add(at)
    }

    if next is :winner_of(at) | :loser_of(at) {
      sources.extend([fixtures[at].top, fixtures[at].bottom])
    }
  }

  (won, dropped)
}

fn may_be_rematch(fixtures: [Fixture], fixture: Fixture) -> Bool {
  (top_won, top_dropped) = past(fixtures, fixture.top)
  (bottom_won, bottom_dropped) = past(fixtures, fixture.bottom)
  top_won.has_any(bottom_dropped) or bottom_won.has_any(top_dropped)
}

// Follow one route up the winners' bracket, and any two of the players who drop from it may have
// met. So once more rounds have dropped than a losers' round has matches, no draw could rule out a
// rematch. Those are the late rounds here.
test "no results can bring a rematch before the last rounds of the losers' bracket" {
  field_size = if each(false, true) {
    each(129, 193, 256, 257, 512, 1000, 2048)
  } else {
    each(5..=128)
  }

  late_rounds = match bracket_size(field_size) {
    8 => 2
    16 => 3
    32 | 64 => 4
    128 => 5
    else => 6
  }

  fixtures = Draw.new(field_size).fixtures
  losers = fixtures.filter(fixture => fixture.stage == :losers)
  last_round = losers[losers.size - 1].round
  for fixture in losers {
    if fixture.round <= last_round - late_rounds { expect not may_be_rematch(fixtures, fixture) }
  }
}

// In the late rounds a rematch can't be ruled out, but it should take an upset to bring one.
test "by form, nobody has a rematch before the losers' final" {
  draw = Draw.new(each(3..=130))
  last_round = rounds_in(draw.fixtures, :losers)
  var met = Set<(Seed, Seed)>()
  for at, pair in by_form(draw) {
    Fixture { stage, round, .. } = draw.fixtures[at]
    if stage == :losers and round < last_round { expect not met.has(pair) }
    met.add(pair)
  }
}
