// Lays out the matches for a field of a given size. The layout never depends on results, so a match
// keeps its number and its place through any correction.

part proofs/draw

// A player's position in the seeding, where 0 is the best.
pub type Seed = Size

// Where one of a match's players comes from. A match is named by its index in the draw.
pub type Source = seed(Seed) | winner_of(Size) | loser_of(Size)

// The `decider` is a second final, for when the unbeaten finalist loses the first.
pub type Stage = winners | losers | final | decider

// One match in the draw. Each stage counts its own rounds from 1.
pub data Fixture { stage: Stage, round: Int, top: Source, bottom: Source }

pub type Side = top | bottom

pub fn Side.other(self) -> Side {
  if self == :top { :bottom } else { :top }
}

pub fn Fixture.source(self, side: Side) -> Source {
  if side == :top { @top } else { @bottom }
}

// The matches, in an order that they can be played in. A bye isn't a match: its player starts in
// the match that follows, so there's nothing that could be counted as a win or a loss.
pub type Draw {
  pub readonly field_size: Size,
  pub readonly fixtures: List<Fixture>,
  pub readonly champion: Source,
}
  claim @field_size >= 1 and is_wired(@fixtures)
  claim @champion is not :loser_of(_) and comes_before(@champion, @fixtures.size)

  // There's a place for every seed, every winner, and every loser who may have been unbeaten.
  claim every seed in 0..@field_size { has_place(@fixtures, @champion, :seed(seed)) }
  claim every at, fixture in @fixtures {
    has_place(@fixtures, @champion, :winner_of(at))
      and (fixture.stage is :losers | :decider or has_place(@fixtures, @champion, :loser_of(at)))
  }

  // Each of them has just one, and nobody else has any.
  claim is_placed_once(@field_size, @fixtures, @champion)

  // The highest seeds skip the first round of the winners' bracket, and nobody skips another.
  claim are_in_their_rounds(@field_size, @fixtures)
  claim @champion is not :seed(_) or @field_size == 1

// A line of the bracket, which is empty where the field is too small to fill it.
type Line = Source?

// The lines that lead out of a round, in the order of its pairs.
data Exits { winners: List<Line>, losers: List<Line> }

pub fn Draw.new(field_size: Size) -> Draw {
  require field_size >= 1
  claim result.field_size == field_size and are_seeded(field_size, result.fixtures)

  var fixtures = List<Fixture>()
  lines = opening_lines(field_size)
  opening = add_round(edit fixtures, :winners, neighbours(lines))
  proof opening_is_seeded(
    field_size,
    lines,
    neighbours(lines),
    fixtures,
    opening.winners,
    opening.losers,
  )

  var unbeaten = opening.winners, beaten = opening.losers, rounds_dropped = 1
  while unbeaten.size > 1 {
    invariant unbeaten.size.is_power_of_two() and beaten.size == unbeaten.size
    invariant rounds_dropped >= 1 and has_small_rounds(fixtures)
    invariant is_wired(fixtures)
      and are_unbeaten(fixtures, unbeaten)
      and are_beaten(fixtures, beaten)
    invariant every source: Source {
      times_placed(fixtures, source) + unbeaten.count_of(source) + beaten.count_of(source)
        == Int(needs_place(field_size, fixtures, source))
    }

    invariant is_seeded_so_far(field_size, fixtures, unbeaten)

    proof powers_double(unbeaten.size)
    survivors = add_round(edit fixtures, :losers, neighbours(beaten)).winners
    upper = add_round(edit fixtures, :winners, neighbours(unbeaten))
    beaten =
      add_round(edit fixtures, :losers, drops(upper.losers, survivors, rounds_dropped)).winners
    unbeaten = upper.winners
    rounds_dropped += 1
  }

  final = add_round(edit fixtures, :final, [(unbeaten[0], beaten[0])])
  decider = add_round(edit fixtures, :decider, [(final.losers[0], final.winners[0])])
  champion = decider.winners[0] else panic("someone wins a field that has players")

  prove is_placed_once(field_size, fixtures, champion)
  proof places_exist(field_size, fixtures, champion)
  proof seeded_are_in_their_rounds(field_size, fixtures)
  Draw { field_size, fixtures, champion }
}

// Returns the seeds that start after the first round, in order.
pub fn Draw.byes(self) -> List<Seed> {
  claim result == range_list(0, bye_count(@field_size))

  var seeds = List<Seed>()
  for at, fixture in @fixtures {
    // Each seed that has a bye is listed as often as it has been placed, which in the end is once.
    invariant has_byes_of(seeds, @field_size, @fixtures[..at])

    prove is_in_its_round(@field_size, @fixtures, fixture)
    if fixture.round > 1 and fixture.top is :seed(seed) { seeds.push(seed) }
    if fixture.round > 1 and fixture.bottom is :seed(seed) { seeds.push(seed) }
  }

  spec found = seeds
  byes = seeds.sorted()
  proof byes_are_highest(self, found, byes)
  byes
}

// Gives each of two seeds the other's place. Either both have a bye or neither has.
pub fn Draw.swap(edit self, one: Seed, other: Seed) {
  proved require @may_swap(one, other)
  claim @is_swap_of(old self, one, other)

  @fixtures = @fixtures.map(fixture => Fixture {
    ..fixture,
    top: swapped(fixture.top, one, other),
    bottom: swapped(fixture.bottom, one, other),
  })

  proof swap_keeps_shape(old self, @fixtures, one, other)
}

fn swapped(source: Source, one: Seed, other: Seed) -> Source {
  if source == :seed(one) { return :seed(other) }
  if source == :seed(other) { return :seed(one) }
  source
}

// Returns the seeds in bracket order, as in 1 8 4 5 2 7 3 6. The best seed faces the worst, so the
// lines that nobody fills are opposite the highest seeds.
fn opening_lines(field_size: Size) -> List<Line> {
  proved require field_size >= 1
  claim has_room(result.size, field_size)
  claim every source: Source {
    result.count_of(source) == Int(source is :seed(seed) and seed < field_size)
  }

  claim every pair in 0..result.size / 2 {
    is_opening_pair(result[2 * pair], result[2 * pair + 1], result.size, field_size)
  }

  var seeds: List<Seed> = [0, 1]
  while seeds.size < field_size {
    invariant is_bracket_order(seeds) and (seeds.size == 2 or seeds.size / 2 < field_size)

    worst = 2 * seeds.size - 1
    spec half = seeds
    seeds = seeds.flat_map(seed => [seed, worst - seed])
    proof order_doubles(half, seeds, worst)
  }

  lines = seeds.map(seed => if seed < field_size { some(Source.seed(seed)) } else { none })
  prove every source: Source {
    lines.count_of(source) == Int(source is :seed(seed) and seed < field_size)
  } by {
    lines_have_field(seeds, lines, field_size, source)
  }

  lines
}

fn neighbours(lines: [Line]) -> List<(Line, Line)> {
  proved require lines.size % 2 == 0
  claim result.size == lines.size / 2
  claim every at, pair in result { pair == (lines[2 * at], lines[2 * at + 1]) }
  claim every source: Source { times_paired(result, source) == lines.count_of(source) } by {
    neighbours_keep_lines(lines, result, source)
  }

  List.filled_by(lines.size / 2, pair => (lines[2 * pair], lines[2 * pair + 1]))
}

// Pairs the players who drop from a round of the winners' bracket with the losers' survivors.
//
// Two players from one part of the winners' bracket may have met, so each round's losers are sent
// as far as possible from where that part's earlier losers went. The rounds take turns between the
// halves, then between the quarters of each half, and so on, which is counting with reversed bits.
fn drops(dropping: [Line], survivors: [Line], rounds_dropped: Int) -> List<(Line, Line)> {
  proved require dropping.size == survivors.size and survivors.size.is_power_of_two()
  proved require rounds_dropped >= 0
  claim result.size == survivors.size
  claim every at, pair in result { dropping.has(pair.0) and pair.1 == survivors[at] }
  claim every source: Source {
    times_paired(result, source) == dropping.count_of(source) + survivors.count_of(source)
  }

  var flip = 0, count = rounds_dropped, part = survivors.size / 2
  while part > 0 {
    invariant count >= 0 and 0 <= flip < survivors.size and flip + 2 * part <= survivors.size

    flip += count % 2 * part
    count /= 2
    part /= 2
  }

  pairs = List.filled_by(survivors.size, at => (dropping[at ^ flip], survivors[at]))
  prove every source: Source {
    times_paired(pairs, source) == dropping.count_of(source) + survivors.count_of(source)
  } by {
    flip_keeps_lines(dropping, survivors, pairs, flip, pairs.size, source)
    count_by_index(dropping, source)
  }

  pairs
}

// Adds a match for each pair that has two players. A player without an opponent has a bye.
fn add_round(edit fixtures: List<Fixture>, stage: Stage, pairs: [(Line, Line)]) -> Exits {
  proved require has_small_rounds(fixtures)
  claim has_small_rounds(fixtures)
  claim is_round(old fixtures, fixtures, stage, pairs, result.winners, result.losers)
  claim is_numbered(old fixtures, fixtures, stage, pairs)
  claim every source: Source {
    keeps_count(old fixtures, fixtures, pairs, result.winners, result.losers, source)
  }

  claim if is_wired(old fixtures) and may_all_meet(old fixtures, stage, pairs) {
    is_wired(fixtures)
  }

  round = if fixtures.last_where(each => each.stage == stage) is some(last) {
    last.round + 1
  } else {
    1
  }

  var exits = Exits { winners: [], losers: [] }
  for done, (upper, lower) in pairs {
    invariant every source: Source {
      keeps_count(old fixtures, fixtures, pairs[..done], exits.winners, exits.losers, source)
    }

    invariant if is_wired(old fixtures) and may_all_meet(old fixtures, stage, pairs) {
      is_wired(fixtures)
    }

    if upper is some(top) and lower is some(bottom) {
      exits.winners.push(Source.winner_of(fixtures.size))
      exits.losers.push(Source.loser_of(fixtures.size))
      fixtures.push(Fixture { stage, round, top, bottom })
    } else {
      exits.winners.push(upper else lower)
      exits.losers.push(none)
    }
  }

  exits
}

// The rest are the terms that the claims use.

pub spec fn has_place(fixtures: [Fixture], champion: Source, source: Source) -> Bool {
  source == champion
    or any fixture in fixtures { fixture.top == source or fixture.bottom == source }
}

pub spec fn is_placed_once(field_size: Int, fixtures: [Fixture], champion: Source) -> Bool {
  opaque
  every source: Source {
    times_placed(fixtures, source) + Int(source == champion)
      == Int(needs_place(field_size, fixtures, source))
  }
}

spec fn times_placed(fixtures: [Fixture], source: Source) -> Int {
  fixtures.sum(fixture => Int(fixture.top == source) + Int(fixture.bottom == source))
}

pub spec fn needs_place(field_size: Int, fixtures: [Fixture], source: Source) -> Bool {
  match source {
    :seed(seed) => seed < field_size
    :winner_of(at) => at < fixtures.size
    :loser_of(at) => at < fixtures.size and fixtures[at].stage is :winners | :final
  }
}

pub spec fn is_wired(fixtures: [Fixture]) -> Bool {
  every at in 0..fixtures.size { fits_stage(fixtures, at) }
}

// Whether a match's players come from earlier matches, with the losses that its stage is for.
pub spec fn fits_stage(fixtures: [Fixture], at: Int) -> Bool {
  require 0 <= at < fixtures.size

  Fixture { stage, top, bottom, .. } = fixtures[at]
  comes_before(top, at) and comes_before(bottom, at) and may_meet(fixtures, stage, top, bottom)
}

spec fn may_meet(fixtures: [Fixture], stage: Stage, top: Source, bottom: Source) -> Bool {
  match stage {
    :winners => is_unbeaten(fixtures, top) and is_unbeaten(fixtures, bottom)
    :losers => is_beaten(fixtures, top) and is_beaten(fixtures, bottom)
    :final => is_unbeaten(fixtures, top) and is_beaten(fixtures, bottom)
    :decider =>
      top is :loser_of(final) and bottom == :winner_of(final) and is_in(fixtures, final, :final)
  }
}

pub spec fn comes_before(source: Source, at: Int) -> Bool {
  match source {
    :seed(_) => true
    :winner_of(earlier) | :loser_of(earlier) => earlier < at
  }
}

pub spec fn is_unbeaten(fixtures: [Fixture], source: Source) -> Bool {
  match source {
    :seed(_) => true
    :winner_of(at) => is_in(fixtures, at, :winners)
    :loser_of(_) => false
  }
}

pub spec fn is_beaten(fixtures: [Fixture], source: Source) -> Bool {
  match source {
    :seed(_) => false
    :winner_of(at) => is_in(fixtures, at, :losers)
    :loser_of(at) => is_in(fixtures, at, :winners)
  }
}

spec fn is_in(fixtures: [Fixture], at: Size, stage: Stage) -> Bool {
  at < fixtures.size and fixtures[at].stage == stage
}

// How many lines the smallest full bracket that has room for the field has: 1, 2, 4, 8 and so on.
spec fn full_size(field_size: Int) -> Int {
  claim result >= max(field_size, 1)
  claim field_size < 1 or result <= max(1, 2 * field_size - 2)
  decreases max(field_size, 0)

  if field_size <= 1 { 1 } else { 2 * full_size((field_size + 1) / 2) }
}

pub spec fn bye_count(field_size: Int) -> Int { full_size(field_size) - field_size }

pub spec fn Draw.has_bye(self, seed: Int) -> Bool { seed < bye_count(@field_size) }

pub spec fn Draw.may_swap(self, one: Seed, other: Seed) -> Bool {
  one < @field_size and other < @field_size and @has_bye(one) == @has_bye(other)
}

// Whether this is `before`, but for two seeds that have each other's places.
pub spec fn Draw.is_swap_of(self, before: Draw, one: Seed, other: Seed) -> Bool {
  @field_size == before.field_size
    and @champion == before.champion
    and are_swapped(before.fixtures, @fixtures, one, other)
}

spec fn are_swapped(before: [Fixture], after: [Fixture], one: Seed, other: Seed) -> Bool {
  before.size == after.size and every at, fixture in before {
    after[at] == Fixture {
      ..fixture,
      top: source_after_swap(fixture.top, one, other),
      bottom: source_after_swap(fixture.bottom, one, other),
    }
  }
}

spec fn source_after_swap(source: Source, one: Seed, other: Seed) -> Source {
  if source is :seed(seed) { :seed(stand_in(seed, one, other)) } else { source }
}

// Who has a seed's place once two have been swapped.
pub spec fn stand_in(seed: Seed, one: Seed, other: Seed) -> Seed {
  if seed == one { other } else if seed == other { one } else { seed }
}

// Whether these are the matches as they're first drawn, before any swap.
pub spec fn are_seeded(field_size: Int, fixtures: [Fixture]) -> Bool {
  opaque
  every fixture in fixtures { is_seeded(field_size, fixtures, fixture) }
}

// Whether a match's players are due in its round. The first pairs the seeds from the outside in.
spec fn is_seeded(field_size: Int, fixtures: [Fixture], fixture: Fixture) -> Bool {
  is_in_its_round(field_size, fixtures, fixture)
    and if fixture.stage == :winners and fixture.round == 1 {
      fixture.top is :seed(better)
        and fixture.bottom is :seed(worse)
        and better + worse == full_size(field_size) - 1
    }
}

spec fn are_in_their_rounds(field_size: Int, fixtures: [Fixture]) -> Bool {
  opaque
  every fixture in fixtures { is_in_its_round(field_size, fixtures, fixture) }
}

// Whether a match's players are due in its round, whoever they're paired with.
spec fn is_in_its_round(field_size: Int, fixtures: [Fixture], fixture: Fixture) -> Bool {
  Fixture { stage, round, top, bottom } = fixture
  if stage != :winners { return top is not :seed(_) and bottom is not :seed(_) }

  is_due_in(field_size, fixtures, top, round)
    and is_due_in(field_size, fixtures, bottom, round)
    and if round == 1 { top is :seed(_) and bottom is :seed(_) }
}

spec fn is_due_in(field_size: Int, fixtures: [Fixture], source: Source, round: Int) -> Bool {
  match source {
    :seed(seed) => round == if seed < bye_count(field_size) { 2 } else { 1 }
    :winner_of(at) => at < fixtures.size and round == fixtures[at].round + 1
    :loser_of(_) => false
  }
}
