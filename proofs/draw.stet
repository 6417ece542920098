// The lemmas behind the claims in draw.stet.

part of draw

// Whether a full bracket has each seed once, and pairs them from the outside in.
spec fn is_bracket_order(seeds: [Int]) -> Bool {
  2 <= seeds.size <= 1 << 56
    and seeds.size.is_power_of_two()
    and every seed in seeds { 0 <= seed < seeds.size }
    and every seed in 0..seeds.size { seeds.count_of(seed) == 1 }
    and every pair in 0..seeds.size / 2 {
      seeds[2 * pair] < seeds.size / 2 and seeds[2 * pair + 1] == seeds.size - 1 - seeds[2 * pair]
    }
}

spec fn is_opening_pair(upper: Line, lower: Line, full_size: Int, field_size: Int) -> Bool {
  upper is some(:seed(better)) and better < full_size / 2 and match lower {
    some(:seed(worse)) => worse < field_size and better + worse == full_size - 1
    some(_) => false
    none => better < full_size - field_size
  }
}

spec fn times_paired(pairs: [(Line, Line)], source: Source) -> Int {
  pairs.sum(pair => Int(pair.0 == source) + Int(pair.1 == source))
}

proof fn order_doubles(seeds: [Int], doubled: [Int], worst: Int) {
  require is_bracket_order(seeds) and worst == 2 * seeds.size - 1 and doubled.size <= 1 << 56
  require doubled == seeds.flat_map(seed => [seed, worst - seed])
  claim is_bracket_order(doubled) and doubled.size == 2 * seeds.size

  mirrors_follow(seeds, worst)

  prove every seed in 0..doubled.size { doubled.count_of(seed) == 1 } by {
    mirrors_count(seeds, worst, seed)
  }
}

proof fn mirrors_follow(seeds: [Int], worst: Int) {
  spec doubled = seeds.flat_map(seed => [seed, worst - seed])
  claim doubled.size == 2 * seeds.size
  claim every at, seed in seeds {
    doubled[2 * at] == seed and doubled[2 * at + 1] == worst - seed
  }
}

proof fn mirrors_count(seeds: [Int], worst: Int, wanted: Int) {
  claim seeds.flat_map(seed => [seed, worst - seed]).count_of(wanted)
    == seeds.count_of(wanted) + seeds.count_of(worst - wanted)
}

proof fn powers_double(size: Size) {
  require size.is_power_of_two()
  claim (2 * size).is_power_of_two()
  claim size == 1 or size % 2 == 0 and (size / 2).is_power_of_two()
}

spec fn are_lines_of(lines: [Line], seeds: [Int], field_size: Int) -> Bool {
  lines.size == seeds.size and every at, seed in seeds {
    if seed < field_size {
      lines[at] is some(:seed(same)) and same == seed
    } else {
      lines[at] is none
    }
  }
}

proof fn lines_have_field(seeds: [Int], lines: [Line], field_size: Size, source: Source) {
  require is_bracket_order(seeds) and field_size <= seeds.size
  require are_lines_of(lines, seeds, field_size)
  claim lines.count_of(source) == Int(source is :seed(seed) and seed < field_size)

  lines_count_as_seeds(seeds, lines, field_size, source)
}

proof fn lines_count_as_seeds(seeds: [Int], lines: [Line], field_size: Size, source: Source) {
  require are_lines_of(lines, seeds, field_size)
  claim lines.count_of(source)
    == if source is :seed(seed) and seed < field_size { seeds.count_of(Int(seed)) } else { 0 }
}

proof fn neighbours_keep_lines(lines: [Line], pairs: [(Line, Line)], source: Source) {
  require lines.size == 2 * pairs.size
  require every at, pair in pairs { pair == (lines[2 * at], lines[2 * at + 1]) }
  claim times_paired(pairs, source) == lines.count_of(source)
  decreases pairs.size

  if pairs.size > 0 {
    neighbours_keep_lines(lines[..lines.size - 2], pairs[..pairs.size - 1], source)
  }
}

proof fn flip_stays_inside(at: Size, flip: Size, size: Size) {
  require size.is_power_of_two() and at < size and flip < size
  claim 0 <= at ^ flip < size
  claim (at ^ flip) ^ flip == at
}

// Flipping is its own inverse, so the first `count` pairs have the lines that flip to below
// `count`.
proof fn flip_keeps_lines(
  dropping: [Line],
  survivors: [Line],
  pairs: [(Line, Line)],
  flip: Size,
  count: Size,
  source: Source,
) {
  require dropping.size == pairs.size
    and survivors.size == pairs.size
    and count <= pairs.size <= 1 << 56
  require pairs.size.is_power_of_two() and flip < pairs.size
  require every at in 0..pairs.size {
    0 <= at ^ flip < pairs.size and pairs[at] == (dropping[at ^ flip], survivors[at])
  }

  claim times_paired(pairs[..count], source)
    == survivors[..count].count_of(source)
      + range_list(0, pairs.size).count(at => dropping[at] == source and at ^ flip < count)
  decreases count

  if count > 0 {
    last = count - 1
    flip_keeps_lines(dropping, survivors, pairs, flip, last, source)
    prove every at in 0..pairs.size { (at ^ flip) ^ flip == at } by {
      flip_stays_inside(at, flip, pairs.size)
    }

    count_differs_at(
      range_list(0, pairs.size),
      last ^ flip,
      at => dropping[at] == source and at ^ flip < count,
      at => dropping[at] == source and at ^ flip < last,
    )
  }
}

proof fn count_by_index(lines: [Line], source: Source) {
  claim range_list(0, lines.size).count(at => lines[at] == source) == lines.count_of(source)
}

// Whether `after` is `before` and a round that plays these pairs, and has these lines out of it.
spec fn is_round(
  before: [Fixture],
  after: [Fixture],
  stage: Stage,
  pairs: [(Line, Line)],
  winners: [Line],
  losers: [Line],
) -> Bool {
  before.is_prefix_of(after)
    and every at in before.size..after.size { after[at].stage == stage }
    and winners.size == pairs.size
    and losers.size == pairs.size
    and every index, pair in pairs {
      if pair.0 is some(top) and pair.1 is some(bottom) {
        winners[index] is some(:winner_of(at))
          and losers[index] == Source.loser_of(at)
          and before.size <= at < after.size
          and after[at].top == top
          and after[at].bottom == bottom
      } else {
        winners[index] == (pair.0 else pair.1) and losers[index] is none
      }
    }
}

// Whether a round plays or passes on a source as often as it's given it, and adds just its own.
spec fn keeps_count(
  before: [Fixture],
  after: [Fixture],
  pairs: [(Line, Line)],
  winners: [Line],
  losers: [Line],
  source: Source,
) -> Bool {
  times_placed(after, source) + winners.count_of(source)
      == times_placed(before, source)
        + times_paired(pairs, source)
        + Int(source is :winner_of(at) and before.size <= at < after.size)
    and losers.count_of(source) == Int(source is :loser_of(at) and before.size <= at < after.size)
}

spec fn may_all_meet(fixtures: [Fixture], stage: Stage, pairs: [(Line, Line)]) -> Bool {
  every pair in pairs {
    if pair.0 is some(top) and pair.1 is some(bottom) { may_meet(fixtures, stage, top, bottom) }
  }
}

spec fn are_unbeaten(fixtures: [Fixture], lines: [Line]) -> Bool {
  every line in lines { line is some(source) and is_unbeaten(fixtures, source) }
}

spec fn are_beaten(fixtures: [Fixture], lines: [Line]) -> Bool {
  every line in lines {
    if line is some(source) { is_beaten(fixtures, source) }
  }
}

proof fn places_exist(field_size: Size, fixtures: [Fixture], champion: Source) {
  require is_placed_once(field_size, fixtures, champion)
  claim every source: Source {
    has_place(fixtures, champion, source) == needs_place(field_size, fixtures, source)
  }
}

// Whether `size` is that of the smallest bracket of two lines or more that has room for the field.
spec fn has_room(size: Size, field_size: Int) -> Bool {
  size >= 2
    and size.is_power_of_two()
    and field_size <= size
    and (size == 2 or size / 2 < field_size)
}

proof fn full_size_is(size: Size, field_size: Int) {
  require has_room(size, field_size)
  claim field_size < 2 or size == full_size(field_size)
  decreases size

  if size > 2 { full_size_is(size / 2, (field_size + 1) / 2) }
}

// The worst seed has an opponent.
proof fn opening_has_match(lines: [Line], field_size: Size) {
  require lines.size <= 1 << 56 and has_room(lines.size, field_size) and field_size >= 1
  require lines.count_of(Source.seed(field_size - 1)) == 1
  require every pair in 0..lines.size / 2 {
    is_opening_pair(lines[2 * pair], lines[2 * pair + 1], lines.size, field_size)
  }

  claim field_size == 1 or any pair in 0..lines.size / 2 { lines[2 * pair + 1] is not none }

  powers_double(lines.size)
}

spec fn last_round(fixtures: [Fixture], stage: Stage) -> Int {
  if fixtures.last_where(each => each.stage == stage) is some(last) { last.round } else { 0 }
}

// Whether each match that `after` adds is one of the pairs, and is in the stage's next round.
spec fn is_numbered(
  before: [Fixture],
  after: [Fixture],
  stage: Stage,
  pairs: [(Line, Line)],
) -> Bool {
  opaque
  before.is_prefix_of(after)
    and last_round(after, :winners)
      == last_round(before, :winners) + Int(stage == :winners and after.size > before.size)
    and every at in before.size..after.size {
      after[at].stage == stage
        and after[at].round == last_round(before, stage) + 1
        and any pair in pairs { pair.0 == after[at].top and pair.1 == after[at].bottom }
    }
}

// Whether the matches so far are seeded, and the unbeaten are due in the next round.
spec fn is_seeded_so_far(field_size: Int, fixtures: [Fixture], unbeaten: [Line]) -> Bool {
  opaque
  round = last_round(fixtures, :winners)
  if field_size == 1 { return fixtures.size == 0 and unbeaten.size == 1 }

  are_seeded(field_size, fixtures) and round >= 1 and every line in unbeaten {
    line is some(source)
      and is_due_in(field_size, fixtures, source, round + 1)
      and (source is not :seed(_) or unbeaten.size > 1)
  }
}

proof fn opening_is_seeded(
  field_size: Size,
  lines: [Line],
  pairs: [(Line, Line)],
  fixtures: [Fixture],
  winners: [Line],
  losers: [Line],
) {
  require lines.size <= 1 << 56 and has_room(lines.size, field_size) and field_size >= 1
  require lines.count_of(Source.seed(field_size - 1)) == 1 and pairs.size == lines.size / 2
  require every at, pair in pairs { pair == (lines[2 * at], lines[2 * at + 1]) }
  require every pair in 0..lines.size / 2 {
    is_opening_pair(lines[2 * pair], lines[2 * pair + 1], lines.size, field_size)
  }

  require is_round([], fixtures, :winners, pairs, winners, losers)
  require is_numbered([], fixtures, :winners, pairs)
  claim is_seeded_so_far(field_size, fixtures, winners)

  full_size_is(lines.size, field_size)
  opening_has_match(lines, field_size)
  prove every pair in pairs { is_opening_pair(pair.0, pair.1, lines.size, field_size) }
  if field_size > 1 { prove are_seeded(field_size, fixtures) }
}

proof fn winners_stay_seeded(
  field_size: Size,
  before: [Fixture],
  after: [Fixture],
  unbeaten: [Line],
  pairs: [(Line, Line)],
  winners: [Line],
  losers: [Line],
) {
  require is_seeded_so_far(field_size, before, unbeaten) and pairs.size == unbeaten.size / 2 > 0
  require every at, pair in pairs { pair == (unbeaten[2 * at], unbeaten[2 * at + 1]) }
  require is_round(before, after, :winners, pairs, winners, losers)
  require is_numbered(before, after, :winners, pairs)

  about is_seeded_so_far(field_size, before, unbeaten),
    is_round(before, after, :winners, pairs, winners, losers)
  claim is_seeded_so_far(field_size, after, winners)
}

proof fn others_stay_seeded(
  field_size: Size,
  before: [Fixture],
  after: [Fixture],
  stage: Stage,
  pairs: [(Line, Line)],
  unbeaten: [Line],
) {
  require is_seeded_so_far(field_size, before, unbeaten)
    and is_numbered(before, after, stage, pairs)
  require stage != :winners and every pair in pairs {
    if pair.0 is some(top) and pair.1 is some(bottom) {
      field_size != 1 and top is not :seed(_) and bottom is not :seed(_)
    }
  }

  about is_seeded_so_far(field_size, before, unbeaten), is_numbered(before, after, stage, pairs)
  claim is_seeded_so_far(field_size, after, unbeaten)
}

proof fn seeded_so_far(field_size: Size, fixtures: [Fixture], unbeaten: [Line]) {
  require is_seeded_so_far(field_size, fixtures, unbeaten)

  about is_seeded_so_far(field_size, fixtures, unbeaten)
  claim are_seeded(field_size, fixtures)
  claim if field_size == 1 { fixtures.size == 0 and unbeaten.size == 1 }
  claim field_size == 1 or unbeaten.size != 1 or unbeaten[0] is some(:winner_of(_))
}

proof fn seeded_are_in_their_rounds(field_size: Size, fixtures: [Fixture]) {
  require are_seeded(field_size, fixtures)
  claim are_in_their_rounds(field_size, fixtures)
}

// A swap leaves all that a draw claims true.
proof fn swap_keeps_shape(draw: Draw, after: [Fixture], one: Seed, other: Seed) {
  require draw.may_swap(one, other) and are_swapped(draw.fixtures, after, one, other)
  claim is_wired(after)
  claim is_placed_once(draw.field_size, after, draw.champion)
  claim are_in_their_rounds(draw.field_size, after)
  claim every source: Source {
    has_place(after, draw.champion, source) == needs_place(draw.field_size, after, source)
  }

  prove every at, fixture in after { is_in_its_round(draw.field_size, after, fixture) } by {
    prove is_in_its_round(draw.field_size, draw.fixtures, draw.fixtures[at])
  }

  prove every source: Source {
    times_placed(after, source) + Int(source == draw.champion)
      == Int(needs_place(draw.field_size, after, source))
  } by {
    swap_keeps_count(draw.fixtures, after, one, other, source)
  }
}

proof fn swap_keeps_count(
  before: [Fixture],
  after: [Fixture],
  one: Seed,
  other: Seed,
  source: Source,
) {
  require are_swapped(before, after, one, other)
  claim times_placed(after, source) == times_placed(before, source_after_swap(source, one, other))
  decreases before.size

  if before.size > 0 {
    swap_keeps_count(before[..before.size - 1], after[..after.size - 1], one, other, source)
  }
}

spec fn has_byes_of(seeds: [Int], field_size: Int, fixtures: [Fixture]) -> Bool {
  every seed in seeds { 0 <= seed < bye_count(field_size) } and every seed: Seed {
    if seed < bye_count(field_size) {
      seeds.count_of(Int(seed)) == times_placed(fixtures, :seed(seed))
    }
  }
}

proof fn byes_are_highest(draw: Draw, seeds: [Int], byes: [Int]) {
  require has_byes_of(seeds, draw.field_size, draw.fixtures)
  require is_permutation(byes, seeds) and every at in 1..byes.size { byes[at - 1] <= byes[at] }
  claim byes == range_list(0, bye_count(draw.field_size))

  highest = range_list(0, bye_count(draw.field_size))

  prove every seed in highest { highest.count_of(seed) == 1 } by {
    range_has_once(highest.size, seed)
  }

  permutation_sorted(highest, byes, (a, b) => a < b)
}

proof fn range_has_once(size: Int, wanted: Int) {
  require size >= 0
  claim range_list(0, size).count_of(wanted) == Int(0 <= wanted < size)
}

// A match's two sources are different, and go nowhere else.
pub proof fn sources_go_one_way(draw: Draw, at: Size) {
  require at < draw.fixtures.size

  spec top = draw.fixtures[at].top
  spec bottom = draw.fixtures[at].bottom
  claim top != bottom and draw.champion != top and draw.champion != bottom
  claim is_unused(draw.fixtures, top, at) and is_unused(draw.fixtures, bottom, at)
  claim needs_place(draw.field_size, draw.fixtures, top)
    and needs_place(draw.field_size, draw.fixtures, bottom)

  prove times_placed(draw.fixtures, top) + Int(top == draw.champion)
    == Int(needs_place(draw.field_size, draw.fixtures, top))
  prove times_placed(draw.fixtures, bottom) + Int(bottom == draw.champion)
    == Int(needs_place(draw.field_size, draw.fixtures, bottom))
}

pub proof fn champion_goes_nowhere(draw: Draw) {
  claim is_unused(draw.fixtures, draw.champion, draw.fixtures.size)
  claim needs_place(draw.field_size, draw.fixtures, draw.champion)
}

// Whether a source is there after the first `count` matches, and none of them has taken it.
pub spec fn is_unused(fixtures: [Fixture], source: Source, count: Int) -> Bool {
  0 <= count <= fixtures.size
    and comes_before(source, count)
    and every at in 0..count { fixtures[at].top != source and fixtures[at].bottom != source }
}

// This keeps a round's number from overflowing.
spec fn has_small_rounds(fixtures: [Fixture]) -> Bool {
  every at, fixture in fixtures { fixture.round <= at + 1 }
}
