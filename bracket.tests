// Plays the first game that's ready, which the given seed has to be in, and loses.
fn Bracket.lose(edit self, seed: Seed) {
  at = @games.find_where(game => game.is_ready()) else panic("no game is ready")
  side: Side = if @games[at].top.seed() == seed { :top } else { :bottom }
  expect @games[at].seat(side).seed() == seed
  @record(at, side)
}

test "the unbeaten finalist takes the title by winning the final" {
  var bracket = Bracket.new(2)
  for seed in [1, 1] { bracket.lose(seed) }
  expect bracket.champion() == 0
  expect bracket.games[2].outcome == :not_needed
}

test "the unbeaten finalist has to be beaten twice" {
  var bracket = Bracket.new(2)
  for seed in [1, 0] { bracket.lose(seed) }
  expect bracket.champion() is none

  loser = each(0, 1)
  bracket.lose(loser)
  expect bracket.champion() == 1 - loser
}

// Tries every way that the rest of a tournament could go.
fn expect_fair_endings(bracket: Bracket, field_size: Size) {
  if bracket.champion() is some(champion) {
    expect not bracket.games.any(game => game.outcome == :open)
    for seed in 0..field_size {
      expect if seed == champion { bracket.losses(seed) < 2 } else { bracket.losses(seed) == 2 }
    }

    return
  }

  at = bracket.games.find_where(game => game.is_ready()) else panic("the tournament is stuck")
  for side in Side.all {
    var next = copy bracket
    next.record(at, side)
    expect_fair_endings(next, field_size)
  }
}

test "however the matches go, all but the champion lose exactly twice" {
  field_size = each(1..=7)
  expect_fair_endings(Bracket.new(field_size), field_size)
}
