// Says how the tournament stands, for the scoreboard to show.

part of knockout

// Returns every match in the draw, in order. A bye isn't a match.
export fn Tournament.matches(self) -> List<Match> {
  claim result.size == @bracket.games.size
  claim every at, entry in result { @is_shown_as(at, entry) }

  proof games_are_of_field(@bracket)
  var matches = List<Match>()
  for at, fixture in @bracket.draw.fixtures {
    invariant matches.size == at and every index, entry in matches { @is_shown_as(index, entry) }

    game = @bracket.games[at]
    matches.push(Match {
      number: at + 1,
      stage: fixture.stage,
      round: fixture.round,
      top: @slot(game.top, fixture.top),
      bottom: @slot(game.bottom, fixture.bottom),
      progress: @progress(game),
    })
  }

  matches
}

export fn Tournament.standing(self, player: PlayerId) -> Standing fails Problem {
  claim fails == not @seeding.has(player)
  claim if fails Problem(problem) { problem == :unknown_player(player) }
  claim if succeeds {
    seed = result.seed - 1
    @seeding[seed] == player
      and result.losses == defeats(@bracket.games, seed)
      and result.losses <= 2
      and (result.status == :eliminated) == (result.losses == 2)
      and (result.status == :playing) == has_match_to_come(@bracket.games, seed)
      and (result.status == :champion) == @bracket.has_title(seed)
      and (result.status == :withdrawn)
        == (@bracket.withdrawn.has(seed) and result.losses < 2 and not @bracket.has_title(seed))
  }

  seed = @seed_of(player)
  proof player_has_one_status(@bracket, seed)
  losses = @bracket.losses(seed)
  status: Status = if @bracket.champion() == seed {
    :champion
  } else if losses >= 2 {
    :eliminated
  } else if @bracket.withdrawn.has(seed) {
    :withdrawn
  } else {
    :playing
  }

  Standing { seed: seed + 1, losses, status }
}

// Returns who a player could face in the next match that they play, from the best seed to the
// worst, if nobody else withdraws. It's empty for a player who has no more to play.
export fn Tournament.next_opponents(self, player: PlayerId) -> List<PlayerId> fails Problem {
  claim fails == not @seeding.has(player)
  claim if fails Problem(problem) { problem == :unknown_player(player) }
  claim if succeeds {
    every opponent in result { opponent != player and @is_still_in(opponent) }
  }

  claim if succeeds and @seeding.find(player) is some(own) {
    every other, opponent in @seeding { result.has(opponent) == @bracket.may_face(own, other) }
  }

  claim if succeeds and not @is_still_in(player) { result.is_empty() }
  claim if succeeds {
    every pairing: Pairing {
      if @is_ready(pairing) {
        (pairing.top != player or result == [pairing.bottom])
          and (pairing.bottom != player or result == [pairing.top])
      }
    }
  }

  seed = @seed_of(player)
  proof player_has_one_status(@bracket, seed)
  @bracket.next_opponents(seed).map(opponent => @seeding[opponent])
}

// Returns none until the tournament is over.
export fn Tournament.champion(self) -> PlayerId? {
  claim (result is none) == @bracket.games.any(game => is_playable(game))
  claim if result is some(champion) { @seeding.has(champion) }
  claim every seed, player in @seeding { (result == player) == @bracket.has_title(seed) }
  claim if result is some(champion) {
    every seed, player in @seeding {
      if player == champion { defeats(@bracket.games, seed) < 2 } else { @bracket.is_out(seed) }
    }
  }

  @seeding[try @bracket.champion()]
}

fn Tournament.slot(self, seat: Seat, source: Source) -> Slot {
  proved require seat is not :player(_) or seat is :player(run) and run.seed < @seeding.size
  proved require source is not :seed(_) or seat is :player(_)

  if seat is :player(run) { return :player(@seeding[run.seed]) }

  match source {
    :seed(seed) => :player(@seeding[seed])
    :winner_of(at) => :winner_of(at + 1)
    :loser_of(at) => :loser_of(at + 1)
  }
}

fn Tournament.progress(self, game: Game) -> Progress {
  proved require @bracket.games.has(game)

  proof games_are_of_field(@bracket)
  match game.outcome {
    :open => if game.is_ready() { :ready } else { :waiting }
    :played(_) => :won_by(@id_in(game.winner()))
    :forfeited(_) => :forfeited_by(@id_in(game.loser()))
    :not_needed => :not_needed
  }
}

// The rest are the terms that the claims use. They call none of the code that they judge.

spec fn Tournament.is_shown_as(self, at: Int, entry: Match) -> Bool {
  require 0 <= at < @bracket.games.size

  (fixture, game) = (@bracket.draw.fixtures[at], @bracket.games[at])
  entry.number == at + 1
    and (entry.stage, entry.round) == (fixture.stage, fixture.round)
    and @is_slot_of(entry.top, game.top, fixture.top)
    and @is_slot_of(entry.bottom, game.bottom, fixture.bottom)
    and match entry.progress {
      :waiting => game.outcome == :open and not is_playable(game)
      :ready => is_playable(game)
      :won_by(winner) => game.outcome is :played(_) and @is_in_seat(winner, parting(game).0)
      :forfeited_by(absent) =>
        game.outcome is :forfeited(_) and @is_in_seat(absent, parting(game).1)
      :not_needed => game.outcome == :not_needed
    }
}

spec fn Tournament.is_slot_of(self, slot: Slot, seat: Seat, source: Source) -> Bool {
  match slot {
    :player(player) => @is_in_seat(player, seat)
    :winner_of(number) => seat is not :player(_) and source is :winner_of(at) and number == at + 1
    :loser_of(number) => seat is not :player(_) and source is :loser_of(at) and number == at + 1
  }
}
