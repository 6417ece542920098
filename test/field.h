// Makes and plays the tournaments in large.c and busy_hall.c.
#include <assert.h>
#include <stdlib.h>

#include "knockout.h"

// Each player's id is their seed, counted from 0.
static knockout_Tournament field_of(size_t size) {
  knockout_Entrant *entrants = calloc(size, sizeof *entrants);
  assert(entrants);
  for (size_t id = 0; id < size; id++) entrants[id].id = (int64_t)id;

  knockout_TournamentOrProblem made =
      knockout_Tournament_new((knockout_EntrantSlice){entrants, size});
  free(entrants);  // The library keeps nothing of the caller's.
  assert(made.kind == knockout_TournamentOrProblem_ok);
  return made.ok;
}

static void expect_accepted(knockout_NothingOrProblem done) {
  assert(done.kind == knockout_NothingOrProblem_ok);
}

static void record_win_for_lower_id(knockout_Tournament *tournament, knockout_Pairing pairing) {
  bool top_wins = pairing.top < pairing.bottom;
  knockout_Result result = {.number = pairing.number,
                            .winner = top_wins ? pairing.top : pairing.bottom,
                            .loser = top_wins ? pairing.bottom : pairing.top};
  expect_accepted(knockout_Tournament_record(tournament, &result));
}
