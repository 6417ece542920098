// Plays a whole tournament on tables, and fills the hall after every result. The arguments are the
// size of the field and the number of tables, which both have to be at least 1.
#include <assert.h>
#include <stdlib.h>

#include "knockout.h"

int main(int argc, char **argv) {
  assert(argc == 3);
  size_t size = strtoul(argv[1], NULL, 10), table_count = strtoul(argv[2], NULL, 10);
  knockout_Entrant *entrants = calloc(size, sizeof *entrants);
  knockout_Pairing *called = calloc(2 * size, sizeof *called);
  assert(entrants && called);
  for (size_t id = 0; id < size; id++) entrants[id].id = (int64_t)id;

  knockout_TournamentOrProblem made =
      knockout_Tournament_new((knockout_EntrantSlice){entrants, size});
  assert(made.kind == knockout_TournamentOrProblem_ok);
  knockout_Tournament *tournament = &made.ok;
  for (size_t table = 1; table <= table_count; table++) {
    knockout_NothingOrProblem done = knockout_Tournament_open_table(tournament, (int64_t)table);
    assert(done.kind == knockout_NothingOrProblem_ok);
  }

  // Matches end in the order that they were called, and the lower id wins.
  size_t call_count = 0, played = 0;
  for (;; played++) {
    knockout_AssignmentList started = knockout_Tournament_fill_hall(tournament);
    assert(call_count + started.size < 2 * size);
    for (size_t i = 0; i < started.size; i++) called[call_count++] = started.data[i].pairing;
    knockout_drop_AssignmentList(&started);
    assert(call_count - played <= table_count);
    if (played == call_count) break;

    knockout_Pairing pairing = called[played];
    bool top_wins = pairing.top < pairing.bottom;
    knockout_Result result = {.number = pairing.number,
                              .winner = top_wins ? pairing.top : pairing.bottom,
                              .loser = top_wins ? pairing.bottom : pairing.top};
    knockout_NothingOrProblem done = knockout_Tournament_record(tournament, &result);
    assert(done.kind == knockout_NothingOrProblem_ok);
  }
  assert(played == 2 * size - 2 && knockout_Tournament_champion(tournament).is_some);

  knockout_drop_Tournament(tournament);
  free(called);
  free(entrants);
}
