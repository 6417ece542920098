// Plays a whole tournament on tables, and fills the hall after every result. The arguments are the
// size of the field and the number of tables, which both have to be at least 1.
#include "field.h"

int main(int argc, char **argv) {
  assert(argc == 3);
  size_t size = strtoul(argv[1], NULL, 10), table_count = strtoul(argv[2], NULL, 10);
  knockout_Tournament tournament = field_of(size);
  for (size_t table = 1; table <= table_count; table++) {
    expect_accepted(knockout_Tournament_open_table(&tournament, (int64_t)table));
  }

  // Matches end in the order that they were called.
  knockout_Pairing *called = calloc(2 * size, sizeof *called);
  assert(called);
  size_t call_count = 0, played = 0;
  for (;; played++) {
    knockout_AssignmentList started = knockout_Tournament_fill_hall(&tournament);
    assert(call_count + started.size < 2 * size);
    for (size_t i = 0; i < started.size; i++) called[call_count++] = started.data[i].pairing;
    knockout_drop_AssignmentList(&started);
    assert(call_count - played <= table_count);
    if (played == call_count) break;

    record_win_for_lower_id(&tournament, called[played]);
  }
  assert(played == 2 * size - 2 && knockout_Tournament_champion(&tournament).is_some);

  knockout_drop_Tournament(&tournament);
  free(called);
}
