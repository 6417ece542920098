// Swaps players in a large tournament, plays it through the library, and then corrects it. The
// argument is the size of the field, which has to be at least 2.
#include <stdio.h>

#include "field.h"

static const knockout_Correction erase_first = {.kind = knockout_Correction_erase, .erase = 1};

// Returns how many matches were played.
static size_t play_to_the_end(knockout_Tournament *tournament) {
  size_t played = 0;
  while (!knockout_Tournament_champion(tournament).is_some) {
    knockout_PairingList ready = knockout_Tournament_ready_matches(tournament);
    assert(ready.size > 0);
    for (size_t i = 0; i < ready.size; i++) record_win_for_lower_id(tournament, ready.data[i]);
    played += ready.size;
    knockout_drop_PairingList(&ready);
  }
  return played;
}

// Makes a correction, and returns how many results it voided.
static size_t correct(knockout_Tournament *tournament, knockout_Correction correction) {
  knockout_ResultListOrProblem voided = knockout_Tournament_correct(tournament, &correction);
  assert(voided.kind == knockout_ResultListOrProblem_ok);
  size_t count = voided.ok.size;
  knockout_drop_ResultList(&voided.ok);
  return count;
}

// Each player is swapped with the next seed, which is refused just where the byes end.
static void check_swaps(knockout_Tournament *tournament, int64_t size) {
  knockout_IntList byes = knockout_Tournament_byes(tournament);
  for (int64_t id = 1; id < size; id++) {
    knockout_NothingOrProblem done = knockout_Tournament_swap(tournament, id - 1, id);
    assert((done.kind == knockout_NothingOrProblem_failed) == (id == (int64_t)byes.size));
  }
  knockout_drop_IntList(&byes);
}

// Before any play, everyone has someone that they could face.
static void check_opponents(const knockout_Tournament *tournament, int64_t size) {
  for (int64_t id = 0; id < size; id++) {
    knockout_IntListOrProblem opponents = knockout_Tournament_next_opponents(tournament, id);
    assert(opponents.kind == knockout_IntListOrProblem_ok && opponents.ok.size > 0);
    knockout_drop_IntList(&opponents.ok);
  }
}

// The best seed never loses, and everyone else loses twice. Returns how many matches that took.
static size_t check_play(knockout_Tournament *tournament, int64_t size) {
  size_t played = play_to_the_end(tournament);
  assert((int64_t)played == 2 * size - 2);
  for (int64_t id = 0; id < size; id++) {
    knockout_StandingOrProblem standing = knockout_Tournament_standing(tournament, id);
    assert(standing.kind == knockout_StandingOrProblem_ok);
    assert(standing.ok.losses == (id == 0 ? 0 : 2));
  }
  return played;
}

// Just the erased match and the void ones have to be played again. Returns how many were void.
static size_t check_erasure(knockout_Tournament *tournament) {
  size_t voided = correct(tournament, erase_first);
  size_t replayed = play_to_the_end(tournament);
  assert(replayed == voided + 1);
  return voided;
}

// After the same erasure, everyone withdraws and comes back, which leaves as many matches to play.
static void check_withdrawals(knockout_Tournament *tournament, int64_t size, size_t voided) {
  correct(tournament, erase_first);
  for (int64_t id = 0; id < size; id++) {
    expect_accepted(knockout_Tournament_withdraw(tournament, id));
  }
  for (int64_t id = 0; id < size; id++) {
    knockout_Correction reinstate = {.kind = knockout_Correction_reinstate, .reinstate = id};
    size_t lost = correct(tournament, reinstate);
    assert(lost == 0);
  }
  size_t replayed = play_to_the_end(tournament);
  assert(replayed == voided + 1);
}

int main(int argc, char **argv) {
  assert(argc == 2);
  int64_t size = strtoll(argv[1], NULL, 10);
  assert(size >= 2);

  // Each check goes on from where the last one left the tournament.
  knockout_Tournament tournament = field_of((size_t)size);
  check_swaps(&tournament, size);
  check_opponents(&tournament, size);
  size_t played = check_play(&tournament, size);
  size_t voided = check_erasure(&tournament);
  check_withdrawals(&tournament, size, voided);
  knockout_drop_Tournament(&tournament);

  printf("%zu matches, of which erasing the first voided %zu.\n", played, voided);
}
