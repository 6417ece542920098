// Swaps players in a large tournament, plays it through the library, and then corrects it. The
// argument is the size of the field, which has to be at least 2.
#include <assert.h>
#include <stdio.h>
#include <stdlib.h>

#include "knockout.h"

// The lower id wins every match. Returns how many were played.
static size_t play_to_the_end(knockout_Tournament *tournament) {
  size_t played = 0;
  while (!knockout_Tournament_champion(tournament).is_some) {
    knockout_PairingList ready = knockout_Tournament_ready_matches(tournament);
    assert(ready.size > 0);
    for (size_t i = 0; i < ready.size; i++) {
      knockout_Pairing pairing = ready.data[i];
      bool top_wins = pairing.top < pairing.bottom;
      knockout_Result result = {.number = pairing.number,
                                .winner = top_wins ? pairing.top : pairing.bottom,
                                .loser = top_wins ? pairing.bottom : pairing.top};
      knockout_NothingOrProblem done = knockout_Tournament_record(tournament, &result);
      assert(done.kind == knockout_NothingOrProblem_ok);
    }
    played += ready.size;
    knockout_drop_PairingList(&ready);
  }
  return played;
}

// Makes a correction, and returns how many results it voided.
static size_t correct(knockout_Tournament *tournament, knockout_Correction correction) {
  knockout_ResultListOrProblem voided = knockout_Tournament_correct(tournament, &correction);
  assert(voided.kind == knockout_ResultListOrProblem_ok);
  size_t count = voided.ok.size;
  knockout_drop_ResultList(&voided.ok);
  return count;
}

int main(int argc, char **argv) {
  assert(argc == 2);
  size_t size = strtoul(argv[1], NULL, 10);
  knockout_Entrant *entrants = calloc(size, sizeof *entrants);
  assert(entrants && size >= 2);
  for (size_t id = 0; id < size; id++) entrants[id].id = (int64_t)id;

  knockout_TournamentOrProblem made =
      knockout_Tournament_new((knockout_EntrantSlice){entrants, size});
  free(entrants);  // The library keeps nothing of the caller's.
  assert(made.kind == knockout_TournamentOrProblem_ok);
  knockout_Tournament *tournament = &made.ok;

  // Each player is swapped with the next seed, which is refused just where the byes end.
  knockout_IntList byes = knockout_Tournament_byes(tournament);
  for (int64_t id = 1; id < (int64_t)size; id++) {
    knockout_NothingOrProblem done = knockout_Tournament_swap(tournament, id - 1, id);
    assert((done.kind == knockout_NothingOrProblem_failed) == (id == (int64_t)byes.size));
  }
  knockout_drop_IntList(&byes);

  for (int64_t id = 0; id < (int64_t)size; id++) {
    knockout_IntListOrProblem opponents = knockout_Tournament_next_opponents(tournament, id);
    assert(opponents.kind == knockout_IntListOrProblem_ok && opponents.ok.size > 0);
    knockout_drop_IntList(&opponents.ok);
  }

  size_t played = play_to_the_end(tournament);
  assert(played == 2 * size - 2);
  for (int64_t id = 0; id < (int64_t)size; id++) {
    knockout_StandingOrProblem standing = knockout_Tournament_standing(tournament, id);
    assert(standing.kind == knockout_StandingOrProblem_ok);
    assert(standing.ok.losses == (id == 0 ? 0 : 2));
  }

  // Just the erased match and the void ones have to be played again.
  knockout_Correction erase = {.kind = knockout_Correction_erase, .erase = 1};
  size_t voided = correct(tournament, erase);
  size_t replayed = play_to_the_end(tournament);
  assert(replayed == voided + 1);
  printf("%zu matches, of which erasing the first voided %zu.\n", played, voided);

  // Everyone withdraws and comes back, which has to leave the same matches to play.
  correct(tournament, erase);
  for (int64_t id = 0; id < (int64_t)size; id++) {
    knockout_NothingOrProblem done = knockout_Tournament_withdraw(tournament, id);
    assert(done.kind == knockout_NothingOrProblem_ok);
  }
  for (int64_t id = 0; id < (int64_t)size; id++) {
    knockout_Correction reinstate = {.kind = knockout_Correction_reinstate, .reinstate = id};
    size_t lost = correct(tournament, reinstate);
    assert(lost == 0);
  }
  replayed = play_to_the_end(tournament);
  assert(replayed == voided + 1);

  knockout_drop_Tournament(tournament);
}
