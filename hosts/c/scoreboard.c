// A small scoreboard that calls the library. It reads one command from each line of its input, so
// a file of the day's commands is also a saved tournament. README.md lists the commands.
#include <errno.h>
#include <inttypes.h>
#include <stdio.h>
#include <stdlib.h>
#include <string.h>

#include "knockout.h"

// A player's id is their position in these arrays.
static char **names;
static knockout_Entrant *entrants;
static size_t entrant_count;

static knockout_Tournament tournament;
static bool is_drawn;

static const char *const stages[] = {
    [knockout_Stage_winners] = "winners",
    [knockout_Stage_losers] = "losers",
    [knockout_Stage_final] = "final",
    [knockout_Stage_decider] = "decider",
};

static const char *const statuses[] = {
    [knockout_Status_playing] = "playing",
    [knockout_Status_withdrawn] = "withdrawn",
    [knockout_Status_eliminated] = "eliminated",
    [knockout_Status_champion] = "champion",
};

static const char *const problems[] = {
    [knockout_Problem_no_entrants] = "nobody has entered",
    [knockout_Problem_entered_twice] = "a player has entered twice",
    [knockout_Problem_unknown_player] = "there's no such player",
    [knockout_Problem_unknown_match] = "there's no such match",
    [knockout_Problem_not_ready] = "that match isn't ready to play",
    [knockout_Problem_already_played] = "that match already has a result",
    [knockout_Problem_not_played] = "that match has no result",
    [knockout_Problem_wrong_players] = "those aren't that match's players",
    [knockout_Problem_not_withdrawn] = "that player isn't withdrawn",
    [knockout_Problem_invalid_table] = "a table is a number from 1 up",
    [knockout_Problem_table_open] = "that table is already open",
    [knockout_Problem_table_closed] = "that table is closed",
    [knockout_Problem_table_busy] = "that table is busy",
    [knockout_Problem_table_free] = "that table is free",
    [knockout_Problem_already_started] = "that match is already on a table",
    [knockout_Problem_same_player] = "that's the same player twice",
    [knockout_Problem_has_withdrawn] = "that player is withdrawn",
    [knockout_Problem_on_table] = "that player is on a table",
    [knockout_Problem_has_result] = "that player has a result",
    [knockout_Problem_has_walkover] = "that player has a walkover",
    [knockout_Problem_has_bye] = "only one of them has a bye, which has to stay with that seed",
};

static _Noreturn void give_up(const char *job) {
  fprintf(stderr, "scoreboard: can't %s: %s\n", job, strerror(errno));
  exit(2);
}

static void *or_exit(void *allocated) {
  if (!allocated) give_up("allocate");
  return allocated;
}

// Returns -1, which is nobody's id, for a name that hasn't entered.
static int64_t id_of(const char *name) {
  for (size_t id = 0; id < entrant_count; id++) {
    if (strcmp(names[id], name) == 0) return (int64_t)id;
  }
  return -1;
}

static bool parse_number(const char *word, int64_t *number) {
  char *end;
  errno = 0;
  *number = strtoll(word, &end, 10);
  return errno == 0 && *end == '\0';
}

// Reads the three words MATCH WINNER LOSER.
static bool parse_result(char **words, knockout_Result *result) {
  result->winner = id_of(words[1]);
  result->loser = id_of(words[2]);
  return parse_number(words[0], &result->number);
}

// Prints a list of players that the library returned, and frees it.
static void print_players(const char *title, knockout_IntList players) {
  printf("%s:", title);
  for (size_t i = 0; i < players.size; i++) printf(" %s", names[players.data[i]]);
  puts(players.size ? "" : " none");
  knockout_drop_IntList(&players);
}

static void print_slot(knockout_Slot slot) {
  if (slot.kind == knockout_Slot_player) printf("%s", names[slot.player]);
  if (slot.kind == knockout_Slot_winner_of) printf("winner of %" PRId64, slot.winner_of);
  if (slot.kind == knockout_Slot_loser_of) printf("loser of %" PRId64, slot.loser_of);
}

static void print_pairing(knockout_Pairing pairing) {
  printf("%" PRId64 ". %s v %s", pairing.number, names[pairing.top], names[pairing.bottom]);
}

// Prints a line for each match in a list that the library returned, and frees it.
static void print_pairings(const char *title, knockout_PairingList pairings) {
  for (size_t i = 0; i < pairings.size; i++) {
    printf("%s: ", title);
    print_pairing(pairings.data[i]);
    putchar('\n');
  }
  knockout_drop_PairingList(&pairings);
}

// The same, for matches on tables.
static void print_assignments(const char *title, knockout_AssignmentList assignments) {
  for (size_t i = 0; i < assignments.size; i++) {
    printf("%s: ", title);
    print_pairing(assignments.data[i].pairing);
    printf(" on table %" PRId64 "\n", assignments.data[i].table);
  }
  knockout_drop_AssignmentList(&assignments);
}

// The same, for results. It says so if there are none.
static void print_results(const char *title, knockout_ResultList results) {
  if (results.size == 0) printf("%s: none\n", title);
  for (size_t i = 0; i < results.size; i++) {
    knockout_Result result = results.data[i];
    printf("%s: %" PRId64 ". %s beat %s\n", title, result.number, names[result.winner],
           names[result.loser]);
  }
  knockout_drop_ResultList(&results);
}

// Takes NULL for a table that's free.
static void print_table(int64_t number, const knockout_Pairing *pairing) {
  printf("Table %" PRId64 ": ", number);
  if (pairing) print_pairing(*pairing);
  puts(pairing ? "" : "free");
}

// Why a line was refused. Each command returns one, which has no reason if it was accepted.
typedef struct {
  const char *reason;
  const char *player;  // Who it's about, if the command names two that it could be.
} Refusal;

static const Refusal accepted = {0};

static Refusal refuse(const char *reason) { return (Refusal){.reason = reason}; }

static Refusal refusal_of(knockout_NothingOrProblem done) {
  return done.kind == knockout_NothingOrProblem_ok ? accepted : refuse(problems[done.failed.kind]);
}

static Refusal enter(const char *name, const char *ranking) {
  knockout_Entrant entrant = {.id = (int64_t)entrant_count, .ranking.is_some = ranking != NULL};
  if (ranking && !parse_number(ranking, &entrant.ranking.value)) {
    return refuse("a ranking is a number");
  }
  if (id_of(name) >= 0) return refuse("that name has already entered");

  names = or_exit(realloc(names, (entrant_count + 1) * sizeof *names));
  entrants = or_exit(realloc(entrants, (entrant_count + 1) * sizeof *entrants));
  names[entrant_count] = or_exit(strdup(name));
  entrants[entrant_count++] = entrant;
  return accepted;
}

static Refusal draw(void) {
  knockout_TournamentOrProblem made =
      knockout_Tournament_new((knockout_EntrantSlice){entrants, entrant_count});
  if (made.kind == knockout_TournamentOrProblem_failed) return refuse(problems[made.failed.kind]);

  tournament = made.ok;
  is_drawn = true;
  print_players("Seeds", knockout_Tournament_seeds(&tournament));
  print_players("Byes", knockout_Tournament_byes(&tournament));
  return accepted;
}

static Refusal ready(void) {
  print_pairings("Ready", knockout_Tournament_ready_matches(&tournament));

  knockout_IntOrNone champion = knockout_Tournament_champion(&tournament);
  if (champion.is_some) printf("Champion: %s\n", names[champion.value]);
  return accepted;
}

static Refusal board(void) {
  knockout_MatchList matches = knockout_Tournament_matches(&tournament);
  for (size_t i = 0; i < matches.size; i++) {
    knockout_Match match = matches.data[i];
    knockout_Progress progress = match.progress;
    if (progress.kind == knockout_Progress_not_needed) continue;

    printf("%3" PRId64 ". %-7s %" PRId64 "  ", match.number, stages[match.stage], match.round);
    print_slot(match.top);
    printf(" v ");
    print_slot(match.bottom);
    if (progress.kind == knockout_Progress_ready) printf(": ready");
    if (progress.kind == knockout_Progress_won_by) printf(": %s won", names[progress.won_by]);
    if (progress.kind == knockout_Progress_forfeited_by) {
      printf(": %s forfeited", names[progress.forfeited_by]);
    }
    putchar('\n');
  }
  knockout_drop_MatchList(&matches);
  return accepted;
}

static Refusal record(char **words) {
  knockout_Result result;
  if (!parse_result(words, &result)) return refuse(problems[knockout_Problem_unknown_match]);

  return refusal_of(knockout_Tournament_record(&tournament, &result));
}

// Makes or previews a correction, and prints what it voids, stops and puts back on tables. Those
// last two have to be asked first. All four calls are proved to refuse the same corrections, so
// only the first one's answer is checked.
static Refusal amend(knockout_Correction correction, bool is_preview) {
  knockout_AssignmentListOrProblem stopped =
      knockout_Tournament_stopped_by(&tournament, &correction);
  if (stopped.kind == knockout_AssignmentListOrProblem_failed) {
    return refuse(problems[stopped.failed.kind]);
  }

  // No other kind puts a match back, and asking takes a pass over the whole bracket.
  bool may_put_back = correction.kind == knockout_Correction_reinstate;
  knockout_AssignmentList back = {0};
  if (may_put_back) back = knockout_Tournament_put_back_by(&tournament, &correction).ok;

  knockout_ResultList voided = is_preview
                                   ? knockout_Tournament_voided_by(&tournament, &correction).ok
                                   : knockout_Tournament_correct(&tournament, &correction).ok;

  print_results(is_preview ? "Would void" : "Void", voided);
  print_assignments(is_preview ? "Would stop" : "Stopped", stopped.ok);
  if (may_put_back) print_assignments(is_preview ? "Would go back" : "Back", back);
  return accepted;
}

// Takes MATCH WINNER LOSER to replace a result or a walkover, or just MATCH to erase a result.
static Refusal correct(char **words, int count, bool is_preview) {
  knockout_Correction correction = {
      .kind = count == 1 ? knockout_Correction_erase : knockout_Correction_replace};
  bool is_parsed = count == 1 ? parse_number(words[0], &correction.erase)
                              : parse_result(words, &correction.replace);
  if (!is_parsed) return refuse(problems[knockout_Problem_unknown_match]);

  return amend(correction, is_preview);
}

static Refusal reinstate(const char *name, bool is_preview) {
  knockout_Correction correction = {.kind = knockout_Correction_reinstate,
                                    .reinstate = id_of(name)};
  return amend(correction, is_preview);
}

static Refusal withdraw(const char *name) {
  return refusal_of(knockout_Tournament_withdraw(&tournament, id_of(name)));
}

// Returns the player that a refused swap names.
static int64_t player_in(knockout_Problem problem) {
  switch (problem.kind) {
    case knockout_Problem_unknown_player: return problem.unknown_player;
    case knockout_Problem_same_player: return problem.same_player;
    case knockout_Problem_has_withdrawn: return problem.has_withdrawn;
    case knockout_Problem_on_table: return problem.on_table;
    case knockout_Problem_has_result: return problem.has_result;
    case knockout_Problem_has_walkover: return problem.has_walkover;
    case knockout_Problem_has_bye: return problem.has_bye;
    default: abort();  // A swap has no other refusal.
  }
}

// Reads the two words NAME NAME.
static Refusal swap(char **words) {
  int64_t one = id_of(words[0]), other = id_of(words[1]);
  knockout_NothingOrProblem done = knockout_Tournament_swap(&tournament, one, other);
  if (done.kind == knockout_NothingOrProblem_ok) return accepted;

  return (Refusal){.reason = problems[done.failed.kind],
                   .player = player_in(done.failed) == one ? words[0] : words[1]};
}

static Refusal player(const char *name) {
  knockout_StandingOrProblem found = knockout_Tournament_standing(&tournament, id_of(name));
  if (found.kind == knockout_StandingOrProblem_failed) return refuse(problems[found.failed.kind]);

  printf("%s: seed %" PRId64 ", lost %" PRId64 ", %s\n", name, found.ok.seed, found.ok.losses,
         statuses[found.ok.status]);
  return accepted;
}

static Refusal opponents(const char *name) {
  knockout_IntListOrProblem found = knockout_Tournament_next_opponents(&tournament, id_of(name));
  if (found.kind == knockout_IntListOrProblem_failed) return refuse(problems[found.failed.kind]);

  print_players("Could play next", found.ok);
  return accepted;
}

// Makes one of the calls that take just a table.
static Refusal on_table(knockout_NothingOrProblem (*change)(knockout_Tournament *, int64_t),
                        const char *word) {
  int64_t table;
  if (!parse_number(word, &table)) return refuse(problems[knockout_Problem_invalid_table]);

  return refusal_of(change(&tournament, table));
}

// Reads the two words MATCH TABLE.
static Refusal start(char **words) {
  int64_t number, table;
  if (!parse_number(words[0], &number)) return refuse(problems[knockout_Problem_unknown_match]);
  if (!parse_number(words[1], &table)) return refuse(problems[knockout_Problem_invalid_table]);

  return refusal_of(knockout_Tournament_start(&tournament, number, table));
}

static Refusal tables(void) {
  knockout_TableList open = knockout_Tournament_tables(&tournament);
  for (size_t i = 0; i < open.size; i++) {
    knockout_Table table = open.data[i];
    print_table(table.number, table.pairing.is_some ? &table.pairing.value : NULL);
  }
  knockout_drop_TableList(&open);
  return accepted;
}

static Refusal call(void) {
  knockout_AssignmentList started = knockout_Tournament_fill_hall(&tournament);
  if (started.size == 0) puts("Called: none");
  for (size_t i = 0; i < started.size; i++) {
    print_table(started.data[i].table, &started.data[i].pairing);
  }
  knockout_drop_AssignmentList(&started);
  return accepted;
}

static Refusal queue(void) {
  knockout_PairingList queued = knockout_Tournament_queue(&tournament);
  if (queued.size == 0) puts("Next: none");
  print_pairings("Next", queued);
  return accepted;
}

static Refusal run(char **words, int count) {
#define IS(command, arguments) (strcmp(words[0], command) == 0 && count == 1 + (arguments))
  if (!is_drawn) {
    if (IS("enter", 1)) return enter(words[1], NULL);
    if (IS("enter", 2)) return enter(words[1], words[2]);
    if (IS("draw", 0)) return draw();
    return refuse("that isn't a command before the draw");
  }

  if (IS("ready", 0)) return ready();
  if (IS("board", 0)) return board();
  if (IS("result", 3)) return record(words + 1);
  if (IS("preview", 1) || IS("preview", 3)) return correct(words + 1, count - 1, true);
  if (IS("correct", 1) || IS("correct", 3)) return correct(words + 1, count - 1, false);
  if (IS("withdraw", 1)) return withdraw(words[1]);
  if (IS("preview-reinstate", 1)) return reinstate(words[1], true);
  if (IS("reinstate", 1)) return reinstate(words[1], false);
  if (IS("swap", 2)) return swap(words + 1);
  if (IS("player", 1)) return player(words[1]);
  if (IS("opponents", 1)) return opponents(words[1]);
  if (IS("open", 1)) return on_table(knockout_Tournament_open_table, words[1]);
  if (IS("close", 1)) return on_table(knockout_Tournament_close_table, words[1]);
  if (IS("start", 2)) return start(words + 1);
  if (IS("stop", 1)) return on_table(knockout_Tournament_stop, words[1]);
  if (IS("tables", 0)) return tables();
  if (IS("call", 0)) return call();
  if (IS("queue", 0)) return queue();
  return refuse("that isn't a command after the draw");
#undef IS
}

static const char blanks[] = " \t\r\n";

static const char *skip_blanks(const char *text) { return text + strspn(text, blanks); }

// Whether a line is more than blanks or a comment.
static bool has_command(const char *line) {
  char first = *skip_blanks(line);
  return first != '\0' && first != '#';
}

// Returns why a line could be misread, or NULL if it couldn't.
static const char *damage_in(const char *line, size_t size) {
  if (strlen(line) != size) return "it has a zero byte, so the file may be damaged";

  const char *carriage_return = strchr(line, '\r');
  if (carriage_return && *skip_blanks(carriage_return) != '\0') {
    return "it has a carriage return before more text, but only a line feed ends a line";
  }
  if (line[size - 1] != '\n') return "it has no line feed, so the file may be cut short";
  if (strstr(line, "\xC2\xA0") && has_command(line)) {
    return "it has a no-break space, which looks like a space but is part of a word";
  }
  return NULL;
}

enum { MAX_WORDS = 5 };  // This is one more than any command has.

// Cuts a line into words where it lies, and returns how many it found.
static int split_words(char *line, char *words[MAX_WORDS]) {
  int count = 0;
  while (count < MAX_WORDS && (words[count] = strtok(count ? NULL : line, blanks))) count++;
  return count;
}

static Refusal run_line(char *line, size_t size) {
  const char *damage = damage_in(line, size);
  if (damage) return refuse(damage);
  if (!has_command(line)) return accepted;

  char *words[MAX_WORDS];
  int count = split_words(line, words);
  return run(words, count);
}

static void report(long line_number, Refusal refusal) {
  fprintf(stderr, "Line %ld is refused: %s", line_number, refusal.reason);
  if (refusal.player) fprintf(stderr, " (%s)", refusal.player);
  fputs(".\n", stderr);
}

// Exits with 1 if any line was refused, or with 2 as soon as it can't read, write or allocate.
int main(void) {
  char *line = NULL;
  size_t capacity = 0;
  ssize_t size;
  int status = 0;
  setvbuf(stdout, NULL, _IOLBF, 0);
  for (long number = 1; (size = getline(&line, &capacity, stdin)) >= 0; number++) {
    // A failed read can leave part of a line, which may be a different command from the whole.
    if (ferror(stdin)) give_up("read");

    Refusal refusal = run_line(line, (size_t)size);
    if (ferror(stdout)) give_up("write");
    if (refusal.reason) {
      report(number, refusal);
      status = 1;
    }
  }
  if (!feof(stdin)) give_up("read");

  if (is_drawn) knockout_drop_Tournament(&tournament);
  for (size_t id = 0; id < entrant_count; id++) free(names[id]);
  free(names);
  free(entrants);
  free(line);
  return status;
}
