// Runs lines that are far larger than a factory's, each in a different way, and prints their times.
#include <inttypes.h>
#include <stdio.h>
#include <stdlib.h>
#include <time.h>
#include "sewline.h"

typedef enum {
  // All are trained for everything, and the last is the fastest.
  ALL_ROUNDERS,
  // Each is trained for her own stretch of the line, and the first is the fastest, so work piles up.
  SPECIALISTS,
  // Each is trained for the operation with her own number, and two on either side.
  ZONES,
  // The others are ways to vary that, which is_trained spells out.
  STATIONS, WIDE_ZONES, REVERSED_ZONES, SCATTERED_ZONES, ZONES_AND_A_FLOATER, ZONES_AND_BOTH_ENDS,
} Crew;

typedef struct {
  const char *name;
  int operations, operators;
  Crew crew;
  int bundles, bundles_per_lot, garments_per_bundle;
  double mistake_chance;
  // How many spare machines there are. Every operation lists them all.
  int spares;
  bool has_take_offs;
} Trial;

static void *allocate(size_t count, size_t size) {
  void *memory = calloc(count, size);
  if (!memory) abort();
  return memory;
}

static bool is_trained(const Trial *trial, int who, int at) {
  switch (trial->crew) {
    case ALL_ROUNDERS: return true;
    case SPECIALISTS: return at * trial->operators / trial->operations == who;
    case ZONES: return abs(at - who) <= 2;
    case STATIONS: return at == who;
    case WIDE_ZONES: return abs(at - who) <= 15;
    case REVERSED_ZONES: return abs(trial->operations - 1 - at - who) <= 2;
    case SCATTERED_ZONES: return at % 20 == who % 20;
    case ZONES_AND_A_FLOATER: return abs(at - who) <= 2 || who == 0;
    case ZONES_AND_BOTH_ENDS: return abs(at - who) <= 2 || at == 0 || at == trial->operations - 1;
  }
  abort();
}

static int first_speed(const Trial *trial, int who) {
  if (trial->crew == ALL_ROUNDERS) return 50 + 100 * who / trial->operators;
  return trial->crew == SPECIALISTS && who == 0 ? 1000 : 100;
}

// The first quarter of the line makes sleeves, they're joined halfway, and the last operation inspects.
static sewline_Line set_up(const Trial *trial) {
  size_t count = trial->operations, people = trial->operators;
  sewline_Operation *operations = allocate(count, sizeof *operations);
  sewline_Machine *machines = allocate(count + trial->spares, sizeof *machines);
  int64_t *spares = allocate(trial->spares + 1, sizeof *spares);
  for (int at = 0; at < trial->spares; at++) spares[at] = count + at;
  for (size_t at = 0; at < count; at++) {
    machines[at].position_cm = 100 * at;
    operations[at] = (sewline_Operation){
      .part = at < count / 4 ? sewline_Part_sleeve : sewline_Part_body,
      .machine = at,
      .standard_ms = 20000 + 1237 * (at % 7),
      .mistake_chance = trial->mistake_chance,
      .spares = {spares, trial->spares, 0},
    };
  }
  operations[count / 2].task = (sewline_Task){.kind = sewline_Task_join, .join = {sewline_Part_sleeve, 2}};
  operations[count - 1].task.kind = sewline_Task_inspect;

  sewline_Skill *skills = allocate(people * count, sizeof *skills);
  sewline_Operator *operators = allocate(people, sizeof *operators);
  for (size_t who = 0; who < people; who++) {
    sewline_SkillList *own = &operators[who].skills;
    own->data = skills + who * count;
    int64_t speed = first_speed(trial, who);
    for (size_t at = 0; at < count; at++) {
      if (!is_trained(trial, who, at)) continue;
      own->data[own->size++] = (sewline_Skill){
        .operation = at, .speed_percent = speed, .best_speed_percent = speed + 20, .pieces_to_halfway = 500};
    }
  }

  sewline_LineOrBadPlan made = sewline_Line_new(&(sewline_Plan){
    .operations = {operations, count, 0},
    .machines = {machines, count + trial->spares, 0},
    .operators = {operators, people, 0},
    .walking_cm_per_second = 100,
    .handover_ms = 3000,
    .repair_percent = 200,
  });
  if (made.kind != sewline_LineOrBadPlan_ok) abort();
  free(operations), free(machines), free(spares), free(skills), free(operators);
  return made.ok;
}

// Takes everyone but the first operator off each operation in turn, while the line runs.
static void take_people_off(sewline_Line *line, const Trial *trial) {
  for (int who = trial->operators - 1; who > 0; who--) {
    for (int at = 0; at < trial->operations; at++) {
      if (sewline_Line_run_for(line, 7000).kind != sewline_NothingOrBadTime_ok) abort();
      if (sewline_Line_take_off(line, who, at).kind != sewline_NothingOrBadTakeOff_ok) abort();
    }
  }
}

// Returns the seconds that it took.
static double run(Trial trial) {
  clock_t start = clock();
  sewline_Line line = set_up(&trial);
  for (int bundle = 0; bundle < trial.bundles; bundle++) {
    sewline_Lot lot = {.batch = bundle / trial.bundles_per_lot};
    sewline_Part parts[] = {sewline_Part_sleeve, sewline_Part_sleeve, sewline_Part_body};
    for (int at = 0; at < 3; at++) {
      if (sewline_Line_cut(&line, &lot, parts[at], trial.garments_per_bundle).kind != sewline_NothingOrBadCut_ok) abort();
    }
  }
  if (trial.has_take_offs) take_people_off(&line, &trial);
  sewline_Line_run_until_idle(&line);

  int64_t garments = (int64_t)trial.bundles * trial.garments_per_bundle, sewn_in = 0;
  sewline_AccountList accounts = sewline_Line_accounts(&line);
  for (size_t at = 0; at < accounts.size; at++) sewn_in += accounts.data[at].now.joined + accounts.data[at].now.finished;
  sewline_Balance balance = sewline_Line_balance(&line, 0, INT64_MAX, &(sewline_Tolerance){0});
  if (sewline_Line_finished_garments(&line) != garments || sewn_in != 3 * garments) {
    fprintf(stderr, "%s: some garments weren't finished\n", trial.name);
    exit(1);
  }

  sewline_drop_Balance(&balance);
  sewline_drop_AccountList(&accounts);
  int64_t idle_ms = sewline_Line_now_ms(&line);
  sewline_drop_Line(&line);
  double seconds = (double)(clock() - start) / CLOCKS_PER_SEC;
  printf("%s: idle at %" PRId64 " ms, after %.2f s\n", trial.name, idle_ms, seconds);
  return seconds;
}

// The line sews bodies, collars and bodies again. The first bodies have no collars, and the second
// operator is too slow to clear them, so the first passes all of them for each of the others.
static void pass_a_huge_pile(int garments) {
  clock_t start = clock();
  sewline_Operation operations[4];
  sewline_Machine machines[4] = {0};
  sewline_Skill quick[4], slow = {.operation = 2, .speed_percent = 1, .best_speed_percent = 1};
  for (int at = 0; at < 4; at++) {
    operations[at] = (sewline_Operation){.part = sewline_Part_body, .machine = at, .standard_ms = 1000};
    quick[at] = (sewline_Skill){.operation = at, .speed_percent = 100, .best_speed_percent = 100};
  }
  operations[1].part = sewline_Part_collar;
  operations[2].spares = (sewline_IntList){(int64_t[]){3}, 1, 0};
  operations[3].task = (sewline_Task){.kind = sewline_Task_join, .join = {sewline_Part_collar, 1}};

  sewline_LineOrBadPlan made = sewline_Line_new(&(sewline_Plan){
    .operations = {operations, 4, 0},
    .machines = {machines, 4, 0},
    .operators = {(sewline_Operator[]){{{quick, 4, 0}}, {{&slow, 1, 0}}}, 2, 0},
    .walking_cm_per_second = 100,
    .repair_percent = 200,
  });
  if (made.kind != sewline_LineOrBadPlan_ok) abort();
  for (int batch = 0; batch < 2 * garments; batch++) {
    sewline_Lot lot = {.batch = batch};
    if (sewline_Line_cut(&made.ok, &lot, sewline_Part_body, 1).kind != sewline_NothingOrBadCut_ok) abort();
    if (batch < garments) continue;
    if (sewline_Line_cut(&made.ok, &lot, sewline_Part_collar, 1).kind != sewline_NothingOrBadCut_ok) abort();
  }
  sewline_Line_run_until_idle(&made.ok);

  if (sewline_Line_finished_garments(&made.ok) != garments) abort();
  if (sewline_Line_piles(&made.ok).data[2].peak < garments / 2) abort();
  sewline_drop_Line(&made.ok);
  printf("Passing a huge pile: %.2f s\n", (double)(clock() - start) / CLOCKS_PER_SEC);
}

static double run_crew(const char *name, Crew crew, int garments) {
  return run((Trial){name, 100, 100, crew, garments, 20, 1, 0.002, 0, false});
}

// However a crew is trained, it may take at most three times as long as one that knows everything.
static void compare_crews(int garments) {
  static const char *const names[] = {
    [ZONES] = "Zones",
    [STATIONS] = "Fixed stations",
    [WIDE_ZONES] = "Wide zones",
    [REVERSED_ZONES] = "Zones in reverse",
    [SCATTERED_ZONES] = "Scattered zones",
    [ZONES_AND_A_FLOATER] = "Zones and a floater",
    [ZONES_AND_BOTH_ENDS] = "Zones and both ends",
  };
  double limit = 3 * run_crew("All-rounders", ALL_ROUNDERS, garments);
  int too_slow = 0;
  for (Crew crew = ZONES; crew < sizeof names / sizeof *names; crew++) {
    too_slow += run_crew(names[crew], crew, garments) > limit;
  }
  if (too_slow > 0) {
    fprintf(stderr, "%d crews took more than %.2f s\n", too_slow, limit);
    exit(1);
  }
}

// Given a number of garments, it only compares the crews.
int main(int argc, char **argv) {
  if (argc == 2) return compare_crews(atoi(argv[1])), 0;

  run((Trial){"A year of 250,000 garments", 40, 12, ALL_ROUNDERS, 25000, 20, 10, 0.002, 0, false});
  run((Trial){"500 operations and 100 operators", 500, 100, ALL_ROUNDERS, 200, 20, 10, 0.0002, 0, false});
  run((Trial){"Huge piles of one lot", 8, 4, SPECIALISTS, 200000, 200000, 1, 0.01, 0, false});
  run((Trial){"A lot for each garment", 8, 4, SPECIALISTS, 200000, 1, 1, 0.01, 0, false});
  run((Trial){"The largest bundles", 4, 2, ALL_ROUNDERS, 1, 1, sewline_max_bundle_pieces, 0.1, 0, false});
  run((Trial){"100 operators for 40 spares", 4, 100, ALL_ROUNDERS, 2000, 20, 10, 0.002, 40, false});
  run((Trial){"200,000 spares", 4, 100, ALL_ROUNDERS, 2000, 20, 10, 0.002, 200000, false});
  run((Trial){"9,900 take-offs", 100, 100, ALL_ROUNDERS, 200, 20, 10, 0.0002, 0, true});
  run((Trial){"Take-offs from the largest bundles", 4, 4, ALL_ROUNDERS, 1, 1, sewline_max_bundle_pieces, 0.1, 0, true});
  pass_a_huge_pile(200000);
  compare_crews(1000);
}
