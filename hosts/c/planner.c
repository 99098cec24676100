// A small planner. It keeps one style of shirt, tries three ways to staff its line for a working
// week, and charts the results. Then it finds where a spare machine helps a larger crew that's held up.
#include <inttypes.h>
#include <stdio.h>
#include <stdlib.h>
#include <string.h>
#include "sewline.h"

#define COUNT(array) (sizeof(array) / sizeof(array)[0])
#define JOIN(part, pieces) {.kind = sewline_Task_join, .join = {sewline_Part_##part, pieces}}
#define SEW {.kind = sewline_Task_sew}
#define INSPECT {.kind = sewline_Task_inspect}

enum { HOUR_MS = 3600000, WEEK_HOURS = 40, DAY_HOURS = 8, BUNDLE_SHIRTS = 4, CHART_WIDTH = 60 };

// Each operation has a machine of its own.
static const struct {
  const char *name;
  sewline_Part part;
  sewline_Task task;
  int seconds;
  double mistake_chance;
} shirt[] = {
  {"run collar", sewline_Part_collar, SEW, 30, 0.004},
  {"topstitch collar", sewline_Part_collar, SEW, 35, 0.004},
  {"sleeve placket", sewline_Part_sleeve, SEW, 18, 0.002},
  {"hem sleeve", sewline_Part_sleeve, SEW, 14, 0.001},
  {"front placket", sewline_Part_body, SEW, 36, 0.002},
  {"shoulders", sewline_Part_body, SEW, 28, 0.001},
  {"set collar", sewline_Part_body, JOIN(collar, 1), 40, 0.004},
  {"set sleeves", sewline_Part_body, JOIN(sleeve, 2), 38, 0.003},
  {"side seams", sewline_Part_body, SEW, 32, 0.001},
  {"bottom hem", sewline_Part_body, SEW, 26, 0.001},
  {"buttons", sewline_Part_body, SEW, 30, 0.001},
  {"inspect", sewline_Part_body, INSPECT, 24, 0.1},
};

enum { OPERATIONS = COUNT(shirt), SET_SLEEVES = 7, PEOPLE = 3, MOST_PEOPLE = 6, NOWHERE = -1 };

// She's trained for the operations from `first` to `last`.
typedef struct {
  const char *name;
  int speed_percent, best_speed_percent, first, last;
} Person;

typedef struct {
  const Person *people;
  int headcount;
  int set_sleeves_seconds;
  // The operation that has a spare machine beside its own, or NOWHERE.
  int spare_at;
} Layout;

static sewline_Line set_up(Layout layout) {
  const Person *people = layout.people;
  sewline_Operation operations[OPERATIONS];
  sewline_Machine machines[OPERATIONS + 1];
  for (int at = 0; at < OPERATIONS; at++) {
    machines[at] = (sewline_Machine){.position_cm = 120 * at};
    operations[at] = (sewline_Operation){
      .part = shirt[at].part,
      .task = shirt[at].task,
      .machine = at,
      .standard_ms = 1000 * shirt[at].seconds,
      .mistake_chance = shirt[at].mistake_chance,
    };
  }
  operations[SET_SLEEVES].standard_ms = 1000 * layout.set_sleeves_seconds;

  size_t machine_count = OPERATIONS;
  int64_t spares[] = {OPERATIONS};
  if (layout.spare_at != NOWHERE) {
    machines[machine_count++] = (sewline_Machine){.position_cm = machines[layout.spare_at].position_cm + 60};
    operations[layout.spare_at].spares = (sewline_IntList){spares, COUNT(spares), 0};
  }

  sewline_Skill skills[MOST_PEOPLE][OPERATIONS];
  sewline_Operator operators[MOST_PEOPLE];
  for (int who = 0; who < layout.headcount; who++) {
    size_t count = 0;
    for (int at = people[who].first; at <= people[who].last; at++) {
      skills[who][count++] = (sewline_Skill){
        .operation = at,
        .speed_percent = people[who].speed_percent,
        .best_speed_percent = people[who].best_speed_percent,
        .pieces_to_halfway = 300,
      };
    }
    operators[who] = (sewline_Operator){.skills = {skills[who], count, 0}};
  }

  sewline_Plan plan = {
    .operations = {operations, OPERATIONS, 0},
    .machines = {machines, machine_count, 0},
    .operators = {operators, layout.headcount, 0},
    .walking_cm_per_second = 110,
    .handover_ms = 4000,
    .repair_percent = 200,
    .seed = 1,
  };
  sewline_LineOrBadPlan made = sewline_Line_new(&plan);
  if (made.kind == sewline_LineOrBadPlan_failed) {
    sewline_Text why = sewline_explain(&made.failed);
    fprintf(stderr, "The plan was refused: %.*s\n", (int)why.size, why.data);
    exit(1);
  }
  return made.ok;
}

static void cut(sewline_Line *line, sewline_Lot lot, sewline_Part part, int pieces) {
  if (sewline_Line_cut(line, &lot, part, pieces).kind == sewline_NothingOrBadCut_failed) {
    fputs("A bundle was refused.\n", stderr);
    exit(1);
  }
}

// Cuts 600 shirts for each operator, which is more than a week's work.
static void cut_order(sewline_Line *line, int headcount) {
  for (int batch = 1; batch <= 2 * headcount; batch++) {
    for (int bundle = 0; bundle < 75; bundle++) {
      sewline_Lot lot = {.batch = batch, .size = 38 + 2 * (bundle / 25)};
      cut(line, lot, sewline_Part_collar, BUNDLE_SHIRTS);
      cut(line, lot, sewline_Part_sleeve, 2 * BUNDLE_SHIRTS);
      cut(line, lot, sewline_Part_body, BUNDLE_SHIRTS);
    }
  }
}

// Each row has two hours' handovers, marked with the initial of the one who took over.
static void chart_handovers(const sewline_Line *line, const Person people[PEOPLE]) {
  sewline_HandoverSlice handovers = sewline_Line_handovers(line);
  if (handovers.size == 0) return;

  printf("  hour  first seam%*s\n", CHART_WIDTH - 8, "finished shirt");
  size_t next = 0;
  for (int64_t hour = 2; hour <= WEEK_HOURS; hour += 2) {
    char row[CHART_WIDTH];
    memset(row, ' ', sizeof row);
    for (; next < handovers.size && handovers.data[next].at_ms < hour * HOUR_MS; next++) {
      const sewline_Handover *handover = &handovers.data[next];
      row[(int)(handover->point * (CHART_WIDTH - 1) + 0.5)] = people[handover->taker].name[0];
    }
    printf("  %4" PRId64 "  |%.*s|\n", hour, CHART_WIDTH, row);
  }
}

static void report_balance(const sewline_Line *line, const Person *people) {
  static const char *const verdicts[] = {
    [sewline_Verdict_too_few_handovers] = "too few handovers to judge",
    [sewline_Verdict_shifting] = "not balanced, since the handover points keep shifting",
    [sewline_Verdict_held_up] = "steady, but held up by waiting",
    [sewline_Verdict_balanced] = "balanced",
    [sewline_Verdict_piling_up] = "steady, but work is piling up",
  };
  sewline_Tolerance tolerance = {.mean_shift = 0.1, .waiting_share = 0.05, .pile_growth = 100};
  int64_t now = sewline_Line_now_ms(line);
  sewline_Balance balance = sewline_Line_balance(line, now - DAY_HOURS * HOUR_MS, now, &tolerance);
  printf("  The last day: %s\n", verdicts[balance.verdict]);
  for (size_t at = 0; at < balance.boundaries.size; at++) {
    const sewline_Boundary *boundary = &balance.boundaries.data[at];
    printf("    %s took over %.0f%% of the way along, at a point that moved by %.0f%% each time\n",
      people[boundary->taker].name, 100 * boundary->mean, 100 * boundary->mean_shift);
    printf("      It ranged from %.0f%% to %.0f%%\n", 100 * boundary->lowest, 100 * boundary->highest);
  }
  printf("    The piles changed by %+" PRId64 " pieces\n", balance.pile_growth);
  sewline_drop_Balance(&balance);
}

static void report_people(const sewline_Line *line, const Person people[PEOPLE]) {
  sewline_OperatorReportList reports = sewline_Line_operators(line);
  double one_percent = sewline_Line_now_ms(line) / 100.0;
  for (size_t who = 0; who < reports.size; who++) {
    const sewline_OperatorReport *report = &reports.data[who];
    double top_speed = 0;
    for (size_t at = 0; at < report->practice.size; at++) {
      double speed = report->practice.data[at].speed_percent;
      if (speed > top_speed) top_speed = speed;
    }
    printf("  %s sewed for %.0f%% of the week and waited for %.0f%%. Her top speed rose from %d%% to %.0f%%\n",
      people[who].name, report->time.sewing_ms / one_percent, report->time.waiting_ms / one_percent,
      people[who].speed_percent, top_speed);
  }
  sewline_drop_OperatorReportList(&reports);
}

static void report_piles(const sewline_Line *line) {
  sewline_PileSlice piles = sewline_Line_piles(line);
  for (size_t at = 0; at < piles.size; at++) {
    if (piles.data[at].peak <= BUNDLE_SHIRTS) continue;
    printf("  Pile at %s: %" PRId64 " pieces now, and %" PRId64 " at most\n", shirt[at].name,
      piles.data[at].ready + piles.data[at].unmatched, piles.data[at].peak);
  }
}

static void report_defects(const sewline_Line *line) {
  sewline_FaultCounts faults = sewline_Line_fault_counts(line);
  printf("  Faults: %" PRId64 " made, %" PRId64 " repaired, %" PRId64 " escaped, %" PRId64 " still on the line\n",
    faults.made, faults.repaired, faults.escaped, faults.hidden + faults.awaiting_repair);

  sewline_DefectSlice defects = sewline_Line_defects(line);
  if (defects.size == 0) return;

  double operations = 0, meters = 0, minutes = 0;
  for (size_t at = 0; at < defects.size; at++) {
    operations += defects.data[at].operations_traveled;
    meters += defects.data[at].distance_cm / 100.0;
    minutes += (defects.data[at].ended_at_ms - defects.data[at].fault.made_at_ms) / 60000.0;
  }
  printf("  The average defect traveled %.1f operations and %.1f m, in %.0f minutes\n",
    operations / defects.size, meters / defects.size, minutes / defects.size);
}

static void report_pieces(const sewline_Line *line) {
  sewline_AccountList accounts = sewline_Line_accounts(line);
  int64_t cut = 0, not_started = 0, on_line = 0, sewn_in = 0;
  for (size_t at = 0; at < accounts.size; at++) {
    const sewline_Whereabouts *now = &accounts.data[at].now;
    cut += accounts.data[at].cut;
    not_started += now->not_started;
    on_line += now->piled + now->unmatched + now->in_hand;
    sewn_in += now->joined + now->finished;
  }
  printf("  Pieces: %" PRId64 " cut = %" PRId64 " not started + %" PRId64 " on the line + %" PRId64 " joined or finished\n",
    cut, not_started, on_line, sewn_in);
  sewline_drop_AccountList(&accounts);
}

static void report_machines(const sewline_Line *line, Layout layout, int operation) {
  sewline_MachineReportList reports = sewline_Line_machines(line);
  for (int at = 0; at < (int)reports.size; at++) {
    if (at != operation && at != OPERATIONS) continue;
    const sewline_MachineReport *report = &reports.data[at];
    printf("  The %s machine for %s worked for %.0f%% of the week, on %" PRId64 " pieces, and %s has it now\n",
      at == operation ? "main" : "spare", shirt[operation].name, 100.0 * report->working_ms / sewline_Line_now_ms(line),
      report->pieces_credited, report->operator_.is_some ? layout.people[report->operator_.value].name : "nobody");
  }
  sewline_drop_MachineReportList(&reports);
}

// This leaves out waiting empty-handed, which only the timesheets show.
static void report_most_waiting(const sewline_Line *line) {
  sewline_OperationReportList reports = sewline_Line_operations(line);
  int worst = 0;
  for (int at = 1; at < OPERATIONS; at++) {
    if (reports.data[at].waiting_ms > reports.data[worst].waiting_ms) worst = at;
  }
  printf("  Most waiting: %s, for %.1f hours\n", shirt[worst].name, reports.data[worst].waiting_ms / HOUR_MS);
  sewline_drop_OperationReportList(&reports);
}

static sewline_Line after_a_week(Layout layout) {
  sewline_Line line = set_up(layout);
  cut_order(&line, layout.headcount);
  if (sewline_Line_run_for(&line, WEEK_HOURS * HOUR_MS).kind == sewline_NothingOrBadTime_failed) abort();
  return line;
}

// Returns the operation where a spare gains the most shirts, or NOWHERE. It tries each one that has
// waiting, since the one with the most isn't always where a spare helps.
static int choose_spare(const sewline_Line *line, Layout layout) {
  sewline_OperationReportList reports = sewline_Line_operations(line);
  int best = NOWHERE;
  int64_t best_gain = 0;
  for (int at = 0; at < OPERATIONS; at++) {
    if (reports.data[at].waiting_ms == 0) continue;
    layout.spare_at = at;
    sewline_Line trial = after_a_week(layout);
    int64_t gain = sewline_Line_finished_garments(&trial) - sewline_Line_finished_garments(line);
    sewline_drop_Line(&trial);
    printf("  With a spare for %s: %+" PRId64 " shirts\n", shirt[at].name, gain);
    if (gain > best_gain) best = at, best_gain = gain;
  }
  sewline_drop_OperationReportList(&reports);
  return best;
}

static sewline_Line run_week(const char *title, Layout layout) {
  sewline_Line line = after_a_week(layout);
  printf("%s: %" PRId64 " shirts in %d hours\n", title, sewline_Line_finished_garments(&line), WEEK_HOURS);
  return line;
}

static void try_staffing(const char *title, const Person people[PEOPLE]) {
  sewline_Line line = run_week(title, (Layout){people, PEOPLE, shirt[SET_SLEEVES].seconds, NOWHERE});
  chart_handovers(&line, people);
  report_balance(&line, people);
  report_people(&line, people);
  report_piles(&line);
  report_defects(&line);
  report_pieces(&line);
  putchar('\n');
  sewline_drop_Line(&line);
}

// Runs a line, and then runs it again with a spare where that helps most.
static void try_spare(Layout layout) {
  sewline_Line line = run_week("Six people and slow sleeves", layout);
  report_balance(&line, layout.people);
  report_most_waiting(&line);
  layout.spare_at = choose_spare(&line, layout);
  if (layout.spare_at == NOWHERE) {
    puts("  No spare helps, so look at the timesheets and the training");
    sewline_drop_Line(&line);
    return;
  }
  printf("  A spare helps most at %s\n", shirt[layout.spare_at].name);
  report_machines(&line, layout, layout.spare_at);
  putchar('\n');
  sewline_drop_Line(&line);

  line = run_week("The same with a spare there", layout);
  report_balance(&line, layout.people);
  report_most_waiting(&line);
  report_machines(&line, layout, layout.spare_at);
  sewline_drop_Line(&line);
}

int main(void) {
  Person ada = {"Ada", 45, 90, 0, OPERATIONS - 1};
  Person bea = {"Bea", 95, 105, 0, OPERATIONS - 1};
  Person cam = {"Cam", 145, 150, 0, OPERATIONS - 1};
  try_staffing("Slowest to fastest", (Person[]){ada, bea, cam});
  try_staffing("Fastest to slowest", (Person[]){cam, bea, ada});

  cam.last = 3;
  bea.first = 4;
  bea.last = 7;
  ada.first = 8;
  try_staffing("Fixed stations", (Person[]){cam, bea, ada});

  Person six[MOST_PEOPLE] = {
    {"Dee", 60, 70, 0, OPERATIONS - 1},
    {"Eve", 75, 85, 0, OPERATIONS - 1},
    {"Fay", 90, 100, 0, OPERATIONS - 1},
    {"Gia", 105, 115, 0, OPERATIONS - 1},
    {"Hui", 120, 130, 0, OPERATIONS - 1},
    {"Ivy", 140, 150, 0, OPERATIONS - 1},
  };
  try_spare((Layout){.people = six, .headcount = COUNT(six), .set_sleeves_seconds = 110, .spare_at = NOWHERE});
}
