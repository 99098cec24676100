// Calls each of the library's functions from C. The simulation itself is tested in Stet.
#include <stdio.h>
#include <stdlib.h>
#include <string.h>
#include "sewline.h"

#define EXPECT(condition) ((condition) ? (void)0 : fail(__LINE__, #condition))

static void fail(int line, const char *condition) {
  fprintf(stderr, "api_test.c:%d: failed: %s\n", line, condition);
  exit(1);
}

// Two operators hem sleeves, set them into bodies and inspect the result. The plan points into the
// other fields.
typedef struct {
  sewline_Operation operations[3];
  sewline_Machine machines[3];
  sewline_Skill skills[3];
  sewline_Operator operators[2];
  sewline_Plan plan;
} Sample;

static void fill(Sample *sample) {
  sewline_Task set_sleeves = {.kind = sewline_Task_join, .join = {sewline_Part_sleeve, 2}};
  *sample = (Sample){
    .operations = {
      {.part = sewline_Part_sleeve, .machine = 0, .standard_ms = 1000},
      {.part = sewline_Part_body, .task = set_sleeves, .machine = 1, .standard_ms = 1500},
      {.part = sewline_Part_body, .task = {.kind = sewline_Task_inspect}, .machine = 2, .standard_ms = 1500},
    },
    .operators = {{{sample->skills, 3, 0}}, {{sample->skills, 3, 0}}},
    .plan = {
      .operations = {sample->operations, 3, 0},
      .machines = {sample->machines, 3, 0},
      .operators = {sample->operators, 2, 0},
      .walking_cm_per_second = 100,
      .repair_percent = 200,
    },
  };
  for (int at = 0; at < 3; at++) {
    sample->machines[at].position_cm = 10 * at;
    sample->skills[at] = (sewline_Skill){.operation = at, .speed_percent = 100, .best_speed_percent = 100};
  }
}

static sewline_Line new_line(const Sample *sample) {
  sewline_LineOrBadPlan made = sewline_Line_new(&sample->plan);
  EXPECT(made.kind == sewline_LineOrBadPlan_ok);
  return made.ok;
}

static void cut(sewline_Line *line, int64_t size, sewline_Part part, int64_t pieces) {
  sewline_Lot lot = {.batch = 1, .size = size};
  EXPECT(sewline_Line_cut(line, &lot, part, pieces).kind == sewline_NothingOrBadCut_ok);
}

static void test_garments_are_made_and_accounted_for(void) {
  Sample sample;
  fill(&sample);
  sewline_Line line = new_line(&sample);
  memset(&sample, 0xff, sizeof sample);  // The line has its own copy.

  cut(&line, 40, sewline_Part_sleeve, 11);
  cut(&line, 40, sewline_Part_body, 5);
  cut(&line, 42, sewline_Part_body, 3);
  EXPECT(sewline_Line_run_for(&line, 2500).kind == sewline_NothingOrBadTime_ok);
  EXPECT(sewline_Line_now_ms(&line) == 2500 && !sewline_Line_is_idle(&line));

  sewline_OperatorReportList operators = sewline_Line_operators(&line);
  EXPECT(operators.size == 2 && !operators.data[0].bundle.is_some);
  EXPECT(operators.data[1].activity == sewline_Activity_sewing);
  EXPECT(operators.data[1].practice.data[0].pieces_credited == 2);
  sewline_drop_OperatorReportList(&operators);

  sewline_Line_run_until_idle(&line);
  EXPECT(sewline_Line_is_idle(&line) && sewline_Line_finished_garments(&line) == 5);
  EXPECT(sewline_Line_piles(&line).size == 3 && sewline_Line_piles(&line).data[1].unmatched == 1);

  sewline_AccountList accounts = sewline_Line_accounts(&line);
  EXPECT(accounts.size == 3 && accounts.data[0].cut == 11);
  EXPECT(accounts.data[0].now.joined == 10 && accounts.data[0].now.unmatched == 1);
  EXPECT(accounts.data[2].label.lot.size == 42 && accounts.data[2].now.not_started == 3);
  sewline_drop_AccountList(&accounts);
  sewline_drop_Line(&line);
}

static void test_handovers_are_reported_and_judged(void) {
  Sample sample;
  fill(&sample);
  sewline_Line line = new_line(&sample);
  for (int bundle = 0; bundle < 20; bundle++) {
    cut(&line, 40, sewline_Part_sleeve, 10);
    cut(&line, 40, sewline_Part_body, 5);
  }
  sewline_Line_run_until_idle(&line);

  sewline_HandoverSlice handovers = sewline_Line_handovers(&line);
  EXPECT(handovers.size == 19 && handovers.data[0].giver == 0 && handovers.data[0].taker == 1);

  sewline_Tolerance anything = {.mean_shift = 1, .waiting_share = 1, .pile_growth = INT64_MAX};
  sewline_Balance balance = sewline_Line_balance(&line, 0, INT64_MAX, &anything);
  EXPECT(balance.verdict == sewline_Verdict_balanced && balance.boundaries.data[0].handovers == 19);
  sewline_drop_Balance(&balance);
  sewline_drop_Line(&line);
}

static void test_a_huge_bundle_holds_the_line_up(void) {
  Sample sample;
  fill(&sample);
  for (int at = 0; at < 2; at++) {
    sample.operations[at] = (sewline_Operation){.part = sewline_Part_body, .machine = at, .standard_ms = 1000};
    sample.machines[at].position_cm = 0;
    sample.operators[at].skills.size = 2;
  }
  sample.plan.operations.size = 2;
  sewline_Line line = new_line(&sample);
  for (int bundle = 0; bundle < 20; bundle++) cut(&line, 40, sewline_Part_body, 1);
  cut(&line, 40, sewline_Part_body, 100);
  sewline_Line_run_until_idle(&line);

  sewline_Tolerance tolerance = {.mean_shift = 0.1, .waiting_share = 0.05};
  sewline_Balance balance = sewline_Line_balance(&line, INT64_MIN, INT64_MAX, &tolerance);
  EXPECT(balance.verdict == sewline_Verdict_held_up);
  EXPECT(balance.waiting_share.is_some && balance.waiting_share.value == 200.0 / 440.0);
  sewline_drop_Balance(&balance);
  sewline_drop_Line(&line);
}

static void test_sleeves_with_no_bodies_pile_up(void) {
  Sample sample;
  fill(&sample);
  sewline_Line line = new_line(&sample);
  for (int bundle = 0; bundle < 20; bundle++) cut(&line, 40, sewline_Part_sleeve, 10);
  cut(&line, 42, sewline_Part_body, 100);
  sewline_Line_run_until_idle(&line);
  EXPECT(sewline_Line_finished_garments(&line) == 0);

  sewline_Tolerance tolerance = {.mean_shift = 1, .waiting_share = 1, .pile_growth = 100};
  sewline_Balance balance = sewline_Line_balance(&line, 0, INT64_MAX, &tolerance);
  EXPECT(balance.verdict == sewline_Verdict_piling_up && balance.pile_growth == 200);
  sewline_drop_Balance(&balance);

  tolerance.pile_growth = -1;
  EXPECT(sewline_try_Line_balance(NULL, &line, 0, INT64_MAX, &tolerance, &balance) != sewline_RETURNED);
  sewline_drop_Line(&line);
}

static void test_a_spare_is_used_and_reported(void) {
  Sample sample;
  fill(&sample);
  int64_t spares[] = {2};
  sample.operations[0].spares = (sewline_IntList){spares, 1, 0};
  sewline_Line line = new_line(&sample);
  spares[0] = -1;  // The line has its own copy.
  for (int bundle = 0; bundle < 2; bundle++) cut(&line, 40, sewline_Part_sleeve, 4);
  EXPECT(sewline_Line_run_for(&line, 1500).kind == sewline_NothingOrBadTime_ok);

  sewline_MachineReportList machines = sewline_Line_machines(&line);
  EXPECT(machines.size == 3 && !machines.data[1].operator_.is_some);
  EXPECT(machines.data[2].operator_.is_some && machines.data[2].operator_.value == 0);
  EXPECT(machines.data[2].working_ms == 1300 && machines.data[2].pieces_credited == 1);
  sewline_drop_MachineReportList(&machines);

  sewline_OperatorReportList operators = sewline_Line_operators(&line);
  EXPECT(operators.data[0].operation == 0 && operators.data[0].machine == 2);
  sewline_drop_OperatorReportList(&operators);

  sewline_OperationReportList operations = sewline_Line_operations(&line);
  EXPECT(operations.size == 3 && operations.data[0].waiting_ms == 0);
  sewline_drop_OperationReportList(&operations);
  sewline_drop_Line(&line);
}

static void test_a_bad_spare_is_refused(void) {
  Sample sample;
  fill(&sample);
  sample.operations[1].spares = (sewline_IntList){(int64_t[]){0, 0}, 2, 0};
  sewline_LineOrBadPlan made = sewline_Line_new(&sample.plan);
  EXPECT(made.kind == sewline_LineOrBadPlan_failed);
  EXPECT(made.failed.kind == sewline_BadPlan_repeated_spare && made.failed.repeated_spare == 1);
}

static void expect_refusal(sewline_Line *line, int64_t who, int64_t operation, sewline_BadTakeOff reason) {
  sewline_NothingOrBadTakeOff answer = sewline_Line_take_off(line, who, operation);
  EXPECT(answer.kind == sewline_NothingOrBadTakeOff_failed && answer.failed == reason);
}

static void test_an_operator_is_taken_off(void) {
  Sample sample;
  fill(&sample);
  sewline_Line line = new_line(&sample);
  cut(&line, 40, sewline_Part_sleeve, 4);
  cut(&line, 40, sewline_Part_body, 2);
  EXPECT(sewline_Line_run_for(&line, 1500).kind == sewline_NothingOrBadTime_ok);
  EXPECT(sewline_Line_take_off(&line, 1, 0).kind == sewline_NothingOrBadTakeOff_ok);

  expect_refusal(&line, -1, 0, sewline_BadTakeOff_unknown_operator);
  expect_refusal(&line, 0, 3, sewline_BadTakeOff_unknown_operation);
  expect_refusal(&line, 1, 0, sewline_BadTakeOff_not_trained);
  expect_refusal(&line, 0, 0, sewline_BadTakeOff_only_one_trained);

  sewline_Line_run_until_idle(&line);
  EXPECT(sewline_Line_finished_garments(&line) == 2);
  sewline_OperatorReportList operators = sewline_Line_operators(&line);
  const sewline_Practice *hers = operators.data[1].practice.data;
  EXPECT(hers[0].is_taken_off && hers[0].pieces_credited == 1 && !hers[1].is_taken_off);
  EXPECT(operators.data[0].practice.data[0].pieces_credited == 3);
  sewline_drop_OperatorReportList(&operators);
  sewline_drop_Line(&line);
}

static void test_defects_are_traced(void) {
  Sample sample;
  fill(&sample);
  sample.operations[0].mistake_chance = 1;
  sewline_Line line = new_line(&sample);
  cut(&line, 40, sewline_Part_sleeve, 2);
  cut(&line, 40, sewline_Part_body, 1);
  sewline_Line_run_until_idle(&line);

  sewline_DefectSlice defects = sewline_Line_defects(&line);
  EXPECT(defects.size == 2 && defects.data[0].fault.operation == 0);
  EXPECT(defects.data[0].found_by.is_some && defects.data[0].found_by.value == 2);
  EXPECT(defects.data[0].operations_traveled == 2 && defects.data[0].distance_cm == 20);
  EXPECT(sewline_Line_fault_counts(&line).repaired == 2 && sewline_Line_finished_garments(&line) == 1);
  sewline_drop_Line(&line);
}

static void test_a_refused_call_leaves_the_line_usable(void) {
  Sample sample;
  fill(&sample);
  sewline_Line line = new_line(&sample);
  sewline_Lot lot = {0};

  sewline_NothingOrBadCut no_collars = sewline_Line_cut(&line, &lot, sewline_Part_collar, 1);
  EXPECT(no_collars.kind == sewline_NothingOrBadCut_failed);
  EXPECT(no_collars.failed == sewline_BadCut_part_not_in_style);
  EXPECT(sewline_Line_cut(&line, &lot, sewline_Part_body, -1).kind == sewline_NothingOrBadCut_failed);
  EXPECT(sewline_Line_run_for(&line, -1).kind == sewline_NothingOrBadTime_failed);

  cut(&line, 40, sewline_Part_sleeve, 2);
  cut(&line, 40, sewline_Part_body, 1);
  sewline_Line_run_until_idle(&line);
  EXPECT(sewline_Line_finished_garments(&line) == 1);
  sewline_drop_Line(&line);
}

static void test_a_bad_plan_is_explained(void) {
  Sample sample;
  fill(&sample);
  sample.operations[2].machine = 3;
  sewline_LineOrBadPlan made = sewline_Line_new(&sample.plan);
  EXPECT(made.kind == sewline_LineOrBadPlan_failed && made.failed.unknown_machine == 2);

  const char *expected = "operation 2 names a machine that isn't in the plan";
  sewline_Text why = sewline_explain(&made.failed);
  EXPECT(why.size == strlen(expected) && memcmp(why.data, expected, why.size) == 0);
  sewline_drop_Text(&why);
}

static void test_a_number_out_of_range_stops_the_call(void) {
  Sample sample;
  fill(&sample);
  sample.skills[1].speed_percent = 0;
  sewline_LineOrBadPlan made;
  EXPECT(sewline_try_Line_new(NULL, &sample.plan, &made) != sewline_RETURNED);
  puts(sewline_stopped());
}

int main(void) {
  test_garments_are_made_and_accounted_for();
  test_handovers_are_reported_and_judged();
  test_a_huge_bundle_holds_the_line_up();
  test_sleeves_with_no_bodies_pile_up();
  test_a_spare_is_used_and_reported();
  test_a_bad_spare_is_refused();
  test_an_operator_is_taken_off();
  test_defects_are_traced();
  test_a_refused_call_leaves_the_line_usable();
  test_a_bad_plan_is_explained();
  test_a_number_out_of_range_stops_the_call();
}
