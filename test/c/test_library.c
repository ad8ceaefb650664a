// Tests the library through its C header.
#include <stdio.h>
#include <stdlib.h>
#include <string.h>
#include "axles.h"
#include "federal.h"

#define EXPECT(condition) expect(condition, #condition, __LINE__)

static void expect(bool is_true, const char *condition, int line) {
  if (is_true) return;
  fprintf(stderr, "test_library.c:%d: failed: %s\n", line, condition);
  exit(1);
}

static axles_Limits limits;
static const axles_AllowanceSlice no_permit = {0};

static axles_Truck semi(int64_t weights[5]) {
  static int64_t spacings[] = {200, 52, 400, 48};
  return (axles_Truck){.weights = {.data = weights, .size = 5}, .spacings = {.data = spacings, .size = 4}};
}

static axles_Verdict judge(axles_Truck truck, axles_AllowanceSlice permit) {
  axles_VerdictOrProblem answer = axles_judge(&truck, &limits, permit);
  EXPECT(answer.kind == axles_VerdictOrProblem_ok);
  return answer.ok;
}

// Returns whether the call is stopped before it begins, for a reason that has these words in it.
static bool is_rejected(axles_Truck truck, const char *words) {
  axles_Heap heap = {0};
  axles_VerdictOrProblem answer;
  axles_TryStatus status = axles_try_judge(&heap, &truck, &limits, no_permit, &answer);
  axles_free_heap(&heap);
  return status != axles_RETURNED && strstr(axles_stopped(), words);
}

static void test_legal_truck(void) {
  axles_Verdict verdict = judge(semi((int64_t[]){12000, 17000, 17000, 17000, 17000}), no_permit);
  EXPECT(verdict.total_weight == 80000 && verdict.groups.size == 3 && verdict.excesses.size == 0);
  axles_drop_Verdict(&verdict);
}

static void test_excess(void) {
  axles_Verdict verdict = judge(semi((int64_t[]){12000, 15000, 15000, 18000, 17000}), no_permit);
  EXPECT(verdict.excesses.size == 1);
  axles_Excess excess = verdict.excesses.data[0];
  EXPECT(excess.axles.first == 3 && excess.axles.last == 4);
  EXPECT(excess.limit.kind == axles_LimitKind_group && excess.limit.pounds == 34000);
  EXPECT(excess.weight == 35000 && excess.pounds_over == 1000);
  axles_drop_Verdict(&verdict);
}

static void test_permit(void) {
  axles_Allowance trailer_tandem = {
    .kind = axles_LimitKind_group,
    .scope = {.kind = axles_Scope_only, .only = {.first = 3, .last = 4}},
    .pounds = 35000,
  };
  axles_AllowanceSlice permit = {.data = &trailer_tandem, .size = 1};
  axles_Verdict verdict = judge(semi((int64_t[]){10000, 17100, 17000, 18000, 17000}), permit);
  EXPECT(verdict.excesses.size == 1 && verdict.excesses.data[0].axles.first == 1);
  axles_drop_Verdict(&verdict);
}

static void test_remedies_pass_when_submitted_again(void) {
  axles_Verdict verdict = judge(semi((int64_t[]){12000, 15000, 15000, 18000, 17000}), no_permit);
  EXPECT(verdict.remedies.size == 2);
  axles_Adjustment first = verdict.remedies.data[0].adjustment, second = verdict.remedies.data[1].adjustment;
  EXPECT(first.kind == axles_Adjustment_slide && first.slide.direction == axles_Direction_back);
  EXPECT(first.slide.inches == 18);
  EXPECT(second.kind == axles_Adjustment_shift && second.shift.direction == axles_Direction_forward);
  EXPECT(second.shift.pounds == 1000 && second.shift.inches == 450);

  for (size_t i = 0; i < verdict.remedies.size; i++) {
    axles_Verdict again = judge(verdict.remedies.data[i].predicted, no_permit);
    EXPECT(again.excesses.size == 0 && again.total_weight == verdict.total_weight);
    axles_drop_Verdict(&again);
  }
  axles_drop_Verdict(&verdict);
}

static void test_described_body(void) {
  axles_Truck truck = semi((int64_t[]){12000, 15000, 15000, 18000, 17000});
  axles_Body trailer = {
    .lever = {.front = {.first = 1, .last = 2}, .rear = {.first = 3, .last = 4}},
    .slider = {.is_some = true, .value = {.hole_spacing = 4, .holes_forward = 0, .holes_back = 10}},
  };
  axles_BodySlice bodies = {.data = &trailer, .size = 1};
  axles_VerdictOrProblem answer = axles_judge_with_bodies(&truck, &limits, no_permit, bodies);
  EXPECT(answer.kind == axles_VerdictOrProblem_ok && answer.ok.remedies.size == 1);
  EXPECT(answer.ok.remedies.data[0].adjustment.slide.inches == 16);
  axles_drop_Verdict(&answer.ok);
}

static void test_plan(void) {
  axles_Truck truck = semi((int64_t[]){12000, 17000, 17000, 18000, 18000});
  axles_Piece tail[] = {{.pounds = 1500, .inches_back = 540}, {1500, 540}, {1500, 492}};
  axles_Rig rig = {
    .tractor = {.axle_count = 3, .pounds = 19000},
    .fifth_wheel = {.is_some = true, .value = {.hole_spacing = 2, .holes_forward = 6, .holes_back = 6}},
    .pieces = {.data = tail, .size = 3},
  };
  axles_RigVerdictOrProblem answer = axles_judge_with_rig(&truck, &limits, no_permit, &rig);
  EXPECT(answer.kind == axles_RigVerdictOrProblem_ok && answer.ok.plan.is_some);
  axles_Plan plan = answer.ok.plan.value;
  EXPECT(plan.steps.pieces_off == 2 && plan.pounds_off == 3000 && !plan.steps.trailer.is_some);
  EXPECT(plan.steps.fifth_wheel.is_some && plan.steps.fifth_wheel.value.inches == 6);

  axles_Verdict again = judge(plan.predicted, no_permit);
  EXPECT(again.excesses.size == 0 && again.total_weight == answer.ok.total_weight - 3000);
  axles_drop_Verdict(&again);
  axles_drop_RigVerdict(&answer.ok);
}

static void test_overlength(void) {
  axles_Truck truck = semi((int64_t[]){12000, 15000, 15000, 16000, 16000});
  axles_Rig rig = {
    .tractor = {.axle_count = 3, .pounds = 19000},
    .kingpin = {.is_some = true, .value = {.distance = 492, .limit = 480}},
  };
  axles_RigVerdictOrProblem answer = axles_judge_with_rig(&truck, &limits, no_permit, &rig);
  EXPECT(answer.kind == axles_RigVerdictOrProblem_ok && answer.ok.excesses.size == 0);
  EXPECT(answer.ok.overlength.is_some && answer.ok.overlength.value == 12);
  axles_drop_RigVerdict(&answer.ok);

  rig.kingpin.value.limit = 0;
  axles_Heap heap = {0};
  EXPECT(axles_try_judge_with_rig(&heap, &truck, &limits, no_permit, &rig, &answer) == axles_PANICKED);
  axles_free_heap(&heap);
}

static int tractor_problem(int64_t axle_count, int64_t pounds) {
  axles_Truck truck = semi((int64_t[]){12000, 15000, 15000, 18000, 17000});
  axles_Rig rig = {.tractor = {.axle_count = axle_count, .pounds = pounds}};
  axles_RigVerdictOrProblem answer = axles_judge_with_rig(&truck, &limits, no_permit, &rig);
  EXPECT(answer.kind == axles_RigVerdictOrProblem_failed);
  return answer.failed.kind;
}

static void test_bad_tractors(void) {
  EXPECT(tractor_problem(1, 9000) == axles_Problem_tractor_too_short);
  EXPECT(tractor_problem(5, 19000) == axles_Problem_tractor_too_long);
  EXPECT(tractor_problem(3, 42001) == axles_Problem_tractor_too_heavy);
}

// This is far longer than any truck on the road. It has no remedy, so each search runs to its end.
static void test_long_truck(void) {
  enum { COUNT = 100 };
  int64_t weights[COUNT], spacings[COUNT];
  axles_Row rows[COUNT];
  for (int i = 0; i < COUNT; i++) {
    weights[i] = 15000;
    spacings[i] = i == COUNT / 2 ? 400 : 60;
    rows[i] = (axles_Row){.axle_count = i + 2, .min_span = 0, .pounds = (i + 2) * 17000};
  }

  axles_Truck truck = {.weights = {.data = weights, .size = COUNT}, .spacings = {.data = spacings, .size = COUNT - 1}};
  axles_Limits wide = limits;
  wide.group_table = wide.bridge_table = (axles_RowList){.data = rows, .size = COUNT};
  axles_VerdictOrProblem answer = axles_judge(&truck, &wide, no_permit);
  EXPECT(answer.kind == axles_VerdictOrProblem_ok && answer.ok.groups.size == 2);
  EXPECT(answer.ok.excesses.size == 1 && answer.ok.excesses.data[0].pounds_over == 1420000);
  EXPECT(answer.ok.remedies.size == 0);
  axles_drop_Verdict(&answer.ok);
}

static void test_missing_table(void) {
  axles_Truck truck = semi((int64_t[]){1, 1, 1, 1, 1});
  axles_Limits without_bridge = limits;
  without_bridge.bridge_table = (axles_RowList){0};
  axles_VerdictOrProblem answer = axles_judge(&truck, &without_bridge, no_permit);
  EXPECT(answer.kind == axles_VerdictOrProblem_failed && answer.failed.kind == axles_Problem_not_covered);
  EXPECT(answer.failed.not_covered.first == 0 && answer.failed.not_covered.last == 1);
}

static void test_bad_readings(void) {
  EXPECT(is_rejected(semi((int64_t[]){12000, 0, 1, 1, 1}), "Pounds"));
  EXPECT(is_rejected(semi((int64_t[]){12000, -20, 1, 1, 1}), "Pounds"));
  EXPECT(is_rejected(semi((int64_t[]){12000, INT64_MAX, 1, 1, 1}), "Pounds"));
  EXPECT(is_rejected((axles_Truck){0}, "Truck"));

  axles_Truck truck = semi((int64_t[]){1, 1, 1, 1, 1});
  truck.spacings.size = 3;
  EXPECT(is_rejected(truck, "Truck"));
}

// README.md tells a station to give each call its own heap, for this reason.
static void test_bad_reading_costs_only_its_own_heap(void) {
  int64_t weights[] = {12000, 15000, 15000, 18000, 17000}, misread[] = {12000, 0, 1, 1, 1};
  axles_Truck good = semi(weights), bad = semi(misread);
  axles_Heap kept = {0}, lost = {0};
  axles_VerdictOrProblem earlier, answer;
  EXPECT(axles_try_judge(&kept, &good, &limits, no_permit, &earlier) == axles_RETURNED);
  EXPECT(axles_try_judge(&lost, &bad, &limits, no_permit, &answer) == axles_PANICKED);
  axles_free_heap(&lost);
  EXPECT(axles_try_judge(&lost, &good, &limits, no_permit, &answer) == axles_HEAP_LOST);

  EXPECT(earlier.ok.excesses.size == 1 && earlier.ok.excesses.data[0].pounds_over == 1000);
  axles_free_heap(&kept);
}

static void test_bad_table(void) {
  axles_Row *row = &limits.bridge_table.data[5];
  row->min_span = -row->min_span;
  EXPECT(is_rejected(semi((int64_t[]){1, 1, 1, 1, 1}), "Row"));
  row->min_span = -row->min_span;
}

int main(void) {
  limits = federal_limits();
  test_legal_truck();
  test_excess();
  test_permit();
  test_remedies_pass_when_submitted_again();
  test_described_body();
  test_plan();
  test_overlength();
  test_bad_tractors();
  test_long_truck();
  test_missing_table();
  test_bad_readings();
  test_bad_reading_costs_only_its_own_heap();
  test_bad_table();
}
