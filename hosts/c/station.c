// A small weigh station, which judges one truck by the federal limits. It numbers axles from 1.
// It exits with 0 for a legal truck, 1 for one that's overweight or overlength, and 2 if it can't give a verdict.
#include <inttypes.h>
#include <stdio.h>
#include "acceptance.h"
#include "arguments.h"
#include "axles.h"
#include "federal.h"

enum { LEGAL, ILLEGAL, NO_VERDICT };

static void print_fault(const Fault *fault) {
  size_t axle = fault->axle + 1;
  switch (fault->kind) {
    case NO_FAULT:
      break;
    case BAD_USAGE:
      fputs(usage, stderr);
      break;
    case BAD_WEIGHT:
      fprintf(stderr, "No verdict: the weight of axle %zu is refused.\n", axle);
      fprintf(stderr, "It has to be from %d to %d pounds.%s\n", LEAST_AXLE_POUNDS, INT32_MAX,
              fault->pounds < LEAST_AXLE_POUNDS ? " Leave out an axle that's raised." : "");
      break;
    case BAD_SPACING:
      fprintf(stderr, "No verdict: the spacing between axles %zu and %zu is refused.\n", axle, axle + 1);
      fprintf(stderr, "It has to be from 1 to %d inches, and weights and spacings alternate.\n", MOST_SPACING_INCHES);
      break;
    case BAD_PERMIT_LINE:
      fprintf(stderr, "No verdict: the permit line \"%s\" is refused.\n%s\n", fault->line, fault->reason);
      break;
    case BAD_RIG_LINE:
      fprintf(stderr, "No verdict: the rig line \"%s\" is refused.\n%s\n", fault->line, fault->reason);
      break;
  }
}

static void print_run(FILE *out, axles_Run run) {
  if (run.first == run.last) fprintf(out, "axle %" PRId64, run.first + 1);
  else fprintf(out, "axles %" PRId64 "-%" PRId64, run.first + 1, run.last + 1);
}

static void print_excess(const axles_Excess *excess) {
  printf("Excess: ");
  print_run(stdout, excess->axles);
  printf(" at %" PRId64 " lb, %" PRId64 " lb over the %s%s limit of %" PRId64 " lb\n", excess->weight,
         excess->pounds_over, excess->limit.is_from_permit ? "permit's " : "",
         limit_names[excess->limit.kind], excess->limit.pounds);
}

static const char *direction_name(axles_Direction direction) {
  return direction == axles_Direction_forward ? "forward" : "back";
}

static void print_slide(axles_Slide slide) {
  printf(" %s %" PRId64 " in\n", direction_name(slide.direction), slide.inches);
}

// This is in the form of the program's arguments, so that it can be submitted again.
static void print_predicted(const axles_Truck *truck) {
  printf("  predicted: %" PRId64, truck->weights.data[0]);
  for (size_t i = 0; i < truck->spacings.size; i++) {
    printf(" %" PRId64 " %" PRId64, truck->spacings.data[i], truck->weights.data[i + 1]);
  }
  printf("\n");
}

static void print_remedy(const axles_Remedy *remedy) {
  if (remedy->adjustment.kind == axles_Adjustment_slide) {
    printf("Remedy: slide ");
    print_run(stdout, remedy->lever.rear);
    print_slide(remedy->adjustment.slide);
  } else {
    axles_Shift shift = remedy->adjustment.shift;
    printf("Remedy: move %" PRId64 " lb of cargo %s %" PRId64 " in\n", shift.pounds,
           direction_name(shift.direction), shift.inches);
  }
  print_predicted(&remedy->predicted);
}

static void print_plan(const axles_Plan *plan, axles_Tractor tractor) {
  axles_Steps steps = plan->steps;
  if (steps.pieces_off > 0) {
    printf("Plan: take off %" PRId64 " %s, %" PRId64 " lb\n", steps.pieces_off,
           steps.pieces_off == 1 ? "piece" : "pieces", plan->pounds_off);
  }
  if (steps.trailer.is_some) {
    printf("Plan: slide ");
    print_run(stdout, (axles_Run){.first = tractor.axle_count, .last = plan->predicted.spacings.size});
    print_slide(steps.trailer.value);
  }
  if (steps.fifth_wheel.is_some) {
    printf("Plan: slide the fifth wheel");
    print_slide(steps.fifth_wheel.value);
  }
  print_predicted(&plan->predicted);
}

static void print_findings(int64_t total_weight, axles_GroupList groups, axles_ExcessList excesses,
                           bool is_overlength) {
  const char *finding = excesses.size ? "Overweight" : is_overlength ? "Overlength" : "Legal";
  printf("%s: %" PRId64 " lb in all\n", finding, total_weight);
  for (size_t i = 0; i < groups.size; i++) {
    printf("Group: ");
    print_run(stdout, groups.data[i].axles);
    printf(" at %" PRId64 " lb\n", groups.data[i].weight);
  }
  for (size_t i = 0; i < excesses.size; i++) print_excess(&excesses.data[i]);
}

// A remedy or a plan is left out if the station would refuse its truck when the driver came back.
static void print_verdict(const axles_Verdict *verdict) {
  print_findings(verdict->total_weight, verdict->groups, verdict->excesses, false);
  bool has_remedy = false;
  for (size_t i = 0; i < verdict->remedies.size; i++) {
    if (!accepts_remedy(&verdict->remedies.data[i])) continue;
    print_remedy(&verdict->remedies.data[i]);
    has_remedy = true;
  }
  if (verdict->excesses.size && !has_remedy) printf("No slide or load shift was found.\n");
}

static bool is_legal(const axles_RigVerdict *verdict) {
  return verdict->excesses.size == 0 && !verdict->overlength.is_some;
}

static void print_rig_verdict(const axles_RigVerdict *verdict, const Submission *given) {
  const axles_Rig *rig = &given->rig;
  print_findings(verdict->total_weight, verdict->groups, verdict->excesses, verdict->overlength.is_some);
  if (verdict->overlength.is_some) {
    printf("Kingpin: %" PRId64 " in, %" PRId64 " in over the limit of %" PRId64 " in\n",
           rig->kingpin.value.distance, verdict->overlength.value, rig->kingpin.value.limit);
  }
  if (verdict->plan.is_some && accepts_plan(&verdict->plan.value, given)) print_plan(&verdict->plan.value, rig->tractor);
  else if (!is_legal(verdict)) printf("No plan was found.\n");
}

static void print_problem(const axles_Problem *problem) {
  if (problem->kind == axles_Problem_not_covered) {
    fprintf(stderr, "No verdict: the tables have no limit for ");
    print_run(stderr, problem->not_covered);
    fprintf(stderr, "\n");
  } else {
    fprintf(stderr, "No verdict: two rows of a table conflict\n");
  }
}

static int judge(const Submission *given) {
  axles_AllowanceSlice permit = {.data = given->permit.data, .size = given->permit.size};
  axles_Heap heap = {0};
  axles_VerdictOrProblem answer;
  int outcome = NO_VERDICT;

  // A plain axles_judge would end the process if a reading were out of range.
  if (axles_try_judge(&heap, &given->truck, &given->limits, permit, &answer) != axles_RETURNED) {
    fprintf(stderr, "No verdict: %s\n", axles_stopped());
  } else if (answer.kind == axles_VerdictOrProblem_failed) {
    print_problem(&answer.failed);
  } else {
    print_verdict(&answer.ok);
    outcome = answer.ok.excesses.size ? ILLEGAL : LEGAL;
  }

  axles_free_heap(&heap);  // This frees the verdict too.
  return outcome;
}

static int judge_with_rig(const Submission *given) {
  axles_AllowanceSlice permit = {.data = given->permit.data, .size = given->permit.size};
  axles_Heap heap = {0};
  axles_RigVerdictOrProblem answer;
  int outcome = NO_VERDICT;

  if (axles_try_judge_with_rig(&heap, &given->truck, &given->limits, permit, &given->rig, &answer) !=
      axles_RETURNED) {
    fprintf(stderr, "No verdict: %s\n", axles_stopped());
  } else if (answer.kind == axles_RigVerdictOrProblem_failed) {
    print_problem(&answer.failed);  // It's not the tractor's, which has been checked.
  } else {
    print_rig_verdict(&answer.ok, given);
    outcome = is_legal(&answer.ok) ? LEGAL : ILLEGAL;
  }

  axles_free_heap(&heap);
  return outcome;
}

static int weigh(char *const *arguments, Submission *given) {
  Fault fault = read_arguments(arguments, given);
  if (fault.kind != NO_FAULT) {
    print_fault(&fault);
    return NO_VERDICT;
  }

  int outcome = given->has_rig ? judge_with_rig(given) : judge(given);
  if (fflush(stdout) != 0 || ferror(stdout)) {
    perror("No verdict: can't write it");
    return NO_VERDICT;
  }
  return outcome;
}

int main(int argc, char **argv) {
  Submission given;
  int outcome = NO_VERDICT;
  if (start_submission(&given, federal_limits(), argc - 1)) outcome = weigh(argv + 1, &given);
  else perror("No verdict");
  free_submission(&given);
  return outcome;
}
