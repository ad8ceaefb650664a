#include "report.h"
#include <inttypes.h>
#include <stdio.h>
#include "arguments.h"

static void print_run(FILE *out, axles_Run run) {
  if (run.first == run.last) fprintf(out, "axle %" PRId64, run.first + 1);
  else fprintf(out, "axles %" PRId64 "-%" PRId64, run.first + 1, run.last + 1);
}

static void print_excess(const axles_Excess *excess) {
  printf("Excess: ");
  print_run(stdout, excess->axles);
  printf(" at %" PRId64 " lb, %" PRId64 " lb over the %s%s limit of %" PRId64 " lb\n", excess->weight,
         excess->pounds_over, excess->limit.is_from_permit ? "permit's " : "",
         limit_names[excess->limit.kind], excess->limit.pounds);
}

static const char *direction_name(axles_Direction direction) {
  return direction == axles_Direction_forward ? "forward" : "back";
}

static void print_slide(axles_Slide slide) {
  printf(" %s %" PRId64 " in\n", direction_name(slide.direction), slide.inches);
}

// This is in the form of the program's arguments, so that it can be submitted again.
static void print_predicted(const axles_Truck *truck) {
  printf("  predicted: %" PRId64, truck->weights.data[0]);
  for (size_t i = 0; i < truck->spacings.size; i++) {
    printf(" %" PRId64 " %" PRId64, truck->spacings.data[i], truck->weights.data[i + 1]);
  }
  printf("\n");
}

static void print_remedy(const axles_Remedy *remedy) {
  if (remedy->adjustment.kind == axles_Adjustment_slide) {
    printf("Remedy: slide ");
    print_run(stdout, remedy->lever.rear);
    print_slide(remedy->adjustment.slide);
  } else {
    axles_Shift shift = remedy->adjustment.shift;
    printf("Remedy: move %" PRId64 " lb of cargo %s %" PRId64 " in\n", shift.pounds,
           direction_name(shift.direction), shift.inches);
  }
  print_predicted(&remedy->predicted);
}

static void print_plan(const axles_Plan *plan, axles_Tractor tractor) {
  axles_Steps steps = plan->steps;
  if (steps.pieces_off > 0) {
    printf("Plan: take off %" PRId64 " %s, %" PRId64 " lb\n", steps.pieces_off,
           steps.pieces_off == 1 ? "piece" : "pieces", plan->pounds_off);
  }
  if (steps.trailer.is_some) {
    printf("Plan: slide ");
    print_run(stdout, (axles_Run){.first = tractor.axle_count, .last = plan->predicted.spacings.size});
    print_slide(steps.trailer.value);
  }
  if (steps.fifth_wheel.is_some) {
    printf("Plan: slide the fifth wheel");
    print_slide(steps.fifth_wheel.value);
  }
  print_predicted(&plan->predicted);
}

static void print_group(const axles_Group *group) {
  printf("Group: ");
  print_run(stdout, group->axles);
  printf(" at %" PRId64 " lb\n", group->weight);
}

static void print_overlength(axles_Kingpin kingpin, int64_t inches_over) {
  printf("Kingpin: %" PRId64 " in, %" PRId64 " in over the limit of %" PRId64 " in\n", kingpin.distance, inches_over,
         kingpin.limit);
}

static void print_advice(const Verdict *verdict, const Submission *given) {
  if (verdict->plan.is_some) {
    print_plan(&verdict->plan.value, given->rig.tractor);
  } else if (verdict->remedies.size > 0) {
    for (size_t i = 0; i < verdict->remedies.size; i++) print_remedy(&verdict->remedies.data[i]);
  } else {
    puts(given->has_rig ? "No plan was found." : "No slide or load shift was found.");
  }
}

void print_verdict(const Verdict *verdict, const Submission *given) {
  const char *finding = verdict->excesses.size ? "Overweight" : verdict->overlength.is_some ? "Overlength" : "Legal";
  printf("%s: %" PRId64 " lb in all\n", finding, verdict->total_weight);
  for (size_t i = 0; i < verdict->groups.size; i++) print_group(&verdict->groups.data[i]);
  for (size_t i = 0; i < verdict->excesses.size; i++) print_excess(&verdict->excesses.data[i]);
  if (verdict->overlength.is_some) print_overlength(given->rig.kingpin.value, verdict->overlength.value);
  if (!is_legal(verdict)) print_advice(verdict, given);
}

void print_fault(const Fault *fault) {
  size_t axle = fault->axle + 1;
  switch (fault->kind) {
    case NO_FAULT:
      break;
    case BAD_USAGE:
      fputs(usage, stderr);
      break;
    case BAD_WEIGHT:
      fprintf(stderr, "No verdict: the weight of axle %zu is refused.\n", axle);
      fprintf(stderr, "It has to be from %d to %d pounds.%s\n", LEAST_AXLE_POUNDS, INT32_MAX,
              fault->pounds < LEAST_AXLE_POUNDS ? " Leave out an axle that's raised." : "");
      break;
    case BAD_SPACING:
      fprintf(stderr, "No verdict: the spacing between axles %zu and %zu is refused.\n", axle, axle + 1);
      fprintf(stderr, "It has to be from 1 to %d inches, and weights and spacings alternate.\n", MOST_SPACING_INCHES);
      break;
    case BAD_PERMIT_LINE:
      fprintf(stderr, "No verdict: the permit line \"%s\" is refused.\n%s\n", fault->line, fault->reason);
      break;
    case BAD_RIG_LINE:
      fprintf(stderr, "No verdict: the rig line \"%s\" is refused.\n%s\n", fault->line, fault->reason);
      break;
  }
}

// With the federal tables, only the first of these can happen, since the station gives no bodies and has checked
// the tractor.
void print_problem(const axles_Problem *problem) {
  fputs("No verdict: ", stderr);
  switch (problem->kind) {
    case axles_Problem_not_covered:
      fputs("the tables have no limit for ", stderr);
      print_run(stderr, problem->not_covered);
      break;
    case axles_Problem_group_row_conflicts:
    case axles_Problem_bridge_row_conflicts:
      fputs("two rows of a table conflict", stderr);
      break;
    case axles_Problem_body_not_on_truck:
      fputs("a body isn't on the truck", stderr);
      break;
    case axles_Problem_tractor_too_short:
    case axles_Problem_tractor_too_long:
    case axles_Problem_tractor_too_heavy:
      fputs("the tractor doesn't fit the truck", stderr);
      break;
  }
  fputs("\n", stderr);
}
