// A small weigh station, which judges one truck by the federal limits. It numbers axles from 1.
// It exits with 0 for a legal truck, 1 for one that's overweight or overlength, and 2 if it can't give a verdict.
#include <inttypes.h>
#include <stdio.h>
#include <stdlib.h>
#include <string.h>
#include "acceptance.h"
#include "axles.h"
#include "federal.h"

enum { LEGAL, ILLEGAL, NO_VERDICT };

static const char usage[] =
  "usage: station POUNDS [INCHES POUNDS]... [LIMIT[:COUNT|:FIRST-LAST]=POUNDS]...\n"
  "Give each axle's weight, with the spacings between them, and then the lines of any permit.\n"
  "A LIMIT is steer, axle, group, bridge or gross.\n"
  "For a semi's plan, add tractor=AXLES/POUNDS to those lines, with any of slider=INCHES/FORWARD/BACK,\n"
  "fifth=INCHES/FORWARD/BACK and a piece=POUNDS/INCHES for each piece that can come off.\n"
  "With the tractor, kingpin=INCHES/LIMIT checks the distance from the kingpin to the trailer's axles.\n";

static const char *const kind_names[] = {
  [axles_LimitKind_steer_axle] = "steer", [axles_LimitKind_axle] = "axle",
  [axles_LimitKind_group] = "group",      [axles_LimitKind_bridge] = "bridge",
  [axles_LimitKind_gross] = "gross",
};

// Each `read_` function moves *text past what it has read, and returns false if that isn't there.
static bool read_word(const char **text, const char *word) {
  if (strncmp(*text, word, strlen(word)) != 0) return false;
  *text += strlen(word);
  return true;
}

// A number that's too large is read as INT64_MAX, which is out of every range, and more axles than any truck has.
static bool read_number(const char **text, int64_t *number) {
  if (**text < '0' || **text > '9') return false;
  char *end;
  *number = strtoll(*text, &end, 10);
  *text = end;
  return true;
}

static bool read_within(const char **text, int64_t least, int64_t most, int64_t *number) {
  return read_number(text, number) && *number >= least && *number <= most;
}

static bool read_kind(const char **text, axles_LimitKind *kind) {
  for (*kind = 0; *kind < sizeof kind_names / sizeof *kind_names; ++*kind) {
    if (read_word(text, kind_names[*kind])) return true;
  }
  return false;
}

static bool read_scope(const char **text, axles_Scope *scope) {
  int64_t first, last;
  if (!read_word(text, ":")) {
    *scope = (axles_Scope){.kind = axles_Scope_every_run};
  } else if (!read_number(text, &first)) {
    return false;
  } else if (!read_word(text, "-")) {
    *scope = (axles_Scope){.kind = axles_Scope_axle_count, .axle_count = first};
  } else if (!read_number(text, &last)) {
    return false;
  } else {
    *scope = (axles_Scope){.kind = axles_Scope_only, .only = {.first = first - 1, .last = last - 1}};
  }
  return true;
}

// Reads a permit line as far as its figure.
static bool read_limit(const char **text, axles_Allowance *allowance) {
  return read_kind(text, &allowance->kind) && read_scope(text, &allowance->scope) && read_word(text, "=");
}

static bool parse_number(const char *text, int64_t *number) {
  return read_number(&text, number) && *text == '\0';
}

// The range is that of the library's Pounds.
static bool parse_figure(const char *text, int64_t *pounds) {
  return parse_number(text, pounds) && *pounds >= 1 && *pounds <= INT32_MAX;
}

// Each `add_` function takes what follows the = of a rig line. It says why that's refused, or returns NULL.
static const char *add_tractor(const char *text, Submission *given) {
  axles_Tractor *tractor = &given->rig.tractor;
  if (tractor->axle_count != 0) return "The tractor has already been given.";
  if (!read_number(&text, &tractor->axle_count) || !read_word(&text, "/") || !parse_figure(text, &tractor->pounds)) {
    return "Give AXLES/POUNDS in digits alone, with from 1 to 2147483647 pounds.";
  }
  return why_tractor_is_refused(*tractor, &given->truck, &given->limits);
}

static const char *add_slider(const char *text, axles_SliderOrNone *slider) {
  if (slider->is_some) return "This slide has already been given.";
  int64_t inches, forward, back;
  if (!read_within(&text, 1, INT32_MAX, &inches) || !read_word(&text, "/") ||
      !read_within(&text, 0, UINT16_MAX, &forward) || !read_word(&text, "/") ||
      !read_within(&text, 0, UINT16_MAX, &back) || *text != '\0') {
    return "Give INCHES/FORWARD/BACK in digits alone, with from 1 to 2147483647 inches between holes, and up to "
           "65535 holes each way.";
  }
  slider->is_some = true;
  slider->value = (axles_Slider){.hole_spacing = inches, .holes_forward = forward, .holes_back = back};
  return NULL;
}

static const char *add_piece(const char *text, axles_PieceList *pieces) {
  axles_Piece piece;
  if (!read_within(&text, 1, INT32_MAX, &piece.pounds) || !read_word(&text, "/") ||
      !read_within(&text, 0, INT32_MAX, &piece.inches_back) || *text != '\0') {
    return "Give POUNDS/INCHES in digits alone, with from 1 to 2147483647 pounds and up to 2147483647 inches.";
  }
  pieces->data[pieces->size++] = piece;
  return NULL;
}

static const char *add_kingpin(const char *text, axles_KingpinOrNone *kingpin) {
  if (kingpin->is_some) return "The kingpin distance has already been given.";
  if (!read_number(&text, &kingpin->value.distance) || !read_word(&text, "/") ||
      !parse_number(text, &kingpin->value.limit) || !accepts_kingpin(kingpin->value)) {
    return "Give INCHES/LIMIT in digits alone, each from 100 to 2147483647. Both are in inches, not feet.";
  }
  kingpin->is_some = true;
  return NULL;
}

// Returns false if this isn't a rig line. Otherwise it sets *fault as the `add_` functions do.
static bool take_rig_line(const char *text, Submission *given, const char **fault) {
  axles_Rig *rig = &given->rig;
  if (read_word(&text, "tractor=")) *fault = add_tractor(text, given);
  else if (read_word(&text, "slider=")) *fault = add_slider(text, &rig->slider);
  else if (read_word(&text, "fifth=")) *fault = add_slider(text, &rig->fifth_wheel);
  else if (read_word(&text, "piece=")) *fault = add_piece(text, &rig->pieces);
  else if (read_word(&text, "kingpin=")) *fault = add_kingpin(text, &rig->kingpin);
  else return false;
  return true;
}

static int count_lines(int argc, char **argv, const char *word) {
  int count = 0;
  for (int at = 1; at < argc; at++) {
    const char *text = argv[at];
    if (read_word(&text, word)) count++;
  }
  return count;
}

static int refuse_line(const char *kind, const char *line, const char *fault) {
  fprintf(stderr, "No verdict: the %s line \"%s\" is refused.\n%s\n", kind, line, fault);
  return NO_VERDICT;
}

static int refuse_weight(size_t axle, int64_t pounds) {
  fprintf(stderr, "No verdict: the weight of axle %zu is refused.\nIt has to be from %d to %d pounds.%s\n", axle,
          LEAST_AXLE_POUNDS, INT32_MAX, pounds < LEAST_AXLE_POUNDS ? " Leave out an axle that's raised." : "");
  return NO_VERDICT;
}

static int refuse_spacing(size_t axle_ahead) {
  fprintf(stderr, "No verdict: the spacing between axles %zu and %zu is refused.\n", axle_ahead, axle_ahead + 1);
  fprintf(stderr, "It has to be from 1 to %d inches, and weights and spacings alternate.\n", MOST_SPACING_INCHES);
  return NO_VERDICT;
}

static int print_usage(void) {
  fputs(usage, stderr);
  return NO_VERDICT;
}

static void print_run(FILE *out, axles_Run run) {
  if (run.first == run.last) fprintf(out, "axle %" PRId64, run.first + 1);
  else fprintf(out, "axles %" PRId64 "-%" PRId64, run.first + 1, run.last + 1);
}

static void print_excess(const axles_Excess *excess) {
  printf("Excess: ");
  print_run(stdout, excess->axles);
  printf(" at %" PRId64 " lb, %" PRId64 " lb over the %s%s limit of %" PRId64 " lb\n", excess->weight,
         excess->pounds_over, excess->limit.is_from_permit ? "permit's " : "",
         kind_names[excess->limit.kind], excess->limit.pounds);
}

static const char *direction_name(axles_Direction direction) {
  return direction == axles_Direction_forward ? "forward" : "back";
}

static void print_slide(axles_Slide slide) {
  printf(" %s %" PRId64 " in\n", direction_name(slide.direction), slide.inches);
}

// This is in the form of the program's arguments, so that it can be submitted again.
static void print_predicted(const axles_Truck *truck) {
  printf("  predicted: %" PRId64, truck->weights.data[0]);
  for (size_t i = 0; i < truck->spacings.size; i++) {
    printf(" %" PRId64 " %" PRId64, truck->spacings.data[i], truck->weights.data[i + 1]);
  }
  printf("\n");
}

static void print_remedy(const axles_Remedy *remedy) {
  if (remedy->adjustment.kind == axles_Adjustment_slide) {
    printf("Remedy: slide ");
    print_run(stdout, remedy->lever.rear);
    print_slide(remedy->adjustment.slide);
  } else {
    axles_Shift shift = remedy->adjustment.shift;
    printf("Remedy: move %" PRId64 " lb of cargo %s %" PRId64 " in\n", shift.pounds,
           direction_name(shift.direction), shift.inches);
  }
  print_predicted(&remedy->predicted);
}

static void print_plan(const axles_Plan *plan, axles_Tractor tractor) {
  axles_Steps steps = plan->steps;
  if (steps.pieces_off > 0) {
    printf("Plan: take off %" PRId64 " %s, %" PRId64 " lb\n", steps.pieces_off,
           steps.pieces_off == 1 ? "piece" : "pieces", plan->pounds_off);
  }
  if (steps.trailer.is_some) {
    printf("Plan: slide ");
    print_run(stdout, (axles_Run){.first = tractor.axle_count, .last = plan->predicted.spacings.size});
    print_slide(steps.trailer.value);
  }
  if (steps.fifth_wheel.is_some) {
    printf("Plan: slide the fifth wheel");
    print_slide(steps.fifth_wheel.value);
  }
  print_predicted(&plan->predicted);
}

static void print_findings(int64_t total_weight, axles_GroupList groups, axles_ExcessList excesses,
                           bool is_overlength) {
  const char *finding = excesses.size ? "Overweight" : is_overlength ? "Overlength" : "Legal";
  printf("%s: %" PRId64 " lb in all\n", finding, total_weight);
  for (size_t i = 0; i < groups.size; i++) {
    printf("Group: ");
    print_run(stdout, groups.data[i].axles);
    printf(" at %" PRId64 " lb\n", groups.data[i].weight);
  }
  for (size_t i = 0; i < excesses.size; i++) print_excess(&excesses.data[i]);
}

// A remedy or a plan is left out if the station would refuse its truck when the driver came back.
static void print_verdict(const axles_Verdict *verdict) {
  print_findings(verdict->total_weight, verdict->groups, verdict->excesses, false);
  bool has_remedy = false;
  for (size_t i = 0; i < verdict->remedies.size; i++) {
    if (!accepts_remedy(&verdict->remedies.data[i])) continue;
    print_remedy(&verdict->remedies.data[i]);
    has_remedy = true;
  }
  if (verdict->excesses.size && !has_remedy) printf("No slide or load shift was found.\n");
}

static bool is_legal(const axles_RigVerdict *verdict) {
  return verdict->excesses.size == 0 && !verdict->overlength.is_some;
}

static void print_rig_verdict(const axles_RigVerdict *verdict, const Submission *given) {
  const axles_Rig *rig = &given->rig;
  print_findings(verdict->total_weight, verdict->groups, verdict->excesses, verdict->overlength.is_some);
  if (verdict->overlength.is_some) {
    printf("Kingpin: %" PRId64 " in, %" PRId64 " in over the limit of %" PRId64 " in\n",
           rig->kingpin.value.distance, verdict->overlength.value, rig->kingpin.value.limit);
  }
  if (verdict->plan.is_some && accepts_plan(&verdict->plan.value, given)) print_plan(&verdict->plan.value, rig->tractor);
  else if (!is_legal(verdict)) printf("No plan was found.\n");
}

static void print_problem(const axles_Problem *problem) {
  if (problem->kind == axles_Problem_not_covered) {
    fprintf(stderr, "No verdict: the tables have no limit for ");
    print_run(stderr, problem->not_covered);
    fprintf(stderr, "\n");
  } else {
    fprintf(stderr, "No verdict: two rows of a table conflict\n");
  }
}

static int judge(const Submission *given) {
  axles_Heap heap = {0};
  axles_VerdictOrProblem answer;
  int outcome = NO_VERDICT;

  // A plain axles_judge would end the process if a reading were out of range.
  if (axles_try_judge(&heap, &given->truck, &given->limits, given->permit, &answer) != axles_RETURNED) {
    fprintf(stderr, "No verdict: %s\n", axles_stopped());
  } else if (answer.kind == axles_VerdictOrProblem_failed) {
    print_problem(&answer.failed);
  } else {
    print_verdict(&answer.ok);
    outcome = answer.ok.excesses.size ? ILLEGAL : LEGAL;
  }

  axles_free_heap(&heap);  // This frees the verdict too.
  return outcome;
}

static int judge_with_rig(const Submission *given) {
  axles_Heap heap = {0};
  axles_RigVerdictOrProblem answer;
  int outcome = NO_VERDICT;

  if (axles_try_judge_with_rig(&heap, &given->truck, &given->limits, given->permit, &given->rig, &answer) !=
      axles_RETURNED) {
    fprintf(stderr, "No verdict: %s\n", axles_stopped());
  } else if (answer.kind == axles_RigVerdictOrProblem_failed) {
    print_problem(&answer.failed);  // It's not the tractor's, which has been checked.
  } else {
    print_rig_verdict(&answer.ok, given);
    outcome = is_legal(&answer.ok) ? LEGAL : ILLEGAL;
  }

  axles_free_heap(&heap);
  return outcome;
}

int main(int argc, char **argv) {
  int64_t weights[argc], spacings[argc], number;
  // A command line of pieces would overflow the stack if each also had room as an allowance.
  int piece_count = count_lines(argc, argv, "piece=");
  axles_Allowance allowances[argc - piece_count];
  axles_Piece pieces[piece_count + 1];
  Submission given = {
    .limits = federal_limits(),
    .truck = {.weights = {.data = weights}, .spacings = {.data = spacings}},
    .permit = {.data = allowances},
    .has_rig = count_lines(argc, argv, "tractor=") > 0,
    .rig = {.pieces = {.data = pieces}},
  };

  int at = 1;
  for (; at < argc && parse_number(argv[at], &number); at++) {
    axles_IntList *readings = at % 2 == 1 ? &given.truck.weights : &given.truck.spacings;
    readings->data[readings->size++] = number;
  }
  Fault reading = check_readings(&given.truck);
  if (reading.kind == BAD_WEIGHT) return refuse_weight(reading.axle + 1, reading.pounds);
  if (reading.kind == BAD_SPACING) return refuse_spacing(reading.axle + 1);
  if (given.truck.weights.size != given.truck.spacings.size + 1) return print_usage();

  int64_t axle_count = given.truck.weights.size;
  for (; at < argc; at++) {
    const char *fault;
    if (take_rig_line(argv[at], &given, &fault)) {
      if (!fault && !given.has_rig) fault = "A plan also needs the tractor, as in tractor=3/19000.";
      if (fault) return refuse_line("rig", argv[at], fault);
      continue;
    }

    axles_Allowance line;
    const char *text = argv[at];
    if (!read_limit(&text, &line)) return print_usage();
    fault = why_scope_is_refused(line.kind, line.scope, axle_count);
    if (fault) return refuse_line("permit", argv[at], fault);
    if (!parse_figure(text, &line.pounds)) {
      return refuse_line("permit", argv[at], "The figure has to be from 1 to 2147483647 pounds, in digits alone.");
    }

    // A line for more axles than the truck has does nothing, and its count may be too large for the library.
    if (line.scope.kind == axles_Scope_axle_count && line.scope.axle_count > axle_count) continue;
    allowances[given.permit.size++] = line;
  }

  int outcome = given.has_rig ? judge_with_rig(&given) : judge(&given);
  if (fflush(stdout) != 0 || ferror(stdout)) {
    perror("No verdict: can't write it");
    return NO_VERDICT;
  }
  return outcome;
}
