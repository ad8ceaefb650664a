// A small weigh station, which judges one truck by the federal limits. It numbers axles from 1.
// It exits with 0 for a legal truck, 1 for an overweight one, and 2 if it can't give a verdict.
#include <errno.h>
#include <inttypes.h>
#include <stdio.h>
#include <stdlib.h>
#include <string.h>
#include "axles.h"
#include "federal.h"

enum { LEGAL, OVERWEIGHT, NO_VERDICT };

static const char usage[] =
  "usage: station POUNDS [INCHES POUNDS]... [LIMIT[:COUNT|:FIRST-LAST]=POUNDS]...\n"
  "Give each axle's weight, with the spacings between them, and then the lines of any permit.\n"
  "A LIMIT is steer, axle, group, bridge or gross.\n";

static const char *const kind_names[] = {
  [axles_LimitKind_steer_axle] = "steer", [axles_LimitKind_axle] = "axle",
  [axles_LimitKind_group] = "group",      [axles_LimitKind_bridge] = "bridge",
  [axles_LimitKind_gross] = "gross",
};

// Each `read_` function moves *text past what it has read, and returns false if that isn't there.
static bool read_word(const char **text, const char *word) {
  if (strncmp(*text, word, strlen(word)) != 0) return false;
  *text += strlen(word);
  return true;
}

// A number that's too large is read as INT64_MAX, and sets errno. That's more axles than any truck has.
static bool read_number(const char **text, int64_t *number) {
  if (**text < '0' || **text > '9') return false;
  char *end;
  errno = 0;
  *number = strtoll(*text, &end, 10);
  *text = end;
  return true;
}

static bool read_kind(const char **text, axles_LimitKind *kind) {
  for (*kind = 0; *kind < sizeof kind_names / sizeof *kind_names; ++*kind) {
    if (read_word(text, kind_names[*kind])) return true;
  }
  return false;
}

static bool read_scope(const char **text, axles_Scope *scope) {
  int64_t first, last;
  if (!read_word(text, ":")) {
    *scope = (axles_Scope){.kind = axles_Scope_every_run};
  } else if (!read_number(text, &first)) {
    return false;
  } else if (!read_word(text, "-")) {
    *scope = (axles_Scope){.kind = axles_Scope_axle_count, .axle_count = first};
  } else if (!read_number(text, &last)) {
    return false;
  } else {
    *scope = (axles_Scope){.kind = axles_Scope_only, .only = {.first = first - 1, .last = last - 1}};
  }
  return true;
}

// Reads a permit line as far as its figure.
static bool read_limit(const char **text, axles_Allowance *allowance) {
  return read_kind(text, &allowance->kind) && read_scope(text, &allowance->scope) && read_word(text, "=");
}

static bool parse_number(const char *text, int64_t *number) {
  return read_number(&text, number) && *text == '\0' && errno == 0;
}

// The range is that of the library's Pounds.
static bool parse_figure(const char *text, int64_t *pounds) {
  return parse_number(text, pounds) && *pounds >= 1 && *pounds <= INT32_MAX;
}

// Each `_fault` function says why a permit line is refused, or returns NULL. The library would ignore such
// a line, or apply it to axles that the officer didn't mean. None looks at weights or spacings, so the
// lines that are accepted for a truck are accepted for its remedies too.
static const char *count_fault(axles_LimitKind kind, int64_t count) {
  if (kind == axles_LimitKind_steer_axle || kind == axles_LimitKind_axle) {
    return "A lone number is a count of axles. Name one axle as in axle:4-4, or the front one as steer:1-1.";
  }
  if (count == 0) return "A count of axles can't be 0.";
  if (count == 1 && kind != axles_LimitKind_gross) return "A group or bridge limit needs two or more axles.";
  return NULL;
}

static const char *run_fault(axles_LimitKind kind, axles_Run run, int64_t axle_count) {
  if (run.first > run.last) return "The run is backward. Give its front axle first.";
  if (run.first < 0) return "There's no axle 0. The front axle is 1.";
  if (run.last >= axle_count) return "This truck doesn't have that many axles.";

  switch (kind) {
    case axles_LimitKind_steer_axle:
      return run.last == 0 ? NULL : "A steer limit is only for the front axle, as in steer:1-1.";
    case axles_LimitKind_axle:
      if (run.first != run.last) return "An axle limit is for one axle. Give each its own line, as in axle:4-4.";
      return run.first > 0 ? NULL : "The front axle has the steer limit. Name it as steer:1-1.";
    case axles_LimitKind_gross:
      return run.first == 0 && run.last == axle_count - 1 ? NULL : "A gross limit is only for the whole truck.";
    default:
      return run.first != run.last ? NULL : "A group or bridge limit needs two or more axles.";
  }
}

static const char *scope_fault(axles_LimitKind kind, axles_Scope scope, int64_t axle_count) {
  if (scope.kind == axles_Scope_axle_count) return count_fault(kind, scope.axle_count);
  if (scope.kind == axles_Scope_only) return run_fault(kind, scope.only, axle_count);
  return NULL;
}

static int refuse_line(const char *line, const char *fault) {
  fprintf(stderr, "No verdict: the permit line \"%s\" is refused.\n%s\n", line, fault);
  return NO_VERDICT;
}

static int print_usage(void) {
  fputs(usage, stderr);
  return NO_VERDICT;
}

static void print_run(FILE *out, axles_Run run) {
  if (run.first == run.last) fprintf(out, "axle %" PRId64, run.first + 1);
  else fprintf(out, "axles %" PRId64 "-%" PRId64, run.first + 1, run.last + 1);
}

static void print_excess(const axles_Excess *excess) {
  printf("Excess: ");
  print_run(stdout, excess->axles);
  printf(" at %" PRId64 " lb, %" PRId64 " lb over the %s%s limit of %" PRId64 " lb\n", excess->weight,
         excess->pounds_over, excess->limit.is_from_permit ? "permit's " : "",
         kind_names[excess->limit.kind], excess->limit.pounds);
}

static const char *direction_name(axles_Direction direction) {
  return direction == axles_Direction_forward ? "forward" : "back";
}

static void print_remedy(const axles_Remedy *remedy) {
  if (remedy->adjustment.kind == axles_Adjustment_slide) {
    axles_Slide slide = remedy->adjustment.slide;
    printf("Remedy: slide ");
    print_run(stdout, remedy->lever.rear);
    printf(" %s %" PRId64 " in\n", direction_name(slide.direction), slide.inches);
  } else {
    axles_Shift shift = remedy->adjustment.shift;
    printf("Remedy: move %" PRId64 " lb of cargo %s %" PRId64 " in\n", shift.pounds,
           direction_name(shift.direction), shift.inches);
  }

  // This is in the form of the program's arguments, so that it can be submitted again.
  const axles_Truck *truck = &remedy->predicted;
  printf("  predicted: %" PRId64, truck->weights.data[0]);
  for (size_t i = 0; i < truck->spacings.size; i++) {
    printf(" %" PRId64 " %" PRId64, truck->spacings.data[i], truck->weights.data[i + 1]);
  }
  printf("\n");
}

static void print_verdict(const axles_Verdict *verdict) {
  printf("%s: %" PRId64 " lb in all\n", verdict->excesses.size ? "Overweight" : "Legal", verdict->total_weight);
  for (size_t i = 0; i < verdict->groups.size; i++) {
    printf("Group: ");
    print_run(stdout, verdict->groups.data[i].axles);
    printf(" at %" PRId64 " lb\n", verdict->groups.data[i].weight);
  }
  for (size_t i = 0; i < verdict->excesses.size; i++) print_excess(&verdict->excesses.data[i]);
  for (size_t i = 0; i < verdict->remedies.size; i++) print_remedy(&verdict->remedies.data[i]);
  if (verdict->excesses.size && !verdict->remedies.size) printf("No slide or load shift was found.\n");
}

static void print_problem(const axles_Problem *problem) {
  if (problem->kind == axles_Problem_not_covered) {
    fprintf(stderr, "No verdict: the tables have no limit for ");
    print_run(stderr, problem->not_covered);
    fprintf(stderr, "\n");
  } else {
    fprintf(stderr, "No verdict: two rows of a table conflict\n");
  }
}

static int judge(const axles_Truck *truck, axles_AllowanceSlice permit) {
  axles_Limits limits = federal_limits();
  axles_Heap heap = {0};
  axles_VerdictOrProblem answer;
  int outcome = NO_VERDICT;

  // A plain axles_judge would end the process if a reading were out of range.
  if (axles_try_judge(&heap, truck, &limits, permit, &answer) != axles_RETURNED) {
    fprintf(stderr, "No verdict: %s\n", axles_stopped());
  } else if (answer.kind == axles_VerdictOrProblem_failed) {
    print_problem(&answer.failed);
  } else {
    print_verdict(&answer.ok);
    outcome = answer.ok.excesses.size ? OVERWEIGHT : LEGAL;
  }

  axles_free_heap(&heap);  // This frees the verdict too.
  return outcome;
}

int main(int argc, char **argv) {
  int64_t weights[argc], spacings[argc], number;
  axles_Allowance allowances[argc];
  axles_Truck truck = {.weights = {.data = weights}, .spacings = {.data = spacings}};
  axles_AllowanceSlice permit = {.data = allowances};

  int at = 1;
  for (; at < argc && parse_number(argv[at], &number); at++) {
    if (at % 2 == 1) weights[truck.weights.size++] = number;
    else spacings[truck.spacings.size++] = number;
  }
  if (truck.weights.size != truck.spacings.size + 1) return print_usage();

  int64_t axle_count = truck.weights.size;
  for (; at < argc; at++) {
    axles_Allowance line;
    const char *text = argv[at];
    if (!read_limit(&text, &line)) return print_usage();
    const char *fault = scope_fault(line.kind, line.scope, axle_count);
    if (fault) return refuse_line(argv[at], fault);
    if (!parse_figure(text, &line.pounds)) {
      return refuse_line(argv[at], "The figure has to be from 1 to 2147483647 pounds, in digits alone.");
    }

    // A line for more axles than the truck has does nothing, and its count may be too large for the library.
    if (line.scope.kind == axles_Scope_axle_count && line.scope.axle_count > axle_count) continue;
    allowances[permit.size++] = line;
  }

  int outcome = judge(&truck, permit);
  if (fflush(stdout) != 0 || ferror(stdout)) {
    perror("No verdict: can't write it");
    return NO_VERDICT;
  }
  return outcome;
}
