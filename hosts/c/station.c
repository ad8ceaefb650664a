// A small weigh station, which judges one truck by the federal limits. It numbers axles from 1.
// It exits with 0 for a legal truck, 1 for an overweight one, and 2 if it can't give a verdict.
#include <errno.h>
#include <inttypes.h>
#include <stdio.h>
#include <stdlib.h>
#include <string.h>
#include "axles.h"
#include "federal.h"

enum { LEGAL, OVERWEIGHT, NO_VERDICT };

static const char usage[] =
  "usage: station POUNDS [INCHES POUNDS]... [LIMIT[:COUNT|:FIRST-LAST]=POUNDS]...\n"
  "Give each axle's weight, with the spacings between them, and then the lines of any permit.\n"
  "A LIMIT is steer, axle, group, bridge or gross.\n";

static const char *const kind_names[] = {
  [axles_LimitKind_steer_axle] = "steer", [axles_LimitKind_axle] = "axle",
  [axles_LimitKind_group] = "group",      [axles_LimitKind_bridge] = "bridge",
  [axles_LimitKind_gross] = "gross",
};

// Each `read_` function moves *text past what it has read, and returns false if that isn't there.
static bool read_word(const char **text, const char *word) {
  if (strncmp(*text, word, strlen(word)) != 0) return false;
  *text += strlen(word);
  return true;
}

static bool read_number(const char **text, int64_t *number) {
  if (**text < '0' || **text > '9') return false;
  char *end;
  errno = 0;
  *number = strtoll(*text, &end, 10);
  *text = end;
  return errno == 0;
}

static bool read_kind(const char **text, axles_LimitKind *kind) {
  for (*kind = 0; *kind < sizeof kind_names / sizeof *kind_names; ++*kind) {
    if (read_word(text, kind_names[*kind])) return true;
  }
  return false;
}

static bool read_scope(const char **text, axles_Scope *scope) {
  int64_t first, last;
  if (!read_word(text, ":")) {
    *scope = (axles_Scope){.kind = axles_Scope_every_run};
  } else if (!read_number(text, &first)) {
    return false;
  } else if (!read_word(text, "-")) {
    *scope = (axles_Scope){.kind = axles_Scope_axle_count, .axle_count = first};
  } else if (!read_number(text, &last)) {
    return false;
  } else {
    *scope = (axles_Scope){.kind = axles_Scope_only, .only = {.first = first - 1, .last = last - 1}};
  }
  return true;
}

static bool parse_number(const char *text, int64_t *number) {
  return read_number(&text, number) && *text == '\0';
}

static bool parse_allowance(const char *text, axles_Allowance *allowance) {
  return read_kind(&text, &allowance->kind) && read_scope(&text, &allowance->scope) &&
         read_word(&text, "=") && parse_number(text, &allowance->pounds);
}

static void print_run(FILE *out, axles_Run run) {
  if (run.first == run.last) fprintf(out, "axle %" PRId64, run.first + 1);
  else fprintf(out, "axles %" PRId64 "-%" PRId64, run.first + 1, run.last + 1);
}

static void print_excess(const axles_Excess *excess) {
  printf("Excess: ");
  print_run(stdout, excess->axles);
  printf(" at %" PRId64 " lb, %" PRId64 " lb over the %s%s limit of %" PRId64 " lb\n", excess->weight,
         excess->pounds_over, excess->limit.is_from_permit ? "permit's " : "",
         kind_names[excess->limit.kind], excess->limit.pounds);
}

static const char *direction_name(axles_Direction direction) {
  return direction == axles_Direction_forward ? "forward" : "back";
}

static void print_remedy(const axles_Remedy *remedy) {
  if (remedy->adjustment.kind == axles_Adjustment_slide) {
    axles_Slide slide = remedy->adjustment.slide;
    printf("Remedy: slide ");
    print_run(stdout, remedy->lever.rear);
    printf(" %s %" PRId64 " in\n", direction_name(slide.direction), slide.inches);
  } else {
    axles_Shift shift = remedy->adjustment.shift;
    printf("Remedy: move %" PRId64 " lb of cargo %s %" PRId64 " in\n", shift.pounds,
           direction_name(shift.direction), shift.inches);
  }

  // This is in the form of the program's arguments, so that it can be submitted again.
  const axles_Truck *truck = &remedy->predicted;
  printf("  predicted: %" PRId64, truck->weights.data[0]);
  for (size_t i = 0; i < truck->spacings.size; i++) {
    printf(" %" PRId64 " %" PRId64, truck->spacings.data[i], truck->weights.data[i + 1]);
  }
  printf("\n");
}

static void print_verdict(const axles_Verdict *verdict) {
  printf("%s: %" PRId64 " lb in all\n", verdict->excesses.size ? "Overweight" : "Legal", verdict->total_weight);
  for (size_t i = 0; i < verdict->groups.size; i++) {
    printf("Group: ");
    print_run(stdout, verdict->groups.data[i].axles);
    printf(" at %" PRId64 " lb\n", verdict->groups.data[i].weight);
  }
  for (size_t i = 0; i < verdict->excesses.size; i++) print_excess(&verdict->excesses.data[i]);
  for (size_t i = 0; i < verdict->remedies.size; i++) print_remedy(&verdict->remedies.data[i]);
  if (verdict->excesses.size && !verdict->remedies.size) printf("No slide or load shift was found.\n");
}

static void print_problem(const axles_Problem *problem) {
  if (problem->kind == axles_Problem_not_covered) {
    fprintf(stderr, "No verdict: the tables have no limit for ");
    print_run(stderr, problem->not_covered);
    fprintf(stderr, "\n");
  } else {
    fprintf(stderr, "No verdict: two rows of a table conflict\n");
  }
}

static int judge(const axles_Truck *truck, axles_AllowanceSlice permit) {
  axles_Limits limits = federal_limits();
  axles_Heap heap = {0};
  axles_VerdictOrProblem answer;
  int outcome = NO_VERDICT;

  // A plain axles_judge would end the process if a reading were out of range.
  if (axles_try_judge(&heap, truck, &limits, permit, &answer) != axles_RETURNED) {
    fprintf(stderr, "No verdict: %s\n", axles_stopped());
  } else if (answer.kind == axles_VerdictOrProblem_failed) {
    print_problem(&answer.failed);
  } else {
    print_verdict(&answer.ok);
    outcome = answer.ok.excesses.size ? OVERWEIGHT : LEGAL;
  }

  axles_free_heap(&heap);  // This frees the verdict too.
  return outcome;
}

int main(int argc, char **argv) {
  int64_t weights[argc], spacings[argc], number;
  axles_Allowance allowances[argc];
  axles_Truck truck = {.weights = {.data = weights}, .spacings = {.data = spacings}};
  axles_AllowanceSlice permit = {.data = allowances};

  int at = 1;
  for (; at < argc && parse_number(argv[at], &number); at++) {
    if (at % 2 == 1) weights[truck.weights.size++] = number;
    else spacings[truck.spacings.size++] = number;
  }
  for (; at < argc && parse_allowance(argv[at], &allowances[permit.size]); at++) permit.size++;

  if (at < argc || truck.weights.size != truck.spacings.size + 1) {
    fputs(usage, stderr);
    return NO_VERDICT;
  }

  int outcome = judge(&truck, permit);
  if (fflush(stdout) != 0 || ferror(stdout)) {
    perror("No verdict: can't write it");
    return NO_VERDICT;
  }
  return outcome;
}
