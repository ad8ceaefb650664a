// A small weigh station, which judges one truck by the federal limits. It reads its arguments, asks the library,
// leaves out any advice whose truck it would refuse, and prints the rest.
#include <stdio.h>
#include "acceptance.h"
#include "arguments.h"
#include "axles.h"
#include "federal.h"
#include "report.h"

// How the station exits. An illegal truck is overweight or overlength.
enum { LEGAL, ILLEGAL, NO_VERDICT };

// How a call of the library ended. What's in it belongs to the call's heap.
typedef struct {
  enum { JUDGED, REFUSED, STOPPED } kind;
  union {
    Verdict verdict;
    axles_Problem problem;
  };
} Answer;

// This uses the axles_try_ calls, since the plain ones would end the process if a number were out of range.
static Answer ask_library(axles_Heap *heap, const Submission *given) {
  axles_Limits limits = federal_limits();
  axles_AllowanceSlice permit = {.data = given->permit.data, .size = given->permit.size};
  if (given->has_rig) {
    axles_RigVerdictOrProblem result;
    if (axles_try_judge_with_rig(heap, &given->truck, &limits, permit, &given->rig, &result) != axles_RETURNED) {
      return (Answer){.kind = STOPPED};
    }
    if (result.kind == axles_RigVerdictOrProblem_failed) return (Answer){.kind = REFUSED, .problem = result.failed};
    axles_RigVerdict ok = result.ok;
    Verdict verdict = {ok.total_weight, ok.groups, ok.excesses, .overlength = ok.overlength, .plan = ok.plan};
    return (Answer){.kind = JUDGED, .verdict = verdict};
  }

  axles_VerdictOrProblem result;
  if (axles_try_judge(heap, &given->truck, &limits, permit, &result) != axles_RETURNED) {
    return (Answer){.kind = STOPPED};
  }
  if (result.kind == axles_VerdictOrProblem_failed) return (Answer){.kind = REFUSED, .problem = result.failed};
  axles_Verdict ok = result.ok;
  return (Answer){.kind = JUDGED, .verdict = {ok.total_weight, ok.groups, ok.excesses, .remedies = ok.remedies}};
}

// Leaves out a remedy or a plan if the station would refuse its truck when the driver came back.
static void drop_refused_advice(Verdict *verdict, const Submission *given) {
  axles_RemedyList *remedies = &verdict->remedies;
  size_t kept = 0;
  for (size_t i = 0; i < remedies->size; i++) {
    if (accepts_remedy(&remedies->data[i])) remedies->data[kept++] = remedies->data[i];
  }
  remedies->size = kept;

  if (verdict->plan.is_some && !accepts_plan(&verdict->plan.value, &given->rig)) verdict->plan.is_some = false;
}

static int judge(const Submission *given) {
  axles_Heap heap = {0};
  Answer answer = ask_library(&heap, given);
  int outcome = NO_VERDICT;
  switch (answer.kind) {
    case JUDGED:
      drop_refused_advice(&answer.verdict, given);
      print_verdict(&answer.verdict, given);
      outcome = is_legal(&answer.verdict) ? LEGAL : ILLEGAL;
      break;
    case REFUSED:
      print_problem(&answer.problem);
      break;
    case STOPPED:
      fprintf(stderr, "No verdict: %s\n", axles_stopped());
      break;
  }

  axles_free_heap(&heap);  // This frees the verdict too, with any advice that was dropped.
  return outcome;
}

static int weigh(char *const *arguments, Submission *given) {
  Fault fault = read_arguments(arguments, given);
  if (fault.kind != NO_FAULT) {
    print_fault(&fault);
    return NO_VERDICT;
  }

  int outcome = judge(given);
  if (fflush(stdout) != 0 || ferror(stdout)) {
    perror("No verdict: can't write it");
    return NO_VERDICT;
  }
  return outcome;
}

int main(int argc, char **argv) {
  Submission given;
  int outcome = NO_VERDICT;
  if (start_submission(&given, argc - 1)) outcome = weigh(argv + 1, &given);
  else perror("No verdict");
  free_submission(&given);
  return outcome;
}
