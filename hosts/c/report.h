// Prints what the station has to say. It numbers axles from 1, where the library begins at 0.
#ifndef REPORT_H
#define REPORT_H

#include "acceptance.h"

// A verdict from either of the library's calls.
typedef struct {
  int64_t total_weight;
  axles_GroupList groups;
  axles_ExcessList excesses;
  axles_RemedyList remedies;   // Only a truck without a rig has any.
  axles_IntOrNone overlength;  // Only a truck with a rig has this, or a plan.
  axles_PlanOrNone plan;
} Verdict;

static inline bool is_legal(const Verdict *verdict) {
  return verdict->excesses.size == 0 && !verdict->overlength.is_some;
}

void print_verdict(const Verdict *verdict, const Submission *given);

// These say on standard error why there's no verdict. A fault is the station's reason, and a problem is the library's.
void print_fault(const Fault *fault);
void print_problem(const axles_Problem *problem);

#endif
