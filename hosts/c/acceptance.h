// What the station accepts. The same rules apply to what an officer types and to what the library predicts.
#ifndef ACCEPTANCE_H
#define ACCEPTANCE_H

#include "axles.h"

// A reading past one of these limits is a slip, which could make an illegal truck look legal. The library would
// take it as given.
enum { LEAST_AXLE_POUNDS = 100, MOST_SPACING_INCHES = 2400, LEAST_KINGPIN_INCHES = 100 };

// All that an officer gives about one truck.
typedef struct {
  axles_Truck truck;
  struct {
    axles_Allowance *data;
    size_t size;
  } permit;
  bool has_rig;
  axles_Rig rig;
} Submission;

// The first thing that's wrong with a submission, if anything is.
typedef struct {
  enum { NO_FAULT, BAD_USAGE, BAD_WEIGHT, BAD_SPACING, BAD_PERMIT_LINE, BAD_RIG_LINE } kind;
  size_t axle;     // The axle with a bad weight, or ahead of a bad spacing. The front one is 0.
  int64_t pounds;  // A bad weight.
  const char *line, *reason;
} Fault;

// Returns the first bad weight or spacing from the front. The readings may end with either.
Fault check_readings(const axles_Truck *truck);

// Returns whether this may be a kingpin distance, or the limit on one.
bool is_kingpin_length(int64_t inches);

// Each of these says why a line is refused, or returns NULL.
const char *why_scope_is_refused(axles_LimitKind kind, axles_Scope scope, int64_t axle_count);
const char *why_tractor_is_refused(axles_Tractor tractor, const axles_Truck *truck);

// Each of these returns whether the predicted truck would be accepted when the driver came back.
bool accepts_remedy(const axles_Remedy *remedy);
bool accepts_plan(const axles_Plan *plan, const axles_Rig *rig);

#endif
