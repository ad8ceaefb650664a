#include "acceptance.h"
#include "federal.h"

static bool is_axle_weight(int64_t pounds) { return pounds >= LEAST_AXLE_POUNDS && pounds <= INT32_MAX; }

static bool is_spacing(int64_t inches) { return inches >= 1 && inches <= MOST_SPACING_INCHES; }

bool is_kingpin_length(int64_t inches) { return inches >= LEAST_KINGPIN_INCHES && inches <= INT32_MAX; }

Fault check_readings(const axles_Truck *truck) {
  for (size_t axle = 0; axle < truck->weights.size; axle++) {
    int64_t pounds = truck->weights.data[axle];
    if (!is_axle_weight(pounds)) return (Fault){.kind = BAD_WEIGHT, .axle = axle, .pounds = pounds};
    if (axle < truck->spacings.size && !is_spacing(truck->spacings.data[axle])) {
      return (Fault){.kind = BAD_SPACING, .axle = axle};
    }
  }
  return (Fault){.kind = NO_FAULT};
}

static const char *why_count_is_refused(axles_LimitKind kind, int64_t count) {
  if (kind == axles_LimitKind_steer_axle || kind == axles_LimitKind_axle) {
    return "A lone number is a count of axles. Name one axle as in axle:4-4, or the front one as steer:1-1.";
  }
  if (count == 0) return "A count of axles can't be 0.";
  if (count == 1 && kind != axles_LimitKind_gross) return "A group or bridge limit needs two or more axles.";
  return NULL;
}

static const char *why_run_is_refused(axles_LimitKind kind, axles_Run run, int64_t axle_count) {
  if (run.first > run.last) return "The run is backward. Give its front axle first.";
  if (run.first < 0) return "There's no axle 0. The front axle is 1.";
  if (run.last >= axle_count) return "This truck doesn't have that many axles.";

  switch (kind) {
    case axles_LimitKind_steer_axle:
      return run.last == 0 ? NULL : "A steer limit is only for the front axle, as in steer:1-1.";
    case axles_LimitKind_axle:
      if (run.first != run.last) return "An axle limit is for one axle. Give each its own line, as in axle:4-4.";
      return run.first > 0 ? NULL : "The front axle has the steer limit. Name it as steer:1-1.";
    case axles_LimitKind_gross:
      return run.first == 0 && run.last == axle_count - 1 ? NULL : "A gross limit is only for the whole truck.";
    default:
      return run.first != run.last ? NULL : "A group or bridge limit needs two or more axles.";
  }
}

// The library would ignore such a permit line, or apply it to axles that the officer didn't mean. This doesn't look
// at weights or spacings, so the lines that are accepted for a truck are accepted for its remedies too.
const char *why_scope_is_refused(axles_LimitKind kind, axles_Scope scope, int64_t axle_count) {
  if (scope.kind == axles_Scope_axle_count) return why_count_is_refused(kind, scope.axle_count);
  if (scope.kind == axles_Scope_only) return why_run_is_refused(kind, scope.only, axle_count);
  return NULL;
}

// The library refuses the first three of these too. They're checked here so that a tractor is refused in its turn
// among the other lines.
const char *why_tractor_is_refused(axles_Tractor tractor, const axles_Truck *truck) {
  if (tractor.axle_count < 2) return "A tractor needs two or more axles.";
  if (tractor.axle_count >= (int64_t)truck->weights.size) return "The tractor leaves no axle for the trailer.";

  int64_t pounds_on_axles = 0;
  for (int64_t axle = 0; axle < tractor.axle_count; axle++) pounds_on_axles += truck->weights.data[axle];
  if (tractor.pounds > pounds_on_axles) return "The tractor weighs more than its axles do.";

  // The library would take such a tractor as given, and plan to pull the group apart.
  bool splits_group = truck->spacings.data[tractor.axle_count - 1] <= FEDERAL_GROUP_SPACING;
  return splits_group ? "The tractor's last axle is in the same group as the next one. Count its axles again." : NULL;
}

bool accepts_remedy(const axles_Remedy *remedy) { return check_readings(&remedy->predicted).kind == NO_FAULT; }

// Returns the kingpin distance that would be taped after any slide of the trailer's axles.
static int64_t distance_after(axles_Kingpin kingpin, axles_SlideOrNone slide) {
  if (!slide.is_some) return kingpin.distance;
  return kingpin.distance + (slide.value.direction == axles_Direction_back ? slide.value.inches : -slide.value.inches);
}

bool accepts_plan(const axles_Plan *plan, const axles_Rig *rig) {
  return check_readings(&plan->predicted).kind == NO_FAULT &&
         !why_tractor_is_refused(rig->tractor, &plan->predicted) &&
         (!rig->kingpin.is_some || is_kingpin_length(distance_after(rig->kingpin.value, plan->steps.trailer)));
}
