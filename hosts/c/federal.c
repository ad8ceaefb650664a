#include "federal.h"

// A longer run keeps the limit for MAX_FEET, so that has to allow 20,000 pounds on each of MAX_AXLES.
enum { MAX_AXLES = 9, MAX_FEET = 200, SINGLE_INCHES = 40, TANDEM_INCHES = FEDERAL_GROUP_SPACING };

// Returns 500 (LN / (N - 1) + 12N + 36) to the nearest 500 pounds, with halves rounded down.
static int bridge_formula(int axles, int feet) {
  return 500 * ((2 * feet * axles + axles - 2) / (2 * (axles - 1)) + 12 * axles + 36);
}

// Returns the shortest span that counts as this many feet, to the nearest foot with six inches rounding up.
static int shortest_span(int feet) { return feet == 0 ? 0 : feet * 12 - 6; }

static axles_Row row(int axles, int min_span, int pounds) {
  return (axles_Row){.axle_count = axles, .min_span = min_span, .pounds = pounds};
}

axles_Limits federal_limits(void) {
  static axles_Row group_rows[MAX_AXLES * (MAX_FEET + 1)], bridge_rows[MAX_AXLES * (MAX_FEET + 1)];
  size_t group_count = 0, bridge_count = 0;
  for (int axles = 2; axles <= MAX_AXLES; axles++) {
    // Any number of axles count as a single one within 40 inches, and as a tandem within 96.
    group_rows[group_count++] = row(axles, 0, 20000);
    group_rows[group_count++] = row(axles, SINGLE_INCHES + 1, 34000);

    // A longer group's limit equals its bridge limit, so that a permit has to raise both. These rows go as
    // far as one group can span.
    for (int feet = TANDEM_INCHES / 12; feet * 12 <= (axles - 1) * TANDEM_INCHES; feet++) {
      int min_span = feet * 12 == TANDEM_INCHES ? TANDEM_INCHES + 1 : shortest_span(feet);
      group_rows[group_count++] = row(axles, min_span, bridge_formula(axles, feet));
    }

    for (int feet = 0; feet <= MAX_FEET; feet++) {
      // The formula applies to a pair only once it's too long to be a tandem.
      int min_span = axles == 2 && feet == 8 ? TANDEM_INCHES + 1 : shortest_span(feet);
      if (axles == 2 && min_span <= TANDEM_INCHES) continue;
      bridge_rows[bridge_count++] = row(axles, min_span, bridge_formula(axles, feet));
    }
  }

  return (axles_Limits){
    .steer_axle = 20000,
    .axle = 20000,
    .group_spacing = FEDERAL_GROUP_SPACING,
    .group_table = {.data = group_rows, .size = group_count},
    .bridge_table = {.data = bridge_rows, .size = bridge_count},
    .two_tandems = {.is_some = true, .value = {.min_span = shortest_span(36), .pounds = 68000}},
    .gross = 80000,
  };
}
