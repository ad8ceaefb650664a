#include "federal.h"

enum { MAX_AXLES = 9, MAX_FEET = 100, TANDEM_INCHES = 96 };

// Returns 500 (LN / (N - 1) + 12N + 36) to the nearest 500 pounds, with halves rounded down.
static int bridge_formula(int axles, int feet) {
  return 500 * ((2 * feet * axles + axles - 2) / (2 * (axles - 1)) + 12 * axles + 36);
}

axles_Limits federal_limits(void) {
  // Two axles within 40 inches count as a single one.
  static axles_Row group_rows[] = {
    {.axle_count = 2, .min_span = 0, .pounds = 20000},
    {.axle_count = 2, .min_span = 41, .pounds = 34000},
  };

  static axles_Row bridge_rows[MAX_AXLES * MAX_FEET];
  size_t count = 0;
  for (int axles = 2; axles <= MAX_AXLES; axles++) {
    // Any number of axles count as a single one within 40 inches, and as a tandem within 96. For two,
    // the group table says so.
    if (axles > 2) {
      bridge_rows[count++] = (axles_Row){.axle_count = axles, .min_span = 0, .pounds = 20000};
      bridge_rows[count++] = (axles_Row){.axle_count = axles, .min_span = 41, .pounds = 34000};
    }
    for (int feet = 8; feet <= MAX_FEET; feet++) {
      bridge_rows[count++] = (axles_Row){
        .axle_count = axles,
        .min_span = feet == 8 ? TANDEM_INCHES + 1 : feet * 12,
        .pounds = bridge_formula(axles, feet),
      };
    }
  }

  return (axles_Limits){
    .steer_axle = 20000,
    .axle = 20000,
    .group_spacing = TANDEM_INCHES,
    .group_table = {.data = group_rows, .size = 2},
    .bridge_table = {.data = bridge_rows, .size = count},
    .two_tandems = {.is_some = true, .value = {.min_span = 36 * 12, .pounds = 68000}},
    .gross = 80000,
  };
}
