// The US Interstate limits, as an example of a station's tables.
#ifndef FEDERAL_H
#define FEDERAL_H

#include "axles.h"

// Neighboring axles that are at most this many inches apart are in the same group.
enum { FEDERAL_GROUP_SPACING = 96 };

// Returns limits for trucks of up to nine axles. The bridge limits take a span to the nearest foot, and a
// run of over 200 feet gets the limit for 200.
// The tables are in static memory, which each call writes, so call this before starting any threads.
axles_Limits federal_limits(void);

#endif
