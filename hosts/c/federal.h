// The US Interstate limits, as an example of a station's tables.
#ifndef FEDERAL_H
#define FEDERAL_H

#include "axles.h"

// Returns limits for trucks of up to nine axles. Their tables are in static memory.
axles_Limits federal_limits(void);

#endif
