// Reads the station's command line, which has a truck's readings and then any permit lines and rig lines.
#ifndef ARGUMENTS_H
#define ARGUMENTS_H

#include "acceptance.h"

extern const char usage[];

// The word for each axles_LimitKind, in a permit line and in an excess.
extern const char *const limit_names[];

// Makes an empty submission that has room for this many arguments. Returns false if there isn't the memory.
// Call free_submission either way.
bool start_submission(Submission *given, size_t argument_count);
void free_submission(Submission *given);

// Adds the arguments, which end with NULL, to an empty submission. It stops at the first fault, and returns that.
Fault read_arguments(char *const *arguments, Submission *given);

#endif
