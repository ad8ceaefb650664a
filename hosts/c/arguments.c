#include "arguments.h"
#include <stdlib.h>

const char usage[] =
  "usage: station POUNDS [INCHES POUNDS]... [LIMIT[:COUNT|:FIRST-LAST]=POUNDS]...\n"
  "Give each axle's weight, with the spacings between them, and then the lines of any permit.\n"
  "A LIMIT is steer, axle, group, bridge or gross.\n"
  "For a semi's plan, add tractor=AXLES/POUNDS to those lines, with any of slider=INCHES/FORWARD/BACK,\n"
  "fifth=INCHES/FORWARD/BACK and a piece=POUNDS/INCHES for each piece that can come off.\n"
  "With the tractor, kingpin=INCHES/LIMIT checks the distance from the kingpin to the trailer's axles.\n";

const char *const limit_names[] = {
  [axles_LimitKind_steer_axle] = "steer", [axles_LimitKind_axle] = "axle",
  [axles_LimitKind_group] = "group",      [axles_LimitKind_bridge] = "bridge",
  [axles_LimitKind_gross] = "gross",
};

bool start_submission(Submission *given, size_t argument_count) {
  size_t room = argument_count + 1;  // malloc may return NULL for a size of 0.
  *given = (Submission){
    .truck.weights.data = malloc(room * sizeof(int64_t)),
    .truck.spacings.data = malloc(room * sizeof(int64_t)),
    .permit.data = malloc(room * sizeof(axles_Allowance)),
    .rig.pieces.data = malloc(room * sizeof(axles_Piece)),
  };
  return given->truck.weights.data && given->truck.spacings.data && given->permit.data && given->rig.pieces.data;
}

void free_submission(Submission *given) {
  free(given->truck.weights.data);
  free(given->truck.spacings.data);
  free(given->permit.data);
  free(given->rig.pieces.data);
}

// Each of the next four functions moves *text past what it has read, and returns false if that isn't there.
static bool read_word(const char **text, const char *word) {
  const char *at = *text;
  for (; *word; word++, at++) {
    if (*at != *word) return false;
  }
  *text = at;
  return true;
}

// A number that's too large is read as INT64_MAX, which is out of every range, and more axles than any truck has.
static bool read_number(const char **text, int64_t *number) {
  if (**text < '0' || **text > '9') return false;
  char *end;
  *number = strtoll(*text, &end, 10);
  *text = end;
  return true;
}

static bool read_kind(const char **text, axles_LimitKind *kind) {
  for (*kind = 0; *kind < sizeof limit_names / sizeof *limit_names; ++*kind) {
    if (read_word(text, limit_names[*kind])) return true;
  }
  return false;
}

static bool read_scope(const char **text, axles_Scope *scope) {
  int64_t first, last;
  if (!read_word(text, ":")) {
    *scope = (axles_Scope){.kind = axles_Scope_every_run};
  } else if (!read_number(text, &first)) {
    return false;
  } else if (!read_word(text, "-")) {
    *scope = (axles_Scope){.kind = axles_Scope_axle_count, .axle_count = first};
  } else if (!read_number(text, &last)) {
    return false;
  } else {
    *scope = (axles_Scope){.kind = axles_Scope_only, .only = {.first = first - 1, .last = last - 1}};
  }
  return true;
}

// Returns whether all of the text is `count` numbers with slashes between them.
static bool parse_numbers(const char *text, int count, int64_t numbers[]) {
  for (int i = 0; i < count; i++) {
    if (i > 0 && !read_word(&text, "/")) return false;
    if (!read_number(&text, &numbers[i])) return false;
  }
  return *text == '\0';
}

// The range is that of the library's Pounds and Inches.
static bool is_measure(int64_t number) { return number >= 1 && number <= INT32_MAX; }

// Each of the next five functions takes what follows the = of a line. It says why that's refused, or returns NULL.
static const char *add_allowance(const char *text, axles_Allowance allowance, Submission *given) {
  int64_t axle_count = given->truck.weights.size;
  const char *reason = why_scope_is_refused(allowance.kind, allowance.scope, axle_count);
  if (reason) return reason;
  if (!parse_numbers(text, 1, &allowance.pounds) || !is_measure(allowance.pounds)) {
    return "The figure has to be from 1 to 2147483647 pounds, in digits alone.";
  }

  // A line for more axles than the truck has does nothing, and its count may be too large for the library.
  if (allowance.scope.kind == axles_Scope_axle_count && allowance.scope.axle_count > axle_count) return NULL;
  given->permit.data[given->permit.size++] = allowance;
  return NULL;
}

static const char *add_tractor(const char *text, Submission *given) {
  if (given->rig.tractor.axle_count != 0) return "The tractor has already been given.";
  int64_t numbers[2];
  if (!parse_numbers(text, 2, numbers) || !is_measure(numbers[1])) {
    return "Give AXLES/POUNDS in digits alone, with from 1 to 2147483647 pounds.";
  }
  given->rig.tractor = (axles_Tractor){.axle_count = numbers[0], .pounds = numbers[1]};
  return why_tractor_is_refused(given->rig.tractor, &given->truck);
}

static const char *add_slider(const char *text, axles_SliderOrNone *slider) {
  if (slider->is_some) return "This slide has already been given.";
  int64_t numbers[3];
  if (!parse_numbers(text, 3, numbers) || !is_measure(numbers[0]) || numbers[1] > UINT16_MAX ||
      numbers[2] > UINT16_MAX) {
    return "Give INCHES/FORWARD/BACK in digits alone, with from 1 to 2147483647 inches between holes, and up to "
           "65535 holes each way.";
  }
  slider->is_some = true;
  slider->value = (axles_Slider){.hole_spacing = numbers[0], .holes_forward = numbers[1], .holes_back = numbers[2]};
  return NULL;
}

static const char *add_piece(const char *text, axles_PieceList *pieces) {
  int64_t numbers[2];
  if (!parse_numbers(text, 2, numbers) || !is_measure(numbers[0]) || numbers[1] > INT32_MAX) {
    return "Give POUNDS/INCHES in digits alone, with from 1 to 2147483647 pounds and up to 2147483647 inches.";
  }
  pieces->data[pieces->size++] = (axles_Piece){.pounds = numbers[0], .inches_back = numbers[1]};
  return NULL;
}

static const char *add_kingpin(const char *text, axles_KingpinOrNone *kingpin) {
  if (kingpin->is_some) return "The kingpin distance has already been given.";
  int64_t numbers[2];
  if (!parse_numbers(text, 2, numbers) || !is_kingpin_length(numbers[0]) || !is_kingpin_length(numbers[1])) {
    return "Give INCHES/LIMIT in digits alone, each from 100 to 2147483647. Both are in inches, not feet.";
  }
  kingpin->is_some = true;
  kingpin->value = (axles_Kingpin){.distance = numbers[0], .limit = numbers[1]};
  return NULL;
}

static Fault read_permit_line(const char *line, Submission *given) {
  const char *text = line;
  axles_Allowance allowance;
  if (!read_kind(&text, &allowance.kind) || !read_scope(&text, &allowance.scope) || !read_word(&text, "=")) {
    return (Fault){.kind = BAD_USAGE};
  }
  const char *reason = add_allowance(text, allowance, given);
  return (Fault){.kind = reason ? BAD_PERMIT_LINE : NO_FAULT, .line = line, .reason = reason};
}

static Fault read_line(const char *line, Submission *given) {
  const char *text = line, *reason;
  if (read_word(&text, "tractor=")) reason = add_tractor(text, given);
  else if (read_word(&text, "slider=")) reason = add_slider(text, &given->rig.slider);
  else if (read_word(&text, "fifth=")) reason = add_slider(text, &given->rig.fifth_wheel);
  else if (read_word(&text, "piece=")) reason = add_piece(text, &given->rig.pieces);
  else if (read_word(&text, "kingpin=")) reason = add_kingpin(text, &given->rig.kingpin);
  else return read_permit_line(line, given);

  if (!reason && !given->has_rig) reason = "A plan also needs the tractor, as in tractor=3/19000.";
  return (Fault){.kind = reason ? BAD_RIG_LINE : NO_FAULT, .line = line, .reason = reason};
}

static bool has_tractor_line(char *const *lines) {
  for (; *lines; lines++) {
    const char *text = *lines;
    if (read_word(&text, "tractor=")) return true;
  }
  return false;
}

// Takes the leading numbers as weights and spacings in turn, and returns the arguments that follow them.
static char *const *read_readings(char *const *arguments, axles_Truck *truck) {
  for (int64_t number; *arguments && parse_numbers(*arguments, 1, &number); arguments++) {
    axles_IntList *list = truck->weights.size == truck->spacings.size ? &truck->weights : &truck->spacings;
    list->data[list->size++] = number;
  }
  return arguments;
}

Fault read_arguments(char *const *arguments, Submission *given) {
  char *const *lines = read_readings(arguments, &given->truck);
  Fault fault = check_readings(&given->truck);
  if (fault.kind != NO_FAULT) return fault;
  if (given->truck.weights.size != given->truck.spacings.size + 1) return (Fault){.kind = BAD_USAGE};

  // The other rig lines need the tractor, which may come after them.
  given->has_rig = has_tractor_line(lines);
  for (; *lines && fault.kind == NO_FAULT; lines++) fault = read_line(*lines, given);
  return fault;
}
