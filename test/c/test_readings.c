// Gives the station drawn trucks, with readings on both sides of its limits. It has to refuse exactly those that
// README.md rules out, and print exactly the library's predicted trucks that it would accept again.
#include <inttypes.h>
#include <stdarg.h>
#include <stdio.h>
#include <stdlib.h>
#include <string.h>
#include <sys/wait.h>
#include "axles.h"
#include "federal.h"

enum { MAX_AXLES = 7, PERMITTED = 120000, TEXT_SIZE = 8192 };
enum { LEGAL, ILLEGAL, NO_VERDICT };

typedef struct {
  int axle_count;
  int64_t weights[MAX_AXLES], spacings[MAX_AXLES - 1];
  bool has_permit;  // It raises the gross and bridge limits to PERMITTED.
  bool has_rig;
  axles_Rig rig;
} Submission;

typedef struct {
  int status;
  char command[TEXT_SIZE], output[TEXT_SIZE];
} Answer;

static const char *station;
static int refused_count, printed_count, left_out_count;

__attribute__((format(printf, 2, 3))) static void append(char text[TEXT_SIZE], const char *format, ...) {
  va_list values;
  va_start(values, format);
  vsnprintf(text + strlen(text), TEXT_SIZE - strlen(text), format, values);
  va_end(values);
}

static void append_readings(char text[TEXT_SIZE], const Submission *given) {
  for (int axle = 0; axle < given->axle_count; axle++) {
    if (axle > 0) append(text, " %" PRId64, given->spacings[axle - 1]);
    append(text, " %" PRId64, given->weights[axle]);
  }
}

static void append_rig(char text[TEXT_SIZE], const axles_Rig *rig) {
  append(text, " tractor=%" PRId64 "/%" PRId64, rig->tractor.axle_count, rig->tractor.pounds);
  axles_Slider slider = rig->slider.value, fifth = rig->fifth_wheel.value;
  append(text, " slider=%" PRId64 "/%d/%d", slider.hole_spacing, slider.holes_forward, slider.holes_back);
  append(text, " fifth=%" PRId64 "/%d/%d", fifth.hole_spacing, fifth.holes_forward, fifth.holes_back);
  append(text, " piece=%" PRId64 "/%" PRId64, rig->pieces.data[0].pounds, rig->pieces.data[0].inches_back);
  if (rig->kingpin.is_some) {
    append(text, " kingpin=%" PRId64 "/%" PRId64, rig->kingpin.value.distance, rig->kingpin.value.limit);
  }
}

static Answer submit(const Submission *given) {
  Answer answer = {0};
  append(answer.command, "%s", station);
  append_readings(answer.command, given);
  if (given->has_permit) append(answer.command, " gross=%d bridge=%d", PERMITTED, PERMITTED);
  if (given->has_rig) append_rig(answer.command, &given->rig);
  append(answer.command, " 2>&1");

  FILE *pipe = popen(answer.command, "r");
  answer.output[fread(answer.output, 1, TEXT_SIZE - 1, pipe)] = '\0';
  int status = pclose(pipe);
  answer.status = WIFEXITED(status) ? WEXITSTATUS(status) : -1;
  return answer;
}

static void expect(bool is_true, const Answer *answer, const char *rule, const char *words) {
  if (is_true) return;
  fprintf(stderr, "test_readings.c: %s %s%s\nIt exits with %d, and says:\n%s", answer->command, rule, words,
          answer->status, answer->output);
  exit(1);
}

static int count_of(const char *words, const Answer *answer) {
  int count = 0;
  for (const char *at = answer->output; (at = strstr(at, words)); at++) count++;
  return count;
}

// Returns whether the station has to refuse this, and if so, the words that name its first fault.
static bool is_ruled_out(const Submission *given, char words[TEXT_SIZE]) {
  for (int axle = 1; axle <= given->axle_count; axle++) {
    int64_t pounds = given->weights[axle - 1];
    if (pounds < 100 || pounds > 2147483647) {
      append(words, "axle %d ", axle);
      return true;
    }
    if (axle < given->axle_count && (given->spacings[axle - 1] == 0 || given->spacings[axle - 1] > 2400)) {
      append(words, "axles %d and %d ", axle, axle + 1);
      return true;
    }
  }
  if (!given->has_rig) return false;

  int64_t tractor_axles = given->rig.tractor.axle_count;
  if (given->spacings[tractor_axles - 1] <= 96) {
    append(words, "\"tractor=%" PRId64 "/", tractor_axles);
    return true;
  }

  axles_KingpinOrNone kingpin = given->rig.kingpin;
  if (kingpin.is_some && (kingpin.value.distance < 100 || kingpin.value.limit < 100)) {
    append(words, "\"kingpin=%" PRId64 "/%" PRId64 "\"", kingpin.value.distance, kingpin.value.limit);
    return true;
  }
  return false;
}

// Submits a truck that the library predicts, after the trailer's axles have slid this far back. Returns whether
// the station accepts it, in which case it has to be legal, and to have been printed in the first answer.
static bool check_predicted(Submission given, const axles_Truck *predicted, int64_t inches_back, const Answer *first) {
  memcpy(given.weights, predicted->weights.data, predicted->weights.size * sizeof *given.weights);
  memcpy(given.spacings, predicted->spacings.data, predicted->spacings.size * sizeof *given.spacings);
  given.rig.kingpin.value.distance += inches_back;
  Answer again = submit(&given);
  char words[TEXT_SIZE] = "", line[TEXT_SIZE] = "";
  bool is_accepted = !is_ruled_out(&given, words);
  expect(again.status == (is_accepted ? LEGAL : NO_VERDICT), &again, "should be ", is_accepted ? "legal" : "refused");

  append_readings(line, &given);
  append(line, "\n");
  expect((count_of(line, first) > 0) == is_accepted, first, is_accepted ? "should predict" : "shouldn't predict", line);
  ++*(is_accepted ? &printed_count : &left_out_count);
  return is_accepted;
}

// Checks each of the library's remedies, or its plan, and returns how many the station has to print.
static int check_advice(Submission *given, const Answer *answer) {
  axles_Limits limits = federal_limits();
  axles_Truck truck = {
    .weights = {.data = given->weights, .size = given->axle_count},
    .spacings = {.data = given->spacings, .size = given->axle_count - 1},
  };
  axles_Allowance lines[] = {
    {.kind = axles_LimitKind_gross, .scope = {.kind = axles_Scope_every_run}, .pounds = PERMITTED},
    {.kind = axles_LimitKind_bridge, .scope = {.kind = axles_Scope_every_run}, .pounds = PERMITTED},
  };
  axles_AllowanceSlice permit = {.data = lines, .size = given->has_permit ? 2 : 0};

  int count = 0;
  if (given->has_rig) {
    axles_RigVerdict verdict = axles_judge_with_rig(&truck, &limits, permit, &given->rig).ok;
    if (verdict.plan.is_some) {
      axles_SlideOrNone slide = verdict.plan.value.steps.trailer;
      int64_t inches = slide.is_some ? slide.value.inches : 0;
      if (slide.is_some && slide.value.direction == axles_Direction_forward) inches = -inches;
      count = check_predicted(*given, &verdict.plan.value.predicted, inches, answer);
    }
    axles_drop_RigVerdict(&verdict);
  } else {
    axles_Verdict verdict = axles_judge(&truck, &limits, permit).ok;
    for (size_t i = 0; i < verdict.remedies.size; i++) {
      count += check_predicted(*given, &verdict.remedies.data[i].predicted, 0, answer);
    }
    axles_drop_Verdict(&verdict);
  }
  return count;
}

static void check(Submission *given) {
  Answer answer = submit(given);
  char words[TEXT_SIZE] = "";
  if (is_ruled_out(given, words)) {
    bool is_refused = answer.status == NO_VERDICT && count_of(" in all\n", &answer) == 0;
    expect(is_refused && count_of(words, &answer) > 0, &answer, "should be refused for ", words);
    refused_count++;
    return;
  }

  expect(answer.status == LEGAL || answer.status == ILLEGAL, &answer, "should get a verdict", "");
  int count = check_advice(given, &answer);
  bool has_steps = count_of("Remedy:", &answer) + count_of("Plan:", &answer) > 0;
  expect(count_of("predicted:", &answer) == count && has_steps == (count > 0), &answer, "has stray advice", "");
  expect(count_of("was found.", &answer) == (answer.status == ILLEGAL && count == 0), &answer,
         "should say that none was found exactly when it has no advice", "");
}

static int64_t draw(int64_t least, int64_t most) { return least + rand() % (most - least + 1); }

static bool one_in(int chances) { return draw(1, chances) == 1; }

#define ONE_OF(...) ((int64_t[]){__VA_ARGS__})[draw(0, sizeof (int64_t[]){__VA_ARGS__} / sizeof(int64_t) - 1)]

static int64_t draw_weight(void) {
  if (one_in(30)) return ONE_OF(0, 1, draw(2, 98), 99, 100, 2147483647, 2147483648, 4294967296 + 15000, INT64_MAX);
  return one_in(8) ? draw(100, 700) : one_in(8) ? draw(20001, 21000) : draw(12000, 18000);
}

// The gap behind the tractor is the one that a slide changes, so it's often within a few holes of a limit.
static int64_t draw_spacing(int gap, int tractor_axles) {
  if (one_in(40)) return ONE_OF(0, 1, 2400, 2401, draw_weight());
  if (gap == tractor_axles - 1) return ONE_OF(draw(95, 110), draw(200, 500), draw(200, 500), draw(2380, 2400));
  return gap == 0 ? 200 : draw(48, 54);
}

// Either number may be in feet, or so near the least that a slide forward could pass it.
static axles_Kingpin draw_kingpin(void) {
  int64_t limit = ONE_OF(480, 480, draw(99, 104), draw(100, 104), draw(30, 60));
  int64_t distance = one_in(8) ? draw(1, 101) : limit + draw(-10, 20);
  return (axles_Kingpin){.distance = distance, .limit = limit};
}

// Draws a semi that's often a little overweight, so that it gets a remedy or a plan.
static Submission draw_semi(axles_Piece *piece) {
  int tractor_axles = draw(2, 3);
  Submission given = {.axle_count = tractor_axles + draw(1, 4), .has_permit = !one_in(4), .has_rig = one_in(2)};
  for (int axle = 0; axle < given.axle_count; axle++) given.weights[axle] = draw_weight();
  for (int gap = 0; gap < given.axle_count - 1; gap++) given.spacings[gap] = draw_spacing(gap, tractor_axles);

  *piece = (axles_Piece){.pounds = draw(500, 3000), .inches_back = draw(0, 500)};
  given.rig = (axles_Rig){
    .tractor = {.axle_count = one_in(8) ? draw(2, given.axle_count - 1) : tractor_axles, .pounds = 200},
    .slider = {.is_some = true, .value = {.hole_spacing = draw(1, 6), .holes_forward = 8, .holes_back = 8}},
    .fifth_wheel = {.is_some = true, .value = {.hole_spacing = 2, .holes_forward = 6, .holes_back = 6}},
    .pieces = {.data = piece, .size = 1},
    .kingpin = {.is_some = one_in(2), .value = draw_kingpin()},
  };
  return given;
}

int main(int argc, char **argv) {
  if (argc != 2) return 2;
  station = argv[1];
  for (int round = 0; round < 4000; round++) {
    axles_Piece piece;
    Submission given = draw_semi(&piece);
    check(&given);
  }

  // The draws have to reach each outcome, or passing would say nothing about it.
  printf("%d trucks were refused, %d predictions printed and %d left out.\n", refused_count, printed_count,
         left_out_count);
  return refused_count > 0 && printed_count > 0 && left_out_count > 0 ? 0 : 1;
}
