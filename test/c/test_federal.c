// Tests the example federal tables, by asking the library what they allow. The law is written out
// here a second time, and shares no code or constant with federal.c.
#include <inttypes.h>
#include <stdio.h>
#include <stdlib.h>
#include "axles.h"
#include "federal.h"

typedef struct {
  int axle_count;
  int64_t spacings[8];
} Layout;

// The kinds of limit that a permit names, with a bit for each. It raises them to PERMITTED on every run.
typedef unsigned Permit;

enum { KIND_COUNT = axles_LimitKind_gross + 1, NO_PERMIT = 0, EVERY_KIND = (1 << KIND_COUNT) - 1 };
enum { NO_LIMIT = 0, PERMITTED = 500000 };

static axles_Limits limits;

static bool names(Permit permit, axles_LimitKind kind) { return permit >> kind & 1; }

static Permit all_but(axles_LimitKind kind) { return EVERY_KIND & ~(1 << kind); }

// Returns the limit that the library puts on each run, as found[first][last]. Every axle is given
// so much weight that every run is an excess.
static void ask(Layout layout, Permit permit, axles_Limit found[9][9]) {
  size_t count = layout.axle_count;
  int64_t weights[9];
  for (size_t i = 0; i < count; i++) weights[i] = 1000000;
  axles_Truck truck = {
    .weights = {.data = weights, .size = count},
    .spacings = {.data = layout.spacings, .size = count - 1},
  };
  axles_Allowance allowances[KIND_COUNT];
  axles_AllowanceSlice lines = {.data = allowances};
  for (axles_LimitKind kind = 0; kind < KIND_COUNT; kind++) {
    if (!names(permit, kind)) continue;
    allowances[lines.size++] =
      (axles_Allowance){.kind = kind, .scope = {.kind = axles_Scope_every_run}, .pounds = PERMITTED};
  }

  axles_VerdictOrProblem answer = axles_judge_with_bodies(&truck, &limits, lines, (axles_BodySlice){0});
  if (answer.kind != axles_VerdictOrProblem_ok || answer.ok.excesses.size != count * (count + 1) / 2) {
    fprintf(stderr, "test_federal.c: the tables don't limit every run of %zu axles\n", count);
    exit(1);
  }
  for (size_t i = 0; i < answer.ok.excesses.size; i++) {
    axles_Excess excess = answer.ok.excesses.data[i];
    found[excess.axles.first][excess.axles.last] = excess.limit;
  }
  axles_drop_Verdict(&answer.ok);
}

static void expect_limit(Layout layout, int first, int last, axles_Limit found, axles_Limit expected) {
  static const char *const kinds[] = {"steer", "axle", "group", "bridge", "gross"};
  if (found.kind == expected.kind && found.pounds == expected.pounds) return;
  fprintf(stderr, "test_federal.c: with spacings");
  for (int i = 0; i < layout.axle_count - 1; i++) fprintf(stderr, " %" PRId64, layout.spacings[i]);
  fprintf(stderr, ", axles %d-%d have a %s limit of %" PRId64 " lb, and not a %s limit of %" PRId64 "\n", first, last,
          kinds[found.kind], found.pounds, kinds[expected.kind], expected.pounds);
  exit(1);
}

// Each of these gives the limit on a whole truck.
static void test_known_figures(void) {
  static const struct {
    Layout layout;
    int64_t pounds;
  } cases[] = {
    // A single axle, a tandem, and a spread tandem.
    {{1, {0}}, 20000},
    {{2, {40}}, 20000},
    {{2, {41}}, 34000},
    {{2, {96}}, 34000},
    {{2, {97}}, 38000},
    {{2, {101}}, 38000},
    {{2, {102}}, 39000},
    {{2, {108}}, 39000},
    {{2, {120}}, 40000},
    // A tridem. At 9 feet the formula gives 42,750, which is rounded down.
    {{3, {20, 20}}, 20000},
    {{3, {20, 21}}, 34000},
    {{3, {48, 48}}, 34000},
    {{3, {48, 49}}, 42000},
    {{3, {54, 54}}, 42500},
    {{3, {60, 60}}, 43500},
    // Straight trucks of 20 feet.
    {{3, {192, 48}}, 51000},
    {{4, {144, 48, 48}}, 55500},
    {{5, {96, 48, 48, 48}}, 60500},
    {{6, {48, 48, 48, 48, 48}}, 66000},
    // Two tandems, on each side of 35 feet 6 inches, and where the formula passes the exception.
    {{4, {48, 329, 48}}, 65500},
    {{4, {48, 330, 48}}, 68000},
    {{4, {48, 335, 48}}, 68000},
    {{4, {48, 336, 48}}, 68000},
    {{4, {48, 384, 48}}, 68500},
    // A five-axle semi needs 50 feet 6 inches to carry the gross limit, and gains nothing by more.
    {{5, {173, 48, 336, 48}}, 79000},
    {{5, {174, 48, 336, 48}}, 80000},
    {{5, {179, 48, 336, 48}}, 80000},
    {{5, {180, 48, 336, 48}}, 80000},
    {{5, {300, 48, 336, 48}}, 80000},
  };

  for (size_t i = 0; i < sizeof cases / sizeof *cases; i++) {
    axles_Limit found[9][9];
    int last = cases[i].layout.axle_count - 1;
    ask(cases[i].layout, NO_PERMIT, found);
    axles_Limit whole = found[0][last];
    expect_limit(cases[i].layout, 0, last, whole, (axles_Limit){.kind = whole.kind, .pounds = cases[i].pounds});
  }
}

// Returns the first multiple of 500 that's within 250 of 500 (LN / (N - 1) + 12N + 36).
static int64_t formula(int n, int64_t feet) {
  double exact = 500.0 * feet * n / (n - 1) + 6000 * n + 18000;
  int64_t pounds = 0;
  while (pounds + 250 < exact) pounds += 500;
  return pounds;
}

static bool is_close(Layout layout, int gap) {
  return gap >= 0 && gap < layout.axle_count - 1 && layout.spacings[gap] <= 96;
}

static int64_t bridge_law(Layout layout, int first, int last, int64_t span) {
  // A lone axle, or a pair that counts as a single or a tandem, has only its own limit.
  if (last == first || (last == first + 1 && span <= 96)) return NO_LIMIT;

  int64_t feet = span / 12 + (span % 12 >= 6);
  int64_t pounds = formula(last - first + 1, feet);
  bool are_two_tandems = last == first + 3 && !is_close(layout, first - 1) && is_close(layout, first) &&
                         !is_close(layout, first + 1) && is_close(layout, first + 2) && !is_close(layout, last);
  return are_two_tandems && feet >= 36 && pounds < 68000 ? 68000 : pounds;
}

static int64_t group_law(Layout layout, int first, int last, int64_t span) {
  if (last == first) return NO_LIMIT;
  for (int gap = first; gap < last; gap++) {
    if (!is_close(layout, gap)) return NO_LIMIT;
  }
  return span > 96 ? bridge_law(layout, first, last, span) : span > 40 ? 34000 : 20000;
}

// Returns what one kind of limit allows on a run.
static int64_t law(Layout layout, int first, int last, axles_LimitKind kind) {
  int64_t span = 0;
  for (int gap = first; gap < last; gap++) span += layout.spacings[gap];
  switch (kind) {
    case axles_LimitKind_steer_axle: return last == 0 ? 20000 : NO_LIMIT;
    case axles_LimitKind_axle: return first == last && first > 0 ? 20000 : NO_LIMIT;
    case axles_LimitKind_group: return group_law(layout, first, last, span);
    case axles_LimitKind_bridge: return bridge_law(layout, first, last, span);
    default: return last - first + 1 == layout.axle_count ? 80000 : NO_LIMIT;
  }
}

static axles_Limit lowest_limit(Layout layout, int first, int last, Permit permit) {
  axles_Limit lowest = {.pounds = INT64_MAX};
  for (axles_LimitKind kind = 0; kind < KIND_COUNT; kind++) {
    int64_t pounds = law(layout, first, last, kind);
    if (pounds == NO_LIMIT) continue;
    if (names(permit, kind)) pounds = PERMITTED;
    if (pounds < lowest.pounds) lowest = (axles_Limit){.kind = kind, .pounds = pounds};
  }
  return lowest;
}

static void expect_the_law_under(Layout layout, Permit permit) {
  axles_Limit found[9][9];
  ask(layout, permit, found);
  for (int first = 0; first < layout.axle_count; first++) {
    for (int last = first; last < layout.axle_count; last++) {
      expect_limit(layout, first, last, found[first][last], lowest_limit(layout, first, last, permit));
    }
  }
}

// A permit for all the other kinds has to leave each kind in force. That also uncovers the rows that a
// lower limit would hide.
static void expect_the_law(Layout layout) {
  expect_the_law_under(layout, NO_PERMIT);
  for (int kind = 0; kind < KIND_COUNT; kind++) expect_the_law_under(layout, all_but(kind));
}

static Layout spread(int gaps, int span) {
  Layout layout = {.axle_count = gaps + 1};
  for (int gap = 0; gap < gaps; gap++) layout.spacings[gap] = (span + gap) / gaps;
  return layout;
}

// Spreads each number of axles evenly over each span up to 200 feet, an inch at a time.
static void test_every_span(void) {
  for (int gaps = 1; gaps <= 8; gaps++) {
    for (int span = gaps; span <= 200 * 12; span++) expect_the_law(spread(gaps, span));
  }
}

// Any table ends somewhere. At every length, its bridge limit has to be no more than the law's, and
// can be less only if the axles' own limits would stop the truck first.
static void test_any_length(void) {
  for (int gaps = 1; gaps <= 8; gaps++) {
    for (int span = 97; span < 5000 * 12; span += span / 50) {
      Layout layout = spread(gaps, span);
      axles_Limit found[9][9];
      ask(layout, all_but(axles_LimitKind_bridge), found);
      axles_Limit whole = found[0][gaps], lawful = lowest_limit(layout, 0, gaps, all_but(axles_LimitKind_bridge));
      if (whole.pounds < 20000 * layout.axle_count || whole.pounds > lawful.pounds) {
        expect_limit(layout, 0, gaps, whole, lawful);
      }
    }
  }
}

// A trailer's axles are a tandem at up to 96 inches, and lose the exception at 97.
static void test_every_semi(void) {
  for (int wheelbase = 90; wheelbase <= 450; wheelbase++) {
    expect_the_law((Layout){5, {200, 48, wheelbase, 48}});
    expect_the_law((Layout){5, {200, 48, wheelbase, 96}});
    expect_the_law((Layout){5, {200, 48, wheelbase, 97}});
  }
}

static int draw(int least, int most) { return least + rand() % (most - least + 1); }

// Whatever else a permit lifts, three or more axles in one group may be heavier than the formula only if
// a group line allows their weight. This draws such a group among other axles, a pound or more too heavy.
static void test_only_a_group_line_excuses_a_group(void) {
  for (int round = 0; round < 3000; round++) {
    int count = draw(3, 9), size = draw(3, count), first = draw(0, count - size), last = first + size - 1;
    int64_t weights[9], spacings[8], span = 0, longest = draw(1, 96);
    for (int axle = 0; axle < count; axle++) weights[axle] = 1;
    for (int gap = 0; gap < count - 1; gap++) spacings[gap] = draw(1, 400);
    for (int gap = first; gap < last; gap++) span += spacings[gap] = draw(0, 1) ? longest : draw(1, 96);
    int64_t weight = formula(size, (span + 6) / 12) + (draw(0, 1) ? 1 : draw(2, 50000));
    weights[draw(first, last)] += weight - size;

    axles_Allowance permit[KIND_COUNT];
    for (axles_LimitKind kind = 0; kind < KIND_COUNT; kind++) {
      permit[kind] = (axles_Allowance){.kind = kind, .scope = {.kind = axles_Scope_every_run}, .pounds = PERMITTED};
    }
    int64_t figure = permit[axles_LimitKind_group].pounds = draw(0, 1) ? weight - draw(0, 1) : draw(1, 2 * weight);

    axles_Truck truck = {
      .weights = {.data = weights, .size = count},
      .spacings = {.data = spacings, .size = count - 1},
    };
    axles_AllowanceSlice lines = {.data = permit, .size = KIND_COUNT};
    axles_VerdictOrProblem answer = axles_judge_with_bodies(&truck, &limits, lines, (axles_BodySlice){0});
    if (answer.kind != axles_VerdictOrProblem_ok) {
      fprintf(stderr, "test_federal.c: the tables give no verdict on %d axles\n", count);
      exit(1);
    }

    bool is_cited = false;
    for (size_t i = 0; i < answer.ok.excesses.size; i++) {
      axles_Run run = answer.ok.excesses.data[i].axles;
      if (run.first == first && run.last == last) is_cited = true;
    }
    axles_drop_Verdict(&answer.ok);
    if (is_cited == (weight > figure)) continue;
    fprintf(stderr, "test_federal.c: %d axles that span %" PRId64 " in and weigh %" PRId64 " lb", size, span, weight);
    fprintf(stderr, " are %s under a group line of %" PRId64 "\n", is_cited ? "cited" : "passed", figure);
    exit(1);
  }
}

int main(void) {
  limits = federal_limits();
  test_known_figures();
  test_only_a_group_line_excuses_a_group();
  test_any_length();
  test_every_span();
  test_every_semi();
}
