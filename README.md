# axles
This is a C library for weigh stations, written in Stet. A truck can be under its total weight limit and still put
too much on a few axles that are close together. So the library checks every set of consecutive axles against the
local limits and any permit, and says which are overweight and by how much. Then it suggests what the driver could
slide, move or unload to make the truck legal. Weights are whole pounds, and distances are whole inches.

## Try it
The station, in hosts/c/, is a small program that calls the library with the US federal limits. Build it, and give it
each axle's weight from front to back, with the spacings between them.

    stet release axles.stet --lib c -o out
    cc -O2 -Iout hosts/c/*.c out/axles_rt.c out/axles_try.c out/libaxles.a -pthread -o out/station
    out/station 12000 200 15000 52 15000 400 18000 48 17000

```text
Overweight: 77000 lb in all
Group: axle 1 at 12000 lb
Group: axles 2-3 at 30000 lb
Group: axles 4-5 at 35000 lb
Excess: axles 4-5 at 35000 lb, 1000 lb over the group limit of 34000 lb
Remedy: slide axles 4-5 back 18 in
  predicted: 12000 200 15673 52 15673 418 17327 48 16327
Remedy: move 1000 lb of cargo forward 450 in
  predicted: 12000 200 15500 52 15500 400 17500 48 16500
```
This truck's last two axles carry 1,000 lb too much, and either remedy would cure that. A `predicted:` line is what
the scales should read afterward, in a form that you can give to the station again. The station exits 0 for a legal
truck, 1 for an illegal one, and 2 if it can't give a verdict.

## Terms
- A **run** is one or more consecutive axles. Its **span** is the distance from its first axle to its last.
- A **group** is a set of axles that are each close to the next, which means within 96 inches in the federal tables.
  A **tandem** is a group of two, and a **tridem** is a group of three. An axle that stands alone is a group too.
- There are five kinds of limit. The **steer limit** is for the front axle, the **axle limit** for each of the others,
  and the **gross limit** for the whole truck. A **group limit** is for any run that lies within one group, and a
  **bridge limit** is for any run of several axles, even one that crosses groups. Those two come from tables, by the
  run's axle count and span.
- An **excess** is a run that weighs more than the lowest of its limits, which is said to govern it.
- A **permit** is a list of **allowances**, each of which raises one kind of limit.
- A **body** is a trailer or the bed of a straight truck, which rests on two runs of axles, called its **supports**.
  The **lever model** predicts new weights by treating it as a beam.
- A **remedy** is one slide of a body's rear axles, or one shift of its cargo, that cures every excess. Axles slide
  along a row of **holes**, and lock into one of them.
- A **semi** is a tractor with one trailer. The trailer's **kingpin** sits in the tractor's **fifth wheel**, over
  the **drive axles**, which are all of the tractor's but the first.
- A **rig** describes a semi: its tractor, how far its trailer's axles and its fifth wheel can slide, and which
  **pieces** of cargo can come off. A truck with a rig gets a **plan** in place of remedies, which may take off pieces,
  then slide the trailer's axles, and then slide the fifth wheel.

## Use the station
NOTES.md has the finer rules, for both the station and the library.

### Give a permit
Add a line after the readings for each allowance. It names a limit, which is `steer`, `axle`, `group`, `bridge` or
`gross`, and gives the pounds. With `group:4-5=36000`, the truck above is legal.

A line with no colon is for every run. A lone number after the colon counts axles, so `group:2` is every pair, and the
fourth axle is `axle:4-4`. The station refuses a line that can't apply, such as `axle:4=22000` or `gross:2-5=90000`,
and says why.

A permit has to raise every limit that the truck is over. A tridem has a group limit and a bridge limit, and each pair
in it has a tandem's limit, so a whole permit for a tridem looks like this:

    out/station 12000 200 15000 52 15000 400 20000 54 20000 54 20000 \
      gross=110000 bridge=110000 group:2=40000 group:3=54000

That leaves just this excess, and with `group:3=60000` the truck is legal.
```text
Excess: axles 4-6 at 60000 lb, 6000 lb over the permit's group limit of 54000 lb
```

### Get a plan for a semi
Describe the rig among those lines. `tractor=AXLES/POUNDS` gives the tractor's axle count and its own weight.
`slider=INCHES/FORWARD/BACK` gives the inches between the trailer's holes and how many are left each way, and `fifth=`
does the same for the fifth wheel. Each `piece=POUNDS/INCHES` can come off, in the order given, and is that far behind
the middle of the drive axles.

    out/station 12000 200 17000 52 17000 400 18000 48 18000 gross=81000 \
      tractor=3/19000 slider=6/8/8 fifth=2/6/6 piece=1500/540 piece=1500/540

After the groups and the excesses, it prints:
```text
Plan: take off 1 piece, 1500 lb
Plan: slide axles 4-5 back 6 in
Plan: slide the fifth wheel forward 8 in
  predicted: 12982 200 16884 52 16884 398 16875 48 16875
```

### Check a kingpin distance
With the tractor, `kingpin=INCHES/LIMIT` gives the distance from the kingpin to the trailer's axles, as measured with
a tape, and the local limit. A truck past that limit is **overlength**, and is illegal whatever its permit.

    out/station 12000 200 15000 52 15000 400 16000 48 16000 tractor=3/19000 slider=6/8/8 kingpin=492/480

The first line begins `Overlength`, or `Overweight` if the truck also has an excess. After the groups and any
excesses, it prints:
```text
Kingpin: 492 in, 12 in over the limit of 480 in
Plan: slide axles 4-5 forward 12 in
  predicted: 12000 200 14562 52 14561 388 16438 48 16439
```
Every plan ends within the limit. Sliding the trailer's axles changes the distance by as many inches, so give the
new one when you submit the truck again. Here that's `kingpin=480/480`.

### Readings that the station refuses
A slip in a reading can make an illegal truck look legal. So the station says what's wrong, and gives no verdict,
for any of these:
- **A weight** under 100 lb or over 2147483647. Leave out an axle that's raised.
- **A spacing** of 0 or over 2400 inches. Weights and spacings alternate, so one of these is often a weight.
- **A `kingpin` line** with either number under 100. Both are in inches, though the law gives them in feet.
- **A `tractor` line** whose last axle is in the same group as the next one, which is within 96 inches of it.

A slip within these limits isn't caught, such as a raised axle that's given as 100 lb. The limits are the station's
alone, and the library takes readings as given.

The station leaves out a remedy or a plan whose predicted truck it would refuse, counting the same tractor and the
new kingpin distance. If that leaves nothing, it says that none was found. It doesn't look for another, though there
may be one.

## Call the library
The build above writes out/axles.h, which describes each type. The library numbers axles from 0, and keeps no state.
Save this program as example.c.
```c
#include <stdio.h>
#include "axles.h"
#include "federal.h"

int main(void) {
  int64_t weights[] = {18000, 17000, 17000}, spacings[] = {150, 54};
  axles_Truck truck = {.weights = {.data = weights, .size = 3}, .spacings = {.data = spacings, .size = 2}};
  axles_Limits limits = federal_limits();
  axles_AllowanceSlice no_permit = {0};

  axles_Heap heap = {0};
  axles_VerdictOrProblem answer;
  if (axles_try_judge(&heap, &truck, &limits, no_permit, &answer) != axles_RETURNED) {
    puts(axles_stopped());  // A number was out of range, for example.
  } else if (answer.kind == axles_VerdictOrProblem_failed) {
    puts("The tables conflict, or don't cover this truck.");
  } else {
    for (size_t i = 0; i < answer.ok.excesses.size; i++) {
      printf("%lld lb over\n", (long long)answer.ok.excesses.data[i].pounds_over);
    }
  }
  axles_free_heap(&heap);  // This frees the verdict.
}
```
Build and run it like this, and it prints `3500 lb over`.

    cc -O2 -Iout -Ihosts/c example.c hosts/c/federal.c \
      out/axles_rt.c out/axles_try.c out/libaxles.a -pthread -o out/example
    out/example

Use the `axles_try_` calls, since the plain ones end the process on a bad argument, such as a weight of 0.
Give each call a new heap. A call that's stopped frees every verdict in its heap, and that heap then
refuses all later calls, even after `axles_free_heap`.

- **Limits** are the caller's. Give a figure each for the steer, axle and gross limits, the spacing that ends a group,
  a group table and a bridge table. A table's row holds until one with a longer span takes over. Where your law leaves
  a long group to the bridge table, repeat those rows in the group table. A row that allowed any weight would let the
  group exceed a permit's figure for it. hosts/c/federal.c builds an example from the US bridge formula, for up to nine
  axles and with spans to the nearest foot. Check it against your own law.
- **A permit** may be empty. An allowance is for one run, for the runs with a given number of axles, or for every run.
- **Remedies** come from the lever model, so reweigh the truck after one.
  A remedy may leave as little as one pound on an axle, since the library doesn't know the empty weights.
  `axles_try_judge` guesses what can move (see NOTES.md). If you know, pass the bodies to
  `axles_try_judge_with_bodies`, where an empty list skips the search.
- **A plan** comes from `axles_try_judge_with_rig`, which takes an `axles_Rig` and guesses nothing. It returns
  the groups, the excesses and at most one plan. That uses the lever model too, so reweigh the truck after it.
- **A kingpin distance** and its limit go in the rig's `kingpin`, which may be left out. The verdict's `overlength`
  then has any inches over. That's not among the excesses, so the truck is legal only if it has neither.

### How long it takes
A search is slowest when it finds nothing. A search for remedies can then take about 5 ms for five axles, 60 ms for 30,
a second for 100, and six seconds for 200.

A search for a plan tries each count of pieces with each pair of holes. It's slower when those pairs give many
different gaps behind the drive axles, as holes that are far apart do. With tens of thousands of holes it can take
minutes. These times are for five axles and 30 pieces.

| Slides | Time |
|-|-|
| `slider=31/15/15 fifth=1/15/15` | about 20 ms |
| `slider=6/200/200 fifth=2/200/200` | under a second |
| `slider=31/200/200 fifth=1/200/200` | 2 to 4 seconds |
| `slider=401/200/200 fifth=1/200/200` | about 20 seconds |

## What's proved
These hold for every call of the library that returns, and `stet prove --thorough` checks them. The claims are in
axles.stet and proved.stet, and src/rules.stet and the src/*_rules.stet files define their terms. In Stet, the three
calls are named `judge`, `judge_with_bodies` and `judge_with_rig`.

### Excesses, from all three calls
- Every overweight run is listed exactly once, in order of first axle and then of last. Each excess is
  real, and has the run's exact weight, its lowest limit and the pounds over that. Ties between limits
  are settled as NOTES.md says.
- The groups cover the axles in order, and split exactly at the gaps longer than the group spacing.
- A limit is raised only by an allowance that names it, and only to that allowance's figure. A truck
  that's legal without a permit is legal with any.
- A verdict is refused exactly when table rows conflict, a run has no limit, a body isn't on the truck,
  or a tractor has fewer than two axles, leaves the trailer none or weighs more than its axles do. The
  row, run, body or tractor that's named really has that fault. The gross limit doesn't count as a run's limit.

### The kingpin distance, from `judge_with_rig`
- A verdict says that the truck is overlength exactly when the distance given is greater than its limit, whatever
  the permit, and the inches over are exact. A truck that's refused a verdict doesn't have its distance checked.
- Giving a distance doesn't change the excesses or the groups, or whether a verdict is refused.

### Remedies, from `judge` and `judge_with_bodies`
- A remedy's predicted truck is what the lever model gives for the slide or shift beside it, to the pound
  and the inch. Axles outside its two supports keep their weights, and only the axles that slide change
  their places. Moving cargo forward, or axles back, never adds weight to the rear support, and the
  reverse never adds any to the front one.
- A remedy keeps the total weight, and its predicted truck has no excess when it's submitted again with
  the same limits and permit. The search checks each candidate on every call, and drops those that fail.
- For an overweight truck, each body in turn gets its shortest slide that works and then its lightest
  shift, and forward wins a tie. One is left out only if none within that body's holes or pieces would
  work. Nothing else is listed, and a legal truck gets no remedies.
- With `judge_with_bodies`, a slide or shift stays within the holes and pieces of a body that the caller
  described.
- With `judge`, the body is the one that NOTES.md describes. So a slide moves only the last axles, by
  whole 6-inch holes and at most 48 inches. It joins or splits no group, and isn't suggested for a body
  that rests on the steer axle. A shift moves at most 20,000 pounds, and no further than from one
  support to the other.

### Plans, from `judge_with_rig`
- A plan's predicted truck is what its steps give by the rules in NOTES.md, to the pound and the inch. No
  step leaves an axle under a pound, a spacing under an inch or the fifth wheel's load below zero.
- That truck is lighter by exactly the pieces taken off, and has no excess when it's submitted again with the
  same limits, permit and rig. The search checks each candidate on every call, and drops those that fail.
- If a kingpin distance was given, a plan leaves it between an inch and its limit, so the truck isn't overlength
  when it's submitted with the new distance. That's also checked for each candidate.
- A plan takes pieces off in the order that they were given, and skips none. Each slide ends at one of the rig's holes.
- An overweight or overlength truck gets a plan whenever such steps could make it legal, and it's the best one as
  NOTES.md ranks them. So it takes off as few pieces as that order allows, though a later piece alone might have
  been enough. A legal truck gets no plan.

## Where the proofs stop
- The proofs take the caller's readings, tables, permit, bodies and rig as given. A kingpin distance isn't compared
  with the spacings, so the library reads one in feet as inches. Any group row counts as a limit, however high, so a
  run that it covers isn't refused for a missing bridge row.
- The kingpin limit is the only law on length that's checked, and only when a rig gives it. So a remedy, or a plan
  made without it, may slide the trailer's axles back until the truck is overlength.
- Nothing here compares the lever model with a real truck, or shows that a real truck can move what
  `judge` guesses that it can.
- The proofs are about the library. The station may leave out a remedy or a plan that the library finds.
- The proofs don't show that a call returns. Arguments' ranges and arithmetic overflow are checked at run time,
  and tested with the largest numbers.

## What's only tested
`stet test --thorough --scripts` runs all of these tests.
- **The order of faults** is tested in axles.tests. If a call has several, the proofs don't say which is named.
- **The C interface** is tested by test/c/test_library.c.
- **The station** is tested by test/station.sh, whose cases are in test/station/cases/, with a file for each subject.
  They check what it prints, what it refuses and how it exits. They try each kind of permit line with each count and
  run, on one axle and on four, and check that it's refused or raises just the limits that it names. They also check
  that 30 pieces with 15 holes each way take under a second.
- **The station's limits on readings** are also tested by test/readings.sh, which gives it 4,000 drawn trucks on both
  sides of each limit. It checks that just those outside are refused, for their first fault, and that the station prints
  just those of the library's predicted trucks that it would accept again. Each of those is given again, and has to be
  legal.
- **The federal tables** are compared with a second statement of the law by test/c/test_federal.c, at each inch of span
  up to 200 feet for two to nine axles, and for each kind of limit by itself. Both were written from memory, and neither
  has been checked against the published text. That test also draws groups that are too heavy for the formula, and
  checks that only a `group` line excuses them.

tests/against_model.tests also compares verdicts, remedies and plans with a plain model that has its own lever and
its own guess, in case the code and a claim share a mistake.
