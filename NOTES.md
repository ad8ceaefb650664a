# Notes

## Open questions
- Should the station look for another plan when it leaves one out? It doesn't, so a permit can cost a driver the
  plan. `12000 200 17500 52 17500 100 12000 tractor=3/19000 slider=6/8/8 piece=3000/0` is told to take off its piece.
  With `group:3=50000 bridge=90000`, the best plan slides axle 4 into the drives' group, so none is printed. The
  verdict is no worse, and rule 3 is taken to be about the verdict.

## Rules that must always hold
1. No overweight run of axles is missed, even on a truck that's under its gross limit.
2. Nobody is accused wrongly: each excess has the right axles, the limit that governs them, and the
   exact number of pounds over it.
3. A permit relaxes only the limits that it names, and never makes things worse for its holder.
4. A remedy never changes the truck's total weight, and a plan lowers it by exactly the pieces taken off.
5. A driver who follows a remedy or a plan, and gets the predicted weights, passes every check with the
   same permit. For a plan, that includes the kingpin limit, if one was given.
6. Only what can move is asked to move, and no further than it can go. A plan stays within the holes and
   pieces that were given.
7. A permit line that the station accepts raises only the limits that it names.
8. The station prints every excess that the library finds.
9. Every predicted truck that the station prints is accepted and legal when it's given again with the same
   permit, tractor and any new kingpin distance.
10. The station reads a number whole or refuses it, so `18,000` is never 18.
11. A plan is found whenever one exists, and no piece comes off if the rig's slides could make the truck
    legal with fewer off. The one exception is the station's: it leaves out a plan whose truck it would refuse.
12. An overlength truck is never called legal, whatever its permit, and the inches over are exact.
13. When no kingpin distance is given, the weights and spacings alone decide whether a truck is legal.
14. With the federal tables, a group of three or more axles that's heavier than the bridge formula allows is
    legal only if a `group` line allows that weight.
15. The station gives no verdict on a reading outside the limits in README.md.

## Other rules
- A weight that equals its limit is legal. There's no tolerance for the scales.
- A rig may give its kingpin distance, as it was taped, with the local limit. A truck is overlength if the
  distance is greater, and fine if it's equal. That's stated in inches, apart from the excesses. The distance
  isn't compared with the spacings.
- A plan ends within the kingpin limit, and a truck that's only overlength gets one, even if that costs a piece
  or leaves no plan.
- The library rejects a weight or a spacing below 1. A raised axle has to be left out, since it would
  otherwise count toward a higher bridge limit.
- A run that breaks several limits is one excess, against the lowest. Ties go to an axle limit, then
  group, bridge and gross.
- A truck gets no verdict if the tables say nothing about one of its runs, since calling it legal would
  skip a check. The gross limit alone doesn't count as covering a run.
- A table row applies from exactly its span, with no rounding to feet, until a longer row takes over. So
  the longest row covers all greater spans. Rows that repeat are fine, unless they disagree.
- A group's limits also apply to the shorter runs inside it, so each pair in a tridem is held to the
  tandem limit.
- The exception for two tandems only raises a bridge limit, and only for two whole groups of two axles.
- If several allowances name the same limit, the highest applies. None lowers a limit, so a figure below
  the local one is ignored. The library also ignores an allowance that can't apply.
- A gross permit doesn't lift the bridge limit on the whole truck. It has to name both.
- A remedy is one slide or one shift that cures every excess. Only a plan combines steps, slides the fifth
  wheel or unloads. Only a plan is held to a kingpin limit, and neither is checked against other laws on length.
- Each body gets its shortest slide and then its lightest shift, and forward wins a tie. A legal truck
  gets none.
- A transfer is rounded to the nearest pound, or to the even one on a tie. A support's axles share it
  evenly, with any odd pounds on the last of them.
- The library's remedies may leave as little as one pound on an axle, but no less.
- Weights and spacings don't say what can move, so `judge` guesses one body, across the last gap between
  groups that's at least half as long as the longest gap. It rests on the group ahead of that gap, and on
  all the axles behind it. The guess can be wrong either way: it asks a dump truck to slide its trailing
  booster axle, and finds nothing for a double whose first trailer is nose-heavy.
- That body is assumed to have up to 20,000 pounds of cargo that can go from over one support to over
  the other. Unless it rests on the steer axle, it's also assumed to slide up to eight 6-inch holes each
  way, though never so far that it joins the group ahead.
- A plan is for a tractor and one trailer. Axle 1 steers, the tractor's others drive, and the rest are the
  trailer's. Nothing is guessed. The library takes them however they're grouped, and its slides may join or
  split groups.
- A plan's steps come in this order, and any may be left out. Each starts from the last one's weights, and
  is rounded and shared like a remedy's transfer.
  1. Take off the first so many pieces. The trailer's axles lose the sum of weight times distance, over the
     distance between their middle and the drives', rounded once. The drives lose the rest, or gain.
  2. Slide the trailer's axles against the drives. Sliding back adds those inches to the kingpin distance,
     and sliding forward takes them off. No other step changes it, since the kingpin is part of the trailer.
  3. Slide the fifth wheel, whose load is what the tractor's axles now weigh, less the tractor's own weight.
     Sliding forward moves load times inches, over the distance from axle 1 to the middle of the drives,
     from the drives to axle 1, and shortens the gap behind the drives. Sliding back does the reverse.
- No step may leave an axle under one pound, a spacing or the kingpin distance under one inch, or the fifth
  wheel's load below zero. Nor may it take a weight or a spacing past 2147483647. Only the final truck has to
  be legal.
- The plan is the one with the fewest pieces off, then the fewest slides, then the fewest inches in all,
  then the shorter fifth-wheel slide. Then forward wins, for the trailer first. A legal truck gets none.
- A truck gets no verdict, even if it's legal, when its tractor has fewer than two axles, leaves the trailer
  none, or weighs more than its axles do.
- In the example federal tables, any number of axles count as a single axle within 40 inches, and as a
  tandem within 96. Both are group limits, so only a group allowance raises them. The bridge formula
  applies as well, and it counts each axle however close they are. But a pair within 96 inches has no
  bridge limit, and so needs no bridge permit.
- In those tables, three or more axles that lie in one group and span over 96 inches have a group limit equal
  to their bridge limit. A permit has to raise both, and with neither raised, the excess is against the group limit.
- Those tables take a span to the nearest foot, with six inches rounding up, for the bridge formula and
  for the 36 feet that two tandems need. The limits at 40 and 96 inches are exact.
- Those tables go up to nine axles and 200 feet. A longer run gets the bridge limit for 200 feet, which
  allows 20,000 pounds on every axle, so it's too low only for heavier axles than that.
- The station refuses a permit line that:
  - gives `axle` or `steer` a lone number. The message shows how one axle is named.
  - names a run that's backward or has an axle that the truck doesn't have, or gives a count of 0.
  - puts a limit where it can never apply: `steer` on any run but 1-1, `axle` on 1-1 or on several axles,
    `group` or `bridge` on one axle or a count of 1, or `gross` on a run that isn't the whole truck.
  - has a figure that isn't a whole number from 1 to 2147483647, in digits alone.
- The station takes the rig lines `tractor`, `slider`, `fifth`, `piece` and `kingpin` among its permit lines,
  in any order, and reaches the pieces in the order that they're given. It refuses:
  - a tractor that the library refuses, or else whose last axle is in the same group as the next one.
  - a second `tractor`, `slider`, `fifth` or `kingpin`, and any of the others without `tractor`.
  - a number that's missing, extra, not in digits alone or out of range. Holes go from 0 to 65535, a piece's
    distance from 0 to 2147483647, a `kingpin` line's numbers from 100 to 2147483647, and other inches and
    pounds from 1 to 2147483647.
- The station exits 1 for an overlength truck, and prints its `Kingpin:` line after any excesses and before the
  plan. Its first line says `Overweight` if there's an excess, and otherwise `Overlength`. A plan's `predicted:`
  line has no kingpin distance, so that it can be given again without a rig.
- A refusal exits 2 with no verdict. On standard error it quotes the first such permit or rig line and says
  in plain words what's wrong, with no source file or type name. Weights and spacings play a part in
  that only for a tractor that's too heavy or ends inside a group.
- The first bad weight or spacing from the front is refused ahead of any permit or rig line, however many digits
  it has, and even if the readings end with a spacing. One with a sign, such as `-20`, isn't a number to the
  station, and gets the usage.
- A standing permit covers many trucks, so a `group`, `bridge` or `gross` line whose count doesn't fit this
  truck is accepted and does nothing, however large the count is.
- The station reads its arguments in order. If one that isn't a number, a permit line or a rig line, such as
  `tandem=40000`, comes before anything that it would refuse, it prints its usage and exits 2.
