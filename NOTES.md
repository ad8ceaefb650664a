# Notes

## Rules that must always hold
1. No overweight run of axles is missed, even on a truck that's under its gross limit, and the station prints
   every one.
2. Nobody is accused wrongly: each excess has the right axles, the limit that governs them, and the
   exact number of pounds over it.
3. An overlength truck is never called legal, whatever its permit, and the inches over are exact.
4. A permit, and each line of one that the station accepts, raises only the limits that it names. It never makes
   things worse for its holder. That's a promise about the verdict, and not about the plan: a permit can change
   the best plan to one that the station leaves out, and the station looks for no other.
5. With the federal tables, a group of three or more axles that's heavier than the bridge formula allows is
   legal only if a `group` line allows that weight.
6. A remedy never changes the truck's total weight, and a plan lowers it by exactly the pieces taken off.
7. A driver who follows a remedy or a plan, and gets the predicted weights, passes every check with the same
   permit, tractor and any new kingpin distance. The station accepts every predicted truck that it prints.
8. Only what can move is asked to move, and no further than it can go. A plan stays within the holes and
   pieces that were given.
9. A plan is found whenever one exists, and no piece comes off if the rig's slides could make the truck
   legal with fewer off. The one exception is the station's: it leaves out a plan whose truck it would refuse.
10. The station reads a number whole or refuses it, so `18,000` is never 18. It gives no verdict on a reading
    outside the limits in README.md.

## Other rules
### Limits and permits
- A weight that equals its limit is legal. There's no tolerance for the scales.
- The library rejects a weight or a spacing below 1. A raised axle has to be left out, since it would
  otherwise count toward a higher bridge limit.
- If several limits on a run are equally low, the excess is against an axle limit, then group, bridge and gross.
- A table row applies from exactly its span, with no rounding to feet, and the longest row covers all greater
  spans. Rows that repeat are fine, unless they disagree.
- The exception for two tandems only raises a bridge limit, and only for two whole groups of two axles.
- If several allowances name the same limit, the highest applies. None lowers a limit, so a figure below
  the local one is ignored. The library also ignores an allowance that can't apply.
- A gross permit doesn't lift the bridge limit on the whole truck. It has to name both.
- If a call has several faults, the library names the tractor's first, then a conflict in the group table, one in
  the bridge table, a body, and last a run with no limit.

### Remedies
- A transfer is rounded to the nearest pound, or to the even one on a tie. A support's axles share it
  evenly, with any odd pounds on the last of them.
- Weights and spacings don't say what can move, so `judge` guesses one body, across the last gap between
  groups that's at least half as long as the longest gap. It rests on the group ahead of that gap, and on
  all the axles behind it. The guess can be wrong either way: it asks a dump truck to slide its trailing
  booster axle, and finds nothing for a double whose first trailer is nose-heavy.
- That body is assumed to have up to 20,000 pounds of cargo that can go from over one support to over
  the other. Unless it rests on the steer axle, it's also assumed to slide up to eight 6-inch holes each
  way, though never so far that it joins the group ahead.

### Plans
- The library takes a rig's axles however they're grouped, and a plan's slides may join or split groups.
- A plan's steps come in this order, and any may be left out. Each starts from the last one's weights, and
  is rounded and shared like a remedy's transfer.
  1. Take off the first so many pieces. The trailer's axles lose the sum of weight times distance, over the
     distance between their middle and the drives', rounded once. The drives lose the rest, or gain.
  2. Slide the trailer's axles against the drives. Sliding back adds those inches to the kingpin distance,
     and sliding forward takes them off. No other step changes it, since the kingpin is part of the trailer.
  3. Slide the fifth wheel, whose load is what the tractor's axles now weigh, less the tractor's own weight.
     Sliding forward moves load times inches, over the distance from axle 1 to the middle of the drives,
     from the drives to axle 1, and shortens the gap behind the drives. Sliding back does the reverse.
- Only a plan's final truck has to be legal, but no step may take a weight or a spacing past 2147483647.
- The plan is the one with the fewest pieces off, then the fewest slides, then the fewest inches in all,
  then the shorter fifth-wheel slide. Then forward wins, for the trailer first.
- A plan keeps to the kingpin limit even if that costs a piece, or leaves no plan.

### The example federal tables
- Any number of axles count as a single axle within 40 inches, and as a tandem within 96. Both are group
  limits, so only a group allowance raises them. The bridge formula applies as well, and it counts each axle
  however close they are. But a pair within 96 inches has no bridge limit, and so needs no bridge permit.
- Three or more axles that lie in one group and span over 96 inches have a group limit equal to their bridge limit.
- A span goes to the nearest foot, with six inches rounding up, for the bridge formula and for the 36 feet that
  two tandems need. The limits at 40 and 96 inches are exact.
- The tables go up to nine axles and 200 feet. A longer run gets the bridge limit for 200 feet, which
  allows 20,000 pounds on every axle, so it's too low only for heavier axles than that.

### The station
- The station refuses a permit line that:
  - gives `axle` or `steer` a lone number. The message shows how one axle is named.
  - names a run that's backward or has an axle that the truck doesn't have, or gives a count of 0.
  - puts a limit where it can never apply: `steer` on any run but 1-1, `axle` on 1-1 or on several axles,
    `group` or `bridge` on one axle or a count of 1, or `gross` on a run that isn't the whole truck.
  - has a figure that isn't a whole number from 1 to 2147483647, in digits alone.
- A standing permit covers many trucks, so a `group`, `bridge` or `gross` line whose count doesn't fit this
  truck is accepted and does nothing, however large the count is.
- Rig lines may be in any order among the permit lines. The station refuses:
  - a tractor that the library would refuse. That fault is named ahead of its ending inside a group.
  - a second `tractor`, `slider`, `fifth` or `kingpin`, and any other rig line without `tractor`.
  - a number that's missing, extra, not in digits alone or out of range. Holes go from 0 to 65535, a piece's
    distance from 0 to 2147483647, a `kingpin` line's numbers from 100 to 2147483647, and other inches and
    pounds from 1 to 2147483647.
- The station reports only the first argument that's at fault. So a bad weight or spacing is refused ahead of any
  line, however many digits it has, and even if the readings end with a spacing.
- The station prints its usage and exits 2 if that argument isn't a number, a permit line or a rig line, as with
  `tandem=40000` or `-20`. It does the same for a number that follows a line, and for readings that don't end with
  a weight.
- A refusal goes to standard error. It names the reading or quotes the line, in plain words with no source file or
  type name. Weights and spacings play a part in refusing a line only for a tractor that's too heavy or ends inside
  a group.
- A plan's `predicted:` line has no kingpin distance, so that it can be given again without a rig.
