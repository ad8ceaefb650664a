# Notes

## Open questions
SPEC.md is a brief. These are the choices that its owner should look at first.

- **What can move?** The station passes only weights and spacings, which don't say whether a trailer
  has a slider or where its cargo is. So the library assumes a usual truck, and a caller that knows
  better can describe the real one. The guess can be wrong either way. It asks a dump truck to slide its
  trailing booster axle, and finds nothing for a double whose first trailer is nose-heavy. The
  alternative is to suggest nothing unless the caller describes the bodies.
- **How light may a remedy leave an axle?** One pound, since the library doesn't know what the empty
  truck weighs. So `12000 200 10000 52 10000 400 21000 48 1100` gets a slide that leaves 35 pounds on its
  last axle. The alternative is a least weight that the caller gives.
- **What if the tables say nothing about a run?** The truck gets no verdict, since calling it legal
  would skip a check. The gross limit alone doesn't count as covering a run.
- **Does a gross permit lift the bridge limit on the whole truck?** No. It has to name both.
- **Can a permit lower a limit?** No. A figure below the local limit is ignored.
- **Should an allowance that can't apply be refused?** It does nothing. The station's `axle:4=22000` is
  one, since it means runs of four axles, and `axle:1=22000` raises every axle but the steer. The
  alternative is to refuse the first, or to read both as an axle's number.
- **How far does a group permit reach in the federal tables?** It also raises the 20,000 pounds on axles
  within 40 inches, which an axle permit doesn't. And a pair within 96 inches has no bridge limit, so it
  needs no bridge permit. The alternative to each is another permit line.
- **Is a span rounded to the nearest foot?** The federal tables round down, so five axles at 50 feet 11
  inches may carry 79,000 pounds. Rounding to the nearest foot would allow 80,000.

## Rules that must always hold
1. No overweight run of axles is missed, even on a truck that's under its gross limit.
2. Nobody is accused wrongly: each excess has the right axles, the limit that governs them, and the
   exact number of pounds over it.
3. A permit relaxes only the limits that it names, and never makes things worse for its holder.
4. A suggested adjustment never changes the truck's total weight.
5. A driver who follows a suggestion, and gets the predicted weights, passes every check.
6. Only what can move is asked to move, and no further than it can go.

## Other rules
- A weight that equals its limit is legal. There's no tolerance for the scales.
- A weight or a spacing below 1 is rejected. A raised axle has to be left out, since it would otherwise
  count toward a higher bridge limit.
- A run that breaks several limits is one excess, against the lowest. Ties go to an axle limit, then
  group, bridge and gross.
- A table row applies from exactly its span, with no rounding to feet, until a longer row takes over. So
  the longest row covers all greater spans. Rows that repeat are fine, unless they disagree.
- A group's limits also apply to the shorter runs inside it, so each pair in a tridem is held to the
  tandem limit.
- The exception for two tandems only raises a bridge limit, and only for two whole groups of two axles.
- If several allowances name the same limit, the highest applies. One that names axles the truck
  doesn't have does nothing.
- A remedy is one slide or one shift that cures every excess. Combinations, fifth-wheel slides and
  unloading aren't suggested, and laws on length or kingpin distance aren't checked.
- Each body gets its shortest slide and then its lightest shift, and forward wins a tie. A legal truck
  gets none.
- A transfer is rounded to the nearest pound, or to the even one on a tie. A support's axles share it
  evenly, with any odd pounds on the last of them. No remedy leaves an axle with no weight.
- `judge` guesses one body, across the last gap between groups that's at least half as long as the
  longest gap. It rests on the group ahead of that gap, and on all the axles behind it.
- That body is assumed to have up to 20,000 pounds of cargo that can go from over one support to over
  the other. Unless it rests on the steer axle, it's also assumed to slide up to eight 6-inch holes each
  way, though never so far that it joins the group ahead.
- In the example federal tables, any number of axles count as a single axle within 40 inches, and as a
  tandem within 96. Both are group limits, so only a group allowance raises them. The bridge formula
  applies as well, except to a pair within 96 inches, and it counts each axle however close they are.
- Those tables go up to nine axles and 200 feet. A longer run gets the bridge limit for 200 feet, which
  allows 20,000 pounds on every axle, so it's too low only for heavier axles than that.
