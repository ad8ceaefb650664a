# Notes

## Open questions
None.

## Rules that must always hold
1. No overweight run of axles is missed, even on a truck that's under its gross limit.
2. Nobody is accused wrongly: each excess has the right axles, the limit that governs them, and the
   exact number of pounds over it.
3. A permit relaxes only the limits that it names, and never makes things worse for its holder.
4. A suggested adjustment never changes the truck's total weight.
5. A driver who follows a suggestion, and gets the predicted weights, passes every check.
6. Only what can move is asked to move, and no further than it can go.
7. A permit line that the station accepts raises only the limits that it names.
8. The station prints every excess that the library finds.
9. A predicted truck, given to the station again with the same permit lines, is accepted and is legal.
10. The station reads a number whole or refuses it, so `18,000` is never 18.

## Other rules
- A weight that equals its limit is legal. There's no tolerance for the scales.
- A weight or a spacing below 1 is rejected. A raised axle has to be left out, since it would otherwise
  count toward a higher bridge limit.
- A run that breaks several limits is one excess, against the lowest. Ties go to an axle limit, then
  group, bridge and gross.
- A truck gets no verdict if the tables say nothing about one of its runs, since calling it legal would
  skip a check. The gross limit alone doesn't count as covering a run.
- A table row applies from exactly its span, with no rounding to feet, until a longer row takes over. So
  the longest row covers all greater spans. Rows that repeat are fine, unless they disagree.
- A group's limits also apply to the shorter runs inside it, so each pair in a tridem is held to the
  tandem limit.
- The exception for two tandems only raises a bridge limit, and only for two whole groups of two axles.
- If several allowances name the same limit, the highest applies. None lowers a limit, so a figure below
  the local one is ignored. The library also ignores an allowance that can't apply.
- A gross permit doesn't lift the bridge limit on the whole truck. It has to name both.
- A remedy is one slide or one shift that cures every excess. Combinations, fifth-wheel slides and
  unloading aren't suggested, and laws on length or kingpin distance aren't checked.
- Each body gets its shortest slide and then its lightest shift, and forward wins a tie. A legal truck
  gets none.
- A transfer is rounded to the nearest pound, or to the even one on a tie. A support's axles share it
  evenly, with any odd pounds on the last of them.
- A remedy may leave as little as one pound on an axle, but no less.
- Weights and spacings don't say what can move, so `judge` guesses one body, across the last gap between
  groups that's at least half as long as the longest gap. It rests on the group ahead of that gap, and on
  all the axles behind it. The guess can be wrong either way: it asks a dump truck to slide its trailing
  booster axle, and finds nothing for a double whose first trailer is nose-heavy.
- That body is assumed to have up to 20,000 pounds of cargo that can go from over one support to over
  the other. Unless it rests on the steer axle, it's also assumed to slide up to eight 6-inch holes each
  way, though never so far that it joins the group ahead.
- In the example federal tables, any number of axles count as a single axle within 40 inches, and as a
  tandem within 96. Both are group limits, so only a group allowance raises them. The bridge formula
  applies as well, and it counts each axle however close they are. But a pair within 96 inches has no
  bridge limit, and so needs no bridge permit.
- Those tables take a span to the nearest foot, with six inches rounding up, for the bridge formula and
  for the 36 feet that two tandems need. The limits at 40 and 96 inches are exact.
- Those tables go up to nine axles and 200 feet. A longer run gets the bridge limit for 200 feet, which
  allows 20,000 pounds on every axle, so it's too low only for heavier axles than that.
- The station refuses a permit line that:
  - gives `axle` or `steer` a lone number. The message shows how one axle is named.
  - names a run that's backward or has an axle that the truck doesn't have, or gives a count of 0.
  - puts a limit where it can never apply: `steer` on any run but 1-1, `axle` on 1-1 or on several axles,
    `group` or `bridge` on one axle or a count of 1, or `gross` on a run that isn't the whole truck.
  - has a figure that isn't a whole number from 1 to 2147483647, in digits alone.
- A refusal exits 2 with no verdict. On standard error it quotes the first such line and says in plain
  words what's wrong, with no source file or type name. Spacings and weights play no part in it.
- A standing permit covers many trucks, so a `group`, `bridge` or `gross` line whose count doesn't fit this
  truck is accepted and does nothing, however large the count is.
- The station reads its arguments in order. If one that's neither a number nor a permit line, such as
  `tandem=40000`, comes before any line that it would refuse, it prints its usage and exits 2.
