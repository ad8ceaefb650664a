# Notes

## Open questions
SPEC.md is a brief. These are the choices that its owner should look at first.

- **What can move?** The station passes only weights and spacings, which don't say whether a trailer
  has a slider or where its cargo is. So the library assumes a usual truck, and a caller that knows
  better can describe the real one.
- **What if the tables say nothing about a run?** The truck gets no verdict, since calling it legal
  would skip a check. The gross limit alone doesn't count as covering a run.
- **Does a gross permit lift the bridge limit on the whole truck?** No. It has to name both.
- **Can a permit lower a limit?** No. A figure below the local limit is ignored.

## Rules that must always hold
1. No overweight run of axles is missed, even on a truck that's under its gross limit.
2. Nobody is accused wrongly: each excess has the right axles, the limit that governs them, and the
   exact number of pounds over it.
3. A permit relaxes only the limits that it names, and never makes things worse for its holder.
4. A suggested adjustment never changes the truck's total weight.
5. A driver who follows a suggestion, and gets the predicted weights, passes every check.
6. Only what can move is asked to move, and no further than it can go.
