// Judges a truck's axle weights for a weigh station's C program.

import ./src/checks { Excess, NotCovered, find_excesses }
import ./src/limits { Limits, find_conflict }
import ./src/permits { Allowance }
import ./src/truck { Group, Run, Truck }

pub data Verdict {
  total_weight: Int,
  // From front to back.
  groups: List<Group>,
  // In order of first axle, and then of last. The truck is legal if there are none.
  excesses: List<Excess>,
}

// Why a truck got no verdict.
pub type Problem =
  // The tables have no axle, group or bridge limit for this run.
  | not_covered(Run)
  // The row at this position gives another limit for an earlier row's axle count and span.
  | group_row_conflicts(Size)
  | bridge_row_conflicts(Size)

// Checks every run of a truck's axles. For a truck with no permit, pass an empty one.
export fn judge(truck: Truck, limits: Limits, permit: [Allowance]) -> Verdict fails Problem {
  if find_conflict(limits.group_table) is some(at) { fail :group_row_conflicts(at) }
  if find_conflict(limits.bridge_table) is some(at) { fail :bridge_row_conflicts(at) }
  excesses = find_excesses(truck, limits, permit) catch e { fail :not_covered(e.axles) }
  Verdict {
    total_weight: truck.total_weight(),
    groups: truck.groups(limits.group_spacing),
    excesses,
  }
}
