// Tells a search which of its candidate trucks are legal.

import ./checks { Check, NotCovered, are_the_checks, list_checks, passes, passing_is_legal }
import ./limits { Limits }
import ./permits { Allowance }
import ./rules { covers_every_run, is_legal }
import ./truck { Inches, Truck }

// Checks trucks against one set of limits and one permit. Listing the checks is most of a search's
// work, and many candidates have the same spacings, so it keeps the checks that it has listed.
pub type Checker {
  pub readonly limits: read Limits,
  pub readonly permit: [Allowance],
  known: Map<List<Inches>, List<Check>?>,
}
  claim every spacings, listed in @known {
    are_the_checks_if_covered(listed, spacings, @limits, @permit)
  }

// Whether these are the checks for the spacings, or none because the tables don't cover them.
spec fn are_the_checks_if_covered(
  listed: List<Check>?,
  spacings: [Inches],
  limits: Limits,
  permit: [Allowance],
) -> Bool {
  opaque

  some(checks) = listed else return not covers_every_run(spacings, limits)
  are_the_checks(checks, spacings, limits, permit)
}

// This bounds the memory that a search takes. No real rig's slides give so many spacings.
const most_known_checks = 2000

pub fn Checker.new(limits: Limits, permit: [Allowance]) -> Checker {
  Checker { limits, permit, known: Map() }
}

pub fn Checker.would_pass(edit self, truck: Truck) -> Bool {
  claim result == is_legal(truck, @limits, @permit)

  if @known.size >= most_known_checks { @known.clear() }
  listed = @known.get_or_insert_by(truck.spacings, () => covering_checks(truck, @limits, @permit))
  some(checks) = listed else return false
  proof passing_is_legal(truck, checks, @limits, @permit)
  passes(truck, checks)
}

fn covering_checks(truck: Truck, limits: Limits, permit: [Allowance]) -> List<Check>? {
  claim are_the_checks_if_covered(result, truck.spacings, limits, permit)

  list_checks(truck, limits, permit) catch NotCovered(_) { return none }
}
