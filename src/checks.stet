// Checks every run of a truck's axles against the limit that governs it.

import ./limits { LimitKind, Limits }
import ./permits { Allowance, relax }
import ./rules { are_in_order, comes_before, covers_every_run, governs, is_covered, is_legal }
import ./truck { Inches, Pounds, Run, Truck }

// The lowest of the limits on a run, once the permit has raised those that it names.
pub data Limit { kind: LimitKind, pounds: Pounds, is_from_permit: Bool }

// A run that carries more than its governing limit.
pub data Excess { axles: Run, weight: Int, limit: Limit, pounds_over: Int }

// The tables have no limit for this run, apart from the gross limit.
pub data NotCovered { axles: Run }

// One run's limit. It depends on the spacings, and not on the weights.
pub data Check { axles: Run, limit: Limit }

// Whether the tables cover a check's run, and its limit is the one that governs there.
spec fn has_governing_limit(
  check: Check,
  spacings: [Inches],
  limits: Limits,
  permit: [Allowance],
) -> Bool {
  is_covered(spacings, check.axles, limits)
    and governs(check.limit, spacings, check.axles, limits, permit)
}

spec fn has_run(checks: [Check], run: Run) -> Bool {
  any check in checks { check.axles == run }
}

pub spec fn are_the_checks(
  checks: [Check],
  spacings: [Inches],
  limits: Limits,
  permit: [Allowance],
) -> Bool {
  (every check in checks { has_governing_limit(check, spacings, limits, permit) })
    and every run: Run {
      if run.last <= spacings.size { has_run(checks, run) }
    }
}

pub spec fn are_sorted(checks: [Check]) -> Bool {
  every later in 0..checks.size {
    every earlier in 0..later { comes_before(checks[earlier].axles, checks[later].axles) }
  }
}

pub spec fn is_within(truck: Truck, checks: [Check]) -> Bool {
  every check in checks {
    Run { first, last } = check.axles
    last < truck.weights.size and truck.weights[first..last + 1].sum() <= check.limit.pounds
  }
}

// Returns a check for each run, in order of first axle and then of last.
pub fn list_checks(truck: Truck, limits: Limits, permit: [Allowance]) -> List<Check>
    fails NotCovered {
  claim succeeds == covers_every_run(truck.spacings, limits)
  claim if succeeds { are_the_checks(result, truck.spacings, limits, permit) }
  claim if succeeds { are_sorted(result) }
  claim if fails e {
    e.axles.last < truck.weights.size and not is_covered(truck.spacings, e.axles, limits)
  }

  var checks = List<Check>()
  for first in 0..truck.weights.size {
    invariant every check in checks { has_governing_limit(check, truck.spacings, limits, permit) }
    invariant are_sorted(checks) and every check in checks { check.axles.first < first }

    for last in first..truck.weights.size {
      invariant every check in checks {
        check.axles.first < first or (check.axles.first == first and check.axles.last < last)
      }

      invariant every run: Run {
        if truck.has(run) and (run.first < first or (run.first == first and run.last < last)) {
          has_run(checks, run)
        }
      }

      axles = Run { first, last }
      limit = governing_limit(truck, axles, limits, permit) else fail NotCovered { axles }
      checks.push(Check { axles, limit })
    }
  }

  checks
}

pub fn find_excesses(truck: Truck, checks: [Check]) -> List<Excess> {
  claim if are_sorted(checks) { are_in_order(result) }

  checks.filter_map(check => check.excess(truck))
}

pub fn passes(truck: Truck, checks: [Check]) -> Bool {
  claim result == is_within(truck, checks)

  checks.all(check => check.excess(truck) is none)
}

pub proof fn passing_is_legal(truck: Truck, checks: [Check], limits: Limits, permit: [Allowance]) {
  require are_the_checks(checks, truck.spacings, limits, permit)
  claim is_within(truck, checks) == is_legal(truck, limits, permit)
}

fn Check.excess(self, truck: Truck) -> Excess? {
  weight = truck.weight_on(@axles)
  if weight <= @limit.pounds { return none }
  Excess { axles: @axles, weight, limit: @limit, pounds_over: weight - @limit.pounds }
}

// Returns none if the tables don't cover the run. The gross limit isn't enough, since a bridge
// table that lacks the truck's axle count would then pass it unchecked.
fn governing_limit(truck: Truck, run: Run, limits: Limits, permit: [Allowance]) -> Limit? {
  require truck.has(run)
  claim (result is not none) == is_covered(truck.spacings, run, limits)
  claim if result is some(limit) { governs(limit, truck.spacings, run, limits, permit) }

  var lowest: Limit? = none, has_own_limit = false
  for kind in LimitKind.all {
    local = limits.on(truck, run, kind) else continue
    pounds = relax(local, kind, run, permit)
    if kind != :gross { has_own_limit = true }
    if lowest is some(other) and other.pounds <= pounds { continue }
    lowest = Limit { kind, pounds, is_from_permit: pounds > local }
  }

  if has_own_limit { lowest } else { none }
}
