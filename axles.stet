// Judges a truck's axle weights for a weigh station's C program.

import ./src/bodies { Body, usual_body }
import ./src/checks { Excess, find_excesses, list_checks }
import ./src/guess_rules {
  is_one_group, is_usual_body, is_within_reach, usual_body_is_within_reach,
}
import ./src/limits { Limits, find_conflict }
import ./src/permits { Allowance }
import ./src/plan_rules { is_the_best }
import ./src/plans { Plan, find_plan }
import ./src/remedies { Remedy, find_remedies }
import ./src/remedy_rules { add_a_body, are_the_best, are_the_remedies, can_make, cures }
import ./src/rig_rules { carries_trailer, inches_too_long }
import ./src/rigs { Rig, Tractor }
import ./src/rules {
  are_in_order, are_the_excesses, conflicts, covers_every_run, is_consistent, is_covered, is_legal,
}
import ./src/truck { Group, Inches, Run, Truck }

pub data Verdict {
  total_weight: Int,
  // From front to back.
  groups: List<Group>,
  // In order of first axle, and then of last. The truck is legal if there are none.
  excesses: List<Excess>,
  // Alternatives, each of which cures every excess. A legal truck has none.
  remedies: List<Remedy>,
}

// A verdict on a tractor and one trailer, with a plan in place of remedies. The truck is legal if
// it has no excess and no overlength.
pub data RigVerdict {
  total_weight: Int,
  // From front to back.
  groups: List<Group>,
  // In order of first axle, and then of last.
  excesses: List<Excess>,
  // It's none if the truck is legal, or if nothing that the rig can do would make it so.
  plan: Plan?,
  // How far the kingpin distance is over its limit. It's none if it isn't, or wasn't given.
  overlength: Inches?,
}

// Why a truck got no verdict.
pub type Problem =
  // The tables have no axle, group or bridge limit for this run.
  | not_covered(Run)
  // The row at this position gives another limit for an earlier row's axle count and span.
  | group_row_conflicts(Size)
  | bridge_row_conflicts(Size)
  // The body at this position rests on an axle that the truck doesn't have.
  | body_not_on_truck(Size)
  // The rig's tractor has fewer than two axles.
  | tractor_too_short
  // The rig's tractor leaves the trailer no axle.
  | tractor_too_long
  // The rig's tractor weighs more than its axles do.
  | tractor_too_heavy

spec fn can_judge(truck: Truck, limits: Limits) -> Bool {
  is_consistent(limits.group_table)
    and is_consistent(limits.bridge_table)
    and covers_every_run(truck.spacings, limits)
}

// Whether the run, row or body that a refusal names really has that fault.
spec fn names_a_real_fault(problem: Problem, truck: Truck, limits: Limits, bodies: [Body]) -> Bool {
  match problem {
    :not_covered(run) =>
      run.last < truck.weights.size and not is_covered(truck.spacings, run, limits)
    :group_row_conflicts(at) => conflicts(limits.group_table, at)
    :bridge_row_conflicts(at) => conflicts(limits.bridge_table, at)
    :body_not_on_truck(at) => at < bodies.size and bodies[at].lever.rear.last >= truck.weights.size
    :tractor_too_short | :tractor_too_long | :tractor_too_heavy => false
  }
}

spec fn names_the_tractors_fault(problem: Problem, truck: Truck, tractor: Tractor) -> Bool {
  count = tractor.axle_count
  (problem is :tractor_too_short and count < 2)
    or (problem is :tractor_too_long and count >= truck.weights.size)
    or (problem is :tractor_too_heavy
      and 2 <= count < truck.weights.size
      and tractor.pounds > truck.weights[..count].sum())
}

// Whether a verdict has the truck's total and exactly its excesses, in order, and each remedy in it
// cures them. A legal truck has neither.
spec fn lists_excesses_and_cures(
  verdict: Verdict,
  truck: Truck,
  limits: Limits,
  permit: [Allowance],
) -> Bool {
  verdict.total_weight == truck.weights.sum()
    and are_the_excesses(verdict.excesses, truck, limits, permit)
    and are_in_order(verdict.excesses)
    and verdict.excesses.is_empty() == is_legal(truck, limits, permit)
    and (verdict.remedies.is_empty() or not verdict.excesses.is_empty())
    and every remedy in verdict.remedies { cures(remedy, truck, limits, permit) }
}

// Checks every run of a truck's axles, and looks for remedies by guessing from the spacings what
// can move. For a truck with no permit, pass an empty one.
export fn judge(truck: Truck, limits: Limits, permit: [Allowance]) -> Verdict fails Problem {
  claim succeeds == can_judge(truck, limits)
  claim if fails problem { names_a_real_fault(problem, truck, limits, []) }
  claim if succeeds { lists_excesses_and_cures(result, truck, limits, permit) }
  claim if succeeds { result.groups == truck.groups(limits.group_spacing) }
  claim if succeeds {
    every remedy in result.remedies { is_within_reach(remedy, truck, limits.group_spacing) }
  }

  claim if succeeds and not is_legal(truck, limits, permit) {
    if is_one_group(truck.spacings, limits.group_spacing) {
      result.remedies.is_empty()
    } else {
      any body: Body {
        is_usual_body(body, truck.spacings, limits.group_spacing)
          and are_the_best(result.remedies, body, truck, limits, permit)
      }
    }
  }

  bodies: List<Body> = if usual_body(truck, limits.group_spacing) is some(body) {
    [body]
  } else {
    []
  }

  verdict = judge_with_bodies(truck, limits, permit, bodies)
  prove every remedy in verdict.remedies {
    is_within_reach(remedy, truck, limits.group_spacing)
  } by {
    usual_body_is_within_reach(bodies[0], remedy, truck, limits.group_spacing)
  }

  verdict
}

// Does the same as `judge`, for a caller that knows what can move. Each body gets at most one slide
// and one shift.
export fn judge_with_bodies(
  truck: Truck,
  limits: Limits,
  permit: [Allowance],
  bodies: [Body],
) -> Verdict fails Problem {
  claim succeeds
    == (can_judge(truck, limits) and bodies.all(body => body.lever.rear.last < truck.weights.size))
  claim if fails problem { names_a_real_fault(problem, truck, limits, bodies) }
  claim if succeeds { lists_excesses_and_cures(result, truck, limits, permit) }
  claim if succeeds { result.groups == truck.groups(limits.group_spacing) }
  claim if succeeds {
    every remedy in result.remedies {
      any body in bodies { can_make(body, remedy) }
    }
  }

  claim if succeeds and not is_legal(truck, limits, permit) {
    are_the_remedies(result.remedies, bodies, truck, limits, permit)
  }

  if find_conflict(limits.group_table) is some(at) { fail :group_row_conflicts(at) }
  if find_conflict(limits.bridge_table) is some(at) { fail :bridge_row_conflicts(at) }
  if bodies.find_where(body => not truck.has(body.lever.rear)) is some(at) {
    fail :body_not_on_truck(at)
  }

  checks = list_checks(truck, limits, permit) catch e { fail :not_covered(e.axles) }
  excesses = find_excesses(truck, checks)
  prove are_the_excesses(excesses, truck, limits, permit)
  prove excesses.is_empty() == is_legal(truck, limits, permit)

  var remedies = List<Remedy>()
  if not excesses.is_empty() {
    for done, body in bodies {
      invariant are_the_remedies(remedies, bodies[..done], truck, limits, permit)
      invariant every remedy in remedies { cures(remedy, truck, limits, permit) }

      found = find_remedies(truck, body, checks, limits, permit)
      proof add_a_body(remedies, found, bodies, done, truck, limits, permit)
      remedies.append(found)
    }
  }

  Verdict {
    total_weight: truck.total_weight(),
    groups: truck.groups(limits.group_spacing),
    excesses,
    remedies,
  }
}

// Checks a tractor and one trailer as `judge` does, and any kingpin distance too. It plans which
// pieces to take off and how to slide the trailer's axles and the fifth wheel, and guesses nothing.
export fn judge_with_rig(truck: Truck, limits: Limits, permit: [Allowance], rig: Rig) -> RigVerdict
    fails Problem {
  claim succeeds == (can_judge(truck, limits) and carries_trailer(truck, rig.tractor))
  claim if fails problem {
    names_a_real_fault(problem, truck, limits, [])
      or names_the_tractors_fault(problem, truck, rig.tractor)
  }

  claim if succeeds {
    result.total_weight == truck.weights.sum()
      and result.groups == truck.groups(limits.group_spacing)
      and are_the_excesses(result.excesses, truck, limits, permit)
      and are_in_order(result.excesses)
      and result.excesses.is_empty() == is_legal(truck, limits, permit)
  }

  claim if succeeds { (result.overlength else 0) == inches_too_long(rig) }
  claim if succeeds {
    if is_legal(truck, limits, permit) and inches_too_long(rig) == 0 {
      result.plan is none
    } else {
      is_the_best(result.plan, truck, rig, limits, permit)
    }
  }

  if rig.tractor.axle_count < 2 { fail :tractor_too_short }
  if rig.tractor.axle_count >= truck.weights.size { fail :tractor_too_long }
  if rig.tractor.fifth_wheel_load(truck) < 0 { fail :tractor_too_heavy }

  Verdict { total_weight, groups, excesses, .. } = judge_with_bodies(truck, limits, permit, [])
  overlength = rig.overlength()
  plan = if excesses.is_empty() and overlength is none {
    none
  } else {
    find_plan(truck, rig, limits, permit)
  }

  RigVerdict { total_weight, groups, excesses, plan, overlength }
}
