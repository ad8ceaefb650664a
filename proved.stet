// What a station can rely on, stated of the calls that it makes.

import ./axles { Verdict, judge, judge_with_bodies, judge_with_rig }
import ./src/bodies { Body, Slider }
import ./src/lever { Adjustment, Slide }
import ./src/lever_rules { weight_goes_one_way }
import ./src/limits { Limits }
import ./src/permits { Allowance }
import ./src/plan_rules { steps_give }
import ./src/plans { Steps }
import ./src/remedies { Remedy }
import ./src/remedy_rules { can_adjust, none_would_cure }
import ./src/rigs { Kingpin, Rig }
import ./src/rules { is_overweight, local_limit }
import ./src/truck { Inches, Run, Truck }

// Makes either of the calls that give remedies, so that a claim can cover both.
fn judge_either_way(truck: Truck, limits: Limits, permit: [Allowance], bodies: [Body]?) -> Verdict {
  some(known) = bodies else return judge(truck, limits, permit)
  judge_with_bodies(truck, limits, permit, known)
}

// A remedy's predicted truck gets a verdict, with the same total and no excess.
pub fn remedy_passes_when_submitted_again(
  truck: Truck,
  limits: Limits,
  permit: [Allowance],
  bodies: [Body]?,
  choice: Size,
) -> Bool {
  claim result

  first = judge_either_way(truck, limits, permit, bodies) catch _ { return true }
  remedy = first.remedies.get(choice) else return true
  again = judge(remedy.predicted, limits, permit) catch _ { return false }
  again.excesses.is_empty() and again.total_weight == first.total_weight
}

// A remedy takes weight only off one of its supports, and puts it only on the other. Cargo that
// goes forward, or axles that go back, unload the rear one.
pub fn remedy_moves_weight_the_right_way(
  truck: Truck,
  limits: Limits,
  permit: [Allowance],
  bodies: [Body]?,
  choice: Size,
  axle: Size,
) -> Bool {
  require axle < truck.weights.size
  claim result

  verdict = judge_either_way(truck, limits, permit, bodies) catch _ { return true }
  Remedy { lever, adjustment, predicted } = verdict.remedies.get(choice) else return true
  proof weight_goes_one_way(predicted, truck, lever, adjustment, axle)
  unloads_rear = match adjustment {
    :slide(slide) => slide.direction == :back
    :shift(shift) => shift.direction == :forward
  }

  (unloaded, loaded) = if unloads_rear {
    (lever.rear, lever.front)
  } else {
    (lever.front, lever.rear)
  }

  gain = predicted.weights[axle] - truck.weights[axle]
  (gain >= 0 or unloaded.first <= axle <= unloaded.last)
    and (gain <= 0 or loaded.first <= axle <= loaded.last)
}

// An overweight truck isn't sent away with no remedy, if one of its bodies has a slide or a shift
// whose predicted truck would pass.
pub fn no_remedy_is_overlooked(
  truck: Truck,
  limits: Limits,
  permit: [Allowance],
  bodies: [Body],
  choice: Size,
  adjustment: Adjustment,
) -> ProofOnly<Bool> {
  require choice < bodies.size
  claim result

  verdict = judge_with_bodies(truck, limits, permit, bodies) catch _ { return proof_only(true) }
  if verdict.excesses.is_empty() or not verdict.remedies.is_empty() { return proof_only(true) }
  proof none_would_cure(verdict.remedies, bodies, choice, adjustment, truck, limits, permit)
  after = bodies[choice].lever.predict(truck, adjustment) else return proof_only(true)
  again = judge(after, limits, permit) catch _ { return proof_only(true) }
  proof_only(not (can_adjust(bodies[choice], adjustment) and again.excesses.is_empty()))
}

// A plan's predicted truck gets a verdict with the same rig and permit, once any kingpin distance
// is taped again. It's legal, and is lighter by exactly the pieces that came off.
pub fn plan_passes_when_submitted_again(
  truck: Truck,
  limits: Limits,
  permit: [Allowance],
  rig: Rig,
) -> Bool {
  claim result

  first = judge_with_rig(truck, limits, permit, rig) catch _ { return true }
  plan = first.plan else return true
  retaped = tape_again(rig, plan.steps) else return false
  again = judge_with_rig(plan.predicted, limits, permit, retaped) catch _ { return false }
  taken_off = rig.pieces[..plan.steps.pieces_off].sum(piece => Int(piece.pounds))
  again.excesses.is_empty()
    and again.overlength is none
    and again.total_weight == first.total_weight - taken_off
}

// Returns the rig with the kingpin distance that these steps leave, or none if that's out of range.
fn tape_again(rig: Rig, steps: Steps) -> Rig? {
  some(kingpin) = rig.kingpin else return rig
  some(slide) = steps.trailer else return rig
  gain = if slide.direction == :back { slide.inches } else { -slide.inches }
  Rig { ..rig, kingpin: Kingpin { ..kingpin, distance: try Inches.of(kingpin.distance + gain) } }
}

// A plan asks for no piece or hole that the rig doesn't have.
pub fn plan_stays_within_the_rig(
  truck: Truck,
  limits: Limits,
  permit: [Allowance],
  rig: Rig,
) -> Bool {
  claim result

  verdict = judge_with_rig(truck, limits, permit, rig) catch _ { return true }
  steps = verdict.plan?.steps else return true
  steps.pieces_off <= rig.pieces.size
    and ends_at_a_hole(steps.trailer, rig.slider)
    and ends_at_a_hole(steps.fifth_wheel, rig.fifth_wheel)
}

fn ends_at_a_hole(slide: Slide?, slider: Slider?) -> Bool {
  some(taken) = slide else return true
  some(row) = slider else return false
  left = if taken.direction == :back { row.holes_back } else { row.holes_forward }
  taken.inches % row.hole_spacing == 0 and taken.inches / row.hole_spacing <= left
}

// If any steps that a rig can take give a truck that would pass, a driver who's overweight or
// overlength gets a plan, and loses no more pieces than those steps would take off.
pub fn no_piece_comes_off_needlessly(
  truck: Truck,
  limits: Limits,
  permit: [Allowance],
  rig: Rig,
  steps: Steps,
  after: Truck,
) -> Bool {
  claim if steps_give(after, truck, rig, steps) { result }

  verdict = judge_with_rig(truck, limits, permit, rig) catch _ { return true }
  again = judge(after, limits, permit) catch _ { return true }
  retaped = tape_again(rig, steps) else return true
  if verdict.excesses.is_empty() and verdict.overlength is none { return true }
  if not again.excesses.is_empty() or retaped.overlength() is not none { return true }
  verdict.plan is some(plan) and plan.steps.pieces_off <= steps.pieces_off
}

// No permit gets a truck past a kingpin limit. A driver who's told how many inches it's over, and
// shortens the distance by that many, is exactly at the limit.
pub fn kingpin_limit_holds_under_any_permit(
  truck: Truck,
  limits: Limits,
  permit: [Allowance],
  rig: Rig,
) -> Bool {
  claim result

  verdict = judge_with_rig(truck, limits, permit, rig) catch _ { return true }
  some(Kingpin { distance, limit }) = rig.kingpin else return verdict.overlength is none
  if verdict.overlength is some(inches) { distance - inches == limit } else { distance <= limit }
}

// A truck that's legal without a permit is legal with any.
pub fn permit_never_hurts(truck: Truck, limits: Limits, permit: [Allowance]) -> Bool {
  claim result

  without = judge(truck, limits, []) catch _ { return true }
  with_permit = judge(truck, limits, permit) catch _ { return false }
  with_permit.excesses.is_empty() or not without.excesses.is_empty()
}

// Whatever else a permit says, a truck isn't passed over its gross limit unless that's named.
pub fn gross_limit_holds_unless_named(truck: Truck, limits: Limits, permit: [Allowance]) -> Bool {
  claim result

  verdict = judge(truck, limits, permit) catch _ { return true }
  spec whole = Run { first: 0, last: truck.spacings.size }
  prove local_limit(truck.spacings, whole, :gross, limits) == limits.gross
  prove if verdict.excesses.is_empty() { not is_overweight(truck, whole, limits, permit) }
  not verdict.excesses.is_empty()
    or verdict.total_weight <= limits.gross
    or permit.any(line => line.kind == :gross and line.pounds >= verdict.total_weight)
}

// The same goes for each axle behind the front one.
pub fn axle_limit_holds_unless_named(
  truck: Truck,
  limits: Limits,
  permit: [Allowance],
  axle: Size,
) -> Bool {
  require 0 < axle < truck.weights.size
  claim result

  verdict = judge(truck, limits, permit) catch _ { return true }
  spec alone = Run { first: axle, last: axle }
  prove local_limit(truck.spacings, alone, :axle, limits) == limits.axle
  prove if verdict.excesses.is_empty() { not is_overweight(truck, alone, limits, permit) }
  not verdict.excesses.is_empty()
    or truck.weights[axle] <= limits.axle
    or permit.any(line => line.kind == :axle and line.pounds >= truck.weights[axle])
}
