// Which plan a rig's verdict has to give. Claims are stated in these terms, which share no code
// with the search.

import ./limits { Limits }
import ./permits { Allowance }
import ./plans { Plan, Steps }
import ./rig_rules {
  carries_trailer, is_fifth_wheel_slid, is_taken_off, is_trailer_slid, leaves_kingpin_legal,
  weight_of,
}
import ./rigs { Rig, Tractor }
import ./rules { is_legal }
import ./slider_rules { inches_of, is_back, is_on_holes }
import ./truck { Truck }

pub spec fn can_do(rig: Rig, steps: Steps) -> Bool {
  steps.pieces_off <= rig.pieces.size
    and is_on_holes(steps.trailer, rig.slider)
    and is_on_holes(steps.fifth_wheel, rig.fifth_wheel)
}

// Whether `after` is what a plan's slides make of a truck whose pieces have come off.
pub spec fn slides_give(after: Truck, unloaded: Truck, tractor: Tractor, steps: Steps) -> Bool {
  any slid: Truck {
    is_trailer_slid(slid, unloaded, tractor, steps.trailer)
      and is_fifth_wheel_slid(after, slid, tractor, steps.fifth_wheel)
  }
}

// Whether the rig can take these steps, and `after` is what they make of `truck`.
pub spec fn steps_give(after: Truck, truck: Truck, rig: Rig, steps: Steps) -> Bool {
  can_do(rig, steps) and any unloaded: Truck {
    is_taken_off(unloaded, truck, rig.tractor, rig.pieces[..steps.pieces_off])
      and slides_give(after, unloaded, rig.tractor, steps)
  }
}

// Whether a plan's predicted truck is the one that its steps give, is legal, and is lighter by just
// its pieces.
pub spec fn works(plan: Plan, truck: Truck, rig: Rig, limits: Limits, permit: [Allowance]) -> Bool {
  steps_give(plan.predicted, truck, rig, plan.steps)
    and is_legal(plan.predicted, limits, permit)
    and leaves_kingpin_legal(rig, plan.steps.trailer)
    and carries_trailer(plan.predicted, rig.tractor)
    and plan.pounds_off == weight_of(rig.pieces[..plan.steps.pieces_off])
    and plan.predicted.weights.sum() == truck.weights.sum() - plan.pounds_off
}

pub spec fn slide_count(steps: Steps) -> Int {
  (if steps.trailer is none { 0 } else { 1 }) + (if steps.fifth_wheel is none { 0 } else { 1 })
}

// Whether `a` is the better of two plans, or they're the same.
pub spec fn is_preferred(a: Steps, b: Steps) -> Bool {
  if a.pieces_off != b.pieces_off { return a.pieces_off < b.pieces_off }
  if slide_count(a) != slide_count(b) { return slide_count(a) < slide_count(b) }
  a_inches = inches_of(a.trailer) + inches_of(a.fifth_wheel)
  b_inches = inches_of(b.trailer) + inches_of(b.fifth_wheel)
  if a_inches != b_inches { return a_inches < b_inches }
  if inches_of(a.fifth_wheel) != inches_of(b.fifth_wheel) {
    return inches_of(a.fifth_wheel) < inches_of(b.fifth_wheel)
  }

  if is_back(a.trailer) != is_back(b.trailer) { return is_back(b.trailer) }
  is_back(b.fifth_wheel) or not is_back(a.fifth_wheel)
}

// Whether this plan works and is preferred to each that does, or is none and none does.
pub spec fn is_the_best(
  plan: Plan?,
  truck: Truck,
  rig: Rig,
  limits: Limits,
  permit: [Allowance],
) -> Bool {
  (if plan is some(found) { works(found, truck, rig, limits, permit) } else { true })
    and every other: Steps {
      every after: Truck {
        if steps_give(after, truck, rig, other)
            and is_legal(after, limits, permit)
            and leaves_kingpin_legal(rig, other.trailer) {
          plan is some(found) and is_preferred(found.steps, other)
        }
      }
    }
}

// Whether a plan's slides would leave the unloaded truck illegal, or are no better than `best`.
pub spec fn cannot_beat(
  steps: Steps,
  best: Steps?,
  unloaded: Truck,
  rig: Rig,
  limits: Limits,
  permit: [Allowance],
) -> Bool {
  every after: Truck {
    if slides_give(after, unloaded, rig.tractor, steps)
        and is_legal(after, limits, permit)
        and leaves_kingpin_legal(rig, steps.trailer) {
      best is some(found) and is_preferred(found, steps)
    }
  }
}
