// Searches for the best plan that makes an overweight or overlength semi legal.

import ./checker { Checker }
import ./lever { Slide }
import ./lever_rules { weighs_the_same }
import ./limits { Limits }
import ./permits { Allowance }
import ./plan_rules { can_do, cannot_beat, is_preferred, is_the_best, slides_give, steps_give }
import ./rig_rules { carries_trailer, is_fifth_wheel_slid, leaves_kingpin_legal }
import ./rigs { Rig }
import ./rules { is_legal }
import ./slider_rules { is_on_holes, ranks_left, slide_rank }
import ./truck { Truck }

// What the driver is to do, in this order.
pub data Steps {
  // How many of the rig's pieces come off, from the first.
  pieces_off: Size,
  trailer: Slide?,
  fifth_wheel: Slide?,
}

// Steps that make the truck legal, and the weights and spacings that they should give.
pub data Plan { steps: Steps, pounds_off: Int, predicted: Truck }

// A plan in the making, with the truck that its steps so far would give.
data Draft { steps: Steps, truck: Truck }

// Of two plans that take off the same pieces, the one with the lower cost is better. Costs are
// compared by these fields, in this order.
data Cost {
  slide_count: Int,
  total_inches: Int,
  fifth_wheel_inches: Int,
  trailer_goes_back: Bool,
  fifth_wheel_goes_back: Bool,
}

Cost is Ordered

// One more piece can help, do harm, or make up for the one before, so each count is tried in turn.
pub fn find_plan(truck: Truck, rig: Rig, limits: Limits, permit: [Allowance]) -> Plan? {
  require rig.tractor.fits(truck)
  claim is_the_best(result, truck, rig, limits, permit)

  var checker = Checker(limits, permit)
  for count in 0..=rig.pieces.size {
    // Nothing works with fewer pieces off.
    invariant every other: Steps {
      every after: Truck {
        if steps_give(after, truck, rig, other)
            and is_legal(after, limits, permit)
            and leaves_kingpin_legal(rig, other.trailer) {
          other.pieces_off >= count
        }
      }
    }

    unloaded = rig.tractor.take_off(truck, rig.pieces[..count]) else continue
    best = find_slides(unloaded, count, rig, edit checker) else continue
    pounds_off = truck.total_weight() - unloaded.total_weight()
    return Plan { steps: best.steps, pounds_off, predicted: best.truck }
  }

  none
}

// Returns the best way to finish a plan whose pieces have come off.
fn find_slides(unloaded: Truck, pieces_off: Size, rig: Rig, edit checker: Checker) -> Draft? {
  require rig.tractor.fits(unloaded)
  proved require carries_trailer(unloaded, rig.tractor) and pieces_off <= rig.pieces.size

  claim if result is some(Draft { steps, truck: predicted }) {
    steps.pieces_off == pieces_off
      and can_do(rig, steps)
      and slides_give(predicted, unloaded, rig.tractor, steps)
      and is_legal(predicted, checker.limits, checker.permit)
      and leaves_kingpin_legal(rig, steps.trailer)
      and carries_trailer(predicted, rig.tractor)
      and weighs_the_same(predicted, unloaded)
  }

  claim every other: Steps {
    if other.pieces_off == pieces_off and can_do(rig, other) {
      cannot_beat(other, result?.steps, unloaded, rig, checker.limits, checker.permit)
    }
  }

  var best: Draft? = none, trailer: Slide? = none
  loop {
    // No earlier slide of the trailer's axles gives a better plan.
    invariant is_on_holes(trailer, rig.slider)
    invariant every other: Steps {
      if other.pieces_off == pieces_off
          and can_do(rig, other)
          and slide_rank(other.trailer) < slide_rank(trailer) {
        cannot_beat(other, best?.steps, unloaded, rig, checker.limits, checker.permit)
      }
    }

    decreases ranks_left(trailer)

    if rig.kingpin_allows(trailer) and rig.tractor.slide_trailer(unloaded, trailer) is some(slid) {
      draft = Draft { steps: Steps { pieces_off, trailer, fifth_wheel: none }, truck: slid }
      if find_fifth_wheel_slide(draft, rig, best?.steps, edit checker) is some(better) {
        best = better
      }
    }

    trailer = rig.slider?.next_slide(trailer) else return best
  }
}

// Completes a draft with the first of the fifth wheel's slides that makes its truck legal, which
// may be no slide. Returns none if there's no such plan, or if it's no better than `rival`.
fn find_fifth_wheel_slide(draft: Draft, rig: Rig, rival: Steps?, edit checker: Checker) -> Draft? {
  proved require carries_trailer(draft.truck, rig.tractor)
  proved require if rival is some(other) { other.pieces_off == draft.steps.pieces_off }

  claim if result is some(Draft { steps, truck: predicted }) {
    steps == Steps { ..draft.steps, fifth_wheel: steps.fifth_wheel }
      and is_on_holes(steps.fifth_wheel, rig.fifth_wheel)
      and is_fifth_wheel_slid(predicted, draft.truck, rig.tractor, steps.fifth_wheel)
      and is_legal(predicted, checker.limits, checker.permit)
      and carries_trailer(predicted, rig.tractor)
      and weighs_the_same(predicted, draft.truck)
      and if rival is some(other) { is_preferred(steps, other) } else { true }
  }

  claim every slide: Slide? {
    every after: Truck {
      if is_on_holes(slide, rig.fifth_wheel)
          and is_fifth_wheel_slid(after, draft.truck, rig.tractor, slide)
          and is_legal(after, checker.limits, checker.permit) {
        (result?.steps else rival) is some(best)
          and is_preferred(best, Steps { ..draft.steps, fifth_wheel: slide })
      }
    }
  }

  var fifth_wheel: Slide? = none
  loop {
    // No earlier slide works.
    invariant is_on_holes(fifth_wheel, rig.fifth_wheel)
    invariant every slide: Slide? {
      every after: Truck {
        if is_on_holes(slide, rig.fifth_wheel)
            and is_fifth_wheel_slid(after, draft.truck, rig.tractor, slide)
            and is_legal(after, checker.limits, checker.permit) {
          slide_rank(slide) >= slide_rank(fifth_wheel)
        }
      }
    }

    decreases ranks_left(fifth_wheel)

    // The later slides cost even more.
    steps = Steps { ..draft.steps, fifth_wheel }
    if rival is some(other) and other.cost() <= steps.cost() { return none }

    if rig.tractor.slide_fifth_wheel(draft.truck, fifth_wheel) is some(truck)
        and checker.would_pass(truck) {
      return Draft { steps, truck }
    }

    fifth_wheel = rig.fifth_wheel?.next_slide(fifth_wheel) else return none
  }
}

fn Steps.cost(self) -> Cost {
  trailer_inches: Int = @trailer?.inches else 0
  fifth_wheel_inches: Int = @fifth_wheel?.inches else 0
  Cost {
    slide_count: [@trailer, @fifth_wheel].count(slide => slide is not none),
    total_inches: trailer_inches + fifth_wheel_inches,
    fifth_wheel_inches,
    trailer_goes_back: @trailer?.direction == :back,
    fifth_wheel_goes_back: @fifth_wheel?.direction == :back,
  }
}
