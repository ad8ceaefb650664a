// Searches for the best plan that makes an overweight or overlength semi legal.

import ./bodies { Slider }
import ./checker { Checker }
import ./lever { Slide }
import ./limits { Limits }
import ./permits { Allowance }
import ./plan_rules {
  are_ranked, can_do, cannot_beat, is_on_holes, is_preferred, is_the_best, slide_rank, slides_give,
  steps_give,
}
import ./rig_rules { carries_trailer, is_fifth_wheel_slid, leaves_kingpin_legal }
import ./rigs { Rig, Tractor }
import ./rules { is_legal, weighs_the_same }
import ./truck { Truck }

// What the driver is to do, in this order.
pub data Steps {
  // How many of the rig's pieces come off, from the first.
  pieces_off: Size,
  trailer: Slide?,
  fifth_wheel: Slide?,
}

// Steps that make the truck legal, and the weights and spacings that they should give.
pub data Plan { steps: Steps, pounds_off: Int, predicted: Truck }

// A plan in the making, with the truck that its steps so far would give.
data Draft { steps: Steps, truck: Truck }

// Of two plans that take off the same pieces, the one with the lower cost is better. Costs are
// compared by these fields, in this order.
data Cost {
  slide_count: Int,
  total_inches: Int,
  fifth_wheel_inches: Int,
  trailer_goes_back: Bool,
  fifth_wheel_goes_back: Bool,
}

Cost is Ordered

// One more piece can help, do harm, or make up for the one before, so each count is tried in turn.
pub fn find_plan(truck: Truck, rig: Rig, limits: Limits, permit: [Allowance]) -> Plan? {
  require rig.tractor.fits(truck)
  claim is_the_best(result, truck, rig, limits, permit)

  var checker = Checker(limits, permit)
  for count in 0..=rig.pieces.size {
    // Nothing works with fewer pieces off.
    invariant every other: Steps {
      every after: Truck {
        if steps_give(after, truck, rig, other)
            and is_legal(after, limits, permit)
            and leaves_kingpin_legal(rig, other.trailer) {
          other.pieces_off >= count
        }
      }
    }

    unloaded = rig.tractor.take_off(truck, rig.pieces[..count]) else continue
    best = find_slides(unloaded, count, rig, edit checker) else continue
    pounds_off = truck.total_weight() - unloaded.total_weight()
    return Plan { steps: best.steps, pounds_off, predicted: best.truck }
  }

  none
}

// Returns the best way to finish a plan whose pieces have come off.
fn find_slides(unloaded: Truck, pieces_off: Size, rig: Rig, edit checker: Checker) -> Draft? {
  require rig.tractor.fits(unloaded)
  proved require carries_trailer(unloaded, rig.tractor) and pieces_off <= rig.pieces.size

  claim if result is some(Draft { steps, truck: predicted }) {
    steps.pieces_off == pieces_off
      and can_do(rig, steps)
      and slides_give(predicted, unloaded, rig.tractor, steps)
      and is_legal(predicted, checker.limits, checker.permit)
      and leaves_kingpin_legal(rig, steps.trailer)
      and carries_trailer(predicted, rig.tractor)
      and weighs_the_same(predicted, unloaded)
  }

  claim every other: Steps {
    if other.pieces_off == pieces_off and can_do(rig, other) {
      cannot_beat(other, result?.steps, unloaded, rig, checker.limits, checker.permit)
    }
  }

  var best: Draft? = none
  trailer_slides = list_slides(rig.slider)
  fifth_wheel_slides = list_slides(rig.fifth_wheel)
  for done, trailer in trailer_slides {
    invariant every other: Steps {
      if other.pieces_off == pieces_off
          and can_do(rig, other)
          and trailer_slides[..done].has(other.trailer) {
        cannot_beat(other, best?.steps, unloaded, rig, checker.limits, checker.permit)
      }
    }

    if not rig.kingpin_allows(trailer) { continue }
    slid = rig.tractor.slide_trailer(unloaded, trailer) else continue
    draft = Draft { steps: Steps { pieces_off, trailer, fifth_wheel: none }, truck: slid }
    best = find_fifth_wheel_slide(draft, rig.tractor, fifth_wheel_slides, best?.steps, edit checker)
      else continue
  }

  best
}

// Completes a draft with the first of these slides that makes its truck legal. Returns none if none
// does, or if that plan is no better than `rival`.
fn find_fifth_wheel_slide(
  draft: Draft,
  tractor: Tractor,
  slides: [Slide?],
  rival: Steps?,
  edit checker: Checker,
) -> Draft? {
  proved require carries_trailer(draft.truck, tractor) and are_ranked(slides)
  proved require if rival is some(other) { other.pieces_off == draft.steps.pieces_off }

  claim if result is some(Draft { steps, truck: predicted }) {
    steps == Steps { ..draft.steps, fifth_wheel: steps.fifth_wheel }
      and slides.has(steps.fifth_wheel)
      and is_fifth_wheel_slid(predicted, draft.truck, tractor, steps.fifth_wheel)
      and is_legal(predicted, checker.limits, checker.permit)
      and carries_trailer(predicted, tractor)
      and weighs_the_same(predicted, draft.truck)
      and if rival is some(other) { is_preferred(steps, other) } else { true }
  }

  claim every fifth_wheel in slides {
    every after: Truck {
      if is_fifth_wheel_slid(after, draft.truck, tractor, fifth_wheel)
          and is_legal(after, checker.limits, checker.permit) {
        (result?.steps else rival) is some(best)
          and is_preferred(best, Steps { ..draft.steps, fifth_wheel })
      }
    }
  }

  for fifth_wheel in slides {
    // The later slides cost even more.
    steps = Steps { ..draft.steps, fifth_wheel }
    if rival is some(other) and other.cost() <= steps.cost() { return none }

    predicted = tractor.slide_fifth_wheel(draft.truck, fifth_wheel) else continue
    if checker.would_pass(predicted) { return Draft { steps, truck: predicted } }
  }

  none
}

// Lists no slide, and then each of a slider's in the order that they're preferred.
fn list_slides(slider: Slider?) -> List<Slide?> {
  claim every slide in result { is_on_holes(slide, slider) }
  claim every slide: Slide? {
    if is_on_holes(slide, slider) { result.has(slide) }
  }

  claim are_ranked(result)

  var slides: List<Slide?> = [none], last: Slide? = none
  while slider?.next_slide(last) is some(next) {
    invariant is_on_holes(last, slider)
    invariant every slide in slides { slide_rank(slide) <= slide_rank(last) }
    invariant every slide: Slide? {
      if is_on_holes(slide, slider) and slide_rank(slide) <= slide_rank(last) { slides.has(slide) }
    }

    decreases (1 << 32) - slide_rank(last)

    slides.push(next)
    last = next
  }

  slides
}

fn Steps.cost(self) -> Cost {
  trailer_inches: Int = @trailer?.inches else 0
  fifth_wheel_inches: Int = @fifth_wheel?.inches else 0
  Cost {
    slide_count: [@trailer, @fifth_wheel].count(slide => slide is not none),
    total_inches: trailer_inches + fifth_wheel_inches,
    fifth_wheel_inches,
    trailer_goes_back: @trailer?.direction == :back,
    fifth_wheel_goes_back: @fifth_wheel?.direction == :back,
  }
}
