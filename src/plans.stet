// Searches for the best plan that makes an overweight or overlength semi legal.

import ./bodies { Slider }
import ./checker { Checker }
import ./lever { Direction, Slide }
import ./limits { Limits }
import ./permits { Allowance }
import ./plan_rules {
  are_ranked, can_do, cannot_beat, is_on_holes, is_preferred, is_the_best, slide_rank, slides_give,
  steps_give,
}
import ./rig_rules { carries_trailer, is_fifth_wheel_slid, leaves_kingpin_legal }
import ./rigs { Rig, Tractor }
import ./rules { is_legal, weighs_the_same }
import ./truck { Inches, Truck }

// What the driver is to do, in this order.
pub data Steps {
  // How many of the rig's pieces come off, from the first.
  pieces_off: Size,
  trailer: Slide?,
  fifth_wheel: Slide?,
}

// Steps that make the truck legal, and the weights and spacings that they should give.
pub data Plan { steps: Steps, pounds_off: Int, predicted: Truck }

// One more piece can help, do harm, or make up for the one before, so each count is tried in turn.
pub fn find_plan(truck: Truck, rig: Rig, limits: Limits, permit: [Allowance]) -> Plan? {
  require rig.tractor.fits(truck)
  claim is_the_best(result, truck, rig, limits, permit)

  var checker = Checker(limits, permit)
  for count in 0..=rig.pieces.size {
    // Nothing works with fewer pieces off.
    invariant every other: Steps {
      every after: Truck {
        if steps_give(after, truck, rig, other)
            and is_legal(after, limits, permit)
            and leaves_kingpin_legal(rig, other.trailer) {
          other.pieces_off >= count
        }
      }
    }

    unloaded = rig.tractor.take_off(truck, rig.pieces[..count]) else continue
    (steps, predicted) = find_slides(unloaded, count, rig, edit checker) else continue
    return Plan {
      steps,
      pounds_off: rig.pieces[..count].sum(piece => Int(piece.pounds)),
      predicted,
    }
  }

  none
}

// Returns the best way to finish a plan whose pieces have come off, and the truck that it gives.
fn find_slides(
  unloaded: Truck,
  pieces_off: Size,
  rig: Rig,
  edit checker: Checker,
) -> (Steps, Truck)? {
  require rig.tractor.fits(unloaded)
  proved require carries_trailer(unloaded, rig.tractor) and pieces_off <= rig.pieces.size

  claim if result is some((steps, predicted)) {
    steps.pieces_off == pieces_off
      and can_do(rig, steps)
      and slides_give(predicted, unloaded, rig.tractor, steps)
      and is_legal(predicted, checker.limits, checker.permit)
      and leaves_kingpin_legal(rig, steps.trailer)
      and carries_trailer(predicted, rig.tractor)
      and weighs_the_same(predicted, unloaded)
  }

  claim every other: Steps {
    if other.pieces_off == pieces_off and can_do(rig, other) {
      cannot_beat(other, result, unloaded, rig, checker.limits, checker.permit)
    }
  }

  var best: (Steps, Truck)? = none
  trailer_slides = list_slides(rig.slider)
  fifth_wheel_slides = list_slides(rig.fifth_wheel)
  for done, trailer in trailer_slides {
    invariant every other: Steps {
      if other.pieces_off == pieces_off
          and can_do(rig, other)
          and trailer_slides[..done].has(other.trailer) {
        cannot_beat(other, best, unloaded, rig, checker.limits, checker.permit)
      }
    }

    if not rig.kingpin_allows(trailer) { continue }
    slid = rig.tractor.slide_trailer(unloaded, trailer) else continue
    so_far = Steps { pieces_off, trailer, fifth_wheel: none }
    best =
      finish(so_far, slid, rig.tractor, fifth_wheel_slides, best?.0, edit checker) else continue
  }

  best
}

// Finishes a plan with the first of the fifth wheel's slides that works, if that's better than
// `rival`. `slid` is the truck after the steps so far.
fn finish(
  so_far: Steps,
  slid: Truck,
  tractor: Tractor,
  slides: [Slide?],
  rival: Steps?,
  edit checker: Checker,
) -> (Steps, Truck)? {
  proved require carries_trailer(slid, tractor) and are_ranked(slides)
  proved require if rival is some(other) { other.pieces_off == so_far.pieces_off }

  claim if result is some((steps, predicted)) {
    steps == Steps { ..so_far, fifth_wheel: steps.fifth_wheel }
      and slides.has(steps.fifth_wheel)
      and is_fifth_wheel_slid(predicted, slid, tractor, steps.fifth_wheel)
      and is_legal(predicted, checker.limits, checker.permit)
      and carries_trailer(predicted, tractor)
      and weighs_the_same(predicted, slid)
      and if rival is some(other) { is_preferred(steps, other) } else { true }
  }

  claim every fifth_wheel in slides {
    every after: Truck {
      if is_fifth_wheel_slid(after, slid, tractor, fifth_wheel)
          and is_legal(after, checker.limits, checker.permit) {
        (result?.0 else rival) is some(best) and is_preferred(best, Steps { ..so_far, fifth_wheel })
      }
    }
  }

  for fifth_wheel in slides {
    // The later slides cost even more.
    steps = Steps { ..so_far, fifth_wheel }
    if rival is some(other) and other.cost() <= steps.cost() { return none }

    predicted = tractor.slide_fifth_wheel(slid, fifth_wheel) else continue
    if checker.would_pass(predicted) { return (steps, predicted) }
  }

  none
}

// Lists no slide, and then each of a slider's in the order that they're preferred.
fn list_slides(slider: Slider?) -> List<Slide?> {
  claim every slide in result { is_on_holes(slide, slider) }
  claim every slide: Slide? {
    if is_on_holes(slide, slider) { result.has(slide) }
  }

  claim are_ranked(result)

  var slides: List<Slide?> = [none], last: Slide? = none
  while slider?.next_slide(last) is some(next) {
    invariant is_on_holes(last, slider)
    invariant every slide in slides { slide_rank(slide) <= slide_rank(last) }
    invariant every slide: Slide? {
      if is_on_holes(slide, slider) and slide_rank(slide) <= slide_rank(last) { slides.has(slide) }
    }

    decreases (1 << 32) - slide_rank(last)

    slides.push(next)
    last = next
  }

  slides
}

// Of two plans that take off the same pieces, the one with the lower cost is better.
fn Steps.cost(self) -> (Int, Int, Int, Bool, Bool) {
  trailer_inches: Int = @trailer?.inches else 0
  fifth_wheel_inches: Int = @fifth_wheel?.inches else 0
  (
    [@trailer, @fifth_wheel].count(slide => slide is not none),
    trailer_inches + fifth_wheel_inches,
    fifth_wheel_inches,
    @trailer?.direction == :back,
    @fifth_wheel?.direction == :back,
  )
}
