// Searches for the smallest adjustments that make an overweight truck legal.

import ./bodies { Body, Cargo, Slider }
import ./checks { Check, NotCovered, are_the_checks, list_checks, passes, passing_is_legal }
import ./lever { Adjustment, Direction, Lever, Shift, Slide }
import ./limits { Limits }
import ./permits { Allowance }
import ./remedy_rules { are_the_best, can_make, can_shift, cures, rank, would_cure }
import ./slider_rules { can_slide, is_on_holes, ranks_left, slide_rank }
import ./truck { Pounds, Truck }

// An adjustment that's enough by itself, and the weights and spacings that it should give.
pub data Remedy { lever: Lever, adjustment: Adjustment, predicted: Truck }

// Returns the shortest slide that works, and then the lightest shift. `checks` are the truck's.
pub fn find_remedies(
  truck: Truck,
  body: Body,
  checks: [Check],
  limits: Limits,
  permit: [Allowance],
) -> List<Remedy> {
  require truck.has(body.lever.rear)
  proved require are_the_checks(checks, truck.spacings, limits, permit)
  claim every remedy in result { cures(remedy, truck, limits, permit) }
  claim every remedy in result { can_make(body, remedy) }
  claim are_the_best(result, body, truck, limits, permit)

  var remedies = List<Remedy>()
  if body.slider is some(slider)
      and find_slide(truck, body.lever, slider, limits, permit) is some(remedy) {
    remedies.push(remedy)
  }

  if body.cargo is some(cargo)
      and find_shift(truck, body.lever, cargo, checks, limits, permit) is some(remedy) {
    remedies.push(remedy)
  }

  remedies
}

// A slide changes the spacings, and so the limits and perhaps the groups. A longer one can fail
// where a shorter one passes, and the reverse, so each hole is tried in turn.
fn find_slide(
  truck: Truck,
  lever: Lever,
  slider: Slider,
  limits: Limits,
  permit: [Allowance],
) -> Remedy? {
  require truck.has(lever.rear)
  claim if result is some(remedy) { cures(remedy, truck, limits, permit) }
  claim if result is some(remedy) {
    remedy.lever == lever and can_slide(slider, remedy.adjustment)
  }

  claim every other: Adjustment {
    if can_slide(slider, other) and would_cure(other, lever, truck, limits, permit) {
      result is some(remedy) and rank(remedy.adjustment) <= rank(other)
    }
  }

  var tried: Slide? = none
  while slider.next_slide(tried) is some(slide) {
    // No earlier slide works.
    invariant is_on_holes(tried, slider)
    invariant every other: Adjustment {
      if can_slide(slider, other) and would_cure(other, lever, truck, limits, permit) {
        rank(other) > slide_rank(tried)
      }
    }

    decreases ranks_left(tried)

    if try_slide(truck, lever, slide, limits, permit) is some(remedy) { return remedy }
    tried = slide
  }

  none
}

// Returns none unless the truck is legal after this slide.
fn try_slide(
  truck: Truck,
  lever: Lever,
  slide: Slide,
  limits: Limits,
  permit: [Allowance],
) -> Remedy? {
  require truck.has(lever.rear)
  claim (result is not none) == would_cure(:slide(slide), lever, truck, limits, permit)
  claim if result is some(remedy) {
    remedy.lever == lever
      and remedy.adjustment == :slide(slide)
      and cures(remedy, truck, limits, permit)
  }

  adjustment = Adjustment.slide(slide)
  predicted = try lever.predict(truck, adjustment)
  checks = list_checks(predicted, limits, permit) catch NotCovered(_) { return none }
  proof passing_is_legal(predicted, checks, limits, permit)
  if passes(predicted, checks) { Remedy { lever, adjustment, predicted } } else { none }
}

fn find_shift(
  truck: Truck,
  lever: Lever,
  cargo: Cargo,
  checks: [Check],
  limits: Limits,
  permit: [Allowance],
) -> Remedy? {
  require truck.has(lever.rear)
  proved require are_the_checks(checks, truck.spacings, limits, permit)
  claim if result is some(remedy) { cures(remedy, truck, limits, permit) }
  claim if result is some(remedy) {
    remedy.lever == lever and can_shift(cargo, remedy.adjustment)
  }

  claim every other: Adjustment {
    if can_shift(cargo, other) and would_cure(other, lever, truck, limits, permit) {
      result is some(remedy) and rank(remedy.adjustment) <= rank(other)
    }
  }

  for pieces in 1..=max(cargo.pieces(:forward), cargo.pieces(:back)) {
    // No lighter shift works.
    invariant every other: Adjustment {
      if can_shift(cargo, other) and would_cure(other, lever, truck, limits, permit) {
        other is :shift(cure) and cure.pounds / cargo.piece >= pieces
      }
    }

    pounds = try Pounds.of(pieces * cargo.piece)
    for direction in Direction.all {
      if pieces > cargo.pieces(direction) { continue }
      shift = Shift { direction, inches: cargo.distance, pounds }
      if try_shift(truck, lever, shift, checks, limits, permit) is some(remedy) { return remedy }
    }
  }

  none
}

// A shift leaves the spacings alone, so the truck's checks still apply.
fn try_shift(
  truck: Truck,
  lever: Lever,
  shift: Shift,
  checks: [Check],
  limits: Limits,
  permit: [Allowance],
) -> Remedy? {
  require truck.has(lever.rear)
  proved require are_the_checks(checks, truck.spacings, limits, permit)
  claim (result is not none) == would_cure(:shift(shift), lever, truck, limits, permit)
  claim if result is some(remedy) {
    remedy.lever == lever
      and remedy.adjustment == :shift(shift)
      and cures(remedy, truck, limits, permit)
  }

  adjustment = Adjustment.shift(shift)
  predicted = try lever.predict(truck, adjustment)
  proof passing_is_legal(predicted, checks, limits, permit)
  if passes(predicted, checks) { Remedy { lever, adjustment, predicted } } else { none }
}
