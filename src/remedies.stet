// Searches for the smallest adjustments that make an overweight truck legal.

import ./bodies { Body, Cargo, Slider }
import ./checks { Check, NotCovered, are_the_checks, list_checks, passes }
import ./lever { Adjustment, Direction, Lever, Shift, Slide }
import ./lever_rules { is_prediction }
import ./limits { Limits }
import ./permits { Allowance }
import ./rules { can_make, can_shift, can_slide, cures, weighs_the_same }
import ./truck { Inches, Pounds, Truck }

// An adjustment that's enough by itself, and the weights and spacings that it should give.
pub data Remedy { lever: Lever, adjustment: Adjustment, predicted: Truck }

// Returns the shortest slide that works, and then the lightest shift. `checks` are the truck's.
pub fn find_remedies(
  truck: Truck,
  body: Body,
  checks: [Check],
  limits: Limits,
  permit: [Allowance],
) -> List<Remedy> {
  require truck.has(body.lever.rear)
  proved require are_the_checks(checks, truck.spacings, limits, permit)
  claim every remedy in result { cures(remedy, truck, limits, permit) }
  claim every remedy in result { can_make(body, remedy) }

  var remedies = List<Remedy>()
  if body.slider is some(slider)
      and find_slide(truck, body.lever, slider, limits, permit) is some(remedy) {
    remedies.push(remedy)
  }

  if body.cargo is some(cargo) and find_shift(truck, body.lever, cargo, checks) is some(remedy) {
    remedies.push(remedy)
  }

  remedies
}

// A slide changes the spacings, and so the limits and perhaps the groups. A longer one can fail
// where a shorter one passes, and the reverse, so each hole is tried in turn.
fn find_slide(
  truck: Truck,
  lever: Lever,
  slider: Slider,
  limits: Limits,
  permit: [Allowance],
) -> Remedy? {
  require truck.has(lever.rear)
  claim if result is some(remedy) { cures(remedy, truck, limits, permit) }
  claim if result is some(remedy) {
    remedy.lever == lever and can_slide(slider, remedy.adjustment)
  }

  for holes in 1..=max(slider.holes(:forward), slider.holes(:back)) {
    inches = try Inches.of(holes * slider.hole_spacing)
    for direction in Direction.all {
      if holes > slider.holes(direction) { continue }
      adjustment = Adjustment.slide(Slide { direction, inches })
      predicted = lever.predict(truck, adjustment) else continue
      checks = list_checks(predicted, limits, permit) catch NotCovered(_) { continue }
      if passes(predicted, checks) { return Remedy { lever, adjustment, predicted } }
    }
  }

  none
}

// A shift leaves the spacings alone, so the truck's checks still apply.
fn find_shift(truck: Truck, lever: Lever, cargo: Cargo, checks: [Check]) -> Remedy? {
  require truck.has(lever.rear)
  claim if result is some(remedy) {
    is_prediction(remedy.predicted, truck, lever, remedy.adjustment)
      and weighs_the_same(remedy.predicted, truck)
      and remedy.predicted.spacings == truck.spacings
      and passes(remedy.predicted, checks)
  }

  claim if result is some(remedy) {
    remedy.lever == lever and can_shift(cargo, remedy.adjustment)
  }

  for pieces in 1..=max(cargo.pieces(:forward), cargo.pieces(:back)) {
    pounds = try Pounds.of(pieces * cargo.piece)
    for direction in Direction.all {
      if pieces > cargo.pieces(direction) { continue }
      adjustment = Adjustment.shift(Shift { direction, inches: cargo.distance, pounds })
      predicted = lever.predict(truck, adjustment) else continue
      if passes(predicted, checks) { return Remedy { lever, adjustment, predicted } }
    }
  }

  none
}
