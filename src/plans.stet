// Searches for the best plan that makes an overweight semi legal.

import ./bodies { Slider }
import ./checks { Check, NotCovered, list_checks, passes }
import ./lever { Direction, Slide }
import ./limits { Limits }
import ./permits { Allowance }
import ./rigs { Rig }
import ./truck { Inches, Truck }

// What the driver is to do, in this order.
pub data Steps {
  // How many of the rig's pieces come off, from the first.
  pieces_off: Size,
  trailer: Slide?,
  fifth_wheel: Slide?,
}

// Steps that cure every excess, and the weights and spacings that they should give.
pub data Plan { steps: Steps, pounds_off: Int, predicted: Truck }

// The checks for each set of spacings that has been tried, or none if the tables don't cover it.
// Listing them is most of a search's work, and many candidates have the same spacings.
type KnownChecks = Map<List<Inches>, List<Check>?>

// This bounds the memory that a search takes. No real rig's slides give so many spacings.
const most_known_checks = 2000

// One more piece can help, do harm, or make up for the one before, so each count is tried in turn.
pub fn find_plan(truck: Truck, rig: Rig, limits: Limits, permit: [Allowance]) -> Plan? {
  require rig.tractor.fits(truck)

  var known: KnownChecks = Map()
  for count in 0..=rig.pieces.size {
    unloaded = rig.tractor.take_off(truck, rig.pieces[..count]) else continue
    (steps, predicted) = find_slides(unloaded, count, rig, limits, permit, edit known) else continue
    return Plan {
      steps,
      pounds_off: rig.pieces[..count].sum(piece => Int(piece.pounds)),
      predicted,
    }
  }

  none
}

// Returns the best way to finish a plan whose pieces have come off, and the truck that it gives.
fn find_slides(
  unloaded: Truck,
  pieces_off: Size,
  rig: Rig,
  limits: Limits,
  permit: [Allowance],
  edit known: KnownChecks,
) -> (Steps, Truck)? {
  require rig.tractor.fits(unloaded)

  var best: (Steps, Truck)? = none
  fifth_wheel_slides = list_slides(rig.fifth_wheel)
  for trailer in list_slides(rig.slider) {
    slid = rig.tractor.slide_trailer(unloaded, trailer) else continue
    for fifth_wheel in fifth_wheel_slides {
      // The fifth wheel's later slides cost even more.
      steps = Steps { pieces_off, trailer, fifth_wheel }
      if best is some((other, _)) and other.cost() <= steps.cost() { break }

      predicted = rig.tractor.slide_fifth_wheel(slid, fifth_wheel) else continue
      if would_pass(predicted, limits, permit, edit known) { best = (steps, predicted) }
    }
  }

  best
}

// Begins with no slide. Then the shortest come first, and forward before back.
fn list_slides(slider: Slider?) -> List<Slide?> {
  var slides: List<Slide?> = [none]
  some(holes) = slider else return slides
  for count in 1..=max(holes.holes(:forward), holes.holes(:back)) {
    inches = Inches.of(count * holes.hole_spacing) else break
    for direction in Direction.all {
      if count <= holes.holes(direction) { slides.push(Slide { direction, inches }) }
    }
  }

  slides
}

// Of two plans that take off the same pieces, the one with the lower cost is better.
fn Steps.cost(self) -> (Int, Int, Int, Bool, Bool) {
  trailer_inches: Int = @trailer?.inches else 0
  fifth_wheel_inches: Int = @fifth_wheel?.inches else 0
  (
    [@trailer, @fifth_wheel].count(slide => slide is not none),
    trailer_inches + fifth_wheel_inches,
    fifth_wheel_inches,
    @trailer?.direction == :back,
    @fifth_wheel?.direction == :back,
  )
}

fn would_pass(truck: Truck, limits: Limits, permit: [Allowance], edit known: KnownChecks) -> Bool {
  if known.size >= most_known_checks { known.clear() }
  listed = known.get_or_insert_by(truck.spacings, () => covering_checks(truck, limits, permit))
  listed is some(checks) and passes(truck, checks)
}

fn covering_checks(truck: Truck, limits: Limits, permit: [Allowance]) -> List<Check>? {
  list_checks(truck, limits, permit) catch NotCovered(_) { return none }
}
