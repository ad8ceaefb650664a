// Predicts what the scales would read after an axle slide, a load shift or unloading.
//
// A trailer, or the bed of a straight truck, is taken to be a rigid beam on two supports. Each
// support is a run of axles, which acts at their mean position and shares any change evenly.

part lever_lemmas

import ./lever_rules {
  arm, force, is_hitch_slid, is_prediction, is_slid, is_transferred, is_unloaded, nearest, pairs,
  position, share, total_position, weighs_the_same,
}
import ./truck { Inches, Pounds, Run, Truck }

// The two supports of a beam. Axles outside them keep their weights.
pub data Lever { front: Run, rear: Run } where front.last < rear.first

pub type Direction = forward | back

// Moves the rear support under the beam.
pub data Slide { direction: Direction, inches: Inches }

// Moves some of the cargo along the beam.
pub data Shift { direction: Direction, inches: Inches, pounds: Pounds }

pub type Adjustment = slide(Slide) | shift(Shift)

// Returns the truck after an adjustment, or none if that would lift an axle off the ground, run
// one into another, or give a number that's out of range.
pub fn Lever.predict(self, truck: Truck, adjustment: Adjustment) -> Truck? {
  require truck.has(@rear)
  claim if result is some(after) { weighs_the_same(after, truck) }
  claim if result is some(after) { is_prediction(after, truck, self, adjustment) }
  claim every after: Truck {
    if is_prediction(after, truck, self, adjustment) { result == after }
  }

  claim if adjustment is :shift(_) and result is some(after) { after.spacings == truck.spacings }

  match adjustment {
    :slide(slide) => {
      inches = rearward(slide.direction, slide.inches)
      slid = try move_axles(truck, @rear, inches)

      // The load's moment about the front support is the same, and the rear one has a new arm.
      moment = i128(truck.weight_on(@rear)) * inches
      @transfer(slid, -@force_of(moment, slid))
    }
    :shift(shift) => {
      moment = i128(shift.pounds) * rearward(shift.direction, shift.inches)
      @transfer(truck, @force_of(moment, truck))
    }
  }
}

// Returns the truck after the front of a trailer, which bears on this beam with `load` pounds, has
// slid along it. The trailer's axles go with it.
pub fn Lever.slide_hitch(self, truck: Truck, trailer: Run, load: Int, slide: Slide) -> Truck? {
  require truck.has(trailer) and @rear.last < trailer.first
  claim if result is some(after) { weighs_the_same(after, truck) }
  claim if result is some(after) {
    after.weights[..trailer.first].sum() == truck.weights[..trailer.first].sum()
  }

  claim if result is some(after) { is_hitch_slid(after, truck, self, trailer, load, slide) }
  claim every after: Truck {
    if is_hitch_slid(after, truck, self, trailer, load, slide) { result == after }
  }

  inches = rearward(slide.direction, slide.inches)
  shifted = try @transfer(truck, @force_of(i128(load) * inches, truck))
  move_axles(shifted, trailer, inches)
}

// Returns the truck without some cargo, whose moment about the front support is `pound_inches`.
// It's none if that would lift an axle off the ground, or give a weight that's out of range.
pub fn Lever.unload(self, truck: Truck, pounds: Int, pound_inches: i128) -> Truck? {
  require truck.has(@rear) and pound_inches >= 0
  claim if result is some(after) { after.weights.sum() == truck.weights.sum() - pounds }
  claim if result is some(after) { is_unloaded(after, truck, self, pounds, pound_inches) }
  claim every after: Truck {
    if is_unloaded(after, truck, self, pounds, pound_inches) { result == after }
  }

  // Cargo that's far behind both supports can have a force too large for an Int.
  from_rear = @wide_force_of(pound_inches, truck)
  if from_rear / @rear.size() >= truck.weights[@rear.last] { return none }

  lightened = try add_evenly(truck.weights, @front, Int(from_rear) - pounds)
  Truck { weights: try add_evenly(lightened, @rear, -Int(from_rear)), spacings: truck.spacings }
}

pub fn rearward(direction: Direction, inches: Inches) -> Int {
  match direction {
    :forward => -inches
    :back => inches
  }
}

// Returns the distance between the supports, in whole inches and rounded down.
pub fn Lever.length(self, truck: Truck) -> Int {
  require truck.has(@rear)
  claim result == arm(truck.spacings, self) / pairs(self)

  Int(@scaled_length(truck) / @scale())
}

// A mean position can be a fraction of an inch, but the length times this number is whole.
fn Lever.scale(self) -> i128 { i128(@front.size()) * @rear.size() }

fn Lever.scaled_length(self, truck: Truck) -> i128 {
  require truck.has(@rear)
  claim result == arm(truck.spacings, self)
  claim result >= 1

  spec near = position(truck.spacings, @front.last)
  spec far = position(truck.spacings, @rear.first)
  spec fronts = total_position(truck.spacings, @front.first, @front.last + 1)
  spec rears = total_position(truck.spacings, @rear.first, @rear.last + 1)
  proof means_are_apart(fronts, @front.size(), near, rears, @rear.size(), far)
  sum_positions(truck, @rear) * @front.size() - sum_positions(truck, @front) * @rear.size()
}

// Adds up the distances of a run's axles from the front of the truck.
fn sum_positions(truck: Truck, axles: Run) -> i128 {
  require truck.has(axles)
  claim result == total_position(truck.spacings, axles.first, axles.last + 1)
  claim result >= axles.size() * position(truck.spacings, axles.first)
  claim result <= axles.size() * position(truck.spacings, axles.last)

  var distance = truck.span(Run { first: 0, last: axles.first }), sum = i128(distance)
  for done, spacing in truck.spacings[axles.first..axles.last] {
    invariant distance == position(truck.spacings, axles.first + done)
    invariant sum == total_position(truck.spacings, axles.first, axles.first + done + 1)
    invariant (done + 1) * position(truck.spacings, axles.first) <= sum <= (done + 1) * distance

    distance += spacing
    sum += distance
  }

  sum
}

// Returns the force at one support that has this moment about the other, to the nearest pound.
fn Lever.force_of(self, pound_inches: i128, truck: Truck) -> Int {
  require truck.has(@rear)
  claim result == force(pound_inches, truck.spacings, self)

  Int(@wide_force_of(pound_inches, truck))
}

fn Lever.wide_force_of(self, pound_inches: i128, truck: Truck) -> i128 {
  require truck.has(@rear)
  claim result == force(pound_inches, truck.spacings, self)

  scale_to_nearest(pound_inches, @scale(), @scaled_length(truck))
    else panic("the supports are at least an inch apart")
}

fn scale_to_nearest(amount: i128, numerator: i128, denominator: i128) -> i128? {
  proved require denominator >= 1
  claim if result is some(n) { n == nearest(amount * numerator, denominator) }

  scaled = try amount.mul_div(numerator, denominator, :half_even)
  prove -denominator <= 2 * (scaled * denominator - amount * numerator) <= denominator
  scaled
}

fn move_axles(truck: Truck, axles: Run, inches_back: Int) -> Truck? {
  require truck.has(axles) and axles.first > 0
  claim if result is some(after) {
    after.weights == truck.weights and is_slid(after.spacings, truck.spacings, axles, inches_back)
  }

  claim every slid: List<Inches> {
    if is_slid(slid, truck.spacings, axles, inches_back) {
      result is some(after) and after.spacings == slid
    }
  }

  var spacings = copy truck.spacings
  spacings[axles.first - 1] = try Inches.of(spacings[axles.first - 1] + inches_back)
  if axles.last < spacings.size {
    spacings[axles.last] = try Inches.of(spacings[axles.last] - inches_back)
  }

  Truck { weights: truck.weights, spacings }
}

// Takes weight off the front support and puts it on the rear, or the reverse if it's negative.
fn Lever.transfer(self, truck: Truck, pounds: Int) -> Truck? {
  require truck.has(@rear)
  claim if result is some(after) {
    after.spacings == truck.spacings and is_transferred(after.weights, truck.weights, self, pounds)
  }

  claim every weights: List<Pounds> {
    if is_transferred(weights, truck.weights, self, pounds) {
      result is some(after) and after.weights == weights
    }
  }

  lightened = try add_evenly(truck.weights, @front, -pounds)
  Truck { weights: try add_evenly(lightened, @rear, pounds), spacings: truck.spacings }
}

// Any odd pounds go to the last axles of the run.
fn add_evenly(weights: [Pounds], axles: Run, pounds: Int) -> List<Pounds>? {
  require axles.last < weights.size
  claim if result is some(after) {
    after.size == weights.size and after.sum() == weights.sum() + pounds
  }

  claim if result is some(after) {
    every axle in 0..weights.size { after[axle] == weights[axle] + share(pounds, axles, axle) }
  }

  claim if result is none {
    any axle in axles.first..axles.last + 1 {
      not 1 <= weights[axle] + share(pounds, axles, axle) <= 2_147_483_647
    }
  }

  var changed = copy weights, left = pounds
  for axle in axles.first..axles.last + 1 {
    invariant changed.sum() + left == weights.sum() + pounds
    invariant left == undealt(pounds, axles.size(), axle - axles.first)

    proof deal_one(pounds, axles.size(), axle - axles.first)
    part = left / (axles.last + 1 - axle)
    changed[axle] = try Pounds.of(changed[axle] + part)
    left -= part
  }

  changed
}
