// A tractor with one trailer, and what each step of a plan does to its weights and spacings.

import ./bodies { Slider }
import ./lever { Lever, Slide, rearward }
import ./lever_rules { weighs_the_same }
import ./rig_rules {
  carries_trailer, inches_too_long, is_fifth_wheel_slid, is_taken_off, is_trailer_slid,
  leaves_kingpin_legal, weight_of,
}
import ./truck { Inches, Pounds, Run, Truck }

// Its first axle steers, and its others drive. `pounds` is its own weight, without a trailer.
pub data Tractor { axle_count: Int, pounds: Pounds }

pub type InchesOrZero = Int where 0 <= it <= 2_147_483_647

// Cargo that can come off, and how far it is behind the mean position of the drive axles.
pub data Piece { pounds: Pounds, inches_back: InchesOrZero }

// The distance from the trailer's kingpin to whichever point on its axles the local law names, and
// the most that the law allows.
pub data Kingpin { distance: Inches, limit: Inches }

// What can be done to a semi. The axles behind the tractor's are the trailer's.
pub data Rig {
  tractor: Tractor,
  // For the trailer's axles.
  slider: Slider?,
  fifth_wheel: Slider?,
  // In the order that they're reached.
  pieces: List<Piece>,
  // Without this, the distance isn't checked.
  kingpin: Kingpin? = none,
}

// Returns how far the kingpin distance is over its limit, or none if it isn't.
pub fn Rig.overlength(self) -> Inches? {
  claim (result else 0) == inches_too_long(self)

  kingpin = try @kingpin
  Inches.of(kingpin.distance - kingpin.limit)
}

// Returns whether the kingpin distance is within its limit, and at least an inch, after this slide
// of the trailer's axles. No other step changes it, since the kingpin goes with the trailer.
pub fn Rig.kingpin_allows(self, slide: Slide?) -> Bool {
  claim result == leaves_kingpin_legal(self, slide)

  some(kingpin) = @kingpin else return true
  inches = slide.map(taken => rearward(taken.direction, taken.inches)) else 0
  1 <= kingpin.distance + inches <= kingpin.limit
}

// Returns whether the truck has this tractor's steer and drive axles, and a trailer behind them.
pub fn Tractor.fits(self, truck: Truck) -> Bool { 2 <= @axle_count < truck.weights.size }

pub fn Tractor.fifth_wheel_load(self, truck: Truck) -> Int {
  require @fits(truck)

  truck.weight_on(Run { first: 0, last: @axle_count - 1 }) - @pounds
}

// Each step returns none if it would leave a weight or a spacing out of range, or the fifth wheel
// holding the trailer down.
pub fn Tractor.take_off(self, truck: Truck, pieces: [Piece]) -> Truck? {
  require @fits(truck)
  claim if result is some(after) {
    after.spacings == truck.spacings
      and after.weights.sum() == truck.weights.sum() - weight_of(pieces)
  }

  claim if result is some(after) {
    is_taken_off(after, truck, self, pieces) and carries_trailer(after, self)
  }

  claim every after: Truck {
    if is_taken_off(after, truck, self, pieces) { result == after }
  }

  pounds = pieces.sum(piece => Int(piece.pounds))
  pound_inches = pieces.sum(piece => i128(piece.pounds) * piece.inches_back)
  after = try @trailer(truck).unload(truck, pounds, pound_inches)
  if @fifth_wheel_load(after) >= 0 { after } else { none }
}

pub fn Tractor.slide_trailer(self, truck: Truck, slide: Slide?) -> Truck? {
  require @fits(truck)
  claim if result is some(after) {
    weighs_the_same(after, truck) and is_trailer_slid(after, truck, self, slide)
  }

  claim if result is some(after) and carries_trailer(truck, self) { carries_trailer(after, self) }
  claim every after: Truck {
    if is_trailer_slid(after, truck, self, slide) { result == after }
  }

  some(taken) = slide else return truck
  after = try @trailer(truck).predict(truck, :slide(taken))
  if @fifth_wheel_load(after) >= 0 { after } else { none }
}

// This leaves the fifth wheel's load as it was.
pub fn Tractor.slide_fifth_wheel(self, truck: Truck, slide: Slide?) -> Truck? {
  require @fits(truck)
  proved require carries_trailer(truck, self)
  claim if result is some(after) {
    weighs_the_same(after, truck) and is_fifth_wheel_slid(after, truck, self, slide)
  }

  claim if result is some(after) { carries_trailer(after, self) }
  claim every after: Truck {
    if is_fifth_wheel_slid(after, truck, self, slide) { result == after }
  }

  some(taken) = slide else return truck
  trailer = @trailer(truck)
  frame = Lever { front: Run { first: 0, last: 0 }, rear: trailer.front }
  frame.slide_hitch(truck, trailer.rear, @fifth_wheel_load(truck), taken)
}

// The trailer rests on the drive axles and on its own.
fn Tractor.trailer(self, truck: Truck) -> Lever {
  require @fits(truck)

  Lever {
    front: Run { first: 1, last: @axle_count - 1 },
    rear: Run { first: @axle_count, last: truck.spacings.size },
  }
}
