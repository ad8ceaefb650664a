// What each step of a plan does to a semi, as NOTES.md gives it. Claims are stated in these terms,
// which share no code with the steps. A Truck can't have an axle under a pound, or a spacing under
// an inch, so no step leaves one.

import ./lever { Lever, Slide }
import ./lever_rules { is_hitch_slid, is_prediction, is_unloaded }
import ./rigs { Kingpin, Piece, Rig, Tractor }
import ./truck { Run, Truck }

// Whether the truck has this tractor and a trailer, and the fifth wheel's load isn't below zero.
pub spec fn carries_trailer(truck: Truck, tractor: Tractor) -> Bool {
  2 <= tractor.axle_count < truck.weights.size
    and truck.weights[..tractor.axle_count].sum() >= tractor.pounds
}

// It's 0 if the kingpin distance is within its limit, or wasn't given.
pub spec fn inches_too_long(rig: Rig) -> Int {
  some(kingpin) = rig.kingpin else return 0
  if kingpin.distance > kingpin.limit { kingpin.distance - kingpin.limit } else { 0 }
}

// Whether any kingpin distance is from an inch to its limit, after this slide of the trailer's
// axles.
pub spec fn leaves_kingpin_legal(rig: Rig, slide: Slide?) -> Bool {
  some(Kingpin { distance, limit }) = rig.kingpin else return true
  some(taken) = slide else return distance <= limit
  after = if taken.direction == :back { distance + taken.inches } else { distance - taken.inches }
  1 <= after <= limit
}

// The drive axles, and then the trailer's.
pub spec fn supports(truck: Truck, tractor: Tractor) -> Lever? {
  if not 2 <= tractor.axle_count < truck.weights.size { return none }
  Lever {
    front: Run { first: 1, last: tractor.axle_count - 1 },
    rear: Run { first: tractor.axle_count, last: truck.weights.size - 1 },
  }
}

pub spec fn weight_of(pieces: [Piece]) -> Int { pieces.sum(piece => piece.pounds) }

pub spec fn is_taken_off(after: Truck, truck: Truck, tractor: Tractor, pieces: [Piece]) -> Bool {
  opaque

  trailer = supports(truck, tractor) else return false
  pound_inches = pieces.sum(piece => piece.pounds * piece.inches_back)
  is_unloaded(after, truck, trailer, weight_of(pieces), pound_inches)
    and carries_trailer(after, tractor)
}

pub spec fn is_trailer_slid(after: Truck, truck: Truck, tractor: Tractor, slide: Slide?) -> Bool {
  opaque

  some(taken) = slide else return after == truck
  trailer = supports(truck, tractor) else return false
  is_prediction(after, truck, trailer, :slide(taken)) and carries_trailer(after, tractor)
}

pub spec fn is_fifth_wheel_slid(
  after: Truck,
  truck: Truck,
  tractor: Tractor,
  slide: Slide?,
) -> Bool {
  opaque

  some(taken) = slide else return after == truck
  trailer = supports(truck, tractor) else return false
  frame = Lever { front: Run { first: 0, last: 0 }, rear: trailer.front }
  load = truck.weights[..tractor.axle_count].sum() - tractor.pounds
  is_hitch_slid(after, truck, frame, trailer.rear, load, taken) and carries_trailer(after, tractor)
}
