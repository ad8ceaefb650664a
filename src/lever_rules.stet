// What the lever model says that an adjustment does to a truck. Claims are stated in these terms,
// which share no code with the lever.

import ./lever { Adjustment, Direction, Lever, Slide }
import ./truck { Inches, Pounds, Run, Truck }

pub spec fn toward_rear(direction: Direction, inches: Int) -> Int {
  if direction == :back { inches } else { -inches }
}

pub spec fn axles_in(run: Run) -> Int { run.last + 1 - run.first }

// Whether these axles have gone back by `inches`, and all the others have stayed where they were.
pub spec fn is_slid(after: [Inches], before: [Inches], axles: Run, inches: Int) -> Bool {
  after.size == before.size and every gap in 0..before.size {
    after[gap] - before[gap]
      == if gap + 1 == axles.first { inches } else if gap == axles.last { -inches } else { 0 }
  }
}

// An axle's distance from the front one.
pub spec fn position(spacings: [Inches], axle: Int) -> Int {
  if 0 <= axle <= spacings.size { spacings[..axle].sum() } else { 0 }
}

pub spec fn total_position(spacings: [Inches], first: Int, end: Int) -> Int {
  range_list(first, end).sum(axle => position(spacings, axle))
}

// The distance between the supports' mean positions is `arm / pairs`.
pub spec fn arm(spacings: [Inches], lever: Lever) -> Int {
  Lever { front, rear } = lever
  total_position(spacings, rear.first, rear.last + 1) * axles_in(front)
    - total_position(spacings, front.first, front.last + 1) * axles_in(rear)
}

pub spec fn pairs(lever: Lever) -> Int { axles_in(lever.front) * axles_in(lever.rear) }

// The whole number that's nearest to a fraction, or the even one of two.
pub spec fn nearest(numerator: Int, denominator: Int) -> Int {
  if denominator < 1 { return 0 }
  below = numerator.floor_div(denominator)
  twice_left = 2 * (numerator - below * denominator)
  if twice_left < denominator or (twice_left == denominator and below % 2 == 0) {
    below
  } else {
    below + 1
  }
}

// The force at one support that has this moment about the other.
pub spec fn force(pound_inches: Int, spacings: [Inches], lever: Lever) -> Int {
  nearest(pound_inches * pairs(lever), arm(spacings, lever))
}

// An axle's part of what a support gains or loses. The parts differ by at most a pound, with the
// larger ones last, and an axle outside the support has none.
pub spec fn share(pounds: Int, support: Run, axle: Int) -> Int {
  if axle < support.first or axle > support.last { return 0 }
  place = axle - support.first
  if pounds >= 0 {
    (pounds + place) / axles_in(support)
  } else {
    -((place - pounds) / axles_in(support))
  }
}

// Whether `pounds` have gone from the front support to the rear one, and nothing else has changed.
pub spec fn is_transferred(after: [Pounds], before: [Pounds], lever: Lever, pounds: Int) -> Bool {
  after.size == before.size and every axle in 0..before.size {
    after[axle]
      == before[axle] + share(-pounds, lever.front, axle) + share(pounds, lever.rear, axle)
  }
}

pub spec fn weighs_the_same(a: Truck, b: Truck) -> Bool {
  a.weights.size == b.weights.size and a.weights.sum() == b.weights.sum()
}

// Whether `after` is what this adjustment makes of `truck`.
pub spec fn is_prediction(
  after: Truck,
  truck: Truck,
  lever: Lever,
  adjustment: Adjustment,
) -> Bool {
  opaque

  if lever.rear.last >= truck.weights.size { return false }
  match adjustment {
    :slide(slide) => {
      inches = toward_rear(slide.direction, slide.inches)
      on_rear = truck.weights[lever.rear.first..lever.rear.last + 1].sum()
      lost = force(on_rear * inches, after.spacings, lever)
      is_slid(after.spacings, truck.spacings, lever.rear, inches)
        and is_transferred(after.weights, truck.weights, lever, -lost)
    }
    :shift(shift) => {
      inches = toward_rear(shift.direction, shift.inches)
      gained = force(shift.pounds * inches, truck.spacings, lever)
      after.spacings == truck.spacings
        and is_transferred(after.weights, truck.weights, lever, gained)
    }
  }
}

// Whether `after` is `truck` without cargo that has this weight, and this moment about the front
// support.
pub spec fn is_unloaded(
  after: Truck,
  truck: Truck,
  lever: Lever,
  pounds: Int,
  pound_inches: Int,
) -> Bool {
  from_rear = force(pound_inches, truck.spacings, lever)
  after.spacings == truck.spacings and every axle in 0..truck.weights.size {
    after.weights[axle]
      == truck.weights[axle]
        + share(from_rear - pounds, lever.front, axle)
        + share(-from_rear, lever.rear, axle)
  }
}

// Whether `after` is `truck` once a trailer, and the load that it puts on a beam, have slid along
// it.
pub spec fn is_hitch_slid(
  after: Truck,
  truck: Truck,
  lever: Lever,
  trailer: Run,
  load: Int,
  slide: Slide,
) -> Bool {
  inches = toward_rear(slide.direction, slide.inches)
  is_slid(after.spacings, truck.spacings, trailer, inches)
    and is_transferred(
      after.weights,
      truck.weights,
      lever,
      force(load * inches, truck.spacings, lever),
    )
}

pub proof fn weight_goes_one_way(
  after: Truck,
  truck: Truck,
  lever: Lever,
  adjustment: Adjustment,
  axle: Int,
) {
  require is_prediction(after, truck, lever, adjustment), 0 <= axle < truck.weights.size

  spec unloads_rear = (adjustment is :slide(slide) and slide.direction == :back)
    or (adjustment is :shift(shift) and shift.direction == :forward)
  spec unloaded = if unloads_rear { lever.rear } else { lever.front }
  spec loaded = if unloads_rear { lever.front } else { lever.rear }
  claim after.weights.size == truck.weights.size
  claim after.weights[axle] >= truck.weights[axle] or unloaded.first <= axle <= unloaded.last
  claim after.weights[axle] <= truck.weights[axle] or loaded.first <= axle <= loaded.last

  match adjustment {
    :slide(slide) => {
      on_rear = truck.weights[lever.rear.first..lever.rear.last + 1].sum()
      force_keeps_the_sign(
        on_rear,
        toward_rear(slide.direction, slide.inches),
        after.spacings,
        lever,
      )
    }
    :shift(shift) => force_keeps_the_sign(
      shift.pounds,
      toward_rear(shift.direction, shift.inches),
      truck.spacings,
      lever,
    )
  }
}

proof fn force_keeps_the_sign(pounds: Int, inches: Int, spacings: [Inches], lever: Lever) {
  require pounds >= 0
  claim if inches >= 0 { force(pounds * inches, spacings, lever) >= 0 }
  claim if inches <= 0 { force(pounds * inches, spacings, lever) <= 0 }
}
