// What a remedy is, and which ones a verdict has to list. Claims are stated in these terms, which
// share no code with the search.

import ./bodies { Body, Cargo }
import ./lever { Adjustment, Lever }
import ./lever_rules { is_prediction, weighs_the_same }
import ./limits { Limits }
import ./permits { Allowance }
import ./remedies { Remedy }
import ./rules { is_legal }
import ./slider_rules { can_slide }
import ./truck { Truck }

pub spec fn can_shift(cargo: Cargo, adjustment: Adjustment) -> Bool {
  :shift(shift) = adjustment else return false
  pieces = if shift.direction == :forward { cargo.pieces_forward } else { cargo.pieces_back }
  shift.inches == cargo.distance
    and shift.pounds % cargo.piece == 0
    and shift.pounds <= cargo.piece * pieces
}

pub spec fn can_adjust(body: Body, adjustment: Adjustment) -> Bool {
  (body.slider is some(slider) and can_slide(slider, adjustment))
    or (body.cargo is some(cargo) and can_shift(cargo, adjustment))
}

pub spec fn can_make(body: Body, remedy: Remedy) -> Bool {
  remedy.lever == body.lever and can_adjust(body, remedy.adjustment)
}

// Whether a remedy's predicted truck is the one that its adjustment gives, and is legal.
pub spec fn cures(remedy: Remedy, truck: Truck, limits: Limits, permit: [Allowance]) -> Bool {
  is_prediction(remedy.predicted, truck, remedy.lever, remedy.adjustment)
    and weighs_the_same(remedy.predicted, truck)
    and is_legal(remedy.predicted, limits, permit)
}

// Whether an adjustment would make a truck legal.
pub spec fn would_cure(
  adjustment: Adjustment,
  lever: Lever,
  truck: Truck,
  limits: Limits,
  permit: [Allowance],
) -> Bool {
  opaque

  any after: Truck {
    is_prediction(after, truck, lever, adjustment) and is_legal(after, limits, permit)
  }
}

pub spec fn is_slide(adjustment: Adjustment) -> Bool { adjustment is :slide(_) }

// A lower rank is better: a shorter slide or a lighter shift, and forward before back.
pub spec fn rank(adjustment: Adjustment) -> Int {
  match adjustment {
    :slide(slide) => 2 * slide.inches + if slide.direction == :back { 1 } else { 0 }
    :shift(shift) => 2 * shift.pounds + if shift.direction == :back { 1 } else { 0 }
  }
}

// Whether these are a body's best slide and then its best shift, with one left out only if none of
// its kind would work.
pub spec fn are_the_best(
  remedies: [Remedy],
  body: Body,
  truck: Truck,
  limits: Limits,
  permit: [Allowance],
) -> Bool {
  opaque

  is_in_order = remedies.size < 2
    or (remedies.size == 2
      and is_slide(remedies[0].adjustment)
      and not is_slide(remedies[1].adjustment))

  is_in_order
    and (every remedy in remedies {
      can_make(body, remedy) and cures(remedy, truck, limits, permit)
    })
    and every other: Adjustment {
      if can_adjust(body, other) and would_cure(other, body.lever, truck, limits, permit) {
        any remedy in remedies {
          is_slide(remedy.adjustment) == is_slide(other) and rank(remedy.adjustment) <= rank(other)
        }
      }
    }
}

// Whether these are the best remedies of each body in turn.
pub spec fn are_the_remedies(
  remedies: [Remedy],
  bodies: [Body],
  truck: Truck,
  limits: Limits,
  permit: [Allowance],
) -> Bool {
  decreases bodies.size

  last = bodies.last() else return remedies.is_empty()
  any split in 0..remedies.size + 1 {
    are_the_remedies(remedies[..split], bodies[..bodies.size - 1], truck, limits, permit)
      and are_the_best(remedies[split..], last, truck, limits, permit)
  }
}

pub proof fn add_a_body(
  remedies: [Remedy],
  more: [Remedy],
  bodies: [Body],
  done: Int,
  truck: Truck,
  limits: Limits,
  permit: [Allowance],
) {
  require 0 <= done < bodies.size
  require are_the_remedies(remedies, bodies[..done], truck, limits, permit)
  require are_the_best(more, bodies[done], truck, limits, permit)
  claim are_the_remedies(remedies + more, bodies[..done + 1], truck, limits, permit)
}

pub proof fn none_would_cure(
  remedies: [Remedy],
  bodies: [Body],
  at: Int,
  adjustment: Adjustment,
  truck: Truck,
  limits: Limits,
  permit: [Allowance],
) {
  require remedies.is_empty(), are_the_remedies(remedies, bodies, truck, limits, permit)
  require 0 <= at < bodies.size
  claim not (can_adjust(bodies[at], adjustment)
    and would_cure(adjustment, bodies[at].lever, truck, limits, permit))
  decreases bodies.size

  if at < bodies.size - 1 {
    none_would_cure(remedies, bodies[..bodies.size - 1], at, adjustment, truck, limits, permit)
  }
}
