// What can be moved on a truck.

import ./guess_rules { is_long, is_one_group, is_usual_body }
import ./lever { Direction, Lever, Slide }
import ./slider_rules { is_on_holes, slide_rank }
import ./truck { Inches, Pounds, Run, Truck }

// A rear support that locks into a row of holes, and how many of them are left each way.
pub data Slider { hole_spacing: Inches, holes_forward: u16, holes_back: u16 }

// Cargo that can be moved `distance` inches in pieces of one weight, such as pallets, and how many
// of them can go each way.
pub data Cargo { piece: Pounds, distance: Inches, pieces_forward: u16, pieces_back: u16 }

// A trailer, or the bed of a straight truck.
pub data Body { lever: Lever, slider: Slider?, cargo: Cargo? }

// Returns the slide to try after `previous`, or none if there are no more. The shortest come first,
// and forward before back. To get the first, pass none.
pub fn Slider.next_slide(self, previous: Slide?) -> Slide? {
  proved require is_on_holes(previous, self)
  claim is_on_holes(result, self)
  claim if result is not none { slide_rank(result) > slide_rank(previous) }
  claim every other: Slide {
    if is_on_holes(other, self) and slide_rank(other) > slide_rank(previous) {
      result is not none and slide_rank(result) <= slide_rank(other)
    }
  }

  if previous is some(Slide { direction: :forward, inches }) and inches <= @reach(:back) {
    return Slide { direction: :back, inches }
  }

  further = try Inches.of(@hole_spacing + (previous?.inches else 0))
  if further <= @reach(:forward) { return Slide { direction: :forward, inches: further } }
  if further <= @reach(:back) { Slide { direction: :back, inches: further } } else { none }
}

// Returns how many inches it is to the last hole.
fn Slider.reach(self, direction: Direction) -> Int {
  match direction {
    :forward => @hole_spacing * @holes_forward
    :back => @hole_spacing * @holes_back
  }
}

pub fn Cargo.pieces(self, direction: Direction) -> Int {
  match direction {
    :forward => @pieces_forward
    :back => @pieces_back
  }
}

const usual_hole_spacing = 6
const usual_holes = 8
const usual_movable_pounds = 20_000

// Guesses a truck's rearmost body from its spacings. It's none if all the axles are in one group.
pub fn usual_body(truck: Truck, group_spacing: Inches) -> Body? {
  claim (result is none) == is_one_group(truck.spacings, group_spacing)
  claim if result is some(body) { is_usual_body(body, truck.spacings, group_spacing) }

  gap = try find_body_gap(truck, group_spacing)
  ahead = truck.groups(group_spacing).first_where(group => group.axles.last == gap)
    else panic("a group ends at each long gap")

  // All the axles behind the gap share the load, even if they're spread too far to be a group.
  lever = Lever { front: ahead.axles, rear: Run { first: gap + 1, last: truck.spacings.size } }

  // A body that rests on the steer axle is a straight truck's, whose rear axles are fixed.
  is_trailer = lever.front.first > 0
  slider = if is_trailer { usual_slider(truck.spacings[gap], group_spacing) } else { none }
  Body { lever, slider, cargo: usual_cargo(lever.length(truck)) }
}

// Returns the last gap between groups that's at least half as long as the longest. That passes over
// the gap in a spread tandem, and finds the second trailer of a double.
fn find_body_gap(truck: Truck, group_spacing: Inches) -> Size? {
  claim (result is none) == is_one_group(truck.spacings, group_spacing)
  claim if result is some(gap) {
    is_long(truck.spacings, gap, group_spacing) and every later in gap + 1..truck.spacings.size {
      not is_long(truck.spacings, later, group_spacing)
    }
  }

  longest = try truck.spacings.max()
  truck.spacings.find_last_where(gap => gap > group_spacing and 2 * gap >= longest)
}

// It stops short of joining the group ahead.
fn usual_slider(gap: Inches, group_spacing: Inches) -> Slider {
  require gap > group_spacing

  holes_forward = min((gap - group_spacing - 1) / usual_hole_spacing, usual_holes)
  Slider {
    hole_spacing: usual_hole_spacing,
    holes_forward: u16(holes_forward),
    holes_back: usual_holes,
  }
}

// Any number of pounds can be carried from over one support to over the other.
fn usual_cargo(length: Int) -> Cargo? {
  Cargo {
    piece: 1,
    distance: try Inches.of(length),
    pieces_forward: usual_movable_pounds,
    pieces_back: usual_movable_pounds,
  }
}
