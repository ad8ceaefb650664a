// What `judge` assumes can move, as NOTES.md gives it. Claims are stated in these terms, which
// share no code or constant with the guess.

import ./bodies { Body, Cargo, Slider }
import ./lever { Lever }
import ./lever_rules { arm, is_prediction, pairs }
import ./remedies { Remedy }
import ./remedy_rules { can_make }
import ./rules { is_joined }
import ./truck { Inches, Truck }

// Whether a gap is between two groups, and at least half as long as any other.
pub spec fn is_long(spacings: [Inches], gap: Int, group_spacing: Int) -> Bool {
  0 <= gap < spacings.size
    and spacings[gap] > group_spacing
    and every other in spacings { 2 * spacings[gap] >= other }
}

// Whether it rests on the whole group ahead of the last long gap, and on all the axles behind that.
pub spec fn is_usual_lever(lever: Lever, spacings: [Inches], group_spacing: Int) -> Bool {
  Lever { front, rear } = lever
  is_long(spacings, front.last, group_spacing)
    and (every gap in rear.first..spacings.size { not is_long(spacings, gap, group_spacing) })
    and not is_joined(spacings, front.first - 1, group_spacing)
    and (every axle in front.first..front.last { is_joined(spacings, axle, group_spacing) })
    and rear.first == front.last + 1
    and rear.last == spacings.size
}

// Whether it has eight 6-inch holes each way, less those that would join it to the group ahead.
pub spec fn is_usual_slider(slider: Slider, gap: Int, group_spacing: Int) -> Bool {
  slider.hole_spacing == 6
    and slider.holes_back == 8
    and slider.holes_forward <= 8
    and gap - 6 * slider.holes_forward > group_spacing
    and (slider.holes_forward == 8 or gap - 6 * (slider.holes_forward + 1) <= group_spacing)
}

pub spec fn is_usual_cargo(cargo: Cargo?, length: Int) -> Bool {
  some(load) = cargo else return not 1 <= length <= 2_147_483_647
  load.piece == 1
    and load.distance == length
    and load.pieces_forward == 20_000
    and load.pieces_back == 20_000
}

pub spec fn is_usual_body(body: Body, spacings: [Inches], group_spacing: Int) -> Bool {
  Body { lever, slider, cargo } = body
  is_usual_lever(lever, spacings, group_spacing)
    and is_usual_cargo(cargo, arm(spacings, lever) / pairs(lever))
    and if lever.front.first == 0 {
      slider is none
    } else {
      slider is some(holes) and is_usual_slider(holes, spacings[lever.front.last], group_spacing)
    }
}

pub spec fn is_one_group(spacings: [Inches], group_spacing: Int) -> Bool {
  every gap in spacings { gap <= group_spacing }
}

// Whether a driver of a usual truck could do this. A slide moves a trailer's last axles by whole
// holes and at most four feet, and joins or splits no group. A shift moves at most ten tons, and no
// further than from one support to the other.
pub spec fn is_within_reach(remedy: Remedy, truck: Truck, group_spacing: Int) -> Bool {
  Remedy { lever, adjustment, predicted } = remedy
  match adjustment {
    :slide(slide) => lever.front.first > 0
      and lever.rear.last == truck.spacings.size
      and slide.inches <= 48
      and slide.inches % 6 == 0
      and every gap in 0..truck.spacings.size {
        is_joined(predicted.spacings, gap, group_spacing)
          == is_joined(truck.spacings, gap, group_spacing)
      }
    :shift(shift) =>
      shift.pounds <= 20_000 and shift.inches * pairs(lever) <= arm(truck.spacings, lever)
  }
}

pub proof fn usual_body_is_within_reach(
  body: Body,
  remedy: Remedy,
  truck: Truck,
  group_spacing: Int,
) {
  require is_usual_body(body, truck.spacings, group_spacing), can_make(body, remedy)
  require is_prediction(remedy.predicted, truck, remedy.lever, remedy.adjustment)
  claim is_within_reach(remedy, truck, group_spacing)
}
