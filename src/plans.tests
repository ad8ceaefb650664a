import ./bodies { Slider }
import ./limits { Row }
import ./rigs { Tractor }
import ./samples { allow, back, forward, holes, piece, row, sample_limits, semi, taped, usual_rig }

fn steps(pieces_off: Size, trailer: Slide?, fifth_wheel: Slide?) -> Steps {
  Steps { pieces_off, trailer, fifth_wheel }
}

fn plan(
  truck: Truck,
  rig: Rig,
  limits: Limits = sample_limits(),
  permit: [Allowance] = [],
) -> Steps? {
  find_plan(truck, rig, limits, permit)?.steps
}

// The trailer has to slide back three holes, and then the fifth wheel forward three.
fn needs_both_slides() -> Truck { semi([11_400, 16_600, 16_600, 17_600, 17_600]) }

test "a plan goes no further than each slide's last hole" {
  just_enough = Rig { ..usual_rig(), slider: holes(6, 0, 3), fifth_wheel: holes(2, 3, 0) }
  expect plan(needs_both_slides(), just_enough) == steps(0, back(18), forward(6))
  expect plan(needs_both_slides(), Rig { ..usual_rig(), slider: each(holes(6, 8, 2), none) })
    is none
  expect plan(needs_both_slides(), Rig { ..usual_rig(), fifth_wheel: each(holes(2, 2, 6), none) })
    is none
}

test "two slides are better than one piece off" {
  rig = usual_rig([piece(1500, 540)])
  expect plan(needs_both_slides(), rig) == steps(0, back(18), forward(6))
  expect plan(needs_both_slides(), Rig { ..rig, slider: none }) == steps(1, none, none)
}

test "a count of pieces that can't come off doesn't rule out a larger one" {
  // The first piece alone would take the drives' whole load and more. The second gives some back.
  truck = Truck { weights: [9000, 5000, 21_000], spacings: [200, 200] }
  pieces = [piece(6000, 0), piece(4000, 400)]
  rig = Rig {
    tractor: Tractor { axle_count: 2, pounds: 1 },
    slider: none,
    fifth_wheel: none,
    pieces,
  }

  expect find_plan(truck, rig, sample_limits(), []) == Plan {
    steps: steps(2, none, none),
    pounds_off: 10_000,
    predicted: Truck { ..truck, weights: [9000, 3000, 13_000] },
  }
}

// Plans for a truck that's legal only where the gap behind its drives has changed by one of these.
// The tables cover no gap that's over 20 inches shorter.
fn plan_for_gaps(changes: [Int], slider: Slider?, fifth_wheel: Slider?) -> Steps? {
  var bridge_table: List<Row> = [row(2, 500, 99_000), row(3, 0, 99_000)]
  for change in -20..=20 {
    bridge_table.push(row(2, 100 + change, if changes.has(change) { 99_000 } else { 1 }))
  }

  truck = Truck { weights: [9000, 9000, 9000], spacings: [500, 100] }
  rig = Rig { tractor: Tractor { axle_count: 2, pounds: 9000 }, slider, fifth_wheel, pieces: [] }
  plan(truck, rig, Limits { ..sample_limits(), group_spacing: 1, bridge_table })
}

test "one long slide is better than two short ones" {
  expect plan_for_gaps([5, 12], holes(3, 9, 9), holes(2, 1, 1)) == steps(0, back(12), none)
  expect plan_for_gaps([5, 12], holes(3, 1, 1), holes(2, 9, 9)) == steps(0, none, back(12))
}

test "fewer inches in all are better, whichever slide they're on" {
  expect plan_for_gaps([-6, 4], holes(3, 9, 9), holes(2, 9, 9)) == steps(0, none, back(4))
  expect plan_for_gaps([-11, 7], holes(3, 9, 9), holes(2, 2, 2)) == steps(0, back(3), back(4))
}

test "of as many inches, the shorter fifth-wheel slide is better" {
  expect plan_for_gaps([-6, 6], holes(3, 0, 9), holes(2, 9, 9)) == steps(0, back(6), none)
  expect plan_for_gaps([11], holes(3, 9, 9), holes(2, 9, 9)) == steps(0, back(9), back(2))
}

test "then forward wins, for the trailer first" {
  expect plan_for_gaps([-3, 3], holes(3, 1, 1), none) == steps(0, forward(3), none)
  expect plan_for_gaps([-2, 2], none, holes(2, 1, 1)) == steps(0, none, forward(2))
  expect plan_for_gaps([-1, 1], holes(3, 1, 1), holes(2, 1, 1)) == steps(0, forward(3), back(2))
  expect plan_for_gaps([1, 5], holes(3, 1, 1), holes(2, 1, 1)) == steps(0, back(3), forward(2))
}

test "only the final spacings have to be in the tables" {
  expect plan_for_gaps([-5], holes(30, 1, 0), holes(25, 0, 1)) == steps(0, forward(30), back(25))
  expect plan_for_gaps([], holes(30, 1, 0), holes(25, 0, 1)) is none
}

test "a plan may use the room that a permit gives" {
  truck = semi([13_000, 17_200, 17_200, 17_000, 17_000])
  expect plan(truck, usual_rig()) is none
  permit = [allow(:gross, 81_400), allow(:bridge, 81_400)]
  expect plan(truck, usual_rig(), permit: permit) == steps(0, none, forward(4))
}

test "a plan slides the trailer's axles back as far as the kingpin limit, and no further" {
  rig = usual_rig([piece(1500, 540)])
  expect plan(needs_both_slides(), taped(462, 480, rig)) == steps(0, back(18), forward(6))
  expect plan(needs_both_slides(), taped(463, 480, rig)) == steps(1, none, none)
  expect plan(needs_both_slides(), taped(463, 480)) is none
}

test "a fifth wheel's slide neither uses nor makes room under the kingpin limit" {
  heavy_steer = semi([20_500, 12_000, 12_000, 15_000, 15_000])
  expect plan(heavy_steer, taped(480, 480)) == steps(0, none, back(6))

  light = semi([12_000, 15_000, 15_000, 16_000, 16_000])
  expect plan(light, taped(481, 480, Rig { ..usual_rig([piece(1500, 540)]), slider: none })) is none
}

test "a plan for an overlength truck cures the excess that its own slide would cause" {
  truck = semi([12_000, 15_000, 15_000, 17_000, 17_000])
  expect plan(truck, taped(481, 480)) is none
  expect plan(truck, taped(481, 480, usual_rig([piece(1500, 540)]))) == steps(1, forward(6), none)
}

test "a plan leaves an inch of the kingpin distance" {
  heavy_drives = semi([12_000, 17_100, 17_100, 15_000, 15_000])
  rig = Rig { ..usual_rig(), fifth_wheel: none }
  expect plan(heavy_drives, taped(7, 480, rig)) == steps(0, forward(6), none)
  expect plan(heavy_drives, taped(6, 480, rig)) is none
}

test "the most holes don't slow a search that has a short plan" {
  rig = Rig {
    ..usual_rig(),
    slider: holes(6, 65_535, 65_535),
    fifth_wheel: holes(2, 65_535, 65_535),
  }

  expect plan(needs_both_slides(), rig) == steps(0, back(18), forward(6))
}

test "a plan is found among more spacings than the search remembers" {
  // The gap grows by an inch at a time, and only the last hole makes it long enough.
  bridge_table: List<Row> = [row(2, 0, 1), row(2, 3000, 99_000), row(3, 0, 99_000)]
  limits = Limits { ..sample_limits(), bridge_table }
  truck = Truck { weights: [9000, 9000, 9000], spacings: [3000, 100] }
  tractor = Tractor { axle_count: 2, pounds: 9000 }
  rig = Rig { tractor, slider: holes(1, 0, 2900), fifth_wheel: none, pieces: [] }
  expect plan(truck, rig, limits) == steps(0, back(2900), none)
}
