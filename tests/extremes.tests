// Tries numbers from the whole of each type's range, since overflow isn't ruled out by proof.

import ../axles { judge, judge_with_bodies, judge_with_rig }
import ../src/bodies { Body, Cargo, Slider }
import ../src/lever { Lever }
import ../src/limits { Limits }
import ../src/permits { Allowance }
import ../src/rigs { Kingpin, Piece, Rig, Tractor }
import ../src/samples { holes, row, run }
import ../src/truck { Inches, Pounds, Truck }

fn truck_of(axles: [(Pounds, Inches)]) -> Truck {
  Truck { weights: axles.map(axle => axle.0), spacings: axles[1..].map(axle => axle.1) }
}

// Adds a row for each axle count, so that the tables cover the truck.
fn covering(limits: Limits, truck: Truck, pounds: Pounds) -> Limits {
  bridge_table = List.filled_by(truck.spacings.size, i => row(i + 2, 0, pounds))
  Limits { ..limits, group_table: limits.group_table.first_items(1), bridge_table }
}

test "any covered truck gets a verdict" (
  axles: [(Pounds, Inches); 4],
  limits: Limits,
  bridge: Pounds,
  permit: List<Allowance>,
) {
  truck = truck_of(axles)
  verdict = judge(truck, covering(limits, truck, bridge), permit)
  expect verdict.total_weight == axles.sum(axle => axle.0)
}

test "a remedy changes only the axles of its lever" (
  axles: [(Pounds, Inches); 5],
  slider: Slider,
  cargo: Cargo,
  cut: u8,
) {
  truck = truck_of(axles)

  // Only the axle at the front of the lever is over its limit, and by little.
  most = 2_147_483_647
  steer_axle = max(truck.weights[0] - cut, 1)
  tables = Limits {
    steer_axle,
    axle: most,
    group_spacing: 1,
    group_table: [],
    bridge_table: [],
    two_tandems: none,
    gross: most,
  }

  body = Body { lever: Lever { front: run(0, 0), rear: run(2, 3) }, slider, cargo }
  for remedy in judge_with_bodies(truck, covering(tables, truck, most), [], [body]).remedies {
    Truck { weights, spacings } = remedy.predicted
    expect weights[1] == truck.weights[1] and weights[4] == truck.weights[4]
    expect spacings[0] == truck.spacings[0] and spacings[2] == truck.spacings[2]
    expect spacings.sum() == truck.spacings.sum()
  }
}

test "any rig that fits a covered truck gets a verdict" (
  axles: [(Pounds, Inches); 5],
  limits: Limits,
  bridge: Pounds,
  own_weight: Pounds,
  hole_spacings: (Inches, Inches),
  pieces: List<Piece>,
  kingpin: Kingpin?,
) {
  truck = truck_of(axles)
  axle_count = each(2..5)
  rig = Rig {
    tractor: Tractor { axle_count, pounds: min(own_weight, truck.weights[..axle_count].sum()) },
    slider: holes(hole_spacings.0, 2, 2),
    fifth_wheel: holes(hole_spacings.1, 2, 2),
    pieces,
    kingpin,
  }

  verdict = judge_with_rig(truck, covering(limits, truck, bridge), [], rig)
  expect verdict.total_weight == axles.sum(axle => axle.0)
}
