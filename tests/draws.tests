// Draws trucks, tables, permits, bodies and rigs to compare with the model. The numbers are small,
// so that ties and exact limits are common.

import random
import ../src/bodies { Body, Cargo, Slider }
import ../src/lever { Lever }
import ../src/limits { LimitKind, Limits, TandemException }
import ../src/permits { Scope }
import ../src/rigs { Rig, Tractor }
import ../src/samples { allow, holes, piece, row, run }
import ../src/truck { Inches, Pounds, Truck }
import ./model { Case, expected_excesses }

pub fn draw(edit rng: random.Rng, low: Int, high: Int) -> Int { low + rng.below(high - low + 1) }

pub fn draw_case(edit rng: random.Rng) -> Case {
  count = draw(edit rng, 1, 6)
  weights: List<Pounds> = List.filled_by(count, _ => draw(edit rng, 8, 22))
  spacings: List<Inches> = List.filled_by(count - 1, _ => [3, 4, 5, 12, 20][rng.below(5)])

  var limits = Limits {
    steer_axle: draw(edit rng, 15, 22),
    axle: draw(edit rng, 18, 24),
    group_spacing: 4,
    group_table: [],
    bridge_table: [],
    two_tandems: if rng.below(4) > 0 { TandemException { min_span: 19, pounds: 75 } } else { none },
    gross: count * draw(edit rng, 15, 20),
  }

  for axles in 2..=6 {
    for span in [0, 4, 8, 20, 28] {
      if rng.below(3) == 0 {
        limits.group_table.push(row(axles, span, axles * draw(edit rng, 15, 19)))
      }

      if rng.below(20) > 0 {
        limits.bridge_table.push(row(axles, span, axles * draw(edit rng, 16, 20)))
      }
    }
  }

  rng.shuffle(edit limits.group_table)
  rng.shuffle(edit limits.bridge_table)
  permit = List.filled_by(rng.below(4), _ => {
    first = rng.below(4)
    size = draw(edit rng, 1, 4)
    scope = [Scope.only(run(first, first + size - 1)), :axle_count(size), :every_run][rng.below(3)]
    allow(LimitKind.all[rng.below(5)], size * draw(edit rng, 16, 24), scope)
  })

  Case { truck: Truck { weights, spacings }, limits, permit }
}

pub fn draw_body(edit rng: random.Rng, axle_count: Int) -> Body {
  front_last = rng.below(axle_count - 1)
  rear_first = draw(edit rng, front_last + 1, axle_count - 1)
  [a, b, c, d] = List.filled_by(4, _ => u16(rng.below(7))) else panic("four numbers")
  Body {
    lever: Lever {
      front: run(draw(edit rng, 0, front_last), front_last),
      rear: run(rear_first, draw(edit rng, rear_first, axle_count - 1)),
    },
    slider: Slider { hole_spacing: draw(edit rng, 1, 2), holes_forward: a, holes_back: b },
    cargo: Cargo {
      piece: draw(edit rng, 1, 3),
      distance: draw(edit rng, 3, 20),
      pieces_forward: c,
      pieces_back: d,
    },
  }
}

fn draw_slider(edit rng: random.Rng) -> Slider? {
  if rng.below(6) == 0 { return none }
  holes(draw(edit rng, 1, 3), u16(rng.below(4)), u16(rng.below(4)))
}

fn draw_rig(edit rng: random.Rng, truck: Truck) -> Rig {
  axle_count = draw(edit rng, 2, truck.weights.size - 1)
  Rig {
    tractor: Tractor { axle_count, pounds: draw(edit rng, 1, truck.weights[..axle_count].sum()) },
    slider: draw_slider(edit rng),
    fifth_wheel: draw_slider(edit rng),
    pieces: List.filled_by(rng.below(5), _ => piece(draw(edit rng, 1, 6), rng.below(30))),
  }
}

// Returns none if the truck is too short for a tractor and a trailer, or the tables don't cover it.
pub fn draw_semi(edit rng: random.Rng) -> (Case, Rig)? {
  case = draw_case(edit rng)
  if case.truck.weights.size < 3 or expected_excesses(case) is none { return none }
  rig = draw_rig(edit rng, case.truck)
  (case, rig)
}
