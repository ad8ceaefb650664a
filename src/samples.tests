// Trucks and tables that several modules' tests share.

import ./bodies { Slider }
import ./lever { Adjustment, Direction, Lever, Shift, Slide }
import ./limits { LimitKind, Limits, Row, TandemException }
import ./permits { Allowance, Scope }
import ./rigs { InchesOrZero, Kingpin, Piece, Rig, Tractor }
import ./truck { Inches, Pounds, Run, Truck }

pub fn run(first: Size, last: Size) -> Run { Run { first, last } }

pub fn row(axle_count: Int, min_span: Int, pounds: Pounds) -> Row {
  Row { axle_count, min_span, pounds }
}

pub fn allow(kind: LimitKind, pounds: Pounds, scope: Scope = :every_run) -> Allowance {
  Allowance { kind, scope, pounds }
}

// A tractor with a steer axle and a tandem, pulling a trailer with a tandem.
pub fn semi(weights: [Pounds]) -> Truck { Truck { weights, spacings: [200, 52, 400, 48] } }

pub fn trailer() -> Lever { Lever { front: run(1, 2), rear: run(3, 4) } }

pub fn slide(direction: Direction, inches: Inches) -> Adjustment {
  :slide(Slide { direction, inches })
}

pub fn forward(inches: Inches) -> Slide { Slide { direction: :forward, inches } }

pub fn back(inches: Inches) -> Slide { Slide { direction: :back, inches } }

pub fn shift(direction: Direction, inches: Inches, pounds: Pounds) -> Adjustment {
  :shift(Shift { direction, inches, pounds })
}

pub fn holes(hole_spacing: Inches, holes_forward: u16, holes_back: u16) -> Slider {
  Slider { hole_spacing, holes_forward, holes_back }
}

pub fn piece(pounds: Pounds, inches_back: InchesOrZero) -> Piece { Piece { pounds, inches_back } }

// A three-axle tractor of 19,000 pounds, with both slides.
pub fn usual_rig(pieces: [Piece] = []) -> Rig {
  Rig {
    tractor: Tractor { axle_count: 3, pounds: 19_000 },
    slider: holes(6, 8, 8),
    fifth_wheel: holes(2, 6, 6),
    pieces,
  }
}

pub fn taped(distance: Inches, limit: Inches, rig: Rig = usual_rig()) -> Rig {
  Rig { ..rig, kingpin: Kingpin { distance, limit } }
}

// This is to the nearest 500 pounds, with halves rounded down.
fn bridge_formula(axle_count: Int, feet: Int) -> Pounds {
  500 * ((2 * feet * axle_count + axle_count - 2) / (2 * (axle_count - 1)) + 12 * axle_count + 36)
}

// Limits for up to nine axles, which are like the US Interstate's but round a span down to whole
// feet. They aren't the station's federal tables, which test/c/test_federal.c tests.
pub fn sample_limits() -> Limits {
  var group_table = List<Row>(), bridge_table = List<Row>()
  for axle_count in 2..=9 {
    group_table.extend([row(axle_count, 0, 20_000), row(axle_count, 41, 34_000)])

    // A longer group's limit equals its bridge limit. Each of its gaps is at most 8 feet.
    for feet in 8..=8 * (axle_count - 1) {
      group_table.push(row(axle_count, max(feet * 12, 97), bridge_formula(axle_count, feet)))
    }

    // The formula applies to a pair only once it's too long to be a tandem.
    shortest = if axle_count == 2 { 97 } else { 0 }
    for feet in shortest / 12..=200 {
      bridge_table.push(row(axle_count, max(feet * 12, shortest), bridge_formula(axle_count, feet)))
    }
  }

  Limits {
    steer_axle: 20_000,
    axle: 20_000,
    group_spacing: 96,
    group_table,
    bridge_table,
    two_tandems: TandemException { min_span: 432, pounds: 68_000 },
    gross: 80_000,
  }
}
