import ./samples { allow, sample_limits, semi, shift, slide, trailer }

fn slider(holes_forward: u16, holes_back: u16) -> Body {
  Body {
    lever: trailer(),
    slider: Slider { hole_spacing: 6, holes_forward, holes_back },
    cargo: none,
  }
}

// Pallets of 1,000 pounds, which can be moved half of the way between the supports.
fn pallets(pieces_forward: u16, pieces_back: u16) -> Body {
  cargo = Cargo { piece: 1000, distance: 225, pieces_forward, pieces_back }
  Body { lever: trailer(), slider: none, cargo }
}

fn suggest(
  truck: Truck,
  body: Body,
  limits: Limits = sample_limits(),
  permit: [Allowance] = [],
) -> List<Adjustment> {
  checks = list_checks(truck, limits, permit)
  find_remedies(truck, body, checks, limits, permit).map(remedy => remedy.adjustment)
}

fn tail_heavy() -> Truck { semi([12_000, 15_000, 15_000, 17_600, 17_600]) }

fn nose_heavy() -> Truck { semi([12_000, 17_600, 17_600, 15_000, 15_000]) }

test "the shortest slide that's enough is suggested" {
  // Two holes take 914 pounds off the trailer's tandem, and it needs 1,200.
  expect suggest(tail_heavy(), slider(8, 8)) == [slide(:back, 18)]
  expect suggest(nose_heavy(), slider(8, 8)) == [slide(:forward, 18)]
}

test "a slider goes no further than its last hole" {
  expect suggest(tail_heavy(), slider(0, 3)) == [slide(:back, 18)]
  expect suggest(tail_heavy(), slider(8, 2)).is_empty()
  expect suggest(nose_heavy(), slider(2, 8)).is_empty()
}

test "the fewest pieces that are enough are suggested" {
  expect suggest(tail_heavy(), pallets(9, 9)) == [shift(:forward, 225, 3000)]
  expect suggest(nose_heavy(), pallets(9, 9)) == [shift(:back, 225, 3000)]
}

test "no more cargo is moved than can be" {
  expect suggest(tail_heavy(), pallets(3, 0)) == [shift(:forward, 225, 3000)]
  expect suggest(tail_heavy(), pallets(2, 9)).is_empty()
  expect suggest(nose_heavy(), pallets(9, 2)).is_empty()
}

test "a slide can cure a bridge excess, by making the run longer" {
  truck = Truck { weights: [12_000, 16_400, 16_400, 17_000, 17_000], spacings: [200, 48, 326, 48] }
  expect suggest(truck, slider(8, 8)) == [slide(:back, 12)]
  expect suggest(truck, pallets(9, 9)).is_empty()
}

test "a slide that cures a tandem and overloads a bridge isn't suggested" {
  truck = Truck { weights: [10_000, 17_250, 17_250, 16_000, 16_000], spacings: [200, 48, 336, 48] }
  expect suggest(truck, slider(8, 8)).is_empty()
  expect suggest(truck, slider(8, 8), permit: [allow(:bridge, 68_000)]) == [slide(:forward, 6)]
}

test "a slide to where the tables stop isn't suggested" {
  bridge_table =
    sample_limits().bridge_table.filter(row => row.axle_count != 5 or row.min_span >= 696)
  expect suggest(nose_heavy(), slider(8, 8), Limits { ..sample_limits(), bridge_table }).is_empty()
}

test "nothing cures a truck that's over its gross limit" {
  truck = semi([13_000, 17_000, 17_000, 17_000, 16_001])
  expect suggest(truck, each(slider(8, 8), pallets(9, 9))).is_empty()
}
