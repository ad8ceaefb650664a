import ./samples { run, semi, shift, slide, trailer }

// The trailer's supports are 26 + 400 + 24 = 450 inches apart.
fn loaded() -> Truck { semi([12_000, 15_000, 15_000, 18_000, 18_000]) }

test "sliding back moves weight to the front support" {
  // 36,000 pounds at 450 inches balance 32,400 at 500.
  expect trailer().predict(loaded(), slide(:back, 50))
    == Truck { weights: [12_000, 16_800, 16_800, 16_200, 16_200], spacings: [200, 52, 450, 48] }
}

test "sliding forward moves weight to the rear support" {
  expect trailer().predict(loaded(), slide(:forward, 50))
    == Truck { weights: [12_000, 12_750, 12_750, 20_250, 20_250], spacings: [200, 52, 350, 48] }
}

test "cargo that moves a third of the way transfers a third of its weight" {
  expect trailer().predict(loaded(), shift(:forward, 150, 3000))
    == semi([12_000, 15_500, 15_500, 17_500, 17_500])

  expect trailer().predict(loaded(), shift(:back, 150, 3000))
    == semi([12_000, 14_500, 14_500, 18_500, 18_500])
}

test "a transfer is rounded to a pound, and an odd pound isn't lost" {
  expect trailer().predict(loaded(), shift(:back, 150, 8))
    == semi([12_000, 14_999, 14_998, 18_001, 18_002])
}

test "a support's center needn't be on a whole inch" {
  truck = Truck { weights: [9000, 9000, 9000], spacings: [100, 1] }
  lever = Lever { front: run(0, 0), rear: run(1, 2) }
  expect lever.length(truck) == 100
  expect lever.predict(truck, shift(:back, 201, 1000))?.weights == [7000, 10_000, 10_000]
}

test "axles behind a slider stay where they are" {
  truck = Truck { weights: [9000, 9000, 9000], spacings: [200, 100] }
  lever = Lever { front: run(0, 0), rear: run(1, 1) }
  expect lever.predict(truck, slide(:back, 25))
    == Truck { weights: [10_000, 8000, 9000], spacings: [225, 75] }

  expect lever.predict(truck, slide(:back, 100)) is none
}

test "nothing is predicted for a truck that would tip or collapse" {
  expect trailer().predict(loaded(), shift(:back, 450, 29_998)) is not none
  expect trailer().predict(loaded(), shift(:back, 450, 29_999)) is none
  expect trailer().predict(loaded(), slide(:forward, 400)) is none
}

test "the largest numbers don't overflow" {
  most = 2_147_483_647
  truck = Truck { weights: [most, most, most, most], spacings: List.filled(3, each(1, most)) }
  lever = Lever { front: run(0, 1), rear: run(2, 3) }
  direction = each(Direction.all)
  expect lever.predict(truck, each(slide(direction, most), shift(direction, most, most))) is none
}

test "the largest force doesn't overflow" {
  // The heaviest axles slide the furthest, and leave the shortest arm.
  most = 2_147_483_647
  count = each(1, 2, 1000)
  truck = Truck {
    weights: List.filled(count + 1, most),
    spacings: List.filled_by(count, gap => if gap == 0 { most } else { 1 }),
  }

  lever = Lever { front: run(0, 0), rear: run(1, count) }
  expect lever.predict(truck, slide(:forward, most - 1)) is none
}
