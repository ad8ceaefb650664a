import ./samples { back, forward, piece, semi, usual_rig }

const most = 2_147_483_647

fn tractor() -> Tractor { usual_rig().tractor }

// The middle of the drives is 226 inches behind axle 1, and 450 ahead of the trailer's middle. The
// fifth wheel carries 23,000 pounds.
fn loaded() -> Truck { semi([12_000, 15_000, 15_000, 18_000, 18_000]) }

test "a piece's weight comes off the drives and the trailer, by where it is" {
  expect tractor().take_off(loaded(), []) == loaded()
  expect tractor().take_off(loaded(), [piece(3000, 0)])?.weights
    == [12_000, 13_500, 13_500, 18_000, 18_000]

  expect tractor().take_off(loaded(), [piece(3000, 150)])
    == semi([12_000, 14_000, 14_000, 17_500, 17_500])
}

test "taking a piece from the tail makes the drives heavier" {
  expect tractor().take_off(loaded(), [piece(1500, 540)])
    == semi([12_000, 15_150, 15_150, 17_100, 17_100])
}

test "the trailer's loss is rounded once, to the even pound on a tie" {
  // Each of these has half a pound on the trailer's axles.
  half = piece(1, 225)
  expect tractor().take_off(loaded(), [half]) == semi([12_000, 15_000, 14_999, 18_000, 18_000])
  expect tractor().take_off(loaded(), [half, half])
    == semi([12_000, 15_000, 14_999, 18_000, 17_999])

  expect tractor().take_off(loaded(), [half, half, half])
    == semi([12_000, 15_000, 14_999, 17_999, 17_999])
}

test "unloading leaves a pound on each axle, and no less than nothing on the fifth wheel" {
  expect tractor().take_off(loaded(), [piece(35_998, 450)]) == semi([12_000, 15_000, 15_000, 1, 1])
  expect tractor().take_off(loaded(), [piece(35_999, 450)]) is none
  expect tractor().take_off(loaded(), [piece(23_000, 0)]) is not none
  expect tractor().take_off(loaded(), [piece(23_001, 0)]) is none
}

test "the heaviest and furthest pieces don't overflow" {
  truck = Truck { weights: [most, most, most], spacings: [1, 1] }
  pieces = List.filled(each(1, 2, 3, 1000), piece(most, each(0, 1, most)))
  expect Tractor { axle_count: 2, pounds: 1 }.take_off(truck, pieces) is none
}

test "the trailer's axles slide against the drives" {
  expect tractor().slide_trailer(loaded(), none) == loaded()
  expect tractor().slide_trailer(loaded(), back(50))
    == Truck { weights: [12_000, 16_800, 16_800, 16_200, 16_200], spacings: [200, 52, 450, 48] }
}

test "the trailer's axles don't slide so far forward that its nose would lift the tractor" {
  // Fifty inches take 4,500 pounds off the tractor's 42,000.
  expect Tractor { axle_count: 3, pounds: 37_500 }.slide_trailer(loaded(), forward(50)) is not none
  expect Tractor { axle_count: 3, pounds: 37_501 }.slide_trailer(loaded(), forward(50)) is none
}

test "the fifth wheel moves weight between axle 1 and the drives, and takes the trailer along" {
  // 23,000 pounds times 10 inches, over 226, is 1,017.7.
  expect tractor().slide_fifth_wheel(loaded(), none) == loaded()
  expect tractor().slide_fifth_wheel(loaded(), forward(10))
    == Truck { weights: [13_018, 14_491, 14_491, 18_000, 18_000], spacings: [200, 52, 390, 48] }

  expect tractor().slide_fifth_wheel(loaded(), back(10))
    == Truck { weights: [10_982, 15_509, 15_509, 18_000, 18_000], spacings: [200, 52, 410, 48] }
}

test "a fifth wheel with no load changes only the gap, and leaves an inch of it" {
  unladen = Tractor { axle_count: 3, pounds: 42_000 }
  expect unladen.slide_fifth_wheel(loaded(), forward(399))
    == Truck { ..loaded(), spacings: [200, 52, 1, 48] }

  expect unladen.slide_fifth_wheel(loaded(), forward(400)) is none
}

test "the fifth wheel doesn't slide so far back that axle 1 would lift" {
  expect tractor().slide_fifth_wheel(loaded(), back(117))?.weights
    == [93, 20_953, 20_954, 18_000, 18_000]

  expect tractor().slide_fifth_wheel(loaded(), back(118)) is none
}

test "the heaviest fifth wheel's longest slide doesn't overflow" {
  axle_count = each(2, 3, 1000)
  truck = Truck { weights: List.filled(axle_count + 1, most), spacings: List.filled(axle_count, 1) }
  slide = each(forward(most), back(most))
  expect Tractor { axle_count, pounds: 1 }.slide_fifth_wheel(truck, slide) is none
}
