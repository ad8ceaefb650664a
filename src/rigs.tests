import ./samples { piece, semi, usual_rig }

const most = 2_147_483_647

fn tractor() -> Tractor { usual_rig().tractor }

// The middle of the drives is 226 inches behind axle 1, and 450 ahead of the trailer's middle. The
// fifth wheel carries 23,000 pounds.
fn loaded() -> Truck { semi([12_000, 15_000, 15_000, 18_000, 18_000]) }

test "a piece's weight comes off the drives and the trailer, by where it is" {
  expect tractor().take_off(loaded(), []) == loaded()
  expect tractor().take_off(loaded(), [piece(3000, 0)])?.weights
    == [12_000, 13_500, 13_500, 18_000, 18_000]

  expect tractor().take_off(loaded(), [piece(3000, 150)])
    == semi([12_000, 14_000, 14_000, 17_500, 17_500])
}

test "taking a piece from the tail makes the drives heavier" {
  expect tractor().take_off(loaded(), [piece(1500, 540)])
    == semi([12_000, 15_150, 15_150, 17_100, 17_100])
}

test "the trailer's loss is rounded once, to the even pound on a tie" {
  // Each of these has half a pound on the trailer's axles.
  half = piece(1, 225)
  expect tractor().take_off(loaded(), [half]) == semi([12_000, 15_000, 14_999, 18_000, 18_000])
  expect tractor().take_off(loaded(), [half, half])
    == semi([12_000, 15_000, 14_999, 18_000, 17_999])

  expect tractor().take_off(loaded(), [half, half, half])
    == semi([12_000, 15_000, 14_999, 17_999, 17_999])
}

test "unloading leaves a pound on each axle, and no less than nothing on the fifth wheel" {
  expect tractor().take_off(loaded(), [piece(35_998, 450)]) == semi([12_000, 15_000, 15_000, 1, 1])
  expect tractor().take_off(loaded(), [piece(35_999, 450)]) is none
  expect tractor().take_off(loaded(), [piece(23_000, 0)]) is not none
  expect tractor().take_off(loaded(), [piece(23_001, 0)]) is none
}

test "the heaviest and furthest pieces don't overflow" {
  truck = Truck { weights: [most, most, most], spacings: [1, 1] }
  pieces = List.filled(each(1, 2, 3, 1000), piece(most, each(0, 1, most)))
  expect Tractor { axle_count: 2, pounds: 1 }.take_off(truck, pieces) is none
}
