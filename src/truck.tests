fn group_ends(spacings: [Inches]) -> List<(Int, Int)> {
  truck = Truck { weights: List.filled(spacings.size + 1, 1000), spacings }
  truck.groups(96).map(group => (Int(group.axles.first), Int(group.axles.last)))
}

test "a semi has a steer axle and two tandems" {
  semi = Truck { weights: [12_000, 17_000, 16_000, 15_000, 14_000], spacings: [200, 52, 400, 48] }
  expect semi.groups(96) == [
    Group { axles: Run { first: 0, last: 0 }, weight: 12_000 },
    Group { axles: Run { first: 1, last: 2 }, weight: 33_000 },
    Group { axles: Run { first: 3, last: 4 }, weight: 29_000 },
  ]

  expect semi.total_weight() == 74_000
  expect semi.weight_on(Run { first: 2, last: 3 }) == 31_000
  expect semi.span(Run { first: 1, last: 4 }) == 500
  expect semi.span(Run { first: 4, last: 4 }) == 0
}

test "axles at exactly the group spacing are one group" {
  expect group_ends([96]) == [(0, 1)]
  expect group_ends([97]) == [(0, 0), (1, 1)]
}

test "a group goes on for as long as each gap is short" {
  expect group_ends([200, 90, 90, 90]) == [(0, 0), (1, 4)]
}

test "a lone axle is a group" { expect group_ends([]) == [(0, 0)] }
