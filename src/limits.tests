import ./samples { row, run, sample_limits, semi }

fn limit_on(spacings: [Inches], axles: Run, kind: LimitKind) -> Pounds? {
  sample_limits().on(Truck { weights: List.filled(spacings.size + 1, 1), spacings }, axles, kind)
}

test "each kind of limit applies only to its own runs" {
  truck = semi([1, 1, 1, 1, 1])
  limits = sample_limits()
  for (axles, kinds) in [
    (run(0, 0), "steer_axle"),
    (run(4, 4), "axle"),
    (run(0, 1), "bridge"),
    (run(1, 2), "group"),
    (run(1, 4), "bridge"),
    (run(0, 4), "bridge gross"),
  ] {
    applying = LimitKind.all.filter(kind => limits.on(truck, axles, kind) is not none)
    expect applying.map(kind => kind.name).join(" ") == kinds
  }
}

test "a row applies from exactly its span" {
  expect limit_on([40], run(0, 1), :group) == 20_000
  expect limit_on([41], run(0, 1), :group) == 34_000
  expect limit_on([96], run(0, 1), :group) == 34_000
  expect limit_on([97], run(0, 1), :group) is none
  expect limit_on([96], run(0, 1), :bridge) is none
  expect limit_on([97], run(0, 1), :bridge) == 38_000
  expect limit_on([48, 48], run(0, 2), :group) == 34_000
  expect limit_on([48, 47], run(0, 2), :bridge) == 41_000
  expect limit_on([48, 49], run(0, 2), :bridge) == 42_000
  expect limit_on([54, 54], run(0, 2), :bridge) == 42_500
}

test "both of the sample tables apply to a long tridem, and their rows for it agree" {
  spacings: List<Inches> = [each(49, 54, 96), each(48, 96)]
  group = limit_on(spacings, run(0, 2), :group)
  expect group is not none and group == limit_on(spacings, run(0, 2), :bridge)
}

test "a pair within a tridem has the tandem limit" {
  expect limit_on([200, 54, 54], run(2, 3), :group) == 34_000
}

test "rows may be in any order, and a longer span needn't allow more" {
  rows = [row(2, 100, 5), row(3, 0, 9), row(2, 10, 7), row(2, 50, 8)]
  expect [9, 10, 49, 50, 100, 5000].map(span => look_up(rows, 2, span)) == [none, 7, 7, 8, 5, 5]
  expect look_up(rows, 4, 100) is none and look_up([], 2, 100) is none
}

test "two tandems may carry 68,000 pounds from 36 feet" {
  expect limit_on([200, 48, 335, 48], run(1, 4), :bridge) == 65_500
  expect limit_on([200, 48, 336, 48], run(1, 4), :bridge) == 68_000
  expect limit_on([48, 336, 48], run(0, 3), :bridge) == 68_000
}

test "the exception never lowers a bridge limit" {
  expect limit_on([200, 48, 408, 48], run(1, 4), :bridge) == 70_000
}

test "the exception is only for two whole tandems" {
  expect limit_on([200, 336, 48, 48], run(1, 4), :bridge) == 66_000
  expect limit_on([48, 48, 336, 48], run(1, 4), :bridge) == 66_000
  expect limit_on([200, 48, 336, 48, 48], run(1, 4), :bridge) == 66_000
}

test "rows conflict only if they give the same runs different limits" {
  expect find_conflict([row(2, 0, 5), row(3, 0, 6), row(2, 1, 7), row(2, 0, 5)]) is none
  expect find_conflict([row(2, 0, 5), row(3, 0, 6), row(2, 0, 7)]) == 2
}
