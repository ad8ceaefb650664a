import ./samples { allow, run }

fn drive_tandem_limit(permit: [Allowance]) -> Pounds { relax(34_000, :group, run(1, 2), permit) }

test "an allowance raises the limit that it names" {
  scope = each(Scope.only(run(1, 2)), Scope.axle_count(2), Scope.every_run)
  expect drive_tandem_limit([allow(:group, 40_000, scope)]) == 40_000
}

test "an allowance leaves other runs alone" {
  scope = each(Scope.only(run(3, 4)), Scope.only(run(1, 3)), Scope.axle_count(3))
  expect drive_tandem_limit([allow(:group, 40_000, scope)]) == 34_000
}

test "an allowance leaves other kinds of limit alone" {
  kind = each(LimitKind.steer_axle, LimitKind.axle, LimitKind.bridge, LimitKind.gross)
  expect drive_tandem_limit([allow(kind, 40_000)]) == 34_000
}

test "the highest figure applies, even if that's the local one" {
  expect drive_tandem_limit([]) == 34_000
  expect drive_tandem_limit([allow(:group, 30_000)]) == 34_000
  expect drive_tandem_limit([allow(:group, 46_000), allow(:group, 40_000)]) == 46_000
}
