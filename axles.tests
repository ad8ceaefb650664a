import ./src/samples { federal, row, run, semi }

test "a verdict has the total, the groups and the excesses" {
  verdict = judge(semi([12_000, 15_000, 15_000, 18_000, 17_000]), federal(), [])
  expect verdict.total_weight == 77_000
  expect verdict.groups.map(group => group.weight) == [12_000, 30_000, 35_000]
  expect verdict.excesses.map(excess => excess.axles) == [run(3, 4)]
}

test "tables that contradict themselves, or miss a run, give no verdict" {
  truck = semi([1, 1, 1, 1, 1])
  rows = [row(2, 0, 5), row(2, 0, 6)]
  expect judge(truck, Limits { ..federal(), group_table: rows }, []) fails :group_row_conflicts(1)
  expect judge(truck, Limits { ..federal(), bridge_table: rows }, []) fails :bridge_row_conflicts(1)
  expect judge(truck, Limits { ..federal(), group_table: [] }, []) fails :not_covered(Run {
    first: 1,
    last: 2,
  })
}
