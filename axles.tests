import ./src/bodies { Cargo, Slider }
import ./src/lever { Lever }
import ./src/plans { Steps }
import ./src/rigs { Tractor }
import ./src/samples {
  allow, back, forward, piece, row, run, sample_limits, semi, shift, slide, taped, trailer,
  usual_rig,
}

test "a verdict has the total, the groups and the excesses" {
  verdict = judge(semi([12_000, 15_000, 15_000, 18_000, 17_000]), sample_limits(), [])
  expect verdict.total_weight == 77_000
  expect verdict.groups.map(group => group.weight) == [12_000, 30_000, 35_000]
  expect verdict.excesses.map(excess => excess.axles) == [run(3, 4)]
}

test "tables that contradict themselves, or miss a run, give no verdict" {
  truck = semi([1, 1, 1, 1, 1])
  rows = [row(2, 0, 5), row(2, 0, 6)]
  expect judge(
    truck,
    Limits { ..sample_limits(), group_table: rows },
    [],
  ) fails :group_row_conflicts(1)
  expect judge(
    truck,
    Limits { ..sample_limits(), bridge_table: rows },
    [],
  ) fails :bridge_row_conflicts(1)
  expect judge(truck, Limits { ..sample_limits(), group_table: [] }, []) fails :not_covered(Run {
    first: 1,
    last: 2,
  })
}

fn van() -> Body {
  Body {
    lever: trailer(),
    slider: Slider { hole_spacing: 4, holes_forward: 5, holes_back: 5 },
    cargo: Cargo { piece: 2000, distance: 150, pieces_forward: 2, pieces_back: 2 },
  }
}

test "an overweight truck gets a slide and a shift, and each passes when it's judged again" {
  truck = semi([12_000, 15_000, 15_000, 18_000, 17_000])
  remedies = judge_with_bodies(truck, sample_limits(), [], [van()]).remedies
  expect remedies.map(remedy => remedy.adjustment) == [slide(:back, 16), shift(:forward, 150, 4000)]
  for remedy in remedies {
    again = judge(remedy.predicted, sample_limits(), [])
    expect again.excesses.is_empty() and again.total_weight == 77_000
  }
}

test "a legal truck gets no remedies" {
  truck = semi([12_000, 15_000, 15_000, 15_000, 15_000])
  expect judge_with_bodies(truck, sample_limits(), [], [van()]).remedies.is_empty()
}

test "a body has to be on the truck" {
  stray = Body { ..van(), lever: Lever { front: run(1, 2), rear: run(4, 5) } }
  expect judge_with_bodies(
    semi([1, 1, 1, 1, 1]),
    sample_limits(),
    [],
    [van(), stray],
  ) fails :body_not_on_truck(1)
}

test "a shift is found even if only one exact amount will do" {
  remedies = judge(semi([12_000, 16_000, 16_543, 18_000, 17_457]), sample_limits(), []).remedies
  expect remedies.map(remedy => remedy.adjustment) == [shift(:forward, 450, 1457)]
}

test "judge slides a trailer by eight holes, and no more" {
  // Eight holes take 3,627 pounds off a tandem that carries 37,627.
  remedies = judge(semi([12_000, 10_000, 10_000, 19_000, 18_627]), sample_limits(), []).remedies
  expect remedies.map(remedy => remedy.adjustment) == [slide(:back, 48), shift(:forward, 450, 3627)]

  too_far = judge(semi([12_000, 10_000, 10_000, 19_000, 18_628]), sample_limits(), []).remedies
  expect too_far.map(remedy => remedy.adjustment) == [shift(:forward, 450, 3628)]
}

test "judge shifts 20,000 pounds, and no more" {
  remedies = judge(semi([12_000, 5000, 5000, 27_000, 27_000]), sample_limits(), []).remedies
  expect remedies.map(remedy => remedy.adjustment) == [shift(:forward, 450, 20_000)]
  expect judge(semi([12_000, 5000, 5000, 27_000, 27_001]), sample_limits(), []).remedies.is_empty()
}

test "an overloaded steer axle on a straight truck is cured by moving cargo back" {
  truck = Truck { weights: [21_000, 13_000, 13_000], spacings: [200, 54] }
  remedies = judge(truck, sample_limits(), []).remedies
  expect remedies.map(remedy => remedy.predicted.weights) == [[20_000, 13_500, 13_500]]
}

test "a remedy may use the room that a permit gives" {
  truck = semi([10_000, 17_000, 17_000, 17_500, 17_000])
  expect judge(truck, sample_limits(), []).remedies.is_empty()
  expect judge(truck, sample_limits(), [allow(:group, 36_000, :only(run(1, 2)))]).remedies.size == 2
}

test "a lone axle is judged, and has no remedy" {
  verdict = judge(Truck { weights: [20_001], spacings: [] }, sample_limits(), [])
  expect verdict.excesses.size == 1 and verdict.remedies.is_empty()
}

test "a rig's verdict has judge's groups and excesses, and a plan that passes when it's judged again" {
  truck = semi([12_000, 17_000, 17_000, 18_000, 18_000])
  rig = usual_rig([piece(1500, 540), piece(1500, 540), piece(1500, 492)])
  permit = [allow(:gross, 81_000), allow(:bridge, 81_000, :axle_count(5))]
  predicted = Truck {
    weights: [12_982, 16_884, 16_884, 16_875, 16_875],
    spacings: [200, 52, 398, 48],
  }

  steps = Steps { pieces_off: 1, trailer: back(6), fifth_wheel: forward(8) }
  Verdict { total_weight, groups, excesses, .. } = judge(truck, sample_limits(), permit)
  expect judge_with_rig(truck, sample_limits(), permit, rig) == RigVerdict {
    total_weight,
    groups,
    excesses,
    plan: Plan { steps, pounds_off: 1500, predicted },
    overlength: none,
  }

  again = judge_with_rig(predicted, sample_limits(), permit, rig)
  expect again.excesses.is_empty() and again.total_weight == total_weight - 1500
}

test "a legal truck gets no plan" {
  truck = semi([12_000, 15_000, 15_000, 15_000, 15_000])
  rig = usual_rig([piece(1500, 540)])
  expect judge_with_rig(truck, sample_limits(), [], each(rig, taped(480, 480, rig))).plan is none
}

test "a truck is overlength by the inches that its kingpin distance is past the limit" {
  truck = semi([12_000, 15_000, 15_000, 16_000, 16_000])
  most = 2_147_483_647
  expect judge_with_rig(truck, sample_limits(), [], taped(481, 480)).overlength == 1
  expect judge_with_rig(truck, sample_limits(), [], taped(most, 1)).overlength == most - 1

  within = each(taped(480, 480), taped(1, most), usual_rig())
  expect judge_with_rig(truck, sample_limits(), [], within).overlength is none
}

test "overlength is kept apart from the excesses, and no permit excuses it" {
  truck = semi([12_000, 15_000, 15_000, 18_000, 17_000])
  generous = [allow(:group, 36_000), allow(:gross, 90_000), allow(:bridge, 90_000)]
  permit = generous[..each(0, 3)]
  verdict = judge_with_rig(truck, sample_limits(), permit, taped(492, 480))
  expect verdict.overlength == 12
    and verdict.excesses == judge(truck, sample_limits(), permit).excesses
}

test "a truck that's only overlength gets a plan" {
  truck = semi([12_000, 15_000, 15_000, 16_000, 16_000])
  expect judge_with_rig(truck, sample_limits(), [], taped(492, 480)).plan?.steps
    == Steps { pieces_off: 0, trailer: forward(12), fifth_wheel: none }
}

fn judge_tractor(axle_count: Int, pounds: Int) -> RigVerdict {
  truck = semi([12_000, 15_000, 15_000, each(15_000, 18_000), 17_000])
  judge_with_rig(truck, sample_limits(), [], Rig {
    ..usual_rig(),
    tractor: Tractor { axle_count, pounds },
  })
}

test "a tractor needs two axles" {
  expect judge_tractor(each(Int.min_value(), 0, 1), 9000) fails :tractor_too_short
  expect judge_tractor(2, 9000).groups.size == 3
}

test "a tractor has to leave the trailer an axle" {
  expect judge_tractor(each(5, 6, Int.max_value()), 9000) fails :tractor_too_long
  expect judge_tractor(4, 9000).groups.size == 3
}

test "a tractor can't weigh more than its axles do" {
  expect judge_tractor(3, 42_001) fails :tractor_too_heavy
  expect judge_tractor(3, 42_000).groups.size == 3
}

test "a rig gets no verdict from tables that would give judge none" {
  truck = semi([12_000, 15_000, 15_000, 18_000, 17_000])
  limits = Limits { ..sample_limits(), bridge_table: [row(2, 0, 5), row(2, 0, 6)] }
  expect judge_with_rig(truck, limits, [], usual_rig()) fails :bridge_row_conflicts(1)
  expect judge_with_rig(
    truck,
    Limits { ..sample_limits(), group_table: [] },
    [],
    usual_rig(),
  ) fails :not_covered(_)
}

test "of several faults, the tractor is named first, and then the tables, a body and a run" {
  truck = semi([12_000, 15_000, 15_000, 18_000, 17_000])
  bad = [row(2, 0, 5), row(2, 0, 6)]
  both_bad = Limits { ..sample_limits(), group_table: bad, bridge_table: bad }
  bridge_bad = Limits { ..both_bad, group_table: [] }
  both_empty = Limits { ..bridge_bad, bridge_table: [] }
  stray = Body { ..van(), lever: Lever { front: run(1, 2), rear: run(4, 5) } }
  too_heavy = Rig { ..usual_rig(), tractor: Tractor { axle_count: 3, pounds: 42_001 } }

  expect judge_with_rig(truck, both_bad, [], too_heavy) fails :tractor_too_heavy
  expect judge_with_bodies(truck, both_bad, [], [stray]) fails :group_row_conflicts(1)
  expect judge_with_bodies(truck, bridge_bad, [], [stray]) fails :bridge_row_conflicts(1)
  expect judge_with_bodies(truck, both_empty, [], [stray]) fails :body_not_on_truck(0)
  expect judge_with_bodies(truck, both_empty, [], []) fails :not_covered(Run { first: 0, last: 1 })
}
