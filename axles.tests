import ./src/bodies { Cargo, Slider }
import ./src/lever { Lever }
import ./src/samples { allow, federal, row, run, semi, shift, slide, trailer }

test "a verdict has the total, the groups and the excesses" {
  verdict = judge(semi([12_000, 15_000, 15_000, 18_000, 17_000]), federal(), [])
  expect verdict.total_weight == 77_000
  expect verdict.groups.map(group => group.weight) == [12_000, 30_000, 35_000]
  expect verdict.excesses.map(excess => excess.axles) == [run(3, 4)]
}

test "tables that contradict themselves, or miss a run, give no verdict" {
  truck = semi([1, 1, 1, 1, 1])
  rows = [row(2, 0, 5), row(2, 0, 6)]
  expect judge(truck, Limits { ..federal(), group_table: rows }, []) fails :group_row_conflicts(1)
  expect judge(truck, Limits { ..federal(), bridge_table: rows }, []) fails :bridge_row_conflicts(1)
  expect judge(truck, Limits { ..federal(), group_table: [] }, []) fails :not_covered(Run {
    first: 1,
    last: 2,
  })
}

fn van() -> Body {
  Body {
    lever: trailer(),
    slider: Slider { hole_spacing: 4, holes_forward: 5, holes_back: 5 },
    cargo: Cargo { piece: 2000, distance: 150, pieces_forward: 2, pieces_back: 2 },
  }
}

test "an overweight truck gets a slide and a shift, and each passes when it's judged again" {
  truck = semi([12_000, 15_000, 15_000, 18_000, 17_000])
  remedies = judge_with_bodies(truck, federal(), [], [van()]).remedies
  expect remedies.map(remedy => remedy.adjustment) == [slide(:back, 16), shift(:forward, 150, 4000)]
  for remedy in remedies {
    again = judge(remedy.predicted, federal(), [])
    expect again.excesses.is_empty() and again.total_weight == 77_000
  }
}

test "a legal truck gets no remedies" {
  truck = semi([12_000, 15_000, 15_000, 15_000, 15_000])
  expect judge_with_bodies(truck, federal(), [], [van()]).remedies.is_empty()
}

test "a body has to be on the truck" {
  stray = Body { ..van(), lever: Lever { front: run(1, 2), rear: run(4, 5) } }
  expect judge_with_bodies(
    semi([1, 1, 1, 1, 1]),
    federal(),
    [],
    [van(), stray],
  ) fails :body_not_on_truck(1)
}

test "a shift is found even if only one exact amount will do" {
  remedies = judge(semi([12_000, 16_000, 16_543, 18_000, 17_457]), federal(), []).remedies
  expect remedies.map(remedy => remedy.adjustment) == [shift(:forward, 450, 1457)]
}

test "judge slides a trailer by eight holes, and no more" {
  // Eight holes take 3,627 pounds off a tandem that carries 37,627.
  remedies = judge(semi([12_000, 10_000, 10_000, 19_000, 18_627]), federal(), []).remedies
  expect remedies.map(remedy => remedy.adjustment) == [slide(:back, 48), shift(:forward, 450, 3627)]

  too_far = judge(semi([12_000, 10_000, 10_000, 19_000, 18_628]), federal(), []).remedies
  expect too_far.map(remedy => remedy.adjustment) == [shift(:forward, 450, 3628)]
}

test "judge shifts 20,000 pounds, and no more" {
  remedies = judge(semi([12_000, 5000, 5000, 27_000, 27_000]), federal(), []).remedies
  expect remedies.map(remedy => remedy.adjustment) == [shift(:forward, 450, 20_000)]
  expect judge(semi([12_000, 5000, 5000, 27_000, 27_001]), federal(), []).remedies.is_empty()
}

test "an overloaded steer axle on a straight truck is cured by moving cargo back" {
  truck = Truck { weights: [21_000, 13_000, 13_000], spacings: [200, 54] }
  remedies = judge(truck, federal(), []).remedies
  expect remedies.map(remedy => remedy.predicted.weights) == [[20_000, 13_500, 13_500]]
}

test "a remedy may use the room that a permit gives" {
  truck = semi([10_000, 17_000, 17_000, 17_500, 17_000])
  expect judge(truck, federal(), []).remedies.is_empty()
  expect judge(truck, federal(), [allow(:group, 36_000, :only(run(1, 2)))]).remedies.size == 2
}

test "a lone axle is judged, and has no remedy" {
  verdict = judge(Truck { weights: [20_001], spacings: [] }, federal(), [])
  expect verdict.excesses.size == 1 and verdict.remedies.is_empty()
}
