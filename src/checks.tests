import ./samples { allow, run, sample_limits, semi }

fn excesses_of(truck: Truck, limits: Limits, permit: [Allowance]) -> List<Excess> {
  find_excesses(truck, list_checks(truck, limits, permit))
}

fn describe(truck: Truck, limits: Limits = sample_limits(), permit: [Allowance] = []) -> Text {
  lines = excesses_of(truck, limits, permit).map(excess => {
    Excess { axles, limit, pounds_over, .. } = excess
    "{axles.first}-{axles.last} {pounds_over} over {limit.kind} {limit.pounds}"
  })

  lines.join(", ")
}

test "a semi that's exactly at every limit passes" {
  expect describe(semi([12_000, 17_000, 17_000, 17_000, 17_000])) == ""
}

test "one pound over is an excess" {
  expect excesses_of(semi([11_000, 17_000, 17_000, 17_001, 17_000]), sample_limits(), []) == [
    Excess {
      axles: run(3, 4),
      weight: 34_001,
      limit: Limit { kind: :group, pounds: 34_000, is_from_permit: false },
      pounds_over: 1,
    },
  ]
}

test "a short truck can pass its gross, axle and group limits, and still overload a bridge" {
  dump_truck = Truck { weights: [18_000, 17_000, 17_000], spacings: [150, 54] }
  expect describe(dump_truck) == "0-2 3500 over bridge 48500"
}

test "a run that cuts across groups is checked too" {
  truck = Truck { weights: [10_000, 10_000, 19_500, 19_500, 10_000], spacings: [400, 90, 97, 90] }
  expect describe(truck)
    == "1-3 2000 over bridge 47000, 1-4 1500 over bridge 57500, "
      + "2-3 1000 over bridge 38000, 2-4 2000 over bridge 47000"
}

test "the front axle has its own limit" {
  limits = Limits { ..sample_limits(), steer_axle: 12_000 }
  truck = Truck { weights: [13_000, 20_500], spacings: [200] }
  expect describe(truck, limits) == "0-0 1000 over steer_axle 12000, 1-1 500 over axle 20000"
}

test "a run that breaks two limits is stated once, against the lower" {
  truck = semi([20_000, 15_500, 15_500, 17_000, 17_000])
  expect describe(truck) == "0-4 5000 over gross 80000"
  expect describe(truck, Limits { ..sample_limits(), gross: 90_000 })
    == "0-4 1000 over bridge 84000"
  expect describe(truck, Limits { ..sample_limits(), gross: 84_000 })
    == "0-4 1000 over bridge 84000"
}

test "a truck that the tables don't cover isn't passed" {
  truck = Truck { weights: List.filled(10, 100), spacings: List.filled(9, 100) }
  expect describe(truck) fails NotCovered { axles: Run { first: 0, last: 9 } }
}

test "the heaviest axles are added exactly" {
  truck = Truck { weights: [2_147_483_647, 2_147_483_647], spacings: [2_147_483_647] }
  expect excesses_of(truck, sample_limits(), [])[1].pounds_over == 4_294_887_294
}

test "a gross permit leaves the bridge and group limits in force" {
  truck = semi([12_000, 17_000, 17_000, 20_000, 20_000])
  var permit: List<Allowance> = [allow(:gross, 90_000)]
  expect describe(truck, permit: permit)
    == "0-4 2000 over bridge 84000, 1-4 4500 over bridge 69500, 3-4 6000 over group 34000"

  permit.push(allow(:bridge, 90_000, :axle_count(5)))
  permit.push(allow(:bridge, 74_000, :only(run(1, 4))))
  expect describe(truck, permit: permit) == "3-4 6000 over group 34000"

  permit.push(allow(:group, 40_000))
  expect describe(truck, permit: permit) == ""
}

test "an excess over a permit is measured from the permit's figure" {
  truck = semi([10_000, 15_000, 15_000, 19_000, 19_000])
  [excess] = excesses_of(truck, sample_limits(), [allow(:group, 36_000)]) else panic("one excess")
  expect excess.limit == Limit { kind: :group, pounds: 36_000, is_from_permit: true }
  expect excess.pounds_over == 2000
}

test "a permit doesn't stand in for a missing table" {
  limits = Limits { ..sample_limits(), bridge_table: [] }
  expect describe(semi([1, 1, 1, 1, 1]), limits, [allow(:bridge, 90_000)]) fails NotCovered { .. }
}
