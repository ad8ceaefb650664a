// A slow, plain model of verdicts, remedies and plans, which calls none of the library's functions.
// against_model.tests compares the library with it.

import ../src/bodies { Body, Cargo, Slider }
import ../src/checks { Excess, Limit }
import ../src/lever { Adjustment, Direction, Lever, Slide }
import ../src/limits { LimitKind, Limits }
import ../src/permits { Allowance, Scope }
import ../src/plans { Plan, Steps }
import ../src/remedies { Remedy }
import ../src/rigs { Rig, Tractor }
import ../src/samples { run, shift, slide }
import ../src/truck { Inches, Pounds, Run, Truck }

pub data Case { truck: Truck, limits: Limits, permit: List<Allowance> }

// Returns each axle's distance from the front one.
pub fn positions(truck: Truck) -> List<Int> {
  List.filled_by(truck.weights.size, axle => truck.spacings[..axle].sum())
}

// Returns the number of each axle's group.
pub fn group_numbers(case: Case) -> List<Int> {
  List.filled_by(case.truck.weights.size, axle => {
    case.truck.spacings[..axle].count(gap => gap > case.limits.group_spacing)
  })
}

fn local_limits(case: Case, first: Int, last: Int) -> List<(LimitKind, Int)> {
  Case { truck, limits, .. } = case
  count = last - first + 1
  span = positions(truck)[last] - positions(truck)[first]
  numbers = group_numbers(case)
  [group_row, bridge_row] = [limits.group_table, limits.bridge_table].map(rows => {
    rows
      .filter(row => row.axle_count == count and row.min_span <= span)
      .max_by(row => row.min_span)?.pounds
  }) else panic("two tables")

  are_two_tandems = count == 4
    and numbers[first] + 1 == numbers[last]
    and numbers[first..last + 1].all(number => numbers.count(other => other == number) == 2)

  var found = List<(LimitKind, Int)>()
  if count == 1 {
    found.push(if first == 0 { (:steer_axle, limits.steer_axle) } else { (:axle, limits.axle) })
  }

  if numbers[first] == numbers[last] and group_row is some(pounds) { found.push((:group, pounds)) }
  if bridge_row is some(pounds) {
    if are_two_tandems
        and limits.two_tandems is some(two)
        and span >= two.min_span
        and two.pounds > pounds {
      found.push((:bridge, two.pounds))
    } else {
      found.push((:bridge, pounds))
    }
  }

  if count == truck.weights.size { found.push((:gross, limits.gross)) }
  found
}

// Returns none if the tables leave a run out.
pub fn expected_excesses(case: Case) -> List<Excess>? {
  var excesses = List<Excess>()
  for first in 0..case.truck.weights.size {
    for last in first..case.truck.weights.size {
      locals = local_limits(case, first, last)
      if locals.all(((kind, _)) => kind == :gross) { return none }
      scopes = [Scope.only(run(first, last)), :axle_count(last - first + 1), :every_run]
      all = locals.map(((kind, local)) => {
        lines = case.permit.filter(
          line => line.kind == kind and scopes.has(line.scope) and line.pounds > local
        )
        Limit {
          kind,
          pounds: lines.max_by(line => line.pounds)?.pounds else local,
          is_from_permit: not lines.is_empty(),
        }
      })

      limit = all.min_by(limit => limit.pounds) else panic("the run is covered")
      weight = case.truck.weights[first..last + 1].sum()
      if weight > limit.pounds {
        excesses.push(Excess {
          axles: run(first, last),
          weight,
          limit,
          pounds_over: weight - limit.pounds,
        })
      }
    }
  }

  excesses
}

pub fn is_legal(case: Case, truck: Truck) -> Bool {
  expected_excesses(Case { ..case, truck }) is some(excesses) and excesses.is_empty()
}

// Lists each count of holes or pieces that can go each way, with the smallest first, and forward
// before back.
fn counts_each_way(forward: Int, back: Int) -> List<(Int, Direction)> {
  all = List.filled_by(forward, i => (i + 1, Direction.forward))
    + List.filled_by(back, i => (i + 1, Direction.back))

  all.sorted_by(choice => choice.0)
}

// Returns the distance between the supports' centers, as a numerator and a denominator.
fn arm(at: [Int], lever: Lever) -> (Int, Int) {
  var sum = 0, pairs = 0
  for front in at[lever.front.first..lever.front.last + 1] {
    for rear in at[lever.rear.first..lever.rear.last + 1] {
      sum += rear - front
      pairs += 1
    }
  }

  (sum, pairs)
}

// Returns the whole number that's closest to a fraction, or the even one of two.
fn nearest_pound(numerator: Int, denominator: Int) -> Int {
  roughly = numerator / denominator
  [roughly - 1, roughly, roughly + 1].min_by(
    pounds => ((pounds * denominator - numerator).abs(), pounds.abs() % 2)
  ) else panic("three choices")
}

// Deals out one pound at a time, starting from a support's last axle.
fn deal(edit weights: List<Int>, support: Run, pounds: Int) {
  for dealt in 0..pounds.abs() {
    weights[support.last - dealt % (support.last - support.first + 1)] += pounds.sign()
  }
}

pub fn expected_truck(truck: Truck, lever: Lever, adjustment: Adjustment) -> Truck? {
  var at = positions(truck), cargo_moment = 0
  match adjustment {
    :slide(axles) => for axle in lever.rear.first..=lever.rear.last {
      at[axle] += if axles.direction == :back { axles.inches } else { -axles.inches }
    }
    :shift(cargo) => {
      cargo_moment = cargo.pounds * cargo.inches * if cargo.direction == :back { 1 } else { -1 }
    }
  }

  var spacings = List<Inches>()
  for axle in 1..at.size { spacings.push(try Inches.of(at[axle] - at[axle - 1])) }

  // The rear support has to balance the load about the front one, as nearly as whole pounds can.
  (old_arm, pairs) = arm(positions(truck), lever)
  (new_arm, _) = arm(at, lever)
  on_rear = truck.weights[lever.rear.first..lever.rear.last + 1].sum()
  load = on_rear * old_arm + cargo_moment * pairs
  gained = nearest_pound(load - on_rear * new_arm, new_arm)

  var changed = truck.weights.map(weight => Int(weight)), weights = List<Pounds>()
  deal(edit changed, lever.front, -gained)
  deal(edit changed, lever.rear, gained)
  for weight in changed { weights.push(try Pounds.of(weight)) }
  Truck { weights, spacings }
}

// Lists a body's slides, and then its shifts, each in the order that they're preferred.
pub fn options(body: Body) -> List<List<Adjustment>> {
  var lists = List<List<Adjustment>>()
  if body.slider is some(slider) {
    holes = counts_each_way(slider.holes_forward, slider.holes_back)
    lists.push(holes.map(((n, way)) => slide(way, n * slider.hole_spacing)))
  }

  if body.cargo is some(cargo) {
    pieces = counts_each_way(cargo.pieces_forward, cargo.pieces_back)
    lists.push(pieces.map(((n, way)) => shift(way, cargo.distance, n * cargo.piece)))
  }

  lists
}

fn first_remedy(case: Case, lever: Lever, adjustments: [Adjustment]) -> Remedy? {
  for adjustment in adjustments {
    predicted = expected_truck(case.truck, lever, adjustment) else continue
    if is_legal(case, predicted) { return Remedy { lever, adjustment, predicted } }
  }

  none
}

pub fn expected_remedies(case: Case, bodies: [Body]) -> List<Remedy> {
  if is_legal(case, case.truck) { return [] }
  bodies.flat_map(body => options(body).filter_map(list => first_remedy(case, body.lever, list)))
}

// Follows NOTES.md. It leaves out shifts of over twice the truck's weight, which would tip it.
pub fn guessed_body(case: Case) -> Body? {
  Truck { weights, spacings } = case.truck
  numbers = group_numbers(case)
  gap = try List.filled_by(spacings.size, at => at).last_where(at => {
    numbers[at] != numbers[at + 1] and spacings.all(other => other <= 2 * spacings[at])
  })

  lever = Lever {
    front: run(try numbers.find(numbers[gap]), gap),
    rear: run(gap + 1, spacings.size),
  }

  holes = [1, 2, 3, 4, 5, 6, 7, 8].count(n => spacings[gap] - 6 * n > case.limits.group_spacing)
  slider = Slider { hole_spacing: 6, holes_forward: u16(holes), holes_back: 8 }
  (length, pairs) = arm(positions(case.truck), lever)
  pieces = u16(2 * weights.sum())
  Body {
    lever,
    slider: if numbers[gap] > 0 { slider } else { none },
    cargo: Cargo {
      piece: 1,
      distance: length / pairs,
      pieces_forward: pieces,
      pieces_back: pieces,
    },
  }
}

// Returns the force that comes closest to balancing a moment.
fn balance(moment: Int, truck: Truck, lever: Lever) -> Int {
  (length, pairs) = arm(positions(truck), lever)
  nearest_pound(moment * pairs, length)
}

// Returns none if no step may leave a truck like this.
fn after_step(weights: [Int], spacings: [Int], tractor: Tractor) -> Truck? {
  if (weights + spacings).any(number => number < 1) { return none }
  if weights[..tractor.axle_count].sum() < tractor.pounds { return none }
  Truck {
    weights: weights.map(weight => Pounds(weight)),
    spacings: spacings.map(gap => Inches(gap)),
  }
}

fn expected_plan_for(truck: Truck, rig: Rig, chosen: Steps) -> Plan? {
  count = rig.tractor.axle_count
  drives = run(1, count - 1)
  trailer = Lever { front: drives, rear: run(count, truck.spacings.size) }

  pieces = rig.pieces[..chosen.pieces_off]
  pounds_off = pieces.sum(each => Int(each.pounds))
  from_trailer = balance(pieces.sum(each => each.pounds * each.inches_back), truck, trailer)
  var weights = truck.weights.map(weight => Int(weight))
  deal(edit weights, trailer.rear, -from_trailer)
  deal(edit weights, drives, from_trailer - pounds_off)
  var now = try after_step(weights, truck.spacings.map(gap => Int(gap)), rig.tractor)

  if chosen.trailer is some(axles) { now = try expected_truck(now, trailer, :slide(axles)) }
  weights = now.weights.map(weight => Int(weight))
  var spacings = now.spacings.map(gap => Int(gap))
  now = try after_step(weights, spacings, rig.tractor)

  if chosen.fifth_wheel is some(wheel) {
    inches = if wheel.direction == :forward { wheel.inches } else { -wheel.inches }
    load = weights[..count].sum() - rig.tractor.pounds
    moved = balance(load * inches, now, Lever { front: run(0, 0), rear: drives })
    weights[0] += moved
    deal(edit weights, drives, -moved)
    spacings[count - 1] -= inches
  }

  Plan { steps: chosen, pounds_off, predicted: try after_step(weights, spacings, rig.tractor) }
}

// Lists where a slider can go, in inches back from where it is.
fn stops(slider: Slider?) -> List<Int> {
  some(row) = slider else return [0]
  List.filled_by(
    Int(row.holes_forward) + row.holes_back + 1,
    i => (i - row.holes_forward) * row.hole_spacing,
  )
}

fn slide_to(stop: Int) -> Slide? {
  if stop == 0 { return none }
  Slide { direction: if stop < 0 { :forward } else { :back }, inches: stop.abs() }
}

// Tapes from the kingpin, which has moved with the fifth wheel, to the last axle as it is in
// `after`.
fn passes_tape(truck: Truck, rig: Rig, after: Truck, wheel_stop: Int) -> Bool {
  some(kingpin) = rig.kingpin else return true
  pin_position = truck.spacings.sum() - kingpin.distance + wheel_stop
  0 < after.spacings.sum() - pin_position <= kingpin.limit
}

pub fn expected_overlength(rig: Rig) -> Int {
  some(kingpin) = rig.kingpin else return 0
  max(kingpin.distance - kingpin.limit, 0)
}

// Sorts all that the rig can do, and returns the first that works.
pub fn expected_plan(case: Case, rig: Rig) -> Plan? {
  if is_legal(case, case.truck) and passes_tape(case.truck, rig, case.truck, 0) { return none }
  var all = List<(Int, Int, Int)>()
  for count in 0..=rig.pieces.size {
    for trailer in stops(rig.slider) {
      for wheel in stops(rig.fifth_wheel) { all.push((count, trailer, wheel)) }
    }
  }

  all.sort_by(((count, trailer, wheel)) => {
    slides = trailer.sign().abs() + wheel.sign().abs()
    (count, slides, trailer.abs() + wheel.abs(), wheel.abs(), trailer, wheel)
  })

  for (count, trailer, wheel) in all {
    chosen = Steps { pieces_off: count, trailer: slide_to(trailer), fifth_wheel: slide_to(wheel) }
    plan = expected_plan_for(case.truck, rig, chosen) else continue
    if not passes_tape(case.truck, rig, plan.predicted, wheel) { continue }
    if is_legal(case, plan.predicted) { return plan }
  }

  none
}
