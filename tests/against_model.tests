// Compares the library's verdicts, remedies and plans with the model's, on drawn cases.

import random
import ../axles { RigVerdict, judge, judge_with_bodies, judge_with_rig }
import ../src/bodies { Body }
import ../src/lever { Direction, Lever }
import ../src/limits { LimitKind }
import ../src/remedies { Remedy }
import ../src/rigs { Rig }
import ../src/samples { taped }
import ../src/truck { Truck }
import ./draws { draw, draw_body, draw_case, draw_semi }
import ./model {
  Case, expected_excesses, expected_overlength, expected_plan, expected_remedies, expected_truck,
  group_numbers, guessed_body, is_legal, options, positions,
}

// Physics says that the truck's moment about its front axle changes only by the cargo that moved.
// Rounding can misplace under a pound at each axle of the supports.
fn keeps_balance(truck: Truck, remedy: Remedy) -> Bool {
  [before, after] = [truck, remedy.predicted].map(each => {
    List.filled_by(each.weights.size, axle => each.weights[axle] * positions(each)[axle]).sum()
  }) else panic("two trucks")

  moved = match remedy.adjustment {
    :slide(_) => 0
    :shift(cargo) => cargo.pounds * cargo.inches * if cargo.direction == :back { 1 } else { -1 }
  }

  Lever { front, rear } = remedy.lever
  at = positions(remedy.predicted)
  slack = (at[rear.last] - at[front.first]) / 2
    + (at[front.last] - at[front.first]) * (front.last - front.first)
    + (at[rear.last] - at[rear.first]) * (rear.last - rear.first)

  (after - before - moved).abs() <= slack
}

test "verdicts agree with the model" {
  set_time_limit(120s)
  var rng = random.new(1), legal = 0, refused = 0, remedies = 0, kinds = Set<(LimitKind, Bool)>()
  for _ in 0..3000 {
    case = draw_case(edit rng)
    expected = expected_excesses(case) else {
      expect judge(case.truck, case.limits, case.permit) fails :not_covered(_)
      refused += 1
      continue
    }

    verdict = judge(case.truck, case.limits, case.permit)
    expect verdict.excesses == expected
    numbers = verdict.groups.flat_map(
      group => List.filled(
        group.axles.last - group.axles.first + 1,
        verdict.groups.find(group) else -1,
      )
    )
    expect numbers == group_numbers(case)
    for remedy in verdict.remedies {
      expect is_legal(case, remedy.predicted) and keeps_balance(case.truck, remedy)
      expect remedy.predicted.weights.sum() == case.truck.weights.sum()
    }

    if expected.is_empty() { legal += 1 }
    remedies += verdict.remedies.size
    for excess in expected { kinds.add((excess.limit.kind, excess.limit.is_from_permit)) }
  }

  // The cases have to reach every outcome.
  expect legal > 100 and refused > 10 and remedies > 100 and kinds.size == 10
}

test "the library's lever predicts what the model's does" {
  var rng = random.new(3), predicted = 0, impossible = 0
  for _ in 0..1000 {
    truck = draw_case(edit rng).truck
    if truck.weights.size < 2 { continue }
    body = draw_body(edit rng, truck.weights.size)
    for adjustments in options(body) {
      for adjustment in adjustments {
        expected = expected_truck(truck, body.lever, adjustment)
        expect body.lever.predict(truck, adjustment) == expected
        if expected is none { impossible += 1 } else { predicted += 1 }
      }
    }
  }

  expect predicted > 1000 and impossible > 1000
}

test "each body gets the smallest remedies that the model passes, in order" {
  var rng = random.new(2), slides = 0, shifts = 0, for_several_bodies = 0
  for _ in 0..3000 {
    case = draw_case(edit rng)
    if case.truck.weights.size < 2 or expected_excesses(case) is none { continue }

    bodies = List.filled_by(draw(edit rng, 1, 3), _ => draw_body(edit rng, case.truck.weights.size))
    remedies = judge_with_bodies(case.truck, case.limits, case.permit, bodies).remedies
    expect remedies == expected_remedies(case, bodies)
    for remedy in remedies {
      expect is_legal(case, remedy.predicted) and keeps_balance(case.truck, remedy)
      if remedy.adjustment is :slide(_) { slides += 1 } else { shifts += 1 }
    }

    if remedies.size > 2 { for_several_bodies += 1 }
  }

  expect slides > 50 and shifts > 50 and for_several_bodies > 10
}

test "judge suggests the remedies of the body that the model guesses" {
  var rng = random.new(4), slides = 0, shifts = 0
  for _ in 0..2000 {
    case = draw_case(edit rng)
    if expected_excesses(case) is none { continue }

    bodies: List<Body> = if guessed_body(case) is some(body) { [body] } else { [] }
    remedies = judge(case.truck, case.limits, case.permit).remedies
    expect remedies == expected_remedies(case, bodies)
    for remedy in remedies {
      if remedy.adjustment is :slide(_) { slides += 1 } else { shifts += 1 }
    }
  }

  expect slides > 10 and shifts > 50
}

// Returns the library's verdict on a rig, which has to be the model's.
fn compare_rig_verdict(case: Case, rig: Rig) -> RigVerdict {
  verdict = judge_with_rig(case.truck, case.limits, case.permit, rig)
  expect verdict.excesses == expected_excesses(case) and verdict.plan == expected_plan(case, rig)
  expect (verdict.overlength else 0) == expected_overlength(rig)
  verdict
}

test "a rig gets the first plan that the model passes" {
  set_time_limit(120s)
  var rng = random.new(5), hopeless = 0, shapes = Set<(Bool, Direction?, Direction?)>()
  for _ in 0..2000 {
    (case, rig) = draw_semi(edit rng) else continue
    verdict = compare_rig_verdict(case, rig)
    if verdict.plan?.steps is some(taken) {
      shapes.add((taken.pieces_off > 0, taken.trailer?.direction, taken.fifth_wheel?.direction))
    } else if not verdict.excesses.is_empty() {
      hopeless += 1
    }
  }

  // The cases have to reach every mix of steps and directions.
  expect hopeless > 100 and shapes.size == 17
}

test "a rig with a kingpin distance gets the model's overlength and plan" {
  set_time_limit(120s)
  var rng = random.new(6), shortened = 0, changed = 0, lost = 0
  for _ in 0..2000 {
    (case, untaped) = draw_semi(edit rng) else continue
    distance = draw(edit rng, 1, 10)
    limit = draw(edit rng, 1, 10)
    verdict = compare_rig_verdict(case, taped(distance, limit, untaped))
    if verdict.excesses.is_empty() and verdict.plan is not none { shortened += 1 }
    before = judge_with_rig(case.truck, case.limits, case.permit, untaped).plan else continue
    if verdict.plan is none { lost += 1 } else if verdict.plan != before { changed += 1 }
  }

  // The limit has to call for some plans, change some and rule some out.
  expect shortened > 20 and changed > 20 and lost > 20
}
