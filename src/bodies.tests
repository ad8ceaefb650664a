import ./samples { run, trailer }

fn guess(spacings: [Inches]) -> Body? {
  usual_body(Truck { weights: List.filled(spacings.size + 1, 1), spacings }, 96)
}

test "a semi's trailer has a slider, and cargo that can go from end to end" {
  expect guess([200, 52, 400, 48]) == Body {
    lever: trailer(),
    slider: Slider { hole_spacing: 6, holes_forward: 8, holes_back: 8 },
    cargo: Cargo { piece: 1, distance: 450, pieces_forward: 20_000, pieces_back: 20_000 },
  }
}

test "a spread tandem is one support" { expect guess([200, 52, 360, 122])?.lever == trailer() }

test "a trailer may be shorter than its tractor" {
  expect guess([240, 52, 120, 48])?.lever == trailer()
}

test "a double's second trailer rests on its dolly" {
  expect guess([150, 262, 112, 260])?.lever == Lever { front: run(3, 3), rear: run(4, 4) }
}

test "a straight truck has no slider" {
  body = guess([150, 54]) else panic("no body")
  expect body.lever == Lever { front: run(0, 0), rear: run(1, 2) }
  expect body.slider is none and body.cargo?.distance == 177
}

test "a slider stops short of the group ahead" {
  expect guess([150, 108])?.slider?.holes_forward == 1
  expect guess([150, 109])?.slider?.holes_forward == 2
}

test "one group has no lever" { expect guess([]) is none and guess([96, 50]) is none }
