import ./samples { back, forward, holes, run, trailer }

fn guess(spacings: [Inches]) -> Body? {
  usual_body(Truck { weights: List.filled(spacings.size + 1, 1), spacings }, 96)
}

test "a semi's trailer has a slider, and cargo that can go from end to end" {
  expect guess([200, 52, 400, 48]) == Body {
    lever: trailer(),
    slider: Slider { hole_spacing: 6, holes_forward: 8, holes_back: 8 },
    cargo: Cargo { piece: 1, distance: 450, pieces_forward: 20_000, pieces_back: 20_000 },
  }
}

test "a spread tandem is one support" { expect guess([200, 52, 360, 122])?.lever == trailer() }

test "a trailer may be shorter than its tractor" {
  expect guess([240, 52, 120, 48])?.lever == trailer()
}

test "a double's second trailer rests on its dolly" {
  expect guess([150, 262, 112, 260])?.lever == Lever { front: run(3, 3), rear: run(4, 4) }
}

test "a straight truck has no slider" {
  body = guess([150, 54]) else panic("no body")
  expect body.lever == Lever { front: run(0, 0), rear: run(1, 2) }
  expect body.slider is none and body.cargo?.distance == 177
}

test "a slider stops short of the group ahead" {
  expect guess([150, 108])?.slider?.holes_forward == 1
  expect guess([150, 109])?.slider?.holes_forward == 2
}

test "one group has no lever" { expect guess([]) is none and guess([96, 50]) is none }

fn walk(slider: Slider) -> List<Slide> {
  var slides = List<Slide>()
  while slider.next_slide(slides.last()) is some(slide) { slides.push(slide) }
  slides
}

test "a slider's shortest slides come first, and forward before back" {
  expect walk(holes(6, 1, 3)) == [forward(6), back(6), back(12), back(18)]
  expect walk(holes(6, 3, 1)) == [forward(6), back(6), forward(12), forward(18)]
  expect walk(holes(6, 0, 0)).is_empty()
}

test "a slider's slides end where their inches would be out of range" {
  most = 2_147_483_647
  expect walk(holes(most, 65_535, 65_535)) == [forward(most), back(most)]
}
