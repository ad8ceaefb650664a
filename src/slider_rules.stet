// Which slides a slider allows, and the order that they're preferred in. The claims about remedies
// and plans are stated in these terms, which share no code with the searches.

import ./bodies { Slider }
import ./lever { Adjustment, Slide }

pub spec fn can_slide(slider: Slider, adjustment: Adjustment) -> Bool {
  :slide(slide) = adjustment else return false
  holes = if slide.direction == :forward { slider.holes_forward } else { slider.holes_back }
  slide.inches % slider.hole_spacing == 0 and slide.inches <= slider.hole_spacing * holes
}

// Whether a slide is left out, or ends at one of this slider's holes.
pub spec fn is_on_holes(slide: Slide?, slider: Slider?) -> Bool {
  some(taken) = slide else return true
  slider is some(holes) and can_slide(holes, :slide(taken))
}

pub spec fn inches_of(slide: Slide?) -> Int {
  if slide is some(taken) { taken.inches } else { 0 }
}

pub spec fn is_back(slide: Slide?) -> Bool { slide is some(taken) and taken.direction == :back }

// Orders one slider's slides: none, then the shorter, and forward before back.
pub spec fn slide_rank(slide: Slide?) -> Int {
  2 * inches_of(slide) + if is_back(slide) { 1 } else { 0 }
}

// No slide has a rank of 2^32, so this shows that a walk through a slider's slides ends.
pub spec fn ranks_left(slide: Slide?) -> Int { (1 << 32) - slide_rank(slide) }
