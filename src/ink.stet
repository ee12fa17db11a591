// What a clash means on a hide, which shows ink and not strokes. The search compares whole strokes,
// and these claims say that it comes to the same as comparing the marks at every position.
part proofs/ink

import ./clashes { Clash, brand_has, design_has }
import ./geometry { Vector }
import ./marks { Mark, Stroke }
import ./movements { Placement, Shift, shifted }
import ./plane { Position, lands_on }

pub spec fn has_ink(strokes: [Stroke], position: Position) -> Bool {
  any stroke in strokes { position.is_on(stroke) }
}

pub spec fn has_ink_once_moved(
  strokes: [Stroke],
  placement: Placement,
  position: Position,
) -> Bool {
  any stroke in strokes {
    position.minus(placement.shift).is_on(placement.orientation.turn(stroke))
  }
}

// With the listed strokes, the two marks are the same: each has the ink of both, and no more.
pub spec fn makes_the_marks_equal(clash: Clash, design: Mark, brand: Mark) -> Bool {
  every position: Position {
    in_design = has_ink(design.strokes, position)
    in_brand = has_ink_once_moved(brand.strokes, clash.movement.placement(), position)
    in_new_design = in_design or any added in clash.add_to_design { added.has(position) }
    in_new_brand = in_brand or has_ink(clash.add_to_brand, position)
    in_new_design == in_new_brand and in_new_design == (in_design or in_brand)
  }
}

pub proof fn adding_is_enough(clash: Clash, design: Mark, brand: Mark) {
  require clash.is_accurate(design, brand)
  claim makes_the_marks_equal(clash, design, brand)

  design_is_completed(clash, design, brand)
  brand_is_completed(clash, design, brand)
}
