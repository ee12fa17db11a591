// What a clash means on a hide, which shows ink and not strokes. The search compares whole strokes,
// and these claims say that it comes to the same as comparing the marks at every position.
part proofs/ink

import ./clashes { Clash, brand_contains, brand_has, design_contains, design_has }
import ./geometry { Point, Vector }
import ./marks { Mark, Stroke }
import ./movements { ModestTransform, Movement, Orientation, Placement, transformed }
import ./plane { Mapping, Position, lands_on, position_of }

pub spec fn has_ink(strokes: [Stroke], position: Position) -> Bool {
  any stroke in strokes { position.is_on(stroke) }
}

pub spec fn has_ink_once_moved(
  strokes: [Stroke],
  placement: Placement,
  position: Position,
) -> Bool {
  any stroke in strokes {
    position.under(placement.mapping.inverse()).is_on(placement.orientation.turn(stroke))
  }
}

// With the listed strokes, the two marks are the same: each has the ink of both, and no more.
pub spec fn makes_the_marks_equal(clash: Clash, design: Mark, brand: Mark) -> Bool {
  every position: Position {
    in_design = has_ink(design.strokes, position)
    in_brand = has_ink_once_moved(brand.strokes, clash.movement.placement(), position)
    in_new_design = in_design or any added in clash.add_to_design { added.has(position) }
    in_new_brand = in_brand or has_ink(clash.add_to_brand, position)
    in_new_design == in_new_brand and in_new_design == (in_design or in_brand)
  }
}

pub proof fn adding_is_enough(clash: Clash, design: Mark, brand: Mark) {
  require clash.is_accurate(design, brand)
  claim makes_the_marks_equal(clash, design, brand)

  applying_moves_the_ink(clash.movement, brand.strokes)
  covered_strokes_add_no_ink(design, brand, clash.movement.placement())
}

// Each listed stroke has some ink that the mark lacks.
pub spec fn adds_nothing_needless(clash: Clash, design: Mark, brand: Mark) -> Bool {
  placement = clash.movement.placement()
  (every added in clash.add_to_design {
    any position: Position {
      added.has(position) and not has_ink(design.strokes, position)
    }
  })
    and every added in clash.add_to_brand {
      any position: Position {
        position.is_on(added) and not has_ink_once_moved(brand.strokes, placement, position)
      }
    }
}

pub proof fn adding_is_needed(clash: Clash, design: Mark, brand: Mark) {
  require clash.is_accurate(design, brand)
  claim adds_nothing_needless(clash, design, brand)

  placement = clash.movement.placement()
  prove every stroke in brand.strokes {
    if not design_has(design, stroke, placement) {
      any position: Position {
        clash.movement.apply(stroke).has(position) and not has_ink(design.strokes, position)
      }
    }
  } by {
    missing = missing_from_design(design, stroke, placement)
    transforming_moves_the_ink(
      placement.orientation.turn(stroke),
      clash.movement.transform,
      missing,
    )
  }

  prove every added in clash.add_to_brand {
    any position: Position {
      position.is_on(added) and not has_ink_once_moved(brand.strokes, placement, position)
    }
  } by {
    prove missing_from_brand(brand, added, placement).is_on(added)
  }
}

pub spec fn design_has_all(design: Mark, brand: Mark, placement: Placement) -> Bool {
  every position: Position {
    if has_ink_once_moved(brand.strokes, placement, position) { has_ink(design.strokes, position) }
  }
}

pub spec fn brand_has_all(design: Mark, brand: Mark, placement: Placement) -> Bool {
  every position: Position {
    if has_ink(design.strokes, position) { has_ink_once_moved(brand.strokes, placement, position) }
  }
}

// One mark contains another exactly when it has all of that one's ink. So a brand can't hide by
// lying across several of the design's strokes.
pub proof fn containment_goes_by_ink(design: Mark, brand: Mark, placement: Placement) {
  claim design_contains(design, brand, placement) == design_has_all(design, brand, placement)
  claim brand_contains(design, brand, placement) == brand_has_all(design, brand, placement)

  covered_strokes_add_no_ink(design, brand, placement)
  if brand.strokes.first_where(each => not design_has(design, each, placement)) is some(stroke) {
    prove has_ink_once_moved(
      brand.strokes,
      placement,
      missing_from_design(design, stroke, placement),
    )
  }

  if design.strokes.first_where(each => not brand_has(brand, each, placement)) is some(stroke) {
    prove has_ink(design.strokes, missing_from_brand(brand, stroke, placement))
  }
}
