part of ink

proof fn shifting_moves_the_ink(stroke: Stroke, shift: Shift, position: Position) {
  claim shifted(stroke, shift).has(position) == position.minus(shift.position()).is_on(stroke)

  (moved, source) = (shifted(stroke, shift), position.minus(shift.position()))
  (from_start, from_end) =
    (position.minus(moved.start.position()), position.minus(moved.end.position()))
  prove from_start.x == source.x - stroke.start.x * source.parts
  prove from_start.y == source.y - stroke.start.y * source.parts
  prove from_end.x == source.x - stroke.end.x * source.parts
  prove from_end.y == source.y - stroke.end.y * source.parts
  geometry.scaling_keeps_direction(stroke.vector(), shift.parts, Vector {
    x: from_start.x,
    y: from_start.y,
  })

  prove ((moved.end.x - moved.start.x) * from_start.y
      == (moved.end.y - moved.start.y) * from_start.x)
    == source.is_in_line_with(stroke)
}

proof fn design_is_completed(clash: Clash, design: Mark, brand: Mark) {
  spec placement = clash.movement.placement()

  require clash.is_accurate(design, brand)

  claim every position: Position {
    if not has_ink(design.strokes, position) {
      (any added in clash.add_to_design { added.has(position) })
        == has_ink_once_moved(brand.strokes, placement, position)
    }
  } by {
    source = position.minus(placement.shift)
    prove every stroke in brand.strokes {
      clash.movement.apply(stroke).has(position) == source.is_on(placement.orientation.turn(stroke))
    } by {
      shifting_moves_the_ink(placement.orientation.turn(stroke), clash.movement.shift, position)
    }

    prove every stroke in brand.strokes {
      every own in design.strokes {
        not (source.is_on(placement.orientation.turn(stroke))
          and lands_on(placement.orientation.turn(stroke), placement.shift, own))
      }
    } by {
      plane.all_of_it_lands(placement.orientation.turn(stroke), placement.shift, own, source)
      plane.there_and_back(position, placement.shift, own)
    }
  }
}

proof fn brand_is_completed(clash: Clash, design: Mark, brand: Mark) {
  spec placement = clash.movement.placement()

  require clash.is_accurate(design, brand)

  claim every position: Position {
    if not has_ink_once_moved(brand.strokes, placement, position) {
      has_ink(clash.add_to_brand, position) == has_ink(design.strokes, position)
    }
  } by {
    back = placement.shift.opposite()
    prove every stroke in design.strokes {
      every own in brand.strokes {
        not (position.is_on(stroke) and lands_on(stroke, back, placement.orientation.turn(own)))
      }
    } by {
      plane.all_of_it_lands(stroke, back, placement.orientation.turn(own), position)
    }
  }
}
