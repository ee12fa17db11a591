part of clashes

proof fn cover_is_kept(moving: Stroke, fixed: Stroke, movement: Movement, better: Movement) {
  require movement.orientation == better.orientation
  require shifts.keeps_cover(movement.orientation.turn(moving), fixed, movement.shift, better.shift)
  claim if fixed.covers(movement.apply(moving)) { fixed.covers(better.apply(moving)) }
  claim if movement.apply(moving).covers(fixed) { better.apply(moving).covers(fixed) }

  turned = movement.orientation.turn(moving)
  prove movement.apply(moving) == movements.shifted(turned, movement.shift)
  prove better.apply(moving) == movements.shifted(turned, better.shift)
}

proof fn keeping_covers_is_no_worse(
  found: Clash?,
  design: Mark,
  brand: Mark,
  turned: [Stroke],
  movement: Movement,
  shift: Shift,
  near_limit: Int,
) {
  require turned == brand.strokes.map(stroke => movement.orientation.turn(stroke))
  require shifts.keeps_every_cover(turned, design.strokes, movement.shift, shift)
  require accounts_for(found, design, brand, Movement { ..movement, shift }, near_limit)
  claim accounts_for(found, design, brand, movement, near_limit)

  better = Movement { ..movement, shift }
  prove every stroke in brand.strokes {
    if design_has(design, stroke, movement) { design_has(design, stroke, better) }
  } by {
    prove turned.has(movement.orientation.turn(stroke))
    if design.strokes.first_where(own => own.covers(movement.apply(stroke))) is some(cover) {
      cover_is_kept(stroke, cover, movement, better)
    }
  }

  prove every stroke in design.strokes {
    if brand_has(brand, stroke, movement) { brand_has(brand, stroke, better) }
  } by {
    if brand.strokes.first_where(own => movement.apply(own).covers(stroke)) is some(cover) {
      cover_is_kept(cover, stroke, movement, better)
    }
  }
}

proof fn tried_shifts_are_enough(
  found: Clash?,
  design: Mark,
  brand: Mark,
  orientation: Orientation,
  turned: [Stroke],
  tried: Set<Shift>,
  near_limit: Int,
) {
  require turned == brand.strokes.map(stroke => orientation.turn(stroke))
  require every shift: Shift {
    any better in tried {
      shifts.keeps_every_cover(turned, design.strokes, shift, better)
    }
  }

  require every shift in tried {
    accounts_for(found, design, brand, Movement { orientation, shift }, near_limit)
  }

  claim every movement: Movement {
    if movement.orientation == orientation {
      accounts_for(found, design, brand, movement, near_limit)
    }
  } by {
    if tried.keys().first_where(
      each => shifts.keeps_every_cover(turned, design.strokes, movement.shift, each)
    ) is some(better) {
      keeping_covers_is_no_worse(found, design, brand, turned, movement, better, near_limit)
    }
  }
}
