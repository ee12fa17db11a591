part of clashes

proof fn keeping_covers_is_no_worse(
  found: Clash?,
  design: Mark,
  brand: Mark,
  turned: [Stroke],
  placement: Placement,
  shift: Position,
  near_limit: Int,
) {
  require turned == brand.strokes.map(stroke => placement.orientation.turn(stroke))
  require shifts.is_as_good(turned, design.strokes, placement.mapping.shift(), shift)
  require accounts_for(
    found,
    design,
    brand,
    Placement { ..placement, mapping: plane.shifting(shift) },
    near_limit,
  )
  claim accounts_for(found, design, brand, placement, near_limit)

  better = Placement { ..placement, mapping: plane.shifting(shift) }
  prove every stroke in brand.strokes {
    if design_has(design, stroke, placement) { design_has(design, stroke, better) }
  }

  prove every stroke in design.strokes {
    if brand_has(brand, stroke, placement) { brand_has(brand, stroke, better) }
  }
}

proof fn tried_shifts_are_enough(
  found: Clash?,
  design: Mark,
  brand: Mark,
  orientation: Orientation,
  turned: [Stroke],
  tried: Set<Shift>,
  near_limit: Int,
) {
  require turned == brand.strokes.map(stroke => orientation.turn(stroke))
  require every shift: Position {
    any better in tried {
      shifts.is_as_good(turned, design.strokes, shift, better.position())
    }
  }

  require every shift in tried {
    accounts_for(
      found,
      design,
      brand,
      Movement.at_own_size(orientation, shift).placement(),
      near_limit,
    )
  }

  claim every placement: Placement {
    if placement.orientation == orientation {
      accounts_for(found, design, brand, placement, near_limit)
    }
  } by {
    if tried.keys().first_where(
      each => shifts.is_as_good(turned, design.strokes, placement.mapping.shift(), each.position())
    ) is some(better) {
      keeping_covers_is_no_worse(
        found,
        design,
        brand,
        turned,
        placement,
        better.position(),
        near_limit,
      )
    }
  }
}
