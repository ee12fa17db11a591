part of clashes

spec fn is_as_good(moving: [Stroke], fixed: [Stroke], mapping: Mapping, better: Mapping) -> Bool {
  shifts.keeps_every_cover(moving, fixed, mapping, better)
    and is_as_simple(
      Placement { orientation: :upright, mapping: better },
      Placement { orientation: :upright, mapping },
    )
}

// No mapping in the range is better than all of those that are tried.
spec fn are_enough(
  tried: [ModestTransform],
  moving: [Stroke],
  fixed: [Stroke],
  range: ScaleRange,
) -> Bool {
  every mapping: Mapping {
    if range.allows(mapping) {
      any better in tried { is_as_good(moving, fixed, mapping, better.mapping()) }
    }
  }
}

proof fn keeping_covers_is_no_worse(
  found: Clash?,
  design: Mark,
  brand: Mark,
  turned: [Stroke],
  placement: Placement,
  mapping: Mapping,
  near_limit: Int,
) {
  require turned == brand.strokes.map(stroke => placement.orientation.turn(stroke))
  require is_as_good(turned, design.strokes, placement.mapping, mapping)
  require accounts_for(found, design, brand, Placement { ..placement, mapping }, near_limit)
  claim accounts_for(found, design, brand, placement, near_limit)

  better = Placement { ..placement, mapping }
  prove every stroke in brand.strokes {
    if design_has(design, stroke, placement) { design_has(design, stroke, better) }
  }

  prove every stroke in design.strokes {
    if brand_has(brand, stroke, placement) { brand_has(brand, stroke, better) }
  }
}

proof fn tried_transforms_are_enough(
  found: Clash?,
  design: Mark,
  brand: Mark,
  orientation: Orientation,
  turned: [Stroke],
  tried: [ModestTransform],
  near_limit: Int,
  range: ScaleRange,
) {
  require turned == brand.strokes.map(stroke => orientation.turn(stroke))
  require are_enough(tried, turned, design.strokes, range)
  require every done in tried {
    accounts_for(
      found,
      design,
      brand,
      Placement { orientation, mapping: done.mapping() },
      near_limit,
    )
  }

  claim every placement: Placement {
    if placement.orientation == orientation and range.allows(placement.mapping) {
      accounts_for(found, design, brand, placement, near_limit)
    }
  } by {
    if tried.first_where(
      each => is_as_good(turned, design.strokes, placement.mapping, each.mapping())
    ) is some(better) {
      keeping_covers_is_no_worse(
        found,
        design,
        brand,
        turned,
        placement,
        better.mapping(),
        near_limit,
      )
    }
  }
}
