part of clashes

spec fn is_as_good(moving: [Stroke], fixed: [Stroke], mapping: Mapping, better: Mapping) -> Bool {
  opaque
  keeps_every_cover(moving, fixed, mapping, better)
    and is_as_simple(
      Placement { orientation: :upright, mapping: better },
      Placement { orientation: :upright, mapping },
    )
}

// No mapping in the range is better than all of those that are tried.
spec fn are_enough(
  tried: [ModestTransform],
  moving: [Stroke],
  fixed: [Stroke],
  range: ScaleRange,
) -> Bool {
  every mapping: Mapping {
    if range.allows(mapping) {
      any better in tried { is_as_good(moving, fixed, mapping, better.mapping()) }
    }
  }
}

proof fn shifts_are_enough(
  tried: [ModestTransform],
  own_shifts: [Shift],
  moving: [Stroke],
  fixed: [Stroke],
) {
  require tried == own_shifts.map(shift => Transform.shifting(shift))
  require every shift: Position {
    any better in own_shifts { is_as_good_a_shift(moving, fixed, shift, better.position()) }
  }

  claim every mapping: Mapping {
    if mapping.keeps_size() {
      any better in tried { is_as_good(moving, fixed, mapping, better.mapping()) }
    }
  } by {
    prove plane.shifting(mapping.shift()) == mapping
    if own_shifts.first_where(
      each => is_as_good_a_shift(moving, fixed, mapping.shift(), each.position())
    ) is some(shift) {
      better = Transform.shifting(shift)
      prove tried.has(better) and is_as_good(moving, fixed, mapping, better.mapping())
    }
  }
}

// A mapping that's nearer factor 1 passes on all that it does to one that's as good.
proof fn nearer_is_as_good(
  moving: [Stroke],
  fixed: [Stroke],
  mapping: Mapping,
  nearer: Mapping,
  better: Mapping,
) {
  require not mapping.keeps_size(), scales.is_toward_one(nearer, mapping)
  require keeps_every_cover(moving, fixed, mapping, nearer)
  require better == nearer or is_as_good(moving, fixed, nearer, better)
  claim is_as_good(moving, fixed, mapping, better)

  // On the way to 1, a factor only gets better.
  scales.toward_one_is_no_worse(nearer, mapping)
  scales.one_factor_is_better(better, mapping)
  if better != nearer { scales.better_factors_carry_over(better, nearer, mapping) }
}

proof fn both_are_enough(
  unscaled: [ModestTransform],
  scaled: [ModestTransform],
  moving: [Stroke],
  fixed: [Stroke],
  range: ScaleRange,
) {
  require every mapping: Mapping {
    if mapping.keeps_size() {
      any better in unscaled { is_as_good(moving, fixed, mapping, better.mapping()) }
    }
  }

  require every mapping: Mapping {
    if range.rescales(mapping) { scalings.is_matched(mapping, scaled, moving, fixed) }
  }

  claim are_enough(unscaled + scaled, moving, fixed, range)

  prove every mapping: Mapping {
    every nearer: Mapping {
      if not mapping.keeps_size()
          and scales.is_toward_one(nearer, mapping)
          and keeps_every_cover(moving, fixed, mapping, nearer) {
        is_as_good(moving, fixed, mapping, nearer)
          and (not nearer.keeps_size()
            or any better in unscaled { is_as_good(moving, fixed, mapping, better.mapping()) })
      }
    }
  } by {
    nearer_is_as_good(moving, fixed, mapping, nearer, nearer)
  }
}

proof fn simplicity_carries_over(a: Placement, b: Placement, c: Placement) {
  claim if is_as_simple(a, b) and is_as_simple(b, c) { is_as_simple(a, c) } by {
    scales.better_factors_carry_over(a.mapping, b.mapping, c.mapping)
  }
}

spec fn Clash.is_no_worse_than(self, other: Clash) -> Bool {
  (rank, other_rank) = (@difference().rank(), other.difference().rank())
  rank < other_rank
    or (rank == other_rank and is_as_simple(@movement.placement(), other.movement.placement()))
}

proof fn winner_accounts_for_more(
  winner: Clash,
  loser: Clash,
  design: Mark,
  brand: Mark,
  near_limit: Int,
) {
  claim every placement: Placement {
    if winner.is_no_worse_than(loser)
        and accounts_for(loser, design, brand, placement, near_limit) {
      accounts_for(winner, design, brand, placement, near_limit)
    }
  } by {
    simplicity_carries_over(winner.movement.placement(), loser.movement.placement(), placement)
  }
}

proof fn keeping_covers_is_no_worse(
  found: Clash?,
  design: Mark,
  brand: Mark,
  turned: [Stroke],
  placement: Placement,
  mapping: Mapping,
  near_limit: Int,
) {
  require turned == brand.strokes.map(stroke => placement.orientation.turn(stroke))
  require is_as_good(turned, design.strokes, placement.mapping, mapping)
  require accounts_for(found, design, brand, Placement { ..placement, mapping }, near_limit)
  claim accounts_for(found, design, brand, placement, near_limit)

  better = Placement { ..placement, mapping }
  if found is some(clash) {
    simplicity_carries_over(clash.movement.placement(), better, placement)
  }

  prove every stroke in brand.strokes {
    if design_has(design, stroke, placement) { design_has(design, stroke, better) }
  }

  prove every stroke in design.strokes {
    if brand_has(brand, stroke, placement) { brand_has(brand, stroke, better) }
  }
}

proof fn tried_transforms_are_enough(
  found: Clash?,
  design: Mark,
  brand: Mark,
  orientation: Orientation,
  turned: [Stroke],
  tried: [ModestTransform],
  near_limit: Int,
  range: ScaleRange,
) {
  require turned == brand.strokes.map(stroke => orientation.turn(stroke))
  require are_enough(tried, turned, design.strokes, range)
  require every done in tried {
    accounts_for(
      found,
      design,
      brand,
      Placement { orientation, mapping: done.mapping() },
      near_limit,
    )
  }

  claim every placement: Placement {
    if placement.orientation == orientation and range.allows(placement.mapping) {
      accounts_for(found, design, brand, placement, near_limit)
    }
  } by {
    if tried.first_where(
      each => is_as_good(turned, design.strokes, placement.mapping, each.mapping())
    ) is some(better) {
      keeping_covers_is_no_worse(
        found,
        design,
        brand,
        turned,
        placement,
        better.mapping(),
        near_limit,
      )
    }
  }
}
