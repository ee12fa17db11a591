part of ink

proof fn transforming_moves_the_ink(
  stroke: Stroke,
  transform: ModestTransform,
  position: Position,
) {
  claim transformed(stroke, transform).has(position)
    == position.under(transform.mapping().inverse()).is_on(stroke)

  (moved, source) = (transformed(stroke, transform), position.under(transform.mapping().inverse()))
  (from_start, from_end) =
    (position.minus(moved.start.position()), position.minus(moved.end.position()))
  prove from_start.x == source.x - stroke.start.x * source.parts
  prove from_start.y == source.y - stroke.start.y * source.parts
  prove from_end.x == source.x - stroke.end.x * source.parts
  prove from_end.y == source.y - stroke.end.y * source.parts
  prove moved.end.x - moved.start.x == stroke.run() * transform.scale
  prove moved.end.y - moved.start.y == stroke.rise() * transform.scale
  prove source.is_in_line_with(stroke)
    == (stroke.run() * from_start.y == stroke.rise() * from_start.x)
  geometry.scaling_keeps_direction(stroke.vector(), transform.scale, Vector {
    x: from_start.x,
    y: from_start.y,
  })

  prove ((moved.end.x - moved.start.x) * from_start.y
      == (moved.end.y - moved.start.y) * from_start.x)
    == source.is_in_line_with(stroke)
}

proof fn covered_strokes_add_no_ink(design: Mark, brand: Mark, placement: Placement) {
  claim every position: Position {
    every stroke in brand.strokes {
      if design_has(design, stroke, placement)
          and position.under(placement.mapping.inverse())
            .is_on(placement.orientation.turn(stroke)) {
        has_ink(design.strokes, position)
      }
    }
  } by {
    (turned, mapping) = (placement.orientation.turn(stroke), placement.mapping)
    if design.strokes.first_where(each => lands_on(turned, mapping, each)) is some(own) {
      plane.all_of_it_lands(turned, mapping, own, position.under(mapping.inverse()))
      plane.there_and_back(position, mapping, own)
    }
  }

  claim every position: Position {
    every stroke in design.strokes {
      if brand_has(brand, stroke, placement) and position.is_on(stroke) {
        has_ink_once_moved(brand.strokes, placement, position)
      }
    }
  } by {
    // The same reason, with the mapping turned round.
    (orientation, back) = (placement.orientation, placement.mapping.inverse())
    if brand.strokes.first_where(each => lands_on(stroke, back, orientation.turn(each)))
        is some(own) {
      plane.all_of_it_lands(stroke, back, orientation.turn(own), position)
    }
  }
}

proof fn applying_moves_the_ink(movement: Movement, strokes: [Stroke]) {
  claim every position: Position {
    every stroke in strokes {
      movement.apply(stroke).has(position)
        == position.under(movement.transform.mapping().inverse())
          .is_on(movement.orientation.turn(stroke))
    }
  } by {
    transforming_moves_the_ink(movement.orientation.turn(stroke), movement.transform, position)
  }
}

// A position of the stroke that the mapping takes to bare hide. Either nothing runs on from the
// stroke's start, or what does stops short. Then nothing runs on from there, or the two would join.
spec fn bare_spot(strokes: [Stroke], stroke: Stroke, mapping: Mapping) -> Position {
  opaque

  require marks.are_joined(strokes), every own in strokes { not lands_on(stroke, mapping, own) }
  claim result.is_on(stroke) and not has_ink(strokes, result.under(mapping))

  start = mapping.image(stroke.start)
  near_start = just_past(stroke, mapping, start)
  first = strokes.first_where(own => near_start.under(mapping).is_on(own)) else return near_start

  stopping_short(stroke, mapping, first)
  end = counted_in(first.end, mapping.parts)
  past_end = just_past(stroke, mapping, end)
  prove every next in strokes { not past_end.under(mapping).is_on(next) } by {
    plane.same_position_is_on(end, position_of(first.end), next)
    plane.grid_point_is_on(first.end, next)
    geometry.parallels_carry_over(first.vector(), stroke.vector(), next.vector())
    touching_parallels_join(first, next, first.end)
    prove first.end < next.end
  }

  past_end
}

spec fn counted_in(point: Point, parts: Int) -> Position {
  require parts > 0

  Position { x: point.x * parts, y: point.y * parts, parts }
}

// The stroke has the position, and more beyond it.
spec fn runs_on_from(stroke: Stroke, position: Position) -> Bool {
  position.is_on(stroke) and position.is_before(stroke.end)
}

// Undoes a mapping, for a position that's counted in the same parts.
spec fn unmapped(position: Position, mapping: Mapping) -> Position {
  Position { x: position.x - mapping.x, y: position.y - mapping.y, parts: mapping.scale }
}

proof fn stopping_short(stroke: Stroke, mapping: Mapping, own: Stroke) {
  require stroke.is_parallel_to(own),
    mapping.image(stroke.start).is_on(own),
    not lands_on(stroke, mapping, own)
  claim runs_on_from(stroke, unmapped(counted_in(own.end, mapping.parts), mapping))

  plane.ends_are_in_line(stroke, mapping, own)
  plane.ends_stay_in_order(stroke, mapping, own.start)
}

// More than the cross product of any two strokes.
const fineness = 1_000_000_000_000_000_000

// A step along the stroke, so short that it passes no end or crossing of any other.
spec fn nudged(position: Position, stroke: Stroke) -> Position {
  Position {
    x: position.x * fineness + stroke.run(),
    y: position.y * fineness + stroke.rise(),
    parts: position.parts * fineness,
  }
}

proof fn nudging_finds_what_runs_on(position: Position, stroke: Stroke, other: Stroke) {
  claim nudged(position, stroke).is_on(other)
    == (stroke.is_parallel_to(other) and runs_on_from(other, position))

  cross = other.run() * stroke.rise() - other.rise() * stroke.run()
  prove -fineness < cross < fineness
  prove nudged(position, stroke).is_in_line_with(other)
    == (stroke.is_parallel_to(other) and position.is_in_line_with(other))
  prove nudged(position, stroke).is_before(other.start) == position.is_before(other.start)
    or not nudged(position, stroke).is_in_line_with(other)
}

// The position of the stroke that the mapping takes to just past `from`.
spec fn just_past(stroke: Stroke, mapping: Mapping, from: Position) -> Position {
  opaque

  require from.parts == mapping.parts, runs_on_from(stroke, unmapped(from, mapping))
  claim result.is_on(stroke)
  claim every other: Stroke {
    if result.under(mapping).is_on(other) {
      stroke.is_parallel_to(other) and runs_on_from(other, from)
    }
  }

  found = nudged(unmapped(from, mapping), stroke)
  nudging_finds_what_runs_on(unmapped(from, mapping), stroke, stroke)
  prove every other: Stroke {
    if found.under(mapping).is_on(other) {
      stroke.is_parallel_to(other) and runs_on_from(other, from)
    }
  } by {
    plane.same_position_is_on(found.under(mapping), nudged(from, stroke), other)
    nudging_finds_what_runs_on(from, stroke, other)
  }

  found
}

proof fn touching_parallels_join(a: Stroke, b: Stroke, common: Point) {
  require a.is_parallel_to(b), a.has(common), b.has(common)
  claim a.joins(b)
}

spec fn missing_from_design(design: Mark, stroke: Stroke, placement: Placement) -> Position {
  opaque

  require not design_has(design, stroke, placement)
  claim result.under(placement.mapping.inverse()).is_on(placement.orientation.turn(stroke))
  claim not has_ink(design.strokes, result)

  turned = placement.orientation.turn(stroke)
  source = bare_spot(design.strokes, turned, placement.mapping)
  plane.there_and_back(source, placement.mapping.inverse(), turned)
  source.under(placement.mapping)
}

spec fn missing_from_brand(brand: Mark, stroke: Stroke, placement: Placement) -> Position {
  opaque

  require not brand_has(brand, stroke, placement)
  claim result.is_on(stroke) and not has_ink_once_moved(brand.strokes, placement, result)

  turned = brand.strokes.map(own => placement.orientation.turn(own))
  prove every at, own in turned {
    every other_at, other in turned { at == other_at or not own.joins(other) }
  } by {
    turning_joins_nothing(placement.orientation, brand.strokes[at], brand.strokes[other_at])
  }

  bare_spot(turned, stroke, placement.mapping.inverse())
}

spec fn boxes_meet(a: Stroke, b: Stroke) -> Bool {
  a.start.x <= b.end.x
    and b.start.x <= a.end.x
    and min(a.start.y, a.end.y) <= max(b.start.y, b.end.y)
    and min(b.start.y, b.end.y) <= max(a.start.y, a.end.y)
}

proof fn joining_goes_by_boxes(a: Stroke, b: Stroke) {
  claim a.joins(b) == (a.shares_line_with(b) and boxes_meet(a, b))

  geometry.has_means_between_the_ends(a, b.start)
}

proof fn turning_joins_nothing(orientation: Orientation, a: Stroke, b: Stroke) {
  claim orientation.turn(a).joins(orientation.turn(b)) == a.joins(b)

  joining_goes_by_boxes(a, b)
  joining_goes_by_boxes(orientation.turn(a), orientation.turn(b))
  turning_keeps_lines_and_boxes(orientation, a, b)
}

proof fn turning_keeps_lines_and_boxes(orientation: Orientation, a: Stroke, b: Stroke) {
  claim orientation.turn(a).shares_line_with(orientation.turn(b)) == a.shares_line_with(b)

  claim boxes_meet(orientation.turn(a), orientation.turn(b)) == boxes_meet(a, b)
}
