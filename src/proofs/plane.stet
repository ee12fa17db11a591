part of plane

pub proof fn grid_point_is_on(point: Point, segment: Segment) {
  claim position_of(point).is_on(segment) == segment.has(point)
}

// It doesn't matter whether a fraction is in lowest terms.
pub proof fn same_position_is_on(a: Position, b: Position, segment: Segment) {
  require a.is_same_as(b), a.is_on(segment)
  claim b.is_on(segment)
}

pub proof fn same_position_is_whole(a: Position, b: Position) {
  require a.is_same_as(b), a.is_whole()
  claim b.is_whole()

  prove b.x == a.x / a.parts * b.parts and b.y == a.y / a.parts * b.parts
}

pub proof fn order_carries_over(a: Point, middle: Position, b: Point) {
  claim if not middle.is_before(a) and not middle.is_after(b) { a <= b }
}

// If parallel segments share a position, the one that starts first has the other's start.
pub proof fn later_start_is_shared(earlier: Segment, later: Segment, common: Position) {
  require earlier.is_parallel_to(later), earlier.start <= later.start
  require common.is_on(earlier), common.is_on(later)
  claim earlier.has(later.start)

  order_carries_over(later.start, common, earlier.end)
}

// From the point to the position, counted in parts.
pub spec fn offset(point: Point, position: Position) -> Vector {
  Vector { x: position.x - point.x * position.parts, y: position.y - point.y * position.parts }
}

// Whether the position is on the way from one point to another that's no earlier.
pub spec fn Position.is_between(self, first: Point, last: Point) -> Bool {
  are_parallel(first.toward(last), offset(first, self))
    and not @is_before(first)
    and not @is_after(last)
}

pub proof fn on_segment_between(a: Point, b: Point, position: Position) {
  claim position.is_between(a, b) == (a <= b and position.is_on(Segment.between(a, b)))
}

pub proof fn opposite_is_between(position: Position, a: Point, b: Point) {
  claim position.is_between(a, b)
    == position.opposite().is_between(Point { x: -b.x, y: -b.y }, Point { x: -a.x, y: -a.y })
}

pub proof fn ends_stay_in_order(moving: Segment, mapping: Mapping, point: Point) {
  spec start = mapping.image(moving.start)
  spec end = mapping.image(moving.end)
  claim if end.is_before(point) { start.is_before(point) }
  claim if start.is_after(point) { end.is_after(point) }
}

pub proof fn ends_are_in_line(moving: Segment, mapping: Mapping, fixed: Segment) {
  claim if mapping.image(moving.start).is_in_line_with(fixed) {
    mapping.image(moving.end).is_in_line_with(fixed) == moving.is_parallel_to(fixed)
  }
}

pub proof fn landing_goes_by_the_ends(moving: Segment, mapping: Mapping, fixed: Segment) {
  claim lands_on(moving, mapping, fixed)
    == (moving.is_parallel_to(fixed)
      and mapping.image(moving.start).is_in_line_with(fixed)
      and not mapping.image(moving.start).is_before(fixed.start)
      and not mapping.image(moving.end).is_after(fixed.end))

  ends_are_in_line(moving, mapping, fixed)
}

// One segment lands on another from the shift at which their starts meet to that of their ends.
pub proof fn landing_shifts(
  moving: Segment,
  shift: Position,
  fixed: Segment,
  starts: Point,
  ends: Point,
) {
  require fixed.start < fixed.end
  require starts.x == fixed.start.x - moving.start.x, starts.y == fixed.start.y - moving.start.y
  require ends.x == fixed.end.x - moving.end.x, ends.y == fixed.end.y - moving.end.y
  claim lands_on(moving, shifting(shift), fixed)
    == (moving.is_parallel_to(fixed) and shift.is_between(starts, ends))

  (along, gone) = (starts.toward(ends), offset(starts, shift))
  is_in_range = not shift.is_before(starts) and not shift.is_after(ends)
  prove lands_on(moving, shifting(shift), fixed)
      == (is_in_range and moving.is_parallel_to(fixed) and are_parallel(fixed.vector(), gone)) by {
    landing_goes_by_the_ends(moving, shifting(shift), fixed)
  }

  if not (is_in_range and moving.is_parallel_to(fixed)) { return }
  prove are_parallel(fixed.vector(), along)
}

// If a segment's ends land on another, so does all that's between them.
pub proof fn all_of_it_lands(
  moving: Segment,
  mapping: Mapping,
  fixed: Segment,
  position: Position,
) {
  require moving.start < moving.end, lands_on(moving, mapping, fixed), position.is_on(moving)
  claim position.under(mapping).is_on(fixed)

  landed = position.under(mapping)
  ends_are_in_line(moving, mapping, fixed)
  geometry.parallels_carry_over(fixed.vector(), moving.vector(), offset(moving.start, position))
  offsets_add_up(position, moving.start, mapping, fixed.start, fixed.vector())
  offsets_add_up(position, moving.end, mapping, fixed.end, fixed.vector())
}

// The way from `to` to a mapped position goes by way of `from`, once that's mapped too.
proof fn offsets_add_up(
  position: Position,
  from: Point,
  mapping: Mapping,
  to: Point,
  line: Vector,
) {
  spec first = offset(to, mapping.image(from))
  spec second = offset(from, position)
  spec whole = offset(to, position.under(mapping))
  claim if are_parallel(line, first) and are_parallel(line, second) { are_parallel(line, whole) }
  claim min(first.sign(), second.sign()) <= whole.sign() <= max(first.sign(), second.sign())

  prove whole == first.times(position.parts).plus(second.times(mapping.scale))
}

pub proof fn there_and_back(position: Position, mapping: Mapping, segment: Segment) {
  spec back = position.under(mapping.inverse()).under(mapping)
  claim back.is_on(segment) == position.is_on(segment)

  if back.is_on(segment) { same_position_is_on(back, position, segment) }
  if position.is_on(segment) { same_position_is_on(position, back, segment) }
}
