part of fractions

// The position that's part / whole of the way along a segment.
spec fn along(segment: Segment, part: Int, whole: Int) -> Position {
  require whole > 0

  Position {
    x: segment.start.x * whole + segment.run() * part,
    y: segment.start.y * whole + segment.rise() * part,
    parts: whole,
  }
}

proof fn along_is_on(segment: Segment, part: Int, whole: Int) {
  require segment.start < segment.end, whole > 0
  claim along(segment, part, whole).is_on(segment) == (0 <= part <= whole)

  position = along(segment, part, whole)
  prove position.is_in_line_with(segment)
  prove position.is_before(segment.start) == (part < 0)
  prove position.is_after(segment.end) == (part > whole)
}

// Lines that aren't parallel have just one position in common.
proof fn lines_meet_once(a: Segment, b: Segment, first: Position, second: Position) {
  require not a.is_parallel_to(b)
  require first.is_in_line_with(a), first.is_in_line_with(b)
  require second.is_in_line_with(a), second.is_in_line_with(b)
  claim first.is_same_as(second)

  gap_is_parallel(a, first, second)
  gap_is_parallel(b, first, second)
  if not first.is_same_as(second) {
    geometry.parallel_to_both(gap(first, second), a.vector(), b.vector())
  }
}

spec fn gap(first: Position, second: Position) -> geometry.Vector {
  geometry.Vector {
    x: first.x * second.parts - second.x * first.parts,
    y: first.y * second.parts - second.y * first.parts,
  }
}

proof fn gap_is_parallel(segment: Segment, first: Position, second: Position) {
  require first.is_in_line_with(segment), second.is_in_line_with(segment)
  claim geometry.are_parallel(gap(first, second), segment.vector())
}

proof fn cramers_rule(a: Segment, b: Segment, part: Int, whole: Int) {
  spec area = a.run() * b.rise() - a.rise() * b.run()
  spec reach = (b.start.x - a.start.x) * b.rise() - (b.start.y - a.start.y) * b.run()

  require whole > 0, (part, whole) == (reach, area) or (part, whole) == (-reach, -area)

  spec meeting = along(a, part, whole)
  claim every position: Position {
    (position.is_on(a) and position.is_on(b))
      == (position.is_same_as(meeting) and meeting.is_on(a) and meeting.is_on(b))
  } by {
    if position.is_on(a) and position.is_on(b) {
      lines_meet_once(a, b, position, meeting)
      plane.same_position_is_on(position, meeting, a)
      plane.same_position_is_on(position, meeting, b)
    }

    if position.is_same_as(meeting) and meeting.is_on(a) and meeting.is_on(b) {
      plane.same_position_is_on(meeting, position, a)
      plane.same_position_is_on(meeting, position, b)
    }
  }

  prove meeting.is_in_line_with(a)
  prove meeting.is_in_line_with(b)
}

proof fn shared_position_orders_ends(a: Segment, b: Segment) {
  claim every position: Position {
    if position.is_on(a) and position.is_on(b) { a.start <= b.end and b.start <= a.end }
  } by {
    plane.order_carries_over(a.start, position, b.end)
    plane.order_carries_over(b.start, position, a.end)
  }
}

proof fn sameness_carries_over(a: Position, b: Position) {
  require a.is_same_as(b)
  claim every other: Position { other.is_same_as(a) == other.is_same_as(b) }
}

proof fn factor_of_remainder(number: Int, divisor: Int, factor: Int) {
  require divisor > 0, factor > 0, divisor % factor == 0, number % divisor % factor == 0
  claim number % factor == 0

  prove number == (number / divisor * (divisor / factor) + number % divisor / factor) * factor
}
