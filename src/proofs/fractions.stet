part of fractions

// The position that's part / whole of the way along a segment.
spec fn along(segment: Segment, part: Int, whole: Int) -> Position {
  require whole > 0

  Position {
    x: segment.start.x * whole + segment.run() * part,
    y: segment.start.y * whole + segment.rise() * part,
    parts: whole,
  }
}

proof fn along_is_on(segment: Segment, part: Int, whole: Int) {
  require segment.start < segment.end, whole > 0
  claim along(segment, part, whole).is_on(segment) == (0 <= part <= whole)
}

// Segments that aren't parallel can share only the position that the rule gives.
proof fn cramers_rule(a: Segment, b: Segment, part: Int, whole: Int) {
  spec area = a.run() * b.rise() - a.rise() * b.run()
  spec reach = (b.start.x - a.start.x) * b.rise() - (b.start.y - a.start.y) * b.run()

  require whole > 0, (part, whole) == (reach, area) or (part, whole) == (-reach, -area)

  spec meeting = along(a, part, whole)
  claim every position: Position {
    (position.is_on(a) and position.is_on(b))
      == (position.is_same_as(meeting) and meeting.is_on(a) and meeting.is_on(b))
  } by {
    if position.is_on(a) and position.is_on(b) { plane.same_position_is_on(position, meeting, a) }
  }
}

pub proof fn sameness_carries_over(a: Position, b: Position) {
  require a.is_same_as(b)
  claim every other: Position { other.is_same_as(a) == other.is_same_as(b) }
}

proof fn factor_of_remainder(number: Int, divisor: Int, factor: Int) {
  require divisor > 0, factor > 0, divisor % factor == 0, number % divisor % factor == 0
  claim number % factor == 0
}

spec fn divides_both(factor: Int, a: Int, b: Int) -> Bool {
  factor > 0 and a % factor == 0 and b % factor == 0
}

proof fn greatest_factor_leaves_none(numerator: Int, parts: Int, factor: Int, reduced: Fraction) {
  require factor > 0, reduced.numerator * factor == numerator, reduced.denominator * factor == parts
  require every larger in factor + 1..=parts { not divides_both(larger, numerator, parts) }
  claim reduced.is_in_lowest_terms()

  prove every other in 2..=reduced.denominator {
    reduced.numerator % other != 0 or reduced.denominator % other != 0
  } by {
    prove divides_both(other * factor, numerator, parts)
  }
}

proof fn product_fits(length: Int, offset: Int) {
  require -(1 << 31) <= length <= 1 << 31, -(1 << 95) <= offset <= 1 << 95
  claim -(1 << 126) <= length * offset <= 1 << 126
}
