// Points and segments that may lie between grid points, in exact fractions of a square.
part proofs/fractions

import ./geometry { Point, Segment, coordinate_limit }
import ./plane { Position }
import ./wording { Fraction, fraction_in, is_word, names_position, names_segment }

pub type Parts = Int where it > 0

// This has room for any mark once it's scaled and shifted, and keeps a cross product within an
// i128.
const fine_limit = 2 * coordinate_limit

// The point at x / parts and y / parts.
pub data FinePoint { x: i128, y: i128, parts: Parts }
  where is_within(fine_limit, x, parts) and is_within(fine_limit, y, parts)

pub fn is_within(limit: i32, numerator: i128, parts: Parts) -> Bool {
  -i128(limit) * parts <= numerator <= i128(limit) * parts
}

pub fn FinePoint.at(point: Point) -> FinePoint { FinePoint { x: point.x, y: point.y, parts: 1 } }

pub spec fn FinePoint.position(self) -> Position { Position { x: @x, y: @y, parts: @parts } }

pub fn FinePoint.is_whole(self) -> Bool { @x % @parts == 0 and @y % @parts == 0 }

// Whether it's on the way from one grid point to another that's no earlier.
fn FinePoint.is_between(self, first: Point, last: Point) -> Bool {
  claim never panics
  claim result == @position().is_between(first, last)

  (across, up) = @offset_from(first)
  proof product_fits(last.x - first.x, up)
  proof product_fits(last.y - first.y, across)
  (last.x - first.x) * up == (last.y - first.y) * across
    and (across, up) >= (0, 0)
    and @offset_from(last) <= (0, 0)
}

// The answer is counted in parts.
pub fn FinePoint.offset_from(self, point: Point) -> (i128, i128) {
  (@x - i128(point.x) * @parts, @y - i128(point.y) * @parts)
}

fn FinePoint.in_lowest_terms(self) -> FinePoint {
  claim never panics
  claim @position().is_same_as(result.position())

  factor_of_y = common_factor(@y, @parts)
  factor = common_factor(@x, factor_of_y)
  proof factor_of_remainder(@y, factor_of_y, factor)
  FinePoint { x: @x / factor, y: @y / factor, parts: @parts / factor }
}

// Where two segments cross, in lowest terms. It's none if they're parallel or miss each other.
pub fn crossing(a: Segment, b: Segment) -> FinePoint? {
  claim never panics
  claim every position: Position {
    (result is some(point) and position.is_same_as(point.position()))
      == (position.is_on(a) and position.is_on(b) and not a.is_parallel_to(b))
  }

  if a.is_parallel_to(b) or a.end < b.start or b.end < a.start { return none }

  // By Cramer's rule, the lines meet at part / whole of the way along a.
  area = a.run() * b.rise() - a.rise() * b.run()
  reach = (b.start.x - a.start.x) * b.rise() - (b.start.y - a.start.y) * b.run()
  (part, whole) = if area < 0 { (-reach, -area) } else { (reach, area) }
  proof along_is_on(a, part, whole)
  proof cramers_rule(a, b, part, whole)
  if not (0 <= part <= whole) { return none }

  point = FinePoint {
    x: i128(a.start.x) * whole + i128(a.run()) * part,
    y: i128(a.start.y) * whole + i128(a.rise()) * part,
    parts: whole,
  }

  proof plane.on_segment_between(b.start, b.end, point.position())
  if not point.is_between(b.start, b.end) { return none }

  reduced = point.in_lowest_terms()
  proof sameness_carries_over(point.position(), reduced.position())
  reduced
}

pub fn FinePoint.format(self, style: NumberStyle) -> Text {
  claim names_position(result, @position(), style) and is_word(result)

  "{format_number(@x, @parts, style)},{format_number(@y, @parts, style)}"
}

pub FinePoint is Shown {
  fn text(self) -> Text {
    claim names_position(result, @position(), :fractions) and is_word(result)

    @format(:fractions)
  }
}

pub data FineSegment { start: FinePoint, end: FinePoint } where start.parts == end.parts

pub spec fn FineSegment.ends(self) -> (Position, Position) { (@start.position(), @end.position()) }

// The position is in line with the segment, and is neither before its start nor after its end.
pub spec fn FineSegment.has(self, position: Position) -> Bool {
  opaque
  (from_start, from_end) = (position.minus(@start.position()), position.minus(@end.position()))
  (@end.x - @start.x) * from_start.y == (@end.y - @start.y) * from_start.x
    and (from_start.x, from_start.y) >= (0, 0)
    and (from_end.x, from_end.y) <= (0, 0)
}

pub FineSegment is Shown {
  fn text(self) -> Text {
    claim never panics
    claim names_segment(result, @ends()) and not result.has(';')

    "{@start} {@end}"
  }
}

// Neither style rounds. With `decimals`, a number that needs more than two places stays a fraction.
pub type NumberStyle = fractions | decimals

pub fn format_number(numerator: i128, parts: Parts, style: NumberStyle) -> Text {
  require is_within(fine_limit, numerator, parts)

  claim wording.names_number(result, numerator, parts, style)
  claim is_word(result) and not result.has(',')

  if style is :decimals and numerator * 100 % parts == 0 {
    format_hundredths(Int(numerator * 100 / parts))
  } else {
    format_fraction(numerator, parts)
  }
}

fn format_hundredths(count: Int) -> Text {
  claim wording.names_number(result, count, 100, :decimals)
  claim is_word(result) and not result.has(',')

  if count % 100 == 0 { return "{count / 100}" }

  sign = if count < 0 { "-" } else { "" }
  (whole, rest) = (count.abs() / 100, count.abs() % 100)
  places = if rest % 10 == 0 { "{rest / 10}" } else { "{rest / 10}{rest % 10}" }
  "{sign}{whole}.{places}"
}

pub fn format_fraction(numerator: i128, parts: Parts) -> Text {
  claim wording.names_fraction(result, numerator, parts)
  claim is_word(result) and not result.has(',') and not result.has('.')

  factor = common_factor(numerator, parts)
  spec reduced = Fraction { numerator: numerator / factor, denominator: parts / factor }
  proof wording.fraction_reads_back(reduced)
  proof greatest_factor_leaves_none(numerator, parts, factor, reduced)
  if factor == parts { "{numerator / factor}" } else { "{numerator / factor}/{parts / factor}" }
}

// An i128 has no gcd, but one step of Euclid's algorithm brings it within an Int.
fn common_factor(numerator: i128, parts: Parts) -> Parts {
  claim numerator % result == 0 and parts % result == 0
  claim every larger in result + 1..=parts { not divides_both(larger, numerator, parts) }

  parts.gcd(Int(numerator % parts))
}
