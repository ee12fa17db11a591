// Points and segments that may lie between grid points, in exact fractions of a square.
import ./geometry { Point, coordinate_limit }
import ./plane { Position }

pub type Parts = Int where it > 0

// The point at x / parts and y / parts. Its range keeps a cross product within an i128.
pub data FinePoint { x: i128, y: i128, parts: Parts }
  where is_within(coordinate_limit, x, parts) and is_within(coordinate_limit, y, parts)

pub fn is_within(limit: i32, numerator: i128, parts: Parts) -> Bool {
  -i128(limit) * parts <= numerator <= i128(limit) * parts
}

pub fn FinePoint.at(point: Point) -> FinePoint { FinePoint { x: point.x, y: point.y, parts: 1 } }

pub spec fn FinePoint.position(self) -> Position { Position { x: @x, y: @y, parts: @parts } }

// Whether it's on the way from one grid point to another that's no earlier.
pub fn FinePoint.is_between(self, first: Point, last: Point) -> Bool {
  claim never panics
  claim result == @position().is_between(first, last)

  (across, up) = @offset_from(first)
  (last.x - first.x) * up == (last.y - first.y) * across
    and (across, up) >= (0, 0)
    and @offset_from(last) <= (0, 0)
}

// The answer is counted in parts.
pub fn FinePoint.offset_from(self, point: Point) -> (i128, i128) {
  (@x - i128(point.x) * @parts, @y - i128(point.y) * @parts)
}

pub FinePoint is Shown {
  fn text(self) -> Text {
    "{format_fraction(@x, @parts)},{format_fraction(@y, @parts)}"
  }
}

pub data FineSegment { start: FinePoint, end: FinePoint }

pub FineSegment is Shown {
  fn text(self) -> Text { "{@start} {@end}" }
}

fn format_fraction(numerator: i128, parts: Parts) -> Text {
  factor = common_factor(numerator, parts)
  if factor == parts { "{numerator / factor}" } else { "{numerator / factor}/{parts / factor}" }
}

// An i128 has no gcd, but one step of Euclid's algorithm brings it within an Int.
fn common_factor(numerator: i128, parts: Parts) -> Parts { parts.gcd(Int(numerator % parts)) }
