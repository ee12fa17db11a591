// Exact geometry of points and straight segments, in whole numbers. x runs right and y runs up.
part proofs/geometry

import ./fractions { FinePoint, FineSegment }
import ./plane { Position, position_of }
import ./wording { names_segment }

// The widest round range in which a cross product of two differences fits in an Int.
pub const coordinate_limit = 1_000_000_000

pub type Coordinate = Int where -coordinate_limit <= it <= coordinate_limit

// Points are ordered by x and then by y, which is also their order along any straight line.
pub data Point { x: Coordinate, y: Coordinate }

pub Point is Ordered

// A segment includes its ends, and may be a single point.
pub data Segment { start: Point, end: Point } where start <= end

pub Segment is Ordered

pub spec fn Segment.ends(self) -> (Position, Position) { (position_of(@start), position_of(@end)) }

pub Segment is Shown {
  fn text(self) -> Text {
    claim names_segment(result, @ends()) and not result.has(';')

    FineSegment { start: FinePoint.at(@start), end: FinePoint.at(@end) }.text()
  }
}

pub fn Segment.between(a: Point, b: Point) -> Segment {
  claim result.start == min(a, b), result.end == max(a, b)

  if a <= b { Segment { start: a, end: b } } else { Segment { start: b, end: a } }
}

pub fn Segment.run(self) -> Int { @end.x - @start.x }
pub fn Segment.rise(self) -> Int { @end.y - @start.y }

// Whether the point is on the endless line through this segment.
pub fn Segment.is_in_line_with(self, point: Point) -> Bool {
  @run() * (point.y - @start.y) == @rise() * (point.x - @start.x)
}

spec fn Segment.box_has(self, point: Point) -> Bool {
  @start.x <= point.x <= @end.x and min(@start.y, @end.y) <= point.y <= max(@start.y, @end.y)
}

pub fn Segment.has(self, point: Point) -> Bool {
  @is_in_line_with(point) and @start <= point <= @end
}

// A segment has the points of its line that are between its ends, both across and up.
pub proof fn has_means_between_the_ends(segment: Segment, point: Point) {
  claim segment.has(point) == (segment.is_in_line_with(point) and segment.box_has(point))
}

pub fn Segment.covers(self, other: Segment) -> Bool { @has(other.start) and @has(other.end) }

pub fn Segment.shares_line_with(self, other: Segment) -> Bool {
  @is_in_line_with(other.start) and @is_in_line_with(other.end)
}

// Whether the two overlap or meet end to end, on one line.
pub fn Segment.joins(self, other: Segment) -> Bool {
  @start <= other.end and other.start <= @end and @shares_line_with(other)
}

// A segment that's a single point is parallel to everything.
pub fn Segment.is_parallel_to(self, other: Segment) -> Bool {
  @run() * other.rise() == @rise() * other.run()
}
