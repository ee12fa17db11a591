// Exact geometry of points and straight segments, in whole numbers. x runs right and y runs up.

// The widest round range in which a cross product of two differences fits in an Int.
pub type Coordinate = Int where -1_000_000_000 <= it <= 1_000_000_000

// Points are ordered by x and then by y, which is also their order along any straight line.
pub data Point { x: Coordinate, y: Coordinate }

pub Point is Ordered

// A segment includes its ends, and may be a single point.
pub data Segment { start: Point, end: Point } where start <= end

pub Segment is Ordered

pub fn Segment.between(a: Point, b: Point) -> Segment {
  if a <= b { Segment { start: a, end: b } } else { Segment { start: b, end: a } }
}

pub fn Segment.run(self) -> Int { @end.x - @start.x }
pub fn Segment.rise(self) -> Int { @end.y - @start.y }

// Whether the point is on the endless line through this segment.
pub fn Segment.is_in_line_with(self, point: Point) -> Bool {
  @run() * (point.y - @start.y) == @rise() * (point.x - @start.x)
}

pub fn Segment.has(self, point: Point) -> Bool {
  @start <= point <= @end and @is_in_line_with(point)
}

pub fn Segment.covers(self, other: Segment) -> Bool { @has(other.start) and @has(other.end) }

pub fn Segment.shares_line_with(self, other: Segment) -> Bool {
  @is_in_line_with(other.start) and @is_in_line_with(other.end)
}

// Whether the two overlap or meet end to end, on one line.
pub fn Segment.joins(self, other: Segment) -> Bool {
  @start <= other.end and other.start <= @end and @shares_line_with(other)
}
