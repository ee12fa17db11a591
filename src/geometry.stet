// Exact geometry of points and straight segments, in whole numbers. x runs right and y runs up.

// The widest round range in which a cross product of two differences fits in an Int.
pub type Coordinate = Int where -1_000_000_000 <= it <= 1_000_000_000

// Points are ordered by x and then by y, which is also their order along any straight line.
pub data Point { x: Coordinate, y: Coordinate }

pub Point is Ordered

// A segment includes its ends, and may be a single point.
pub data Segment { start: Point, end: Point } where start <= end

pub Segment is Ordered

pub fn Segment.between(a: Point, b: Point) -> Segment {
  claim result.start == min(a, b), result.end == max(a, b)

  if a <= b { Segment { start: a, end: b } } else { Segment { start: b, end: a } }
}

pub fn Segment.run(self) -> Int { @end.x - @start.x }
pub fn Segment.rise(self) -> Int { @end.y - @start.y }

// Whether the point is on the endless line through this segment.
pub fn Segment.is_in_line_with(self, point: Point) -> Bool {
  @run() * (point.y - @start.y) == @rise() * (point.x - @start.x)
}

pub fn Segment.has(self, point: Point) -> Bool {
  @is_in_line_with(point) and @start <= point <= @end
}

pub fn Segment.covers(self, other: Segment) -> Bool { @has(other.start) and @has(other.end) }

pub fn Segment.shares_line_with(self, other: Segment) -> Bool {
  @is_in_line_with(other.start) and @is_in_line_with(other.end)
}

// Whether the two overlap or meet end to end, on one line.
pub fn Segment.joins(self, other: Segment) -> Bool {
  @start <= other.end and other.start <= @end and @shares_line_with(other)
}

// A segment that's a single point is parallel to everything.
pub fn Segment.is_parallel_to(self, other: Segment) -> Bool {
  @run() * other.rise() == @rise() * other.run()
}

// The grid point at which two segments cross. It's none if they're parallel, miss each other or
// cross between grid points.
pub fn Segment.crossing(self, other: Segment) -> Point? {
  claim every point: Point {
    (result == point) == (@has(point) and other.has(point) and not @is_parallel_to(other))
  }

  if @is_parallel_to(other) or @end < other.start or other.end < @start { return none }

  // The lines meet at part / whole of the way along this segment.
  whole = @run() * other.rise() - @rise() * other.run()
  part = (other.start.x - @start.x) * other.rise() - (other.start.y - @start.y) * other.run()
  prove every common: Point {
    if @has(common) and other.has(common) {
      common.x == @start.x + @run() * part / whole and common.y == @start.y + @rise() * part / whole
    }
  } by {
    cramers_rule(self, other, common, part, whole)
  }

  point = Point {
    x: try Coordinate.of(@start.x + i128(@run()) * part / whole),
    y: try Coordinate.of(@start.y + i128(@rise()) * part / whole),
  }

  // A point that had to be rounded can't be on both lines.
  if @has(point) and other.has(point) { point } else { none }
}

pub spec data Vector { x: Int, y: Int }

pub spec fn Point.toward(self, other: Point) -> Vector {
  Vector { x: other.x - @x, y: other.y - @y }
}

pub spec fn Segment.vector(self) -> Vector { @start.toward(@end) }
pub spec fn are_parallel(a: Vector, b: Vector) -> Bool { a.x * b.y == a.y * b.x }

// Two vectors that are parallel to a third are parallel to each other.
pub proof fn parallel_through(via: Vector, a: Vector, b: Vector) {
  claim if (via.x != 0 or via.y != 0) and are_parallel(via, a) and are_parallel(via, b) {
    are_parallel(a, b)
  }
}

pub proof fn chord_is_parallel(segment: Segment, a: Point, b: Point) {
  require segment.is_in_line_with(a)
  claim segment.is_in_line_with(b) == are_parallel(segment.vector(), a.toward(b))
}

pub proof fn line_between(a: Point, b: Point, point: Point) {
  claim Segment.between(a, b).is_in_line_with(point) == are_parallel(a.toward(b), a.toward(point))

  if a <= b {
    chord_is_parallel(Segment { start: a, end: b }, a, point)
  } else {
    chord_is_parallel(Segment { start: b, end: a }, a, point)
  }
}

pub proof fn sharing_a_line(a: Segment, b: Segment) {
  claim a.shares_line_with(b) == (a.is_parallel_to(b) and a.is_in_line_with(b.start))
}

// Parallel lines that share a point are the same line.
pub proof fn same_line(a: Segment, b: Segment, common: Point, point: Point) {
  require a.start < a.end, a.is_parallel_to(b)
  require a.is_in_line_with(common), b.is_in_line_with(common)
  claim if a.is_in_line_with(point) { b.is_in_line_with(point) }

  chord_is_parallel(a, common, point)
  chord_is_parallel(b, common, point)
  parallel_through(a.vector(), b.vector(), common.toward(point))
}

proof fn cramers_rule(a: Segment, b: Segment, point: Point, part: Int, whole: Int) {
  require a.is_in_line_with(point), b.is_in_line_with(point)
  require whole == a.run() * b.rise() - a.rise() * b.run(), whole != 0
  require part == (b.start.x - a.start.x) * b.rise() - (b.start.y - a.start.y) * b.run()
  claim point.x == a.start.x + a.run() * part / whole
  claim point.y == a.start.y + a.rise() * part / whole

  prove a.run() * part == (point.x - a.start.x) * whole
  prove a.rise() * part == (point.y - a.start.y) * whole
}

// Two points fix a line.
pub proof fn line_is_shared(a: Segment, b: Segment) {
  require a.start < a.end, b.start < b.end
  claim every point: Point {
    if a.shares_line_with(b) { a.is_in_line_with(point) == b.is_in_line_with(point) }
  } by {
    sharing_a_line(a, b)
    same_line(a, b, b.start, point)
    same_line(b, a, b.start, point)
  }
}
