part of geometry

pub spec data Vector { x: Int, y: Int }

pub spec fn Point.toward(self, other: Point) -> Vector {
  Vector { x: other.x - @x, y: other.y - @y }
}

pub spec fn Segment.vector(self) -> Vector { @start.toward(@end) }
pub spec fn are_parallel(a: Vector, b: Vector) -> Bool { a.x * b.y == a.y * b.x }

// Two vectors that are parallel to a third are parallel to each other.
pub proof fn parallel_through(via: Vector, a: Vector, b: Vector) {
  claim if (via.x != 0 or via.y != 0) and are_parallel(via, a) and are_parallel(via, b) {
    are_parallel(a, b)
  }
}

pub proof fn chord_is_parallel(segment: Segment, a: Point, b: Point) {
  require segment.is_in_line_with(a)
  claim segment.is_in_line_with(b) == are_parallel(segment.vector(), a.toward(b))
}

pub proof fn line_between(a: Point, b: Point, point: Point) {
  claim Segment.between(a, b).is_in_line_with(point) == are_parallel(a.toward(b), a.toward(point))

  if a <= b {
    chord_is_parallel(Segment { start: a, end: b }, a, point)
  } else {
    chord_is_parallel(Segment { start: b, end: a }, a, point)
  }
}

pub proof fn sharing_a_line(a: Segment, b: Segment) {
  claim a.shares_line_with(b) == (a.is_parallel_to(b) and a.is_in_line_with(b.start))
}

// Parallel lines that share a point are the same line.
pub proof fn same_line(a: Segment, b: Segment, common: Point, point: Point) {
  require a.start < a.end, a.is_parallel_to(b)
  require a.is_in_line_with(common), b.is_in_line_with(common)
  claim if a.is_in_line_with(point) { b.is_in_line_with(point) }

  chord_is_parallel(a, common, point)
  chord_is_parallel(b, common, point)
  parallel_through(a.vector(), b.vector(), common.toward(point))
}

proof fn cramers_rule(a: Segment, b: Segment, point: Point, part: Int, whole: Int) {
  require a.is_in_line_with(point), b.is_in_line_with(point)
  require whole == a.run() * b.rise() - a.rise() * b.run(), whole != 0
  require part == (b.start.x - a.start.x) * b.rise() - (b.start.y - a.start.y) * b.run()
  claim point.x == a.start.x + a.run() * part / whole
  claim point.y == a.start.y + a.rise() * part / whole

  prove a.run() * part == (point.x - a.start.x) * whole
  prove a.rise() * part == (point.y - a.start.y) * whole
}

// Two points fix a line.
pub proof fn line_is_shared(a: Segment, b: Segment) {
  require a.start < a.end, b.start < b.end
  claim every point: Point {
    if a.shares_line_with(b) { a.is_in_line_with(point) == b.is_in_line_with(point) }
  } by {
    sharing_a_line(a, b)
    same_line(a, b, b.start, point)
    same_line(b, a, b.start, point)
  }
}
