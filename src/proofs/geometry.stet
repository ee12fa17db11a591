part of geometry

pub spec data Vector { x: Int, y: Int }

pub spec fn Point.toward(self, other: Point) -> Vector {
  Vector { x: other.x - @x, y: other.y - @y }
}

pub spec fn Segment.vector(self) -> Vector { @start.toward(@end) }
pub spec fn are_parallel(a: Vector, b: Vector) -> Bool { a.x * b.y == a.y * b.x }

pub proof fn sharing_a_line(a: Segment, b: Segment) {
  claim a.shares_line_with(b) == (a.is_parallel_to(b) and a.is_in_line_with(b.start))
}

// Two points fix a line.
pub proof fn line_is_shared(a: Segment, b: Segment) {
  require a.start < a.end, b.start < b.end
  claim every point: Point {
    if a.shares_line_with(b) { a.is_in_line_with(point) == b.is_in_line_with(point) }
  } by {
    sharing_a_line(a, b)
  }
}
