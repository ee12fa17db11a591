part of geometry

pub spec data Vector { x: Int, y: Int }

pub spec fn Point.toward(self, other: Point) -> Vector {
  Vector { x: other.x - @x, y: other.y - @y }
}

pub spec fn Segment.vector(self) -> Vector { @start.toward(@end) }
pub spec fn are_parallel(a: Vector, b: Vector) -> Bool { a.x * b.y == a.y * b.x }

pub proof fn sharing_a_line(a: Segment, b: Segment) {
  claim a.shares_line_with(b) == (a.is_parallel_to(b) and a.is_in_line_with(b.start))
}

// Two points fix a line.
pub proof fn line_is_shared(a: Segment, b: Segment) {
  require a.start < a.end, b.start < b.end
  claim every point: Point {
    if a.shares_line_with(b) { a.is_in_line_with(point) == b.is_in_line_with(point) }
  } by {
    sharing_a_line(a, b)
  }
}

pub spec fn Vector.times(self, factor: Int) -> Vector { Vector { x: @x * factor, y: @y * factor } }

pub spec fn Vector.plus(self, other: Vector) -> Vector {
  Vector { x: @x + other.x, y: @y + other.y }
}

// It's 1 if the vector leads to a later point, and -1 if it leads to an earlier one.
pub spec fn Vector.sign(self) -> Int {
  if (@x, @y) > (0, 0) { 1 } else if (@x, @y) < (0, 0) { -1 } else { 0 }
}

pub proof fn scaling_keeps_direction(vector: Vector, factor: Int, other: Vector) {
  require factor > 0
  claim are_parallel(vector.times(factor), other) == are_parallel(vector, other)
  claim vector.times(factor).sign() == vector.sign()
}

pub proof fn parallels_carry_over(a: Vector, middle: Vector, b: Vector) {
  require middle.sign() != 0, are_parallel(a, middle), are_parallel(middle, b)
  claim are_parallel(a, b)
}
