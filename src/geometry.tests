fn segment(x1: Coordinate, y1: Coordinate, x2: Coordinate, y2: Coordinate) -> Segment {
  Segment.between(Point { x: x1, y: y1 }, Point { x: x2, y: y2 })
}

test "segments cross at a grid point, which may be an end" {
  expect segment(0, 0, 4, 2).crossing(segment(2, -1, 2, 5)) == Point { x: 2, y: 1 }
  expect segment(0, 0, 4, 2).crossing(segment(4, 2, 9, 0)) == Point { x: 4, y: 2 }
}

test "there's no crossing between grid points, past an end or on one line" {
  expect segment(0, 0, 1, 1).crossing(segment(0, 1, 1, 0)) is none
  expect segment(0, 0, 1, 1).crossing(segment(2, 0, 2, 5)) is none
  expect segment(0, 0, 2, 2).crossing(segment(1, 1, 3, 3)) is none
}

test "the longest segments cross exactly" {
  far = 1_000_000_000
  rising = segment(-far, -far, far, far)
  expect rising.crossing(segment(-far, far, far, -far)) == Point { x: 0, y: 0 }
  expect rising.crossing(segment(-far, far, far, 1 - far)) is none
}

test "either segment finds the same crossing" (a: Segment, b: Segment) {
  expect a.crossing(b) == b.crossing(a)
}
