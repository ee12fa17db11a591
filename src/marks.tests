import random
import ./model { Link, Sketch, ink, runs, stroke_of, strokes_of }

fn joined(pieces: [Link]) -> List<Link> {
  mark = Mark(pieces.map(stroke_of))
  mark.strokes.map(stroke => ((stroke.start.x, stroke.start.y), (stroke.end.x, stroke.end.y)))
}

test "pieces that meet, overlap or repeat become one stroke" {
  expect joined([((0, 0), (2, 0)), ((5, 0), (2, 0))]) == [((0, 0), (5, 0))]
  expect joined([((0, 0), (4, 2)), ((2, 1), (6, 3))]) == [((0, 0), (6, 3))]
  expect joined([((0, 0), (0, 3)), ((0, 3), (0, 0))]) == [((0, 0), (0, 3))]
}

test "a late piece bridges two earlier ones" {
  expect joined([((0, 3), (1, 2)), ((2, 1), (3, 0)), ((1, 2), (2, 1))]) == [((0, 3), (3, 0))]
}

test "a gap, a corner, a crossing or a parallel line keeps strokes apart" {
  other: Link = each(((3, 0), (4, 0)), ((2, 0), (9, 1)), ((1, -1), (1, 1)), ((0, 1), (2, 1)))
  expect joined([((0, 0), (2, 0)), other]) == [((0, 0), (2, 0)), other]
}

test "the slightest bend across the whole grid is still a bend" {
  low = (-grid_limit, -grid_limit)
  expect joined([(low, (0, 0)), ((0, 0), (grid_limit, grid_limit))]).size == 1
  expect joined([(low, (0, 0)), ((0, 0), (grid_limit, grid_limit - 1))]).size == 2
}

test "joining keeps the ink, in the model's longest runs" (sketches: List<Sketch>) {
  pieces = strokes_of(sketches)
  mark = Mark(pieces)
  expect ink(mark.strokes) == ink(pieces)
  expect mark.strokes.size == runs(ink(pieces)).size
}

test "a mark is the same when it's cut up and shuffled" (sketches: List<Sketch>, seed: u64) {
  strokes = strokes_of(sketches)
  var pieces = ink(strokes).map(stroke_of), rng = random.new(seed)
  rng.shuffle(edit pieces)
  expect Mark(pieces) == Mark(strokes)
}
