import ./model { Place, Sketch, Split, follow, ink, stroke_of, strokes_of, traced }
import ./report { format_strokes }

pub fn at_own_size(orientation: Orientation, shift: Shift) -> Movement {
  Movement { orientation, transform: Transform.shifting(shift) }
}

test "a movement is described in the order that it's made" {
  expect at_own_size(:upright, no_shift).describe() == "none"
  expect at_own_size(:mirrored_quarter_turn, FinePoint.at(Point { x: 3, y: -1 })).describe()
    == "mirror x to -x, then turn 90 degrees anticlockwise about 0,0, then shift by 3,-1"
}

test "scaling is the first step, and is in lowest terms" {
  transform = Transform { scale: 6, x: 2, y: -4, parts: 4 }
  expect Movement { orientation: :mirrored, transform }.describe()
    == "scale by 3/2 about 0,0, then mirror x to -x, then shift by 1/2,-1"
}

test "with decimals, each number that two places can give is one, and the others stay fractions" {
  halves = Transform { scale: 6, x: 2, y: -4, parts: 4 }
  expect Movement { orientation: :mirrored, transform: halves }.describe(:decimals)
    == "scale by 1.5 about 0,0, then mirror x to -x, then shift by 0.5,-1"

  sixths = Transform { scale: 4, x: -3, y: 2, parts: 6 }
  expect Movement { orientation: :upright, transform: sixths }.describe(:decimals)
    == "scale by 2/3 about 0,0, then shift by -0.5,1/3"
}

test "there are eight different orientations" {
  stroke = stroke_of(((0, 0), (2, 1)))
  expect Set.of(Orientation.all.map(orientation => orientation.turn(stroke))).size == 8
}

test "following the description makes the movement" (
  sketches: List<Sketch>,
  x: Place,
  y: Place,
  parts: Split,
  other_scale: Split,
) {
  scale = each(parts, other_scale)
  strokes = strokes_of(sketches)
  for orientation in Orientation.all {
    movement = Movement { orientation, transform: Transform { scale, x, y, parts } }
    expect follow(movement.describe(), ink(strokes), parts)
      == traced(format_strokes(strokes.map(stroke => movement.apply(stroke))), parts)
  }
}
