import ./model { Place, Sketch, Split, follow, ink, stroke_of, strokes_of, traced }
import ./notation { format_strokes }

test "a movement is described in the order that it's made" {
  expect Movement { orientation: :upright, shift: no_shift }.describe() == "none"
  expect Movement {
    orientation: :mirrored_quarter_turn,
    shift: FinePoint.at(Point { x: 3, y: -1 }),
  }.describe() == "mirror x to -x, then turn 90 degrees anticlockwise about 0,0, then shift by 3,-1"
}

test "there are eight different orientations" {
  stroke = stroke_of(((0, 0), (2, 1)))
  expect Set.of(Orientation.all.map(orientation => orientation.turn(stroke))).size == 8
}

test "following the description makes the movement" (
  sketches: List<Sketch>,
  x: Place,
  y: Place,
  parts: Split,
) {
  strokes = strokes_of(sketches)
  for orientation in Orientation.all {
    movement = Movement { orientation, shift: FinePoint { x, y, parts } }
    expect follow(movement.describe(), ink(strokes), parts)
      == traced(format_strokes(strokes.map(stroke => movement.apply(stroke))), parts)
  }
}
