import ./model { Place, Sketch, follow, ink, links_of, stroke_of, strokes_of }

test "a movement is described in the order that it's made" {
  expect Movement { orientation: :upright, shift: no_shift }.describe() == "none"
  expect Movement { orientation: :mirrored_quarter_turn, shift: Point { x: 3, y: -1 } }.describe()
    == "mirror x to -x, then turn 90 degrees anticlockwise about 0,0, then shift by 3,-1"
}

test "there are eight different orientations" {
  stroke = stroke_of(((0, 0), (2, 1)))
  expect Set.of(Orientation.all.map(orientation => orientation.turn(stroke))).size == 8
}

test "following the description makes the movement" (sketches: List<Sketch>, x: Place, y: Place) {
  strokes = strokes_of(sketches)
  for orientation in Orientation.all {
    movement = Movement { orientation, shift: Point { x, y } }
    expect follow(movement.describe(), ink(strokes))
      == Set.of(strokes.flat_map(stroke => links_of(movement.apply(stroke))))
  }
}
