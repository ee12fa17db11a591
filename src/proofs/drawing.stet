part of drawing

proof fn shifting_gives_a_stroke(stroke: Stroke, shift: Shift) {
  claim overlaps.is_stroke(shifted(stroke, shift))

  FineSegment { start, end } = shifted(stroke, shift)
  prove end.x - start.x == stroke.run() * shift.parts
  prove end.y - start.y == stroke.rise() * shift.parts
}

proof fn moved_marks_are_strokes(
  design: [Stroke],
  brand: [Stroke],
  movement: Movement,
  shift: Shift,
) {
  claim every stroke in design { overlaps.is_stroke(shifted(stroke, shift)) } by {
    shifting_gives_a_stroke(stroke, shift)
  }

  claim every stroke in brand { overlaps.is_stroke(movement.apply(stroke)) } by {
    shifting_gives_a_stroke(movement.orientation.turn(stroke), movement.shift)
  }
}
