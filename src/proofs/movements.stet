part of movements

proof fn steps_read_back(movement: Movement, word: [u8], text: [u8]) {
  spec degrees = movement.orientation.degrees
  spec is_mirrored = movement.orientation.is_mirrored
  spec mirror = if is_mirrored { ", then mirror x to -x" } else { "" }
  spec turn = if degrees != 0 {
    ", then turn " + signed_decimal(degrees) + " degrees anticlockwise about 0,0"
  } else {
    ""
  }

  spec shift = if movement.shift.x != 0 or movement.shift.y != 0 {
    ", then shift by " + word
  } else {
    ""
  }

  spec steps = mirror + (turn + shift)

  require wording.names_position(word, movement.shift.position())
  require if steps.size == 0 { text == "none" } else { ", then " + text == steps }

  claim movement.is_described_by(text)

  prove every point: Point {
    wording.follow_steps(steps, position_of(point)) is some(moved)
      and moved.is_same_as(movement.by_hand(point))
  } by {
    start = position_of(point)
    mirrored = if is_mirrored { Position { ..start, x: -start.x } } else { start }
    turned = wording.turned_by(degrees, mirrored)
    wording.mirroring_reads_back(turn + shift, start)
    if degrees != 0 { wording.turn_reads_back(degrees, shift, mirrored) }
    wording.shift_reads_back(word, movement.shift.position(), turned)
    prove turned.shifted_by(movement.shift.position()) == movement.by_hand(point)
  }
}
