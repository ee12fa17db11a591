part of movements

proof fn steps_read_back(movement: Movement, factor: [u8], word: [u8], text: [u8]) {
  spec degrees = movement.orientation.degrees
  spec is_mirrored = movement.orientation.is_mirrored
  spec mapping = movement.transform.mapping()
  spec scale = if mapping.keeps_size() { "" } else { ", then scale by " + factor + " about 0,0" }
  spec mirror = if is_mirrored { ", then mirror x to -x" } else { "" }
  spec turn = if degrees != 0 {
    ", then turn " + signed_decimal(degrees) + " degrees anticlockwise about 0,0"
  } else {
    ""
  }

  spec shift = if mapping.x != 0 or mapping.y != 0 { ", then shift by " + word } else { "" }

  spec steps = scale + (mirror + (turn + shift))

  require wording.names_fraction(factor, mapping.scale, mapping.parts), wording.is_word(factor)
  require wording.names_position(word, mapping.shift())
  require if steps.size == 0 { text == "none" } else { ", then " + text == steps }

  claim movement.is_described_by(text)

  prove every point: Point {
    wording.follow_steps(steps, position_of(point)) is some(moved)
      and moved.is_same_as(movement.by_hand(point))
  } by {
    named = wording.fraction_in(factor) else wording.Fraction { numerator: 1, denominator: 1 }
    wording.scaling_reads_back(factor, named, mirror + (turn + shift), position_of(point))
    start = if mapping.keeps_size() {
      position_of(point)
    } else {
      wording.scaled_by(named, position_of(point))
    }

    mirrored = if is_mirrored { Position { ..start, x: -start.x } } else { start }
    turned = wording.turned_by(degrees, mirrored)
    wording.mirroring_reads_back(turn + shift, start)
    if degrees != 0 { wording.turn_reads_back(degrees, shift, mirrored) }
    wording.shift_reads_back(word, mapping.shift(), turned)
    prove turned.shifted_by(mapping.shift()).is_same_as(movement.by_hand(point))
  }
}
