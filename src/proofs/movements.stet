part of movements

spec fn scaling_step(mapping: Mapping, factor: [u8]) -> [u8] {
  if mapping.keeps_size() { "" } else { ", then scale by " + factor + " about 0,0" }
}

spec fn mirroring_step(is_mirrored: Bool) -> [u8] {
  if is_mirrored { ", then mirror x to -x" } else { "" }
}

spec fn turning_step(degrees: Int) -> [u8] {
  if degrees == 0 { return "" }
  ", then turn " + signed_decimal(degrees) + " degrees anticlockwise about 0,0"
}

spec fn shifting_step(mapping: Mapping, word: [u8]) -> [u8] {
  if mapping.x != 0 or mapping.y != 0 { ", then shift by " + word } else { "" }
}

proof fn steps_read_back(
  movement: Movement,
  factor: [u8],
  word: [u8],
  text: [u8],
  style: NumberStyle,
) {
  spec degrees = movement.orientation.degrees
  spec is_mirrored = movement.orientation.is_mirrored
  spec mapping = movement.transform.mapping()
  spec scale = scaling_step(mapping, factor)
  spec mirror = mirroring_step(is_mirrored)
  spec turn = turning_step(degrees)
  spec shift = shifting_step(mapping, word)
  spec steps = scale + (mirror + (turn + shift))

  require wording.names_number(factor, mapping.scale, mapping.parts, style), wording.is_word(factor)
  require wording.names_position(word, mapping.shift(), style)
  require if steps.size == 0 { text == "none" } else { ", then " + text == steps }

  claim movement.is_described_by(text, style)

  prove every point: Point {
    wording.follow_steps(steps, position_of(point), style) is some(moved)
      and moved.is_same_as(movement.by_hand(point))
  } by {
    one = wording.Fraction { numerator: 1, denominator: 1 }
    named = wording.number_in(factor, style) else one
    wording.scaling_reads_back(factor, named, mirror + (turn + shift), position_of(point), style)
    used = if mapping.keeps_size() { one } else { named }
    start = wording.scaled_by(used, position_of(point))
    mirrored = if is_mirrored { Position { ..start, x: -start.x } } else { start }
    turned = wording.turned_by(degrees, mirrored)
    wording.mirroring_reads_back(turn + shift, start, style)
    if degrees != 0 { wording.turn_reads_back(degrees, shift, mirrored, style) }
    wording.shift_reads_back(word, mapping.shift(), turned, style)
    unscaled = wording.turned_by(degrees, Position {
      x: if is_mirrored { -point.x } else { point.x },
      y: point.y,
      parts: 1,
    })

    prove turned == wording.scaled_by(used, unscaled)
    prove movement.by_hand(point) == unscaled.under(mapping)
    end = wording.follow_steps(shift, turned, style) else turned
    prove end.is_same_as(turned.shifted_by(mapping.shift()))
    prove wording.follow_steps(steps, position_of(point), style) == end
    scaling_and_shifting_is_mapping(unscaled, used, mapping, end)
  }
}

proof fn scaling_and_shifting_is_mapping(
  from: Position,
  factor: wording.Fraction,
  mapping: Mapping,
  to: Position,
) {
  spec by_steps = wording.scaled_by(factor, from).shifted_by(mapping.shift())

  require factor.numerator * mapping.parts == mapping.scale * factor.denominator
  require to.is_same_as(by_steps)

  claim to.is_same_as(from.under(mapping))

  fractions.sameness_carries_over(by_steps, from.under(mapping))
}

spec fn chained(steps: [Text]) -> [u8] { steps.flat_map(step => ", then " + step.bytes) }

proof fn joining_chains(steps: [Text]) {
  claim if steps.size > 0 { ", then " + steps.join(", then ") == chained(steps) }

  if steps.size > 0 { joining_chains(steps[..steps.size - 1]) }
}
