part of wording

// It has nothing that would end a word or a segment.
pub spec fn is_word(text: [u8]) -> Bool { not text.has(' ') and not text.has(';') }

pub proof fn fraction_reads_back(fraction: Fraction) {
  spec top = signed_decimal(fraction.numerator)
  spec bottom = signed_decimal(fraction.denominator)
  spec text = if fraction.denominator == 1 { top } else { top + "/" + bottom }
  claim fraction_in(text) == fraction and is_word(text) and not text.has(',') and not text.has('.')
}

proof fn joined_texts_split(texts: [[u8]]) {
  require texts.size > 0, every text in texts { not text.has(';') }
  claim (" " + texts.join("; ")).parts(';') == texts.map(text => " " + text)

  last = texts.size - 1
  parts_join(" " + texts[..last].join("; "), ';', " " + texts[last])
  if last > 0 { joined_texts_split(texts[..last]) }
}

pub proof fn segments_read_back(texts: [[u8]], segments: [(Position, Position)]) {
  require texts.size == segments.size
  require every at, text in texts { not text.has(';') and names_segment(text, segments[at]) }
  claim texts.size == 0 or names_segments(texts.join("; "), segments)

  if texts.size > 0 { joined_texts_split(texts) }
}

pub proof fn scaling_reads_back(
  word: [u8],
  factor: Fraction,
  rest: [u8],
  from: Position,
  style: NumberStyle,
) {
  require is_word(word), number_in(word, style) == factor
  claim follow_steps(", then scale by " + word + " about 0,0" + rest, from, style)
    == follow_steps(rest, scaled_by(factor, from), style)

  tail = word + " about 0,0" + rest
  prove (", then scale by " + word + " about 0,0" + rest).strip_prefix(", then ")
    == "scale by " + tail
  prove tail.cut(' ') == (word, "about 0,0" + rest)
}

pub proof fn mirroring_reads_back(rest: [u8], from: Position, style: NumberStyle) {
  claim follow_steps(", then mirror x to -x" + rest, from, style)
    == follow_steps(rest, Position { ..from, x: -from.x }, style)
}

pub spec fn turned_by(degrees: Int, position: Position) -> Position {
  Position { x, y, parts } = position
  match degrees {
    90 => Position { x: -y, y: x, parts }
    180 => Position { x: -x, y: -y, parts }
    270 => Position { x: y, y: -x, parts }
    else => position
  }
}

pub proof fn turn_reads_back(degrees: Int, rest: [u8], from: Position, style: NumberStyle) {
  spec step = "turn " + signed_decimal(degrees) + " degrees anticlockwise about 0,0"

  require degrees is 90 | 180 | 270

  claim follow_steps(", then " + step + rest, from, style)
    == follow_steps(rest, turned_by(degrees, from), style)

  prove signed_decimal(90) == "90" and signed_decimal(180) == "180" and signed_decimal(270) == "270"
  prove (", then " + step + rest).strip_prefix(", then ") == step + rest
  prove first_step(step + rest, from, style) == (turned_by(degrees, from), rest) by {
    cases degrees == 90, degrees == 180
  }
}

pub proof fn shift_reads_back(word: [u8], shift: Position, from: Position, style: NumberStyle) {
  require names_position(word, shift, style)
  claim follow_steps(", then shift by " + word, from, style) is some(to)
    and to.is_same_as(from.shifted_by(shift))

  named = position_in(word, style) else return
  prove (", then shift by " + word).strip_prefix(", then ") == "shift by " + word
  prove follow_steps(", then shift by " + word, from, style) == from.shifted_by(named)
}
