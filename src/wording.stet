// What the claims take a report's numbers, movements and strokes to mean. It reads them as a person
// would, and calls none of the code that prints them.
part proofs/wording

import ./fractions { NumberStyle }
import ./plane { Position }

pub spec data Fraction { numerator: Int, denominator: Int } where denominator > 0

// Reads a number such as "4" or "-2/3".
pub spec fn fraction_in(text: [u8]) -> Fraction? {
  opaque
  (top, bottom) = text.cut('/')
  numerator = try parsed_int(top)
  digits = bottom else return Fraction { numerator, denominator: 1 }
  denominator = try parsed_int(digits)
  if denominator > 1 { Fraction { numerator, denominator } } else { none }
}

pub spec fn Fraction.is_in_lowest_terms(self) -> Bool {
  every factor in 2..=@denominator { @numerator % factor != 0 or @denominator % factor != 0 }
}

// The text is that fraction, in lowest terms.
pub spec fn names_fraction(text: [u8], numerator: Int, denominator: Int) -> Bool {
  fraction_in(text) is some(named)
    and named.numerator * denominator == numerator * named.denominator
    and named.is_in_lowest_terms()
}

// Reads a number such as "1.05" or "-0.5". It has one or two places, and doesn't end in a zero.
pub spec fn decimal_in(text: [u8]) -> Fraction? {
  opaque
  (left, some(right)) = text.cut('.') else return none
  whole = try parsed_int(left)
  rest = match right {
    ['1'..='9'] => 10 * digit_of(right[0])
    ['0'..='9', '1'..='9'] => 10 * digit_of(right[0]) + digit_of(right[1])
    else => return none
  }

  sign = if left.starts_with("-") { -1 } else { 1 }
  Fraction { numerator: 100 * whole + sign * rest, denominator: 100 }
}

// Reads a number as the style has to write it. A fraction has to be in lowest terms, and among
// decimals it's only for a number that two places can't give.
pub spec fn number_in(text: [u8], style: NumberStyle) -> Fraction? {
  opaque
  if style is :decimals and text.has('.') { return decimal_in(text) }
  fraction = try fraction_in(text)
  needs_a_point = fraction.denominator > 1 and 100 * fraction.numerator % fraction.denominator == 0
  if style is :decimals and needs_a_point { return none }
  if fraction.is_in_lowest_terms() { fraction } else { none }
}

// The text is exactly that number, in that style.
pub spec fn names_number(text: [u8], numerator: Int, denominator: Int, style: NumberStyle) -> Bool {
  number_in(text, style) is some(named)
    and named.numerator * denominator == numerator * named.denominator
}

// Reads a point or a shift, such as "2/3,-5".
pub spec fn position_in(text: [u8], style: NumberStyle) -> Position? {
  opaque
  (left, some(right)) = text.cut(',') else return none
  (x, y) = (try number_in(left, style), try number_in(right, style))
  Position {
    x: x.numerator * y.denominator,
    y: y.numerator * x.denominator,
    parts: x.denominator * y.denominator,
  }
}

pub spec fn names_position(text: [u8], position: Position, style: NumberStyle) -> Bool {
  position_in(text, style) is some(named) and named.is_same_as(position)
}

pub spec fn names_segment(text: [u8], ends: (Position, Position)) -> Bool {
  (first, some(second)) = text.cut(' ') else return false
  names_position(first, ends.0, :fractions) and names_position(second, ends.1, :fractions)
}

// The text names just these segments, in order, as in "0,0 1/2,1; 2,0 2,4".
pub spec fn names_segments(text: [u8], segments: [(Position, Position)]) -> Bool {
  pieces = (" " + text).parts(';')
  pieces.size == segments.size and every at, piece in pieces {
    piece.strip_prefix(" ") is some(rest) and names_segment(rest, segments[at])
  }
}

// Where a position ends up, if you follow a printed movement.
pub spec fn follow(movement: [u8], position: Position, style: NumberStyle) -> Position? {
  if movement == "none" { position } else { follow_steps(", then " + movement, position, style) }
}

pub spec fn follow_steps(steps: [u8], position: Position, style: NumberStyle) -> Position? {
  decreases steps.size

  if steps.size == 0 { return position }
  (moved, rest) = try first_step(try steps.strip_prefix(", then "), position, style)
  follow_steps(rest, moved, style)
}

pub spec fn scaled_by(factor: Fraction, position: Position) -> Position {
  Position { x, y, parts } = position
  Position { x: x * factor.numerator, y: y * factor.numerator, parts: parts * factor.denominator }
}

// Where the first step takes a position, and the text that's left.
spec fn first_step(text: [u8], position: Position, style: NumberStyle) -> (Position, [u8])? {
  Position { x, y, parts } = position
  if text.strip_prefix("mirror x to -x") is some(rest) {
    (Position { x: -x, y, parts }, rest)
  } else if text.strip_prefix("turn 90 degrees anticlockwise about 0,0") is some(rest) {
    (Position { x: -y, y: x, parts }, rest)
  } else if text.strip_prefix("turn 180 degrees anticlockwise about 0,0") is some(rest) {
    (Position { x: -x, y: -y, parts }, rest)
  } else if text.strip_prefix("turn 270 degrees anticlockwise about 0,0") is some(rest) {
    (Position { x: y, y: -x, parts }, rest)
  } else if text.strip_prefix("shift by ") is some(rest)
      and position_in(rest, style) is some(shift) {
    (position.shifted_by(shift), [])
  } else if text.strip_prefix("scale by ") is some(rest) {
    (word, after) = rest.cut(' ')
    factor = try number_in(word, style)
    (scaled_by(factor, position), try (try after).strip_prefix("about 0,0"))
  } else {
    none
  }
}

// How the warning about comments that read as brands has to end, given their line numbers.
pub spec fn comment_warning(line_numbers: [Int]) -> [u8] {
  listed = line_numbers.map(number => signed_decimal(number)).join(", ")
  if line_numbers.size == 1 {
    "1 comment reads as a brand and wasn't checked: line " + listed
  } else {
    decimal_with_commas(line_numbers.size)
      + " comments read as brands and weren't checked: lines "
      + listed
  }
}
