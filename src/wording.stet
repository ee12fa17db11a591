// What the claims take a report's numbers, movements and strokes to mean. It reads them as a person
// would, and calls none of the code that prints them.
part proofs/wording

import ./plane { Position }

pub spec data Fraction { numerator: Int, denominator: Int } where denominator > 0

// Reads a number such as "4" or "-2/3".
pub spec fn fraction_in(text: [u8]) -> Fraction? {
  opaque
  (top, bottom) = text.cut('/')
  numerator = try parsed_int(top)
  digits = bottom else return Fraction { numerator, denominator: 1 }
  denominator = try parsed_int(digits)
  if denominator > 1 { Fraction { numerator, denominator } } else { none }
}

pub spec fn Fraction.is_in_lowest_terms(self) -> Bool {
  every factor in 2..=@denominator { @numerator % factor != 0 or @denominator % factor != 0 }
}

// Reads a point or a shift, such as "2/3,-5".
pub spec fn position_in(text: [u8]) -> Position? {
  opaque
  (left, some(right)) = text.cut(',') else return none
  (x, y) = (try fraction_in(left), try fraction_in(right))
  Position {
    x: x.numerator * y.denominator,
    y: y.numerator * x.denominator,
    parts: x.denominator * y.denominator,
  }
}

pub spec fn names_position(text: [u8], position: Position) -> Bool {
  position_in(text) is some(named) and named.is_same_as(position)
}

pub spec fn names_segment(text: [u8], ends: (Position, Position)) -> Bool {
  (first, some(second)) = text.cut(' ') else return false
  names_position(first, ends.0) and names_position(second, ends.1)
}

// The text names just these segments, in order, as in "0,0 1/2,1; 2,0 2,4".
pub spec fn names_segments(text: [u8], segments: [(Position, Position)]) -> Bool {
  pieces = (" " + text).parts(';')
  pieces.size == segments.size and every at, piece in pieces {
    piece.strip_prefix(" ") is some(rest) and names_segment(rest, segments[at])
  }
}
