// Which factors a brand may be scaled by, and which of two is reported in a tie.
part proofs/scales

import ./fractions { format_fraction }
import ./movements { Transform, max_factor }
import ./plane { Mapping }

// Marks that are compared at other sizes have to be within this far of 0.
pub const scaled_grid_limit = 1_000

type Term = Int where 1 <= it <= 100

// Every factor from small / large to large / small, ends included.
pub data ScaleRange { large: Term, small: Term } where small <= large <= max_factor * small

pub const own_size = ScaleRange { large: 1, small: 1 }

pub fn ScaleRange.has_other_sizes(self) -> Bool { @large > @small }

pub ScaleRange is Shown {
  fn text(self) -> Text { format_fraction(@large, @small) }
}

pub ScaleRange is FromText {
  misfit = "must be from 1 to 10, such as 2 or 3/2, written with numbers from 1 to 100"

  fn read(text: Str) -> ScaleRange? {
    claim result == parse_range(text)

    parse_range(text)
  }
}

// The two numbers of a fraction such as 6/4. A whole number is over 1.
spec fn terms_in(text: [u8]) -> (Int, Int)? {
  (top, bottom) = text.cut('/')
  numerator = try top.parse_digits(10)
  digits = bottom else return (numerator, 1)
  (numerator, try digits.parse_digits(10))
}

fn parse_range(text: Str) -> ScaleRange? {
  claim (result is not none)
    == (terms_in(text) is some((a, b)) and 1 <= a <= 100 and 1 <= b <= 100 and b <= a <= 10 * b)
  claim if result is some(range) { terms_in(text) == (range.large, range.small) }

  (top, bottom) = text.cut('/')
  large = try parse_term(top)
  small = try parse_term(bottom else "1")
  if small <= large <= max_factor * small { ScaleRange { large, small } } else { none }
}

fn parse_term(digits: Str) -> Term? { Term.of(try digits.parse_digits(10)) }

pub spec fn ScaleRange.allows(self, mapping: Mapping) -> Bool {
  opaque
  mapping.parts * @small <= mapping.scale * @large
    and mapping.scale * @small <= mapping.parts * @large
}

// The claims about the search only cover what a range allows, so none may leave out factor 1.
pub proof fn own_size_is_always_allowed(range: ScaleRange, mapping: Mapping) {
  claim if mapping.keeps_size() { range.allows(mapping) }
  claim if range.large == range.small { range.allows(mapping) == mapping.keeps_size() }
}

pub spec fn ScaleRange.rescales(self, mapping: Mapping) -> Bool {
  @allows(mapping) and not mapping.keeps_size()
}

// Whether scale / parts is in the range, and isn't 1.
pub fn ScaleRange.has_other_factor(self, scale: Int, parts: Int) -> Bool {
  scale != parts and max(scale, parts) * @small <= min(scale, parts) * @large
}

pub spec fn have_same_factor(a: Mapping, b: Mapping) -> Bool {
  opaque
  a.scale * b.parts == b.scale * a.parts
}

// The first factor is nearer 1 as a ratio, or as near and larger.
pub spec fn has_better_factor(a: Mapping, b: Mapping) -> Bool {
  opaque
  ratio_of_a = max(a.scale, a.parts) * min(b.scale, b.parts)
  ratio_of_b = max(b.scale, b.parts) * min(a.scale, a.parts)
  ratio_of_a < ratio_of_b or (ratio_of_a == ratio_of_b and a.scale * b.parts > b.scale * a.parts)
}

pub fn is_factor_better(a: Transform, b: Transform) -> Bool {
  claim result == has_better_factor(a.mapping(), b.mapping())

  key = (i128(max(a.scale, a.parts)) * min(b.scale, b.parts), a.scale < a.parts)
  key < (i128(max(b.scale, b.parts)) * min(a.scale, a.parts), b.scale < b.parts)
}
