// Linear equations in a transform's factor and shift, and their exact solutions.
part proofs/equations

import ./marks { GridPoint }
import ./movements { ModestTransform, Transform }
import ./plane { Mapping }
import ./scales { ScaleRange, have_same_factor, is_toward_one, scaled_grid_limit }

// These ranges keep every solution within an Int.
const widest = 2 * scaled_grid_limit

type Length = Int where -widest <= it <= widest
type Area = Int where -widest * widest <= it <= widest * widest

// A transform meets it if its scale, x, y and parts, each times the number here, add up to 0.
pub data Equation { scale: Area, x: Length, y: Length, parts: Area }

pub Equation is Ordered

// Says that `moving` ends up level with `fixed`, as measured in the direction x,y.
pub fn Equation.level(moving: GridPoint, fixed: GridPoint, x: Int, y: Int) -> Equation {
  Equation { scale: x * moving.x + y * moving.y, x, y, parts: -(x * fixed.x + y * fixed.y) }
}

pub spec fn Equation.at(self, mapping: Mapping) -> Int {
  opaque
  @scale * mapping.scale + @x * mapping.x + @y * mapping.y + @parts * mapping.parts
}

pub fn Equation.total(self, transform: Transform) -> i128 {
  claim never panics
  claim result == @at(transform.mapping())

  Transform { scale, x, y, parts } = transform
  i128(@scale) * scale + @x * x + @y * y + i128(@parts) * parts
}

// It's 0 if the two measure in the same direction.
pub fn cross(a: Equation, b: Equation) -> Int { a.x * b.y - a.y * b.x }

fn minor(a: Equation, b: Equation) -> Int { a.scale * b.parts - a.parts * b.scale }

// By Cramer's rule, the scale and the parts at which all three can be met. Both may be negative.
pub inline fn factor_of(a: Equation, b: Equation, c: Equation) -> (Int, Int) {
  scale = -(a.parts * cross(b, c) + b.parts * cross(c, a) + c.parts * cross(a, b))
  parts = a.scale * cross(b, c) + b.scale * cross(c, a) + c.scale * cross(a, b)
  (scale, parts)
}

// The three have just one solution.
pub spec fn are_independent(a: Equation, b: Equation, c: Equation) -> Bool {
  opaque
  factor_of(a, b, c).1 != 0
}

pub spec fn is_solution(mapping: Mapping, a: Equation, b: Equation, c: Equation) -> Bool {
  are_independent(a, b, c) and a.at(mapping) == 0 and b.at(mapping) == 0 and c.at(mapping) == 0
}

// They may be in different terms, but no equation can tell them apart.
pub spec fn are_alike(a: Mapping, b: Mapping) -> Bool {
  opaque
  have_same_factor(a, b) and every equation: Equation {
    (equation.at(a) < 0) == (equation.at(b) < 0) and (equation.at(a) > 0) == (equation.at(b) > 0)
  }
}

// The one transform that meets all three, if its factor is in the range and isn't 1.
pub fn solve(a: Equation, b: Equation, c: Equation, range: ScaleRange) -> Transform? {
  claim never panics
  claim if result is some(found) { range.allows(found.mapping()) }
  claim every mapping: Mapping {
    if is_solution(mapping, a, b, c) and range.rescales(mapping) {
      result is some(found) and are_alike(found.mapping(), mapping)
    }
  } by {
    cramers_rule(a, b, c, mapping, range)
  }

  (scale, parts) = factor_of(a, b, c)
  sign = parts.sign()
  if not range.has_other_factor(sign * scale, sign * parts) { return none }

  x = -(a.y * minor(b, c) + b.y * minor(c, a) + c.y * minor(a, b))
  y = a.x * minor(b, c) + b.x * minor(c, a) + c.x * minor(a, b)
  Transform { scale: sign * scale, x: sign * x, y: sign * y, parts: sign * parts }
}

pub fn in_lowest_terms(solution: Transform) -> ModestTransform {
  claim every mapping: Mapping {
    if are_alike(solution.mapping(), mapping) { are_alike(result.mapping(), mapping) }
  } by {
    likeness_carries_over(result.mapping(), solution.mapping(), mapping)
  }

  claim every range: ScaleRange {
    if range.allows(solution.mapping()) { range.allows(result.mapping()) }
  } by {
    scales.same_factor_is_in_range(result.mapping(), solution.mapping(), range)
  }

  Transform { scale, x, y, parts } = solution
  divisor = parts.gcd(scale).gcd(Int(x)).gcd(Int(y))
  reduced = Transform {
    scale: scale / divisor,
    x: Int(x) / divisor,
    y: Int(y) / divisor,
    parts: parts / divisor,
  }

  proof divisor_of_a_divisor(x, parts.gcd(scale).gcd(Int(x)), divisor)
  proof multiples_are_alike(reduced.mapping(), divisor, solution.mapping(), 1)
  reduced
}
