// Finds the transforms that are worth trying at other sizes, however fine their factors are.
//
// One of two parallel strokes covers the other while they're in line, and until their starts or
// their ends pass each other. Each of those three conditions is a linear equation in the factor and
// the shift. A transform can be moved toward factor 1, losing no cover, until it gets there or
// three of the equations hold it in place. So the solutions of those are all that we have to try.
// An end of the range needs no special care, since moving toward 1 never leaves the range.
import ./marks { GridPoint, Stroke }
import ./movements { ModestTransform, Transform }
import ./scales { ScaleRange, scaled_grid_limit }
import ./shifts { covers }

const widest = 2 * scaled_grid_limit

type Length = Int where -widest <= it <= widest
type Area = Int where -widest * widest <= it <= widest * widest

// A transform meets it if its scale, x, y and parts, each times the number here, add up to 0.
data Equation { scale: Area, x: Length, y: Length, parts: Area }

// Says that `moving` ends up level with `fixed`, as measured in the direction x,y.
fn level(moving: GridPoint, fixed: GridPoint, x: Int, y: Int) -> Equation {
  Equation { scale: x * moving.x + y * moving.y, x, y, parts: -(x * fixed.x + y * fixed.y) }
}

// Two parallel strokes, and the equations that line them up and bring their ends together.
data Pair { moving: Stroke, fixed: Stroke, lines: Equation, starts: Equation, ends: Equation }

fn Pair.new(moving: Stroke, fixed: Stroke) -> Pair {
  (x, y) = if fixed.run() == 0 { (0, 1) } else { (1, 0) }
  Pair {
    moving,
    fixed,
    lines: level(moving.start, fixed.start, -fixed.rise(), fixed.run()),
    starts: level(moving.start, fixed.start, x, y),
    ends: level(moving.end, fixed.end, x, y),
  }
}

fn Pair.has_cover(self, transform: Transform) -> Bool {
  covers(@fixed, @moving, transform) or covers(@moving, @fixed, transform.inverse())
}

pub fn worth_trying(moving: [Stroke], fixed: [Stroke], range: ScaleRange) -> List<ModestTransform> {
  var found = List<ModestTransform>()
  if not range.has_other_sizes() { return found }

  pairs = pairs_between(moving, fixed)
  for at, first in pairs {
    found.append(held_by_pin(first.lines, first.starts, pairs, range))
    found.append(held_by_pin(first.lines, first.ends, pairs, range))
    for before, second in pairs[..at] {
      found.append(held_by_lines(first, second, pairs[..before], range))
    }
  }

  found
}

// The two equations pin an end of one stroke to an end of another. A second pair fixes the factor.
fn held_by_pin(
  line: Equation,
  end: Equation,
  pairs: [Pair],
  range: ScaleRange,
) -> List<ModestTransform> {
  var found = List<ModestTransform>()
  for pair in pairs {
    for third in [pair.lines, pair.starts, pair.ends] {
      transform = solve(line, end, third, range) else continue
      if pair.has_cover(transform) { found.push(transform) }
    }
  }

  found
}

// Three pairs are each in line, as when a triangle lies on three strokes that cross.
fn held_by_lines(
  first: Pair,
  second: Pair,
  pairs: [Pair],
  range: ScaleRange,
) -> List<ModestTransform> {
  var found = List<ModestTransform>()
  for third in pairs {
    transform = solve(first.lines, second.lines, third.lines, range) else continue
    if first.has_cover(transform) and second.has_cover(transform) and third.has_cover(transform) {
      found.push(transform)
    }
  }

  found
}

fn pairs_between(moving: [Stroke], fixed: [Stroke]) -> List<Pair> {
  var pairs = List<Pair>()
  for stroke in moving {
    for other in fixed {
      if stroke.is_parallel_to(other) { pairs.push(Pair(stroke, other)) }
    }
  }

  pairs
}

// The one transform that meets all three, if its factor is in the range and isn't 1.
fn solve(a: Equation, b: Equation, c: Equation, range: ScaleRange) -> Transform? {
  claim never panics

  // This is Cramer's rule.
  parts = a.scale * cross(b, c) + b.scale * cross(c, a) + c.scale * cross(a, b)
  scale = -(a.parts * cross(b, c) + b.parts * cross(c, a) + c.parts * cross(a, b))
  sign = parts.sign()
  if not range.has_other_factor(sign * scale, sign * parts) { return none }

  x = -(a.y * minor(b, c) + b.y * minor(c, a) + c.y * minor(a, b))
  y = a.x * minor(b, c) + b.x * minor(c, a) + c.x * minor(a, b)
  Transform { scale: sign * scale, x: sign * x, y: sign * y, parts: sign * parts }
}

fn cross(a: Equation, b: Equation) -> Int { a.x * b.y - a.y * b.x }
fn minor(a: Equation, b: Equation) -> Int { a.scale * b.parts - a.parts * b.scale }
