// Finds the transforms that are worth trying at other sizes, however fine their factors are.
//
// One of two parallel strokes covers the other while they're in line, and until their starts or
// their ends pass each other. Each of those three conditions is a linear equation in the factor and
// the shift. A transform can be moved toward factor 1, losing no cover, until it gets there or
// three of the equations hold it in place. So the solutions of those are all that we have to try.
// An end of the range needs no special care, since moving toward 1 never leaves the range.
import ./equations { Equation, cross, factor_of, in_lowest_terms, solve }
import ./marks { Stroke }
import ./movements { ModestTransform, Transform }
import ./scales { ScaleRange }

// Two parallel strokes, and the equations that line them up and bring their ends together.
data Pair { moving: Stroke, fixed: Stroke, lines: Equation, starts: Equation, ends: Equation }

fn Pair.new(moving: Stroke, fixed: Stroke) -> Pair {
  (x, y) = if fixed.run() == 0 { (0, 1) } else { (1, 0) }
  Pair {
    moving,
    fixed,
    lines: Equation.level(moving.start, fixed.start, -fixed.rise(), fixed.run()),
    starts: Equation.level(moving.start, fixed.start, x, y),
    ends: Equation.level(moving.end, fixed.end, x, y),
  }
}

// For a transform that puts the strokes in line: one is neither ahead at both ends, nor behind.
fn Pair.has_cover(self, transform: Transform) -> Bool {
  (start, end) = (@starts.total(transform), @ends.total(transform))
  min(start, end) <= 0 <= max(start, end)
}

fn Pair.crosses(self, other: Pair) -> Bool { cross(@lines, other.lines) != 0 }

pub fn worth_trying(moving: [Stroke], fixed: [Stroke], range: ScaleRange) -> List<ModestTransform> {
  if not range.has_other_sizes() { return [] }

  pairs = pairs_between(moving, fixed)
  found = pairs.flat_map(first => {
    across = pairs.filter(pair => first.crosses(pair))
    held_by_pin(first.lines, first.starts, pairs, range)
      + held_by_pin(first.lines, first.ends, pairs, range)
      + pairs.flat_map(second => held_by_lines(first, second, across, range))
  })

  // Most are found several times over.
  Set.of(found.map(transform => in_lowest_terms(transform))).keys()
}

// The two equations pin an end of one stroke to an end of another. A second pair fixes the factor.
fn held_by_pin(line: Equation, end: Equation, pairs: [Pair], range: ScaleRange) -> List<Transform> {
  var found = List<Transform>()
  for pair in pairs {
    if solve(line, end, pair.lines, range) is some(transform) and pair.has_cover(transform) {
      found.push(transform)
    }

    // The pair's ends only matter if it's in line at every factor.
    if factor_of(line, end, pair.lines) != (0, 0) { continue }
    if solve(line, end, pair.starts, range) is some(transform) { found.push(transform) }
    if solve(line, end, pair.ends, range) is some(transform) { found.push(transform) }
  }

  found
}

// Three pairs are each in line, as when a triangle lies on three strokes that cross, or a ladder on
// two rails and a rung. The third pair crosses both of the others.
fn held_by_lines(first: Pair, second: Pair, pairs: [Pair], range: ScaleRange) -> List<Transform> {
  var found = List<Transform>()
  if second.fixed <= first.fixed { return found }

  // Two rails fix the factor by themselves, and it's seldom in the range.
  are_rails = not first.crosses(second)
  if are_rails and solve(first.lines, second.lines, first.starts, range) is none { return found }

  for third in pairs {
    if not second.crosses(third) or (not are_rails and third.fixed <= second.fixed) { continue }
    transform = solve(first.lines, second.lines, third.lines, range) else continue
    if first.has_cover(transform) and second.has_cover(transform) and third.has_cover(transform) {
      found.push(transform)
    }
  }

  found
}

fn pairs_between(moving: [Stroke], fixed: [Stroke]) -> List<Pair> {
  var pairs = List<Pair>()
  for stroke in moving {
    for other in fixed {
      if stroke.is_parallel_to(other) { pairs.push(Pair(stroke, other)) }
    }
  }

  pairs
}
