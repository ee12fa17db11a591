// Finds the transforms that are worth trying at other sizes, however fine their factors are.
//
// One of two parallel strokes covers the other while they're in line, and until their starts or
// their ends pass each other. Each of those three conditions is a linear equation in the factor and
// the shift. A transform can be moved toward factor 1, losing no cover, until it gets there or
// three of the equations hold it in place. So the solutions of those are all that we have to try.
// An end of the range needs no special care, since moving toward 1 never leaves the range.
part proofs/scalings

import ./covering { keeps_cover, keeps_every_cover }
import ./equations {
  Equation, are_alike, cross, factor_of, in_lowest_terms, is_on_the_way, is_solution, meeting,
  solve,
}
import ./geometry
import ./marks { Stroke }
import ./movements { ModestTransform, Transform }
import ./plane { Mapping, lands_on }
import ./scales { ScaleRange, is_toward_one }

// The equations that line up two parallel strokes, and bring their starts or their ends together.
data Pair { lines: Equation, starts: Equation, ends: Equation }
  where cross(lines, starts) != 0 and cross(lines, ends) != 0

fn Pair.new(moving: Stroke, fixed: Stroke) -> Pair {
  proved require moving.is_parallel_to(fixed)
  claim result.stands_for(moving, fixed)

  (x, y) = if fixed.run() == 0 { (0, 1) } else { (1, 0) }
  pair = Pair {
    lines: Equation.level(moving.start, fixed.start, -fixed.rise(), fixed.run()),
    starts: Equation.level(moving.start, fixed.start, x, y),
    ends: Equation.level(moving.end, fixed.end, x, y),
  }

  proof measures_are_enough(pair, moving, fixed)
  pair
}

// For a transform that puts the strokes in line: one is neither ahead at both ends, nor behind.
fn Pair.has_cover(self, transform: Transform) -> Bool {
  claim every mapping: Mapping {
    if @is_covered(mapping) and are_alike(transform.mapping(), mapping) { result }
  }

  (start, end) = (@starts.total(transform), @ends.total(transform))
  min(start, end) <= 0 <= max(start, end)
}

fn Pair.crosses(self, other: Pair) -> Bool { cross(@lines, other.lines) != 0 }

// What the mapping does can be done as well at the brand's own size, or by one of those that are
// tried, at a factor that's no further from 1.
pub spec fn is_matched(
  mapping: Mapping,
  tried: [Transform],
  moving: [Stroke],
  fixed: [Stroke],
) -> Bool {
  opaque
  any better: Mapping {
    keeps_every_cover(moving, fixed, mapping, better)
      and is_toward_one(better, mapping)
      and (better.keeps_size() or any each in tried { each.mapping() == better })
  }
}

// If the range has other sizes, every stroke has to be within scales.scaled_grid_limit of 0.
pub fn scalings_to_try(
  moving: [Stroke],
  fixed: [Stroke],
  range: ScaleRange,
) -> List<ModestTransform> {
  claim every tried in result { range.allows(tried.mapping()) }
  claim every mapping: Mapping {
    if range.rescales(mapping) { is_matched(mapping, result, moving, fixed) }
  }

  if not range.has_other_sizes() { return [] }

  pairs = pairs_between(moving, fixed)
  found = distinct(held_in_place(pairs, range))
  proof held_are_enough(found, pairs, moving, fixed, range)
  found
}

fn pairs_between(moving: [Stroke], fixed: [Stroke]) -> List<Pair> {
  claim has_every_pair(result, moving, fixed)

  var pairs = List<Pair>()
  for stroke in moving {
    for other in fixed {
      if stroke.is_parallel_to(other) { pairs.push(Pair(stroke, other)) }
    }
  }

  pairs
}

fn held_in_place(pairs: [Pair], range: ScaleRange) -> List<Transform> {
  claim are_in_range(result, range)
  claim every mapping: Mapping {
    if range.rescales(mapping) and is_held(mapping, pairs) { has_alike(result, mapping) }
  }

  pairs.flat_map(first => held_with(first, pairs, range))
}

fn held_with(first: Pair, pairs: [Pair], range: ScaleRange) -> List<Transform> {
  claim are_in_range(result, range)
  claim every mapping: Mapping {
    if range.rescales(mapping) and is_held_with(mapping, first, pairs) {
      has_alike(result, mapping)
    }
  }

  across = pairs.filter(pair => first.crosses(pair))
  by_starts = pairs.flat_map(second => held_by_pin(first.lines, first.starts, second, range))
  by_ends = pairs.flat_map(second => held_by_pin(first.lines, first.ends, second, range))
  by_lines = pairs.flat_map(second => held_by_lines(first, second, across, range))
  prove every mapping: Mapping {
    every second in pairs {
      if range.rescales(mapping) and is_held_by_pin(mapping, first.lines, first.starts, second) {
        has_alike(by_starts, mapping)
      }
    }
  }

  prove every mapping: Mapping {
    every second in pairs {
      if range.rescales(mapping) and is_held_by_pin(mapping, first.lines, first.ends, second) {
        has_alike(by_ends, mapping)
      }
    }
  }

  prove every mapping: Mapping {
    every second in pairs {
      every third in across {
        if range.rescales(mapping) and is_held_by_lines(mapping, first, second, third) {
          has_alike(by_lines, mapping)
        }
      }
    }
  }

  by_starts + by_ends + by_lines
}

// The two equations pin an end of one stroke to an end of another. A second pair fixes the factor.
fn held_by_pin(line: Equation, end: Equation, pair: Pair, range: ScaleRange) -> List<Transform> {
  claim are_in_range(result, range)
  claim every mapping: Mapping {
    if range.rescales(mapping) and is_held_by_pin(mapping, line, end, pair) {
      has_alike(result, mapping)
    }
  } by {
    equations.dependence_leaves_no_factor(line, end, pair.lines, mapping)
  }

  // The pair's ends only matter if it's in line at every factor.
  var found = List<Transform>()
  if factor_of(line, end, pair.lines) == (0, 0) {
    if solve(line, end, pair.starts, range) is some(transform) { found.push(transform) }
    if solve(line, end, pair.ends, range) is some(transform) { found.push(transform) }
  } else if solve(line, end, pair.lines, range) is some(transform) and pair.has_cover(transform) {
    found.push(transform)
  }

  found
}

// Three pairs are each in line, as when a triangle lies on three strokes that cross, or a ladder on
// two rails and a rung. The third pair crosses both of the others.
fn held_by_lines(first: Pair, second: Pair, thirds: [Pair], range: ScaleRange) -> List<Transform> {
  claim are_in_range(result, range)
  claim every mapping: Mapping {
    every third in thirds {
      if range.rescales(mapping) and is_held_by_lines(mapping, first, second, third) {
        has_alike(result, mapping)
      }
    }
  } by {
    if not first.crosses(second) {
      equations.parallels_fix_the_factor(
        first.lines, second.lines, third.lines, first.starts, mapping, range,
      )
    }
  }

  if second.lines <= first.lines { return [] }

  // Two rails fix the factor by themselves, and it's seldom in the range.
  are_rails = not first.crosses(second)
  if are_rails and solve(first.lines, second.lines, first.starts, range) is none { return [] }

  thirds.filter_map(third => line_up(first, second, third, range))
}

fn line_up(first: Pair, second: Pair, third: Pair, range: ScaleRange) -> Transform? {
  claim never panics
  claim if result is some(found) { range.allows(found.mapping()) }
  claim every mapping: Mapping {
    if range.rescales(mapping) and is_held_by_lines(mapping, first, second, third) {
      result is some(found) and are_alike(found.mapping(), mapping)
    }
  }

  // Each three are only tried in one order.
  if not second.crosses(third) or (first.crosses(second) and third.lines <= second.lines) {
    return none
  }

  found = try solve(first.lines, second.lines, third.lines, range)
  if first.has_cover(found) and second.has_cover(found) and third.has_cover(found) {
    found
  } else {
    none
  }
}

// Most transforms are found several times over, in different terms.
fn distinct(found: [Transform]) -> List<ModestTransform> {
  claim every range: ScaleRange {
    if are_in_range(found, range) { are_in_range(result, range) }
  }

  claim every mapping: Mapping {
    if has_alike(found, mapping) { has_alike(result, mapping) }
  }

  Set.of(found.map(transform => in_lowest_terms(transform))).keys()
}
