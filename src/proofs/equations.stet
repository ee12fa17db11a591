part of equations

spec fn times(mapping: Mapping, count: Int) -> Mapping {
  require count > 0

  Mapping { scale, x, y, parts } = mapping
  Mapping { scale: scale * count, x: x * count, y: y * count, parts: parts * count }
}

proof fn multiples_are_alike(a: Mapping, a_count: Int, b: Mapping, b_count: Int) {
  require a_count > 0, b_count > 0, times(a, a_count) == times(b, b_count)
  claim are_alike(a, b)

  prove a.scale * b.parts * a_count == b.scale * a.parts * a_count
  prove every equation: Equation {
    (equation.at(a) < 0) == (equation.at(b) < 0) and (equation.at(a) > 0) == (equation.at(b) > 0)
  } by {
    prove equation.at(times(a, a_count)) == equation.at(a) * a_count
    prove equation.at(times(b, b_count)) == equation.at(b) * b_count
  }
}

proof fn likeness_carries_over(a: Mapping, b: Mapping, c: Mapping) {
  require are_alike(a, b), are_alike(b, c)
  claim are_alike(a, c)
}

// Adding up the three with these weights leaves out the shift.
proof fn shift_cancels(a: Equation, b: Equation, c: Equation, mapping: Mapping) {
  claim a.at(mapping) * cross(b, c) + b.at(mapping) * cross(c, a) + c.at(mapping) * cross(a, b)
    == factor_of(a, b, c).1 * mapping.scale - factor_of(a, b, c).0 * mapping.parts
}

proof fn cramers_rule(a: Equation, b: Equation, c: Equation, mapping: Mapping, range: ScaleRange) {
  spec sign = factor_of(a, b, c).1.sign()
  spec scale = sign * factor_of(a, b, c).0
  spec parts = sign * factor_of(a, b, c).1
  spec x = -(a.y * minor(b, c) + b.y * minor(c, a) + c.y * minor(a, b))
  spec y = a.x * minor(b, c) + b.x * minor(c, a) + c.x * minor(a, b)

  require is_solution(mapping, a, b, c), range.rescales(mapping)

  claim scale > 0
    and parts > 0
    and range.rescales(Mapping { scale, x: sign * x, y: sign * y, parts })
    and are_alike(Mapping { scale, x: sign * x, y: sign * y, parts }, mapping)

  shift_cancels(a, b, c, mapping)
  prove parts > 0 and scale * mapping.parts == mapping.scale * parts
  prove scale > 0
  prove x * mapping.parts == mapping.x * factor_of(a, b, c).1
  prove y * mapping.parts == mapping.y * factor_of(a, b, c).1
  found = Mapping { scale, x: sign * x, y: sign * y, parts }
  multiples_are_alike(found, mapping.parts, mapping, parts)
  scales.same_factor_is_in_range(found, mapping, range)
}

proof fn divisor_of_a_divisor(number: Int, larger: Int, divisor: Int) {
  require larger > 0, divisor > 0, number % larger == 0, larger % divisor == 0
  claim number % divisor == 0
}

// The mapping that meets two equations at a given factor.
pub spec fn meeting(a: Equation, b: Equation, sized: Mapping) -> Mapping {
  opaque

  require cross(a, b) != 0
  claim a.at(result) == 0 and b.at(result) == 0 and have_same_factor(result, sized)

  Mapping { scale, parts, .. } = sized
  (rest_of_a, rest_of_b) = (a.scale * scale + a.parts * parts, b.scale * scale + b.parts * parts)
  (x, y) = (a.y * rest_of_b - b.y * rest_of_a, b.x * rest_of_a - a.x * rest_of_b)
  area = cross(a, b)
  if area > 0 {
    Mapping { scale: scale * area, x, y, parts: parts * area }
  } else {
    Mapping { scale: -scale * area, x: -x, y: -y, parts: -parts * area }
  }
}

// If a third equation holds at just some of the places where two others do, it fixes the factor.
pub proof fn third_is_independent(
  a: Equation,
  b: Equation,
  c: Equation,
  met: Mapping,
  unmet: Mapping,
) {
  require cross(a, b) != 0, a.at(met) == 0, b.at(met) == 0, c.at(met) == 0
  require a.at(unmet) == 0, b.at(unmet) == 0, c.at(unmet) != 0
  claim are_independent(a, b, c)

  dependence_leaves_no_factor(a, b, c, met)
  shift_cancels(a, b, c, unmet)
}

pub proof fn dependence_leaves_no_factor(a: Equation, b: Equation, c: Equation, met: Mapping) {
  claim if a.at(met) == 0 and b.at(met) == 0 and c.at(met) == 0 {
    are_independent(a, b, c) == (factor_of(a, b, c) != (0, 0))
  }

  shift_cancels(a, b, c, met)
}

// Sliding along one of two parallel lines, at one factor, is sliding along the other too.
pub proof fn sliding_keeps_parallels(a: Equation, b: Equation, parallel: Equation, from: Mapping) {
  require cross(a, b) != 0, cross(a, parallel) == 0, a.at(from) == 0, parallel.at(from) == 0
  claim parallel.at(meeting(a, b, from)) == 0
}

// Two parallel lines fix the same factor with any equation that crosses them.
pub proof fn parallels_fix_the_factor(
  a: Equation,
  b: Equation,
  c: Equation,
  other: Equation,
  mapping: Mapping,
  range: ScaleRange,
) {
  require is_solution(mapping, a, b, c), range.rescales(mapping)
  require cross(a, b) == 0, cross(a, other) != 0

  spec slid = meeting(a, other, mapping)
  claim is_solution(slid, a, b, other), range.rescales(slid)

  sliding_keeps_parallels(a, other, b, mapping)
  prove factor_of(a, b, other).1 * cross(a, c) == factor_of(a, b, c).1 * cross(a, other)
  scales.same_factor_is_in_range(slid, mapping, range)
}

pub proof fn independence_ignores_order(a: Equation, b: Equation, c: Equation) {
  require are_independent(a, b, c)
  claim are_independent(b, a, c), are_independent(b, c, a), a != b
  claim cross(a, b) != 0 or cross(b, c) != 0 or cross(c, a) != 0
}

// The equation's total keeps its sign, or falls to 0.
pub spec fn Equation.stays(self, from: Mapping, to: Mapping) -> Bool {
  (@at(from) < 0 or @at(to) >= 0) and (@at(from) > 0 or @at(to) <= 0)
}

// What we need to know of a mapping on the straight way from one to another.
pub spec fn is_on_the_way(middle: Mapping, from: Mapping, to: Mapping) -> Bool {
  is_toward_one(middle, from) and every equation: Equation {
    if equation.stays(from, to) { equation.stays(from, middle) }
  }
}

// Goes from one mapping toward another, as far as it can before the equation's total changes sign.
pub spec fn Equation.stop(self, from: Mapping, to: Mapping) -> Mapping {
  opaque

  require is_toward_one(to, from)
  claim is_on_the_way(result, from, to)
  claim if @stays(from, to) { result == to } else { @at(result) == 0 }

  if @stays(from, to) { return to }
  blend(from, max(@at(to), -@at(to)), to, max(@at(from), -@at(from)))
}

spec fn blend(from: Mapping, from_weight: Int, to: Mapping, to_weight: Int) -> Mapping {
  opaque

  require from_weight > 0, to_weight >= 0, is_toward_one(to, from)
  claim is_toward_one(result, from)
  claim every equation: Equation {
    equation.at(result) == from_weight * equation.at(from) + to_weight * equation.at(to)
  }

  Mapping {
    scale: from_weight * from.scale + to_weight * to.scale,
    x: from_weight * from.x + to_weight * to.x,
    y: from_weight * from.y + to_weight * to.y,
    parts: from_weight * from.parts + to_weight * to.parts,
  }
}
