part of equations

spec fn times(mapping: Mapping, count: Int) -> Mapping {
  require count > 0

  Mapping { scale, x, y, parts } = mapping
  Mapping { scale: scale * count, x: x * count, y: y * count, parts: parts * count }
}

proof fn multiples_are_alike(a: Mapping, a_count: Int, b: Mapping, b_count: Int) {
  require a_count > 0, b_count > 0, times(a, a_count) == times(b, b_count)
  claim are_alike(a, b)

  prove a.scale * b.parts * a_count == b.scale * a.parts * a_count
  prove have_same_factor(a, b)
  prove every equation: Equation {
    (equation.at(a) < 0) == (equation.at(b) < 0) and (equation.at(a) > 0) == (equation.at(b) > 0)
  } by {
    prove equation.at(times(a, a_count)) == equation.at(a) * a_count
    prove equation.at(times(b, b_count)) == equation.at(b) * b_count
  }
}

pub proof fn likeness_carries_over(a: Mapping, b: Mapping, c: Mapping) {
  require are_alike(a, b), are_alike(b, c)
  claim are_alike(a, c)

  scales.better_factors_carry_over(a, b, c)
}

// Adding up the three with these weights leaves out the shift.
proof fn shift_cancels(a: Equation, b: Equation, c: Equation, mapping: Mapping) {
  claim a.at(mapping) * cross(b, c) + b.at(mapping) * cross(c, a) + c.at(mapping) * cross(a, b)
    == factor_of(a, b, c).1 * mapping.scale - factor_of(a, b, c).0 * mapping.parts
}

proof fn cramers_rule(a: Equation, b: Equation, c: Equation, mapping: Mapping, range: ScaleRange) {
  spec sign = factor_of(a, b, c).1.sign()
  spec scale = sign * factor_of(a, b, c).0
  spec parts = sign * factor_of(a, b, c).1
  spec x = -(a.y * minor(b, c) + b.y * minor(c, a) + c.y * minor(a, b))
  spec y = a.x * minor(b, c) + b.x * minor(c, a) + c.x * minor(a, b)

  require is_solution(mapping, a, b, c), range.rescales(mapping)

  claim scale > 0
    and parts > 0
    and range.rescales(Mapping { scale, x: sign * x, y: sign * y, parts })
    and are_alike(Mapping { scale, x: sign * x, y: sign * y, parts }, mapping)

  shift_cancels(a, b, c, mapping)
  prove parts > 0 and scale * mapping.parts == mapping.scale * parts
  prove scale > 0
  prove x * mapping.parts == mapping.x * factor_of(a, b, c).1
  prove y * mapping.parts == mapping.y * factor_of(a, b, c).1
  found = Mapping { scale, x: sign * x, y: sign * y, parts }
  multiples_are_alike(found, mapping.parts, mapping, parts)
  scales.one_factor_is_better(found, mapping)
  scales.toward_one_stays_in_range(found, mapping, range)
}

proof fn divisor_of_a_divisor(number: Int, larger: Int, divisor: Int) {
  require larger > 0, divisor > 0, number % larger == 0, larger % divisor == 0
  claim number % divisor == 0
}
