part of scalings

// The brand's stroke lies on the design's.
spec fn Pair.is_inside(self, mapping: Mapping) -> Bool {
  @lines.at(mapping) == 0 and @starts.at(mapping) >= 0 and @ends.at(mapping) <= 0
}

// The design's stroke lies on the brand's.
spec fn Pair.is_around(self, mapping: Mapping) -> Bool {
  @lines.at(mapping) == 0 and @starts.at(mapping) <= 0 and @ends.at(mapping) >= 0
}

spec fn Pair.is_covered(self, mapping: Mapping) -> Bool {
  @is_inside(mapping) or @is_around(mapping)
}

spec fn Pair.stands_for(self, moving: Stroke, fixed: Stroke) -> Bool {
  opaque
  every mapping: Mapping {
    @is_inside(mapping) == lands_on(moving, mapping, fixed)
      and @is_around(mapping) == lands_on(fixed, mapping.inverse(), moving)
  }
}

// The equations' totals say how far the moving stroke's ends are past the fixed one's.
spec fn Pair.measures(self, moving: Stroke, fixed: Stroke, mapping: Mapping) -> Bool {
  start = plane.offset(fixed.start, mapping.image(moving.start))
  end = plane.offset(fixed.end, mapping.image(moving.end))
  @lines.at(mapping) == fixed.run() * start.y - fixed.rise() * start.x
    and (@starts.at(mapping), @ends.at(mapping))
      == if fixed.run() == 0 { (start.y, end.y) } else { (start.x, end.x) }
}

// In line with a stroke, one coordinate is enough to give the order.
proof fn landing_goes_by_one_coordinate(moving: Stroke, mapping: Mapping, fixed: Stroke) {
  spec start = plane.offset(fixed.start, mapping.image(moving.start))
  spec end = plane.offset(fixed.end, mapping.image(moving.end))

  require moving.is_parallel_to(fixed)

  claim lands_on(moving, mapping, fixed)
    == (fixed.run() * start.y == fixed.rise() * start.x
      and if fixed.run() == 0 { start.y >= 0 >= end.y } else { start.x >= 0 >= end.x })

  plane.landing_goes_by_the_ends(moving, mapping, fixed)
  plane.ends_are_in_line(moving, mapping, fixed)
}

proof fn measures_are_enough(pair: Pair, moving: Stroke, fixed: Stroke) {
  require moving.is_parallel_to(fixed),
    every mapping: Mapping { pair.measures(moving, fixed, mapping) }
  claim pair.stands_for(moving, fixed)

  prove (moving.run() == 0) == (fixed.run() == 0)
  prove every mapping: Mapping { pair.is_inside(mapping) == lands_on(moving, mapping, fixed) } by {
    landing_goes_by_one_coordinate(moving, mapping, fixed)
  }

  prove every mapping: Mapping {
    pair.is_around(mapping) == lands_on(fixed, mapping.inverse(), moving)
  } by {
    landing_goes_by_one_coordinate(fixed, mapping.inverse(), moving)
    parallels_agree(moving, fixed, plane.offset(fixed.start, mapping.image(moving.start)))
  }
}

proof fn parallels_agree(a: Stroke, b: Stroke, vector: geometry.Vector) {
  require a.is_parallel_to(b)
  claim (a.run() * vector.y == a.rise() * vector.x) == (b.run() * vector.y == b.rise() * vector.x)
}

spec fn has_every_pair(pairs: [Pair], moving: [Stroke], fixed: [Stroke]) -> Bool {
  every stroke in moving {
    every other in fixed {
      if stroke.is_parallel_to(other) {
        any pair in pairs { pair.stands_for(stroke, other) }
      }
    }
  }
}

spec fn are_in_range(found: [Transform], range: ScaleRange) -> Bool {
  every each in found { range.allows(each.mapping()) }
}

spec fn has_alike(found: [Transform], mapping: Mapping) -> Bool {
  any each in found { are_alike(each.mapping(), mapping) }
}

spec fn is_held_by_pin(mapping: Mapping, line: Equation, end: Equation, pair: Pair) -> Bool {
  opaque
  pair.is_covered(mapping)
    and (is_solution(mapping, line, end, pair.lines)
      or is_solution(mapping, line, end, pair.starts)
      or is_solution(mapping, line, end, pair.ends))
}

spec fn is_held_by_lines(mapping: Mapping, first: Pair, second: Pair, third: Pair) -> Bool {
  opaque
  is_solution(mapping, first.lines, second.lines, third.lines)
    and first.is_covered(mapping)
    and second.is_covered(mapping)
    and third.is_covered(mapping)
    and first.lines < second.lines
    and second.crosses(third)
    and (not first.crosses(second) or second.lines < third.lines)
}

spec fn is_held_with(mapping: Mapping, first: Pair, pairs: [Pair]) -> Bool {
  opaque
  any second in pairs {
    is_held_by_pin(mapping, first.lines, first.starts, second)
      or is_held_by_pin(mapping, first.lines, first.ends, second)
      or any third in pairs {
        first.crosses(third) and is_held_by_lines(mapping, first, second, third)
      }
  }
}

spec fn is_held(mapping: Mapping, pairs: [Pair]) -> Bool {
  opaque
  any first in pairs { is_held_with(mapping, first, pairs) }
}

proof fn three_lines_hold(mapping: Mapping, a: Pair, b: Pair, c: Pair, pairs: [Pair]) {
  require pairs.has(a), pairs.has(b), pairs.has(c), is_solution(mapping, a.lines, b.lines, c.lines)
  require a.is_covered(mapping), b.is_covered(mapping), c.is_covered(mapping), a.crosses(b)
  claim is_held(mapping, pairs)

  equations.independence_ignores_order(a.lines, b.lines, c.lines)
  equations.independence_ignores_order(b.lines, c.lines, a.lines)
  equations.independence_ignores_order(c.lines, a.lines, b.lines)
  prove c.crosses(a) or c.crosses(b)

  // One of the six orders is the one that's tried.
  one_order_holds(mapping, a, b, c, pairs)
  one_order_holds(mapping, a, c, b, pairs)
  one_order_holds(mapping, b, a, c, pairs)
  one_order_holds(mapping, b, c, a, pairs)
  one_order_holds(mapping, c, a, b, pairs)
  one_order_holds(mapping, c, b, a, pairs)
}

proof fn one_order_holds(mapping: Mapping, a: Pair, b: Pair, c: Pair, pairs: [Pair]) {
  require pairs.has(a), pairs.has(b), pairs.has(c)
  claim if a.crosses(c) and is_held_by_lines(mapping, a, b, c) { is_held(mapping, pairs) } by {
    prove is_held_with(mapping, a, pairs)
  }
}

// Going from one mapping to the other loses no cover, and takes the factor toward 1 if anywhere.
spec fn is_no_worse(better: Mapping, mapping: Mapping, pairs: [Pair]) -> Bool {
  opaque
  is_toward_one(better, mapping) and every pair in pairs {
    (pair.is_inside(better) or not pair.is_inside(mapping))
      and (pair.is_around(better) or not pair.is_around(mapping))
  }
}

proof fn no_worse_carries_over(a: Mapping, b: Mapping, c: Mapping, pairs: [Pair]) {
  require is_no_worse(a, b, pairs), is_no_worse(b, c, pairs)
  claim is_no_worse(a, c, pairs)

  // Neither step passes 1, so the two can't turn back.
  scales.toward_one_carries_over(a, b, c)
}

// Where a walk ends, and if that's short of its goal, the pair and the equation that stopped it.
spec data Stop { place: Mapping, obstacle: (Pair, Equation)? }

// Goes straight from one mapping toward another, as far as it can without losing a cover.
spec fn walk(from: Mapping, to: Mapping, pairs: [Pair]) -> Stop {
  opaque

  require is_toward_one(to, from)
  claim is_on_the_way(result.place, from, to)
  claim every pair in pairs {
    if pair.is_covered(from) { pair.stays(from, result.place) }
  }

  claim result.is_forced(from, to, pairs)

  pair = pairs.last() else return Stop { place: to, obstacle: none }
  earlier = walk(from, to, pairs[..pairs.size - 1])
  if not pair.is_covered(from) { return earlier }
  earlier
    .short_of(pair, pair.lines, from, to, pairs)
    .short_of(pair, pair.starts, from, to, pairs)
    .short_of(pair, pair.ends, from, to, pairs)
}

spec fn Pair.stays(self, from: Mapping, to: Mapping) -> Bool {
  @lines.stays(from, to) and @starts.stays(from, to) and @ends.stays(from, to)
}

spec fn Pair.has(self, equation: Equation) -> Bool {
  equation == @lines or equation == @starts or equation == @ends
}

spec fn Stop.is_forced(self, from: Mapping, to: Mapping, pairs: [Pair]) -> Bool {
  (pair, equation) = @obstacle else return @place == to
  pairs.has(pair)
    and pair.is_covered(from)
    and pair.has(equation)
    and equation.at(@place) == 0
    and not equation.stays(from, to)
}

spec fn Stop.short_of(
  self,
  pair: Pair,
  equation: Equation,
  from: Mapping,
  to: Mapping,
  pairs: [Pair],
) -> Stop {
  opaque

  require is_on_the_way(@place, from, to), @is_forced(from, to, pairs)
  require pairs.has(pair), pair.is_covered(from), pair.has(equation)
  claim is_on_the_way(result.place, from, @place), equation.stays(from, result.place)
  claim is_on_the_way(result.place, from, to), result.is_forced(from, to, pairs)

  if equation.stays(from, @place) { return self }
  Stop { place: equation.stop(from, @place), obstacle: (pair, equation) }
}

spec fn in_place() -> Mapping { Mapping { scale: 1, x: 0, y: 0, parts: 1 } }

// Walks toward factor 1, keeping two equations met. Whatever stops it then holds it in place.
spec fn resize(mapping: Mapping, a: Equation, b: Equation, pairs: [Pair]) -> Stop {
  opaque

  require cross(a, b) != 0, a.at(mapping) == 0, b.at(mapping) == 0
  claim is_no_worse(result.place, mapping, pairs)
  claim if result.obstacle is some((pair, equation)) {
    pairs.has(pair)
      and pair.is_covered(result.place)
      and pair.has(equation)
      and is_solution(result.place, a, b, equation)
  } else {
    result.place.keeps_size()
  }

  goal = meeting(a, b, in_place())
  scales.one_factor_is_better(goal, in_place())
  scales.one_is_toward_one(goal, mapping)
  stop = walk(mapping, goal, pairs)
  prove a.stays(mapping, stop.place) and b.stays(mapping, stop.place)
  if stop.obstacle is some((_, equation)) {
    equations.third_is_independent(a, b, equation, stop.place, goal)
  }

  stop
}

spec fn settle_from_pin(mapping: Mapping, first: Pair, end: Equation, pairs: [Pair]) -> Mapping {
  opaque

  require pairs.has(first), end == first.starts or end == first.ends
  require first.lines.at(mapping) == 0, end.at(mapping) == 0
  claim is_no_worse(result, mapping, pairs), result.keeps_size() or is_held(result, pairs)

  stop = resize(mapping, first.lines, end, pairs)
  if stop.obstacle is some((second, _)) {
    prove is_held_by_pin(stop.place, first.lines, end, second)
    prove is_held_with(stop.place, first, pairs)
  }

  stop.place
}

// If all the covers are parallel, the brand can slide along them until two ends meet.
spec fn settle_by_sliding(mapping: Mapping, first: Pair, pairs: [Pair]) -> Mapping {
  opaque

  require pairs.has(first), first.is_covered(mapping)
  require every pair in pairs { not (pair.is_covered(mapping) and first.crosses(pair)) }
  claim is_no_worse(result, mapping, pairs), result.keeps_size() or is_held(result, pairs)

  goal = meeting(first.lines, first.starts, mapping)
  prove is_toward_one(goal, mapping)
  stop = walk(mapping, goal, pairs)
  (pair, end) = stop.obstacle else (first, first.starts)
  equations.sliding_keeps_parallels(first.lines, first.starts, pair.lines, mapping)
  settled = settle_from_pin(stop.place, pair, end, pairs)
  no_worse_carries_over(settled, stop.place, mapping, pairs)
  settled
}

// A mapping that's no worse, and is either at factor 1 or held in place.
spec fn settle(mapping: Mapping, pairs: [Pair]) -> Mapping {
  opaque

  claim is_no_worse(result, mapping, pairs), result.keeps_size() or is_held(result, pairs)

  scales.one_is_toward_one(in_place(), mapping)
  first = pairs.first_where(pair => pair.is_covered(mapping)) else return in_place()
  second = pairs.first_where(pair => pair.is_covered(mapping) and first.crosses(pair))
    else return settle_by_sliding(mapping, first, pairs)

  stop = resize(mapping, first.lines, second.lines, pairs)
  (third, equation) = stop.obstacle else return stop.place
  if equation == third.lines {
    three_lines_hold(stop.place, first, second, third, pairs)
    return stop.place
  }

  settled = settle_from_pin(stop.place, third, equation, pairs)
  no_worse_carries_over(settled, stop.place, mapping, pairs)
  settled
}

proof fn no_worse_keeps_covers(
  better: Mapping,
  mapping: Mapping,
  pairs: [Pair],
  moving: [Stroke],
  fixed: [Stroke],
) {
  require has_every_pair(pairs, moving, fixed), is_no_worse(better, mapping, pairs)
  claim keeps_every_cover(moving, fixed, mapping, better), is_toward_one(better, mapping)

  prove every stroke in moving {
    every other in fixed { keeps_cover(stroke, other, mapping, better) }
  } by {
    plane.landing_goes_by_the_ends(stroke, mapping, other)
    plane.landing_goes_by_the_ends(other, mapping.inverse(), stroke)
  }
}

proof fn alike_is_no_worse(a: Mapping, b: Mapping, pairs: [Pair]) {
  require are_alike(a, b)
  claim is_no_worse(a, b, pairs)
}

proof fn held_are_enough(
  found: [Transform],
  pairs: [Pair],
  moving: [Stroke],
  fixed: [Stroke],
  range: ScaleRange,
) {
  require has_every_pair(pairs, moving, fixed)
  require every mapping: Mapping {
    if range.rescales(mapping) and is_held(mapping, pairs) { has_alike(found, mapping) }
  }

  claim every mapping: Mapping {
    if range.rescales(mapping) { is_matched(mapping, found, moving, fixed) }
  } by {
    settled = settle(mapping, pairs)
    no_worse_keeps_covers(settled, mapping, pairs, moving, fixed)
    scales.toward_one_stays_in_range(settled, mapping, range)
    if found.first_where(each => are_alike(each.mapping(), settled)) is some(tried) {
      alike_is_no_worse(tried.mapping(), settled, pairs)
      no_worse_carries_over(tried.mapping(), settled, mapping, pairs)
    }
  }
}
