part of scales

// The first factor is on the way from the second to 1, ends included.
pub spec fn is_toward_one(a: Mapping, b: Mapping) -> Bool {
  opaque
  (a.parts <= a.scale and a.scale * b.parts <= b.scale * a.parts)
    or (a.parts >= a.scale and a.scale * b.parts >= b.scale * a.parts)
}

proof fn fractions_are_ordered(a: (Int, Int), b: (Int, Int), c: (Int, Int)) {
  require a.1 > 0, b.1 > 0, c.1 > 0
  claim if a.0 * b.1 <= b.0 * a.1 and b.0 * c.1 <= c.0 * b.1 {
    a.0 * c.1 < c.0 * a.1
      or (a.0 * c.1 == c.0 * a.1 and a.0 * b.1 == b.0 * a.1 and b.0 * c.1 == c.0 * b.1)
  }
}

pub proof fn toward_one_carries_over(a: Mapping, b: Mapping, c: Mapping) {
  require is_toward_one(a, b), is_toward_one(b, c)
  claim is_toward_one(a, c)

  fractions_are_ordered((a.scale, a.parts), (b.scale, b.parts), (c.scale, c.parts))
  fractions_are_ordered((c.scale, c.parts), (b.scale, b.parts), (a.scale, a.parts))
  fractions_are_ordered((1, 1), (a.scale, a.parts), (b.scale, b.parts))
  fractions_are_ordered((b.scale, b.parts), (a.scale, a.parts), (1, 1))
}

pub proof fn toward_one_stays_in_range(a: Mapping, b: Mapping, range: ScaleRange) {
  require is_toward_one(a, b), range.allows(b)
  claim range.allows(a)

  fractions_are_ordered((a.scale, a.parts), (b.scale, b.parts), (range.large, range.small))
  fractions_are_ordered((range.small, range.large), (b.scale, b.parts), (a.scale, a.parts))
}

pub proof fn toward_one_is_no_worse(a: Mapping, b: Mapping) {
  require is_toward_one(a, b)
  claim has_better_factor(a, b) or have_same_factor(a, b)

  fractions_are_ordered((1, 1), (a.scale, a.parts), (b.scale, b.parts))
  fractions_are_ordered((b.scale, b.parts), (a.scale, a.parts), (1, 1))
}

// How far the factor is from 1, as a fraction that's at least 1.
spec fn ratio(mapping: Mapping) -> (Int, Int) {
  (max(mapping.scale, mapping.parts), min(mapping.scale, mapping.parts))
}

proof fn factors_go_by_ratio(a: Mapping, b: Mapping) {
  spec first = (ratio(a).0 * ratio(b).1, a.scale < a.parts)
  spec second = (ratio(b).0 * ratio(a).1, b.scale < b.parts)
  claim has_better_factor(a, b) == (first < second)
  claim have_same_factor(a, b) == (first == second)

  fractions_are_ordered((a.scale, a.parts), (1, 1), (b.scale, b.parts))
  fractions_are_ordered((b.scale, b.parts), (1, 1), (a.scale, a.parts))
}

pub proof fn one_factor_is_better(a: Mapping, b: Mapping) {
  claim have_same_factor(a, b) == not (has_better_factor(a, b) or has_better_factor(b, a))
  claim not (has_better_factor(a, b) and has_better_factor(b, a))
  claim have_same_factor(a, b) == have_same_factor(b, a)
  claim if a.keeps_size() or b.keeps_size() {
    have_same_factor(a, b) == (a.keeps_size() and b.keeps_size())
  }

  factors_go_by_ratio(a, b)
  factors_go_by_ratio(b, a)
}

pub proof fn better_factors_carry_over(a: Mapping, b: Mapping, c: Mapping) {
  require has_better_factor(a, b) or have_same_factor(a, b)
  require has_better_factor(b, c) or have_same_factor(b, c)
  claim if have_same_factor(a, b) and have_same_factor(b, c) {
    have_same_factor(a, c)
  } else {
    has_better_factor(a, c)
  }

  factors_go_by_ratio(a, b)
  factors_go_by_ratio(b, c)
  factors_go_by_ratio(a, c)
  fractions_are_ordered(ratio(a), ratio(b), ratio(c))
}

pub proof fn same_factor_is_in_range(a: Mapping, b: Mapping, range: ScaleRange) {
  require have_same_factor(a, b), range.allows(b)
  claim range.allows(a), a.keeps_size() == b.keeps_size(), is_toward_one(a, b)

  one_factor_is_better(a, b)
  toward_one_stays_in_range(a, b, range)
}

pub proof fn one_is_toward_one(a: Mapping, b: Mapping) {
  require a.keeps_size()
  claim is_toward_one(a, b)
}
