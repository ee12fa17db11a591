part of scales

// The first factor is on the way from the second to 1, ends included.
pub spec fn is_toward_one(a: Mapping, b: Mapping) -> Bool {
  opaque
  (a.parts <= a.scale and a.scale * b.parts <= b.scale * a.parts)
    or (a.parts >= a.scale and a.scale * b.parts >= b.scale * a.parts)
}

pub proof fn toward_one_carries_over(a: Mapping, b: Mapping, c: Mapping) {
  require is_toward_one(a, b), is_toward_one(b, c)
  claim is_toward_one(a, c)
}

pub proof fn toward_one_stays_in_range(a: Mapping, b: Mapping, range: ScaleRange) {
  require is_toward_one(a, b), range.allows(b)
  claim range.allows(a)
}

pub proof fn toward_one_is_no_worse(a: Mapping, b: Mapping) {
  require is_toward_one(a, b)
  claim has_better_factor(a, b) or have_same_factor(a, b)
}

pub proof fn one_factor_is_better(a: Mapping, b: Mapping) {
  claim have_same_factor(a, b) == not (has_better_factor(a, b) or has_better_factor(b, a))
  claim not (has_better_factor(a, b) and has_better_factor(b, a))
  claim have_same_factor(a, b) == have_same_factor(b, a)
  claim if a.keeps_size() or b.keeps_size() {
    have_same_factor(a, b) == (a.keeps_size() and b.keeps_size())
  }
}

pub proof fn better_factors_carry_over(a: Mapping, b: Mapping, c: Mapping) {
  require has_better_factor(a, b) or have_same_factor(a, b)
  require has_better_factor(b, c) or have_same_factor(b, c)
  claim if have_same_factor(a, b) and have_same_factor(b, c) {
    have_same_factor(a, c)
  } else {
    has_better_factor(a, c)
  }
}

pub proof fn same_factor_is_in_range(a: Mapping, b: Mapping, range: ScaleRange) {
  require have_same_factor(a, b), range.allows(b)
  claim range.allows(a), a.keeps_size() == b.keeps_size(), is_toward_one(a, b)
}

pub proof fn one_is_toward_one(a: Mapping, b: Mapping) {
  require a.keeps_size()
  claim is_toward_one(a, b)
}
