// Checks a design against a whole register.
part proofs/findings

import parallel
import ./clashes { Clash, accounts_for, clashes_under }
import ./ink
import ./marks { Mark }
import ./movements { Placement }
import ./notation { Brand, are_in_line_order }
import ./plane { Mapping }
import ./scales { ScaleRange, own_size }

pub data Finding { brand: Brand, clash: Clash, clashes_at_own_size: Bool }

pub spec fn clashes_unscaled(design: Mark, brand: Mark, near_limit: Int) -> Bool {
  any placement: Placement {
    placement.mapping.keeps_size() and clashes_under(design, brand, placement, near_limit)
  }
}

pub spec fn Finding.is_true(self, design: Mark, near_limit: Int, range: ScaleRange) -> Bool {
  clashes_under(design, @brand.mark, @clash.movement.placement(), near_limit)
    and @clash.is_accurate(design, @brand.mark)
    and range.allows(@clash.movement.transform.mapping())
    and @clashes_at_own_size == clashes_unscaled(design, @brand.mark, near_limit)
}

// If the brand clashes under any movement in the range, it's among the findings, with a clash
// that's as serious.
pub spec fn is_reported(
  brand: Brand,
  found: [Finding],
  design: Mark,
  near_limit: Int,
  range: ScaleRange,
) -> Bool {
  every placement: Placement {
    if range.allows(placement.mapping)
        and clashes_under(design, brand.mark, placement, near_limit) {
      any finding in found {
        finding.brand == brand
          and accounts_for(finding.clash, design, brand.mark, placement, near_limit)
      }
    }
  }
}

// The more serious clash comes first, and in a tie, the brand that's earlier in the register.
pub spec fn Finding.comes_before(self, other: Finding) -> Bool {
  (rank, other_rank) = (@clash.difference().rank(), other.clash.difference().rank())
  rank < other_rank or (rank == other_rank and @brand.line_number < other.brand.line_number)
}

pub spec fn are_in_order(found: [Finding]) -> Bool {
  every later in 0..found.size {
    every earlier in 0..later { found[earlier].comes_before(found[later]) }
  }
}

pub spec fn has_no_brand_twice(found: [Finding]) -> Bool {
  every later in 0..found.size {
    every earlier in 0..later {
      found[earlier].brand.line_number != found[later].brand.line_number
    }
  }
}

// Lists the most serious clashes first. The design is clear if there are none.
pub fn search(
  design: Mark,
  register: [Brand],
  near_limit: Size,
  range: ScaleRange,
) -> List<Finding> {
  proved require are_in_line_order(register)
  claim every finding in result {
    register.has(finding.brand) and finding.is_true(design, near_limit, range)
  }

  claim every brand in register { is_reported(brand, result, design, near_limit, range) }
  claim has_no_brand_twice(result), are_in_order(result)
  claim every finding in result {
    ink.makes_the_marks_equal(finding.clash, design, finding.brand.mark)
  } by {
    ink.adding_is_enough(finding.clash, design, finding.brand.mark)
  }

  claim every finding in result {
    ink.adds_nothing_needless(finding.clash, design, finding.brand.mark)
  } by {
    ink.adding_is_needed(finding.clash, design, finding.brand.mark)
  }

  outcomes = parallel.map(register, brand => compare(design, brand, near_limit, range))
  var found = List<Finding>()
  for at, outcome in outcomes {
    invariant follow_the_register(found)
    invariant every finding in found {
      every later in at..register.size { finding.brand.line_number < register[later].line_number }
    }

    if outcome is some(finding) { found.push(finding) }
  }

  found.sort_by(finding => finding.clash.difference().rank())
  found
}

fn compare(design: Mark, brand: Brand, near_limit: Size, range: ScaleRange) -> Finding? {
  claim if result is some(finding) {
    finding.brand == brand and finding.is_true(design, near_limit, range)
  }

  claim every placement: Placement {
    if range.allows(placement.mapping)
        and clashes_under(design, brand.mark, placement, near_limit) {
      result is some(finding)
        and accounts_for(finding.clash, design, brand.mark, placement, near_limit)
    }
  }

  clash = try clashes.find(design, brand.mark, near_limit, range)
  clashes_at_own_size = not clash.movement.is_scaled()
    or clashes.find(design, brand.mark, near_limit, own_size) is not none
  Finding { brand, clash, clashes_at_own_size }
}

// Widening the range never drops a brand, or makes its clash less serious.
pub proof fn widening_loses_nothing(
  design: Mark,
  register: List<Brand>,
  near_limit: Size,
  narrow: ScaleRange,
  wide: ScaleRange,
) {
  require are_in_line_order(register), narrow.large * wide.small <= wide.large * narrow.small

  claim if search(design, register, near_limit, narrow) returns before {
    if search(design, register, near_limit, wide) returns after {
      every was in before {
        any now in after {
          now.brand == was.brand and now.clash.difference().rank() <= was.clash.difference().rank()
        }
      }
    }
  }

  prove every mapping: Mapping { wide.allows(mapping) or not narrow.allows(mapping) }
}
