// Checks a design against a whole register.
import ./clashes { Clash, accounts_for, clashes_under }
import ./marks { Mark }
import ./movements { Placement }
import ./notation { Brand }

pub data Finding { brand: Brand, clash: Clash }

pub spec fn Finding.is_true(self, design: Mark, register: [Brand], near_limit: Int) -> Bool {
  register.has(@brand)
    and clashes_under(design, @brand.mark, @clash.movement.placement(), near_limit)
    and @clash.is_accurate(design, @brand.mark)
}

// If the brand clashes under any movement, it's among the findings, with a clash that's as serious.
pub spec fn is_reported(brand: Brand, found: [Finding], design: Mark, near_limit: Int) -> Bool {
  every placement: Placement {
    if clashes_under(design, brand.mark, placement, near_limit) {
      any finding in found {
        finding.brand == brand
          and accounts_for(finding.clash, design, brand.mark, placement, near_limit)
      }
    }
  }
}

// Lists the most serious clashes first. The design is clear if there are none.
pub fn search(design: Mark, register: [Brand], near_limit: Size) -> List<Finding> {
  claim every finding in result { finding.is_true(design, register, near_limit) }
  claim every brand in register { is_reported(brand, result, design, near_limit) }

  var found = List<Finding>()
  for brand in register {
    if clashes.find(design, brand.mark, near_limit) is some(clash) {
      found.push(Finding { brand, clash })
    }
  }

  found.sort_by(finding => finding.clash.difference().rank())
  found
}
