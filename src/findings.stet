// Checks a design against a whole register.
import ./clashes { Clash }
import ./marks { Mark }
import ./notation { Brand }

pub data Finding { brand: Brand, clash: Clash }

// Lists the most serious clashes first. The design is clear if there are none.
pub fn search(design: Mark, register: [Brand], near_limit: Size) -> List<Finding> {
  var found = List<Finding>()
  for brand in register {
    if clashes.find(design, brand.mark, near_limit) is some(clash) {
      found.push(Finding { brand, clash })
    }
  }

  found.sort_by(finding => finding.clash.difference().rank())
  found
}
