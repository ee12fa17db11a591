// Decides whether a design is clear of a register, and prints the report that says why.
import ./clashes { clashes_under }
import ./findings
import ./ink
import ./marks { Mark }
import ./movements { Placement }
import ./notation { Brand }
import ./report { print_report }
import ./scales { ScaleRange }

// The ways that a run can end, once its arguments are accepted.
pub table Outcome | exit_code: u8 {
  clear           | 0
  clash           | 1
  bad_input       | 2
  lost_output     | 3
}

pub fn judge(
  design: Mark,
  register: [Brand],
  near_limit: Size,
  range: ScaleRange,
  is_brief: Bool,
) -> Outcome {
  proved require notation.are_in_line_order(register)

  // There's always a verdict, unless the report couldn't be written.
  claim if succeeds { result is :clear | :clash } else { print_report failed _ }

  // A design is clear exactly when no movement of any brand, at a factor in the range, gives a
  // clash.
  claim if succeeds {
    (result == :clear) == every brand in register {
      every placement: Placement {
        not range.allows(placement.mapping)
          or not clashes_under(design, brand.mark, placement, near_limit)
      }
    }
  }

  // A design that contains a registered brand gets exit code 1, wherever the brand sits, and
  // whichever of the design's strokes have its ink.
  claim every brand in register {
    every placement: Placement {
      if succeeds
          and range.allows(placement.mapping)
          and ink.design_has_all(design, brand.mark, placement) {
        result.exit_code == 1
      }
    }
  } by {
    ink.containment_goes_by_ink(design, brand.mark, placement)
  }

  // There's one report, and it's of all that the search found.
  claim if succeeds { print_report.calls.size == 1 and print_report never failed }
  claim before print_report(drawn, listed, brand_count, shown_range, shown_briefly) {
    drawn == design
      and brand_count == register.size
      and shown_range == range
      and shown_briefly == is_brief
      and findings.search(design, register, near_limit, range) returned listed
  }

  found = findings.search(design, register, near_limit, range)
  print_report(design, found, register.size, range, is_brief)
  if found.is_empty() { :clear } else { :clash }
}
