// brand-clash REGISTER DESIGN [--near N] [--scale R] [--brief]
part proofs/main

import cli
import io
import ./grammar
import ./input
import ./marks { Mark, grid_limit }
import ./messages { stop, warn_of_comments }
import ./notation { Brand, Register }
import ./report
import ./scales { ScaleRange, own_size, scaled_grid_limit }
import ./verdict { judge }
import ./wording

// Checks whether a proposed cattle brand could be turned into a registered one, or the other way
// round, by adding strokes. Exits with 0 if the design is clear, and 1 if it clashes.
data Options {
  register: cli.File,      // a line for each brand, such as "Lazy T: 0,0 0,4; 0,2 4,2"
  design: cli.FileOrDash,  // strokes such as "0,4 0,0 3,0", or - for standard input
  near: Size = 2,          // also report marks that are up to N strokes apart

  // also try each brand enlarged or shrunk by every factor from 1/R to R.
  // With R above 1, every coordinate must be within 1,000 of 0. R is from 1 to 10,
  // such as 2 or 3/2, and is written with numbers from 1 to 100
  scale: ScaleRange = own_size,

  // print just one line for each clash, and then the verdict. Factors and shifts
  // are decimals, but one that needs more than two places stays a fraction
  brief: Bool,
}

Options is cli.Cli {
  register as "REGISTER", design as "DESIGN", near as "-n --near N", scale as "--scale R"
}

fn main() -> u8 {
  // What's judged is all that the two named files say, and every line of them could be read.
  claim before judge(design, register, near_limit, range, is_brief) {
    any cli.read<Options>(_, _, _, _, _) returned options {
      is_register_at(options.register.path(), register, limit_for(range))
        and is_design_at(options.design.path(), design, limit_for(range))
        and near_limit == options.near
        and range == options.scale
        and is_brief == options.brief
    }
  }

  // The design is always judged, unless an argument or a file was refused.
  claim judge called
    or cli.read<Options> failed _
    or input.read_text failed _
    or notation.parse_register failed _
    or notation.parse_design failed _

  // No file is refused by a lower limit than README.md gives.
  claim before notation.parse_register(_, limit) { is_right_limit(limit) }
  claim before notation.parse_design(_, limit) { is_right_limit(limit) }

  // The exit code is the verdict's, and nothing else gives 0 but a request such as --help.
  claim every judge returned outcome { result == outcome.exit_code }
  claim if result == 0 { judge returned :clear or cli.read<Options> failed _ }

  // The codes are those that README.md gives.
  claim if judge returned :clear { result == 0 }
  claim if judge returned :clash { result == 1 }
  claim if cli.read<Options> returned _ and judge never called { result == 2 }
  claim if judge failed _ { result == 3 }

  // No verdict is given without naming every comment that reads as a brand.
  claim not judge returned _ or any cli.read<Options>(_, _, _, _, _) returned options {
    has_warned_of(options.register.path())
  }

  // There's at most one warning, and it comes after the whole report.
  claim io.print_error.calls.size <= 1
  claim before io.print_error(_) { judge returned _ }

  // Standard output has nothing beside the one report.
  claim judge.calls.size <= 1
  claim never uses report.print_report except [judge]
  claim never uses Stdout except [report.print_report, cli.read, cli.report]

  options = cli.read<Options>("brand-clash") catch e { return cli.report(e) }
  limit = if options.scale.has_other_sizes() { scaled_grid_limit } else { grid_limit }
  register = input.read_parsed(options.register.path(), notation.parse_register, limit) catch e {
    return stop(:bad_input, e.message)
  }

  design = input.read_parsed(options.design.path(), notation.parse_design, limit) catch e {
    return stop(:bad_input, e.message)
  }

  Register { brands, commented_brands } = register.contents
  outcome = judge(design.contents, brands, options.near, options.scale, options.brief) catch e {
    return stop(:lost_output, "the report is incomplete: {e.unquoted()}")
  }

  warn_of_comments(register.name, commented_brands)
  outcome.exit_code
}
