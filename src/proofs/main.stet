// The terms that main's claims use. They ask which calls a run has made so far.
part of main

// The file was read, and these are just the brands that it has.
spec fn is_register_at(path: Path?, register: [Brand], limit: Int) -> Bool {
  any input.read_text(opened) returned file {
    lines = grammar.lines_in(file.contents)
    opened == path and grammar.is_register(lines, limit) and notation.are_read_from(register, lines)
  }
}

// The file was read, and this is just the mark that it draws.
spec fn is_design_at(path: Path?, design: Mark, limit: Int) -> Bool {
  any input.read_text(opened) returned file {
    lines = grammar.lines_in(file.contents)
    opened == path
      and grammar.is_design(lines, limit)
      and design.is_drawn_by(grammar.design_strokes(lines))
  }
}

// How far from 0 README.md says that a coordinate may be.
spec fn limit_for(range: ScaleRange) -> Int {
  if range.large > range.small { 1_000 } else { 100_000_000 }
}

spec fn is_right_limit(limit: Int) -> Bool {
  any cli.read<Options>(_, _, _, _, _) returned options { limit == limit_for(options.scale) }
}

// A warning has named the file's comments that read as brands, or there are none and no warning.
spec fn has_warned_of(path: Path?) -> Bool {
  any input.read_text(opened) returned file {
    skipped = grammar.commented_brands(grammar.lines_in(file.contents))
    opened == path
      and if skipped.size == 0 {
        io.print_error never called
      } else {
        any io.print_error(text) returned _ {
          text.ends_with(": " + wording.comment_warning(skipped))
        }
      }
  }
}
