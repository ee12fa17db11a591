// What the command writes to standard error.
import io
import system
import ./report
import ./verdict { Outcome }

// Says why there's no verdict, and returns the exit code.
pub fn stop(outcome: Outcome, reason: Str) -> u8 { io.report(outcome.exit_code, prefixed(reason)) }

// A write that fails is ignored, so that the exit code is still the verdict's.
pub fn warn_of_comments(file_name: Str, line_numbers: [Int]) {
  if line_numbers.is_empty() { return }
  io.print_error("{prefixed(file_name)}: {report.comment_warning(line_numbers)}")
}

// Control characters are escaped, so that an odd file name can't add a line.
fn prefixed(text: Str) -> LogLine { "brand-clash: {system.unquoted_line(text)}" }
