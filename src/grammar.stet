// What the claims take a file to say, as README.md describes it. It calls none of the code that
// reads files.
part proofs/grammar

import unicode
import ./geometry { Point, Segment }
import ./marks { GridPoint, Mark, Stroke }

// The point that a word such as "3,-1" names.
pub spec fn point_in(word: [u8]) -> GridPoint? {
  (left, some(right)) = word.cut(',') else return none
  (some(x), some(y)) = (parsed_int(left), parsed_int(right)) else return none
  if not (-100_000_000 <= x <= 100_000_000 and -100_000_000 <= y <= 100_000_000) { return none }
  Point { x, y }
}

pub spec fn stroke_between(first: [u8], second: [u8]) -> Stroke? {
  (some(a), some(b)) = (point_in(first), point_in(second)) else return none
  if a == b { none } else { Segment { start: min(a, b), end: max(a, b) } }
}

pub spec fn is_within(word: [u8], limit: Int) -> Bool {
  point_in(word) is some(point) and -limit <= point.x <= limit and -limit <= point.y <= limit
}

// A path is empty, or else there's a stroke from each of its words to the next.
pub spec fn is_path(path: [u8], limit: Int) -> Bool {
  words = path.word_list()
  words.size != 1
    and (every word in words { is_within(word, limit) })
    and every at in 1..words.size { stroke_between(words[at - 1], words[at]) is not none }
}

pub spec fn strokes_along(words: [[u8]]) -> List<Stroke> {
  if words.size < 2 { return [] }
  last = words.size - 1
  earlier = strokes_along(words[..last])
  if stroke_between(words[last - 1], words[last]) is some(stroke) {
    earlier + [stroke]
  } else {
    earlier
  }
}

pub spec fn strokes_in(paths: [u8]) -> List<Stroke> {
  paths.parts(';').flat_map(path => strokes_along(path.word_list()))
}

pub spec fn is_printable(text: Str) -> Bool {
  every char in text.chars { char == '\t' or not char.is_unsafe_to_print() }
}

pub spec fn are_paths(text: Str, limit: Int) -> Bool {
  is_printable(text) and every path in text.parts(';') { is_path(path, limit) }
}

// Wherever two points are written side by side, the mark has all of the stroke between them.
pub proof fn no_stroke_is_dropped(mark: Mark, text: Str, path: [u8], at: Int, limit: Int) {
  spec words = path.word_list()

  require are_paths(text, limit), mark.is_drawn_by(strokes_in(text))
  require text.parts(';').has(path), 1 <= at < words.size

  claim stroke_between(words[at - 1], words[at]) is some(stroke) and mark.has(stroke)

  stroke = stroke_between(words[at - 1], words[at]) else return
  stroke_is_along(words, at, stroke)
  prove strokes_in(text).has(stroke)
}

// A blank line or a comment.
pub spec fn is_ignored(line: Str) -> Bool {
  words = line.word_list()
  is_printable(line) and (words.size == 0 or words[0] == "#")
}

pub spec fn is_brand(line: Str, limit: Int) -> Bool {
  (label, some(paths)) = line.cut(':') else return false
  is_printable(label)
    and unicode.trim(label).size > 0
    and are_paths(paths, limit)
    and strokes_in(paths).size > 0
}

pub spec fn lines_in(text: Str) -> List<Str> { text.trim_prefix("\u{feff}").lines() }

pub spec fn is_register(lines: [Str], limit: Int) -> Bool {
  every line in lines { is_ignored(line) or is_brand(line, limit) }
}

// All that follows its last colon would be accepted as a brand's strokes, without --scale.
pub spec fn reads_as_brand(comment: Str) -> Bool {
  (_, some(paths)) = comment.cut_last(':') else return false
  are_paths(paths, 100_000_000) and strokes_in(paths).size > 0
}

// The line numbers of the comments that read as brands, in order.
pub spec fn commented_brands(lines: [Str]) -> List<Int> {
  last = lines.last() else return []
  earlier = commented_brands(lines[..lines.size - 1])
  if is_ignored(last) and reads_as_brand(last) { earlier + [lines.size] } else { earlier }
}

pub spec fn design_strokes(lines: [Str]) -> List<Stroke> {
  lines.flat_map(line => if is_ignored(line) { [] } else { strokes_in(line) })
}

// The design without its comments, and with a space in place of each line break.
pub spec fn unwrapped(lines: [Str]) -> [u8] {
  lines.flat_map(line => if is_ignored(line) { [] } else { " " + line })
}

pub spec fn starts_with_point(paths: [u8]) -> Bool { paths.parts(';')[0].word_list().size > 0 }

pub spec fn ends_with_point(paths: [u8]) -> Bool {
  parts = paths.parts(';')
  parts[parts.size - 1].word_list().size > 0
}

// There's no semicolon after their last point, except perhaps in a comment.
pub spec fn leave_a_path_open(lines: [Str]) -> Bool {
  last = lines.last() else return false
  if is_ignored(last) { leave_a_path_open(lines[..lines.size - 1]) } else { ends_with_point(last) }
}

// There's a semicolon between each line's last point and the next point on a later line.
pub spec fn break_no_path(lines: [Str]) -> Bool {
  every at, line in lines {
    is_ignored(line) or not (leave_a_path_open(lines[..at]) and starts_with_point(line))
  }
}

pub spec fn is_design(lines: [Str], limit: Int) -> Bool {
  design_strokes(lines).size > 0
    and break_no_path(lines)
    and every line in lines { is_ignored(line) or are_paths(line, limit) }
}
