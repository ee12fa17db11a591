part of grammar

proof fn stroke_is_along(words: [[u8]], at: Int, stroke: Stroke) {
  require 1 <= at < words.size, stroke_between(words[at - 1], words[at]) == stroke
  claim strokes_along(words).has(stroke)
}

proof fn words_join(a: [u8], b: [u8]) {
  claim (a + " " + b).word_list() == a.word_list() + b.word_list()

  start = a.word_start(0)
  if start == a.size { return }
  end = a.word_end(start + 1)
  words_join(a[end..], b)
}

proof fn strokes_join(a: [u8], b: [u8]) {
  claim strokes_in(a + ";" + b) == strokes_in(a) + strokes_in(b)
  claim starts_with_point(a + ";" + b) == starts_with_point(a)
  claim ends_with_point(a + ";" + b) == ends_with_point(b)
}

// A space adds no stroke, unless it has a point on each side.
proof fn texts_join(a: [u8], b: [u8]) {
  decreases a.size + b.size
  require not (ends_with_point(a) and starts_with_point(b))
  claim strokes_in(a + " " + b) == strokes_in(a) + strokes_in(b)
  claim if ends_with_point(a + " " + b) { ends_with_point(b) or b.word_list().size == 0 }

  if a.cut(';') is (first, some(rest)) {
    cut_is(a, ';')
    prove a + " " + b == first + ";" + (rest + " " + b)
    strokes_join(first, rest)
    strokes_join(first, rest + " " + b)
    texts_join(rest, b)
  } else if b.cut(';') is (first, some(rest)) {
    cut_is(b, ';')
    prove a + " " + b == (a + " " + first) + ";" + rest
    strokes_join(first, rest)
    strokes_join(a + " " + first, rest)
    texts_join(a, first)
  } else {
    parts_one(a, ';')
    parts_one(b, ';')
    parts_one(a + " " + b, ';')
    words_join(a, b)
  }
}

// Read line by line, a design that breaks no path has the strokes that it would have on one line.
pub proof fn line_breaks_do_not_matter(lines: [Str]) {
  require break_no_path(lines), every line in lines { is_ignored(line) or is_printable(line) }
  claim design_strokes(lines) == strokes_in(unwrapped(lines))
  claim if ends_with_point(unwrapped(lines)) { leave_a_path_open(lines) }

  last = lines.last() else return
  earlier = lines[..lines.size - 1]
  line_breaks_do_not_matter(earlier)
  if is_ignored(last) {
    prove unwrapped(lines) == unwrapped(earlier)
  } else {
    texts_join(unwrapped(earlier), last)
  }
}
