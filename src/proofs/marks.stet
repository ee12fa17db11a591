part of marks

spec fn have_same_ink(first: [Stroke], second: [Stroke]) -> Bool {
  every line: Stroke {
    every point: Point { runs_on(first, line, point) == runs_on(second, line, point) }
  }
}

// `apart` and `grown` are the piece joined with the first `count` strokes.
spec fn is_partly_joined(
  strokes: [Stroke],
  piece: Stroke,
  count: Int,
  apart: [Stroke],
  grown: Stroke,
) -> Bool {
  require 0 <= count <= strokes.size

  are_joined(apart + [grown])
    and have_same_ink(apart + [grown], strokes[..count] + [piece])
    and every stroke in apart { strokes[..count].has(stroke) }
}

proof fn sharing_is_mutual(a: Stroke, b: Stroke) {
  claim a.shares_line_with(b) == b.shares_line_with(a)
  claim a.joins(b) == b.joins(a)
}

proof fn span_is_the_union(a: Stroke, b: Stroke, other: Stroke) {
  require a.joins(b)
  claim span(a, b).shares_line_with(other) == a.shares_line_with(other)
  claim b.shares_line_with(other) == a.shares_line_with(other)
  claim span(a, b).joins(other) == (a.joins(other) or b.joins(other))

  geometry.line_is_shared(a, b)
  geometry.line_is_shared(a, span(a, b))
}

proof fn ink_adds_up(strokes: [Stroke], last: Stroke) {
  claim every line: Stroke {
    every point: Point {
      runs_on(strokes + [last], line, point)
        == (runs_on(strokes, line, point) or runs_on([last], line, point))
    }
  }
}

proof fn one_more_apart(strokes: [Stroke], last: Stroke) {
  claim are_joined(strokes + [last])
    == (are_joined(strokes) and every stroke in strokes { not last.joins(stroke) })

  prove every stroke in strokes { stroke.joins(last) == last.joins(stroke) }
}

proof fn joining_step(strokes: [Stroke], piece: Stroke, at: Int, apart: [Stroke], grown: Stroke) {
  require 0 <= at < strokes.size,
    are_joined(strokes),
    is_partly_joined(strokes, piece, at, apart, grown)

  spec next = strokes[at]
  claim if grown.joins(next) {
    is_partly_joined(strokes, piece, at + 1, apart, span(grown, next))
  } else {
    is_partly_joined(strokes, piece, at + 1, apart + [next], grown)
  }

  prove every stroke in apart { not next.joins(stroke) }
  prove strokes[..at + 1] == strokes[..at] + [next]
  one_more_apart(apart, grown)
  ink_adds_up(apart, grown)
  ink_adds_up(strokes[..at], piece)
  ink_adds_up(strokes[..at], next)
  ink_adds_up(strokes[..at + 1], piece)
  if grown.joins(next) {
    both = span(grown, next)
    prove every stroke in apart { not both.joins(stroke) } by {
      span_is_the_union(grown, next, stroke)
    }

    prove every line: Stroke {
      every point: Point {
        runs_on([both], line, point)
          == (runs_on([grown], line, point) or runs_on([next], line, point))
      }
    } by {
      span_is_the_union(grown, next, line)
    }

    one_more_apart(apart, both)
    ink_adds_up(apart, both)
  } else {
    one_more_apart(apart, next)
    one_more_apart(apart + [next], grown)
    ink_adds_up(apart, next)
    ink_adds_up(apart + [next], grown)
  }
}

proof fn one_more_piece(after: [Stroke], before: [Stroke], pieces: [Stroke], at: Int) {
  require 0 <= at < pieces.size
  require have_same_ink(before, pieces[..at]), have_same_ink(after, before + [pieces[at]])
  claim have_same_ink(after, pieces[..at + 1])
}

proof fn order_is_ignored(strokes: [Stroke], sorted: [Stroke], pieces: [Stroke]) {
  require is_permutation(sorted, strokes), are_joined(strokes), have_same_ink(strokes, pieces)
  claim are_joined(sorted), have_same_ink(sorted, pieces)

  permutation_all_pairs(sorted, strokes, (a, b) => not a.joins(b))
}

// If the joined stroke that begins to draw a stroke stopped short, it would join the next one.
proof fn one_stroke_is_enough(mark: Mark, pieces: [Stroke], stroke: Stroke) {
  require have_same_ink(mark.strokes, pieces)
  claim mark.has(stroke) == draws(pieces, stroke)

  if not draws(mark.strokes, stroke) { return }
  first = mark.strokes.first_where(
    own => own.shares_line_with(stroke) and own.start <= stroke.start < own.end
  ) else return
  if first.end < stroke.end {
    geometry.line_is_shared(first, stroke)
    prove stroke.has(first.end)
    next = mark.strokes.first_where(
      own => own.shares_line_with(stroke) and own.start <= first.end < own.end
    ) else return
    sharing_is_mutual(next, stroke)
    prove first.joins(next)
  }
}

// A joined stroke is as long as it can be, so a mark that looks the same has it too.
proof fn stroke_is_in_both(a: Mark, b: Mark, stroke: Stroke) {
  require a.strokes.has(stroke), every each: Stroke { a.has(each) == b.has(each) }
  claim b.strokes.has(stroke)

  longer = b.strokes.first_where(own => own.covers(stroke)) else return
  prove longer.covers(longer) and b.has(longer)
  longest = a.strokes.first_where(own => own.covers(longer)) else return
  geometry.line_is_shared(longest, longer)
  prove longest.joins(stroke)
  prove longest == stroke
}

proof fn look_alikes_are_equal(a: Mark, b: Mark) {
  require every stroke: Stroke { a.has(stroke) == b.has(stroke) }
  claim a == b

  prove every stroke in a.strokes { b.strokes.has(stroke) } by { stroke_is_in_both(a, b, stroke) }

  // Both lists are in strict order, so having the same members makes them equal.
  prove every at in 1..a.strokes.size { a.strokes[at - 1] < a.strokes[at] }
  prove every at in 1..b.strokes.size { b.strokes[at - 1] < b.strokes[at] }

  same_members_sorted(a.strokes, b.strokes, (first, second) => first < second)
}
