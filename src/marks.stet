// A mark is what a list of strokes draws, whatever pieces they were entered in.
part proofs/marks

import ./geometry { Point, Segment }

// The spec doesn't limit the grid. This limit keeps a moved mark within the range of a Coordinate.
pub const grid_limit = 100_000_000

pub fn is_on_grid(point: Point) -> Bool {
  -grid_limit <= point.x <= grid_limit and -grid_limit <= point.y <= grid_limit
}

pub type GridPoint = Point where is_on_grid(it)
pub type Stroke = Segment where it.start < it.end and is_on_grid(it.start) and is_on_grid(it.end)

// The strokes are joined and sorted, so two marks that look the same are equal.
pub type Mark { pub readonly strokes: List<Stroke> }
  claim are_joined(@strokes), @strokes.is_sorted()

// No two of the strokes overlap or meet end to end.
pub spec fn are_joined(strokes: [Stroke]) -> Bool {
  every at, stroke in strokes {
    every other_at, other in strokes { at == other_at or not stroke.joins(other) }
  }
}

// One of the pieces runs on from the point, along the stroke's line.
pub spec fn runs_on(pieces: [Stroke], stroke: Stroke, point: Point) -> Bool {
  any piece in pieces {
    piece.shares_line_with(stroke) and piece.start <= point < piece.end
  }
}

// Between them, the pieces draw all of the stroke, from each of its grid points to the next.
pub spec fn draws(pieces: [Stroke], stroke: Stroke) -> Bool {
  every point: Point {
    if stroke.has(point) and point < stroke.end { runs_on(pieces, stroke, point) }
  }
}

pub spec fn Mark.has(self, stroke: Stroke) -> Bool {
  any own in @strokes { own.covers(stroke) }
}

// Whatever the pieces draw together is within one joined stroke, and nothing else is.
pub spec fn Mark.is_drawn_by(self, pieces: [Stroke]) -> Bool {
  every stroke: Stroke { @has(stroke) == draws(pieces, stroke) }
}

pub fn Mark.new(pieces: [Stroke]) -> Mark {
  claim result.is_drawn_by(pieces)

  // In this order a stroke grows from one end, so there are never many fragments to look through.
  ordered = pieces.sorted()
  var strokes = List<Stroke>()
  for at, piece in ordered {
    invariant are_joined(strokes) and have_same_ink(strokes, ordered[..at])

    spec before = strokes
    strokes = joined_with(strokes, piece)
    proof one_more_piece(strokes, before, ordered, at)
  }

  prove have_same_ink(ordered, pieces)
  spec unsorted = strokes
  sorted = strokes.sorted()
  proof order_is_ignored(unsorted, sorted, pieces)
  mark = Mark { strokes: sorted }
  prove every stroke: Stroke { mark.has(stroke) == draws(pieces, stroke) } by {
    one_stroke_is_enough(mark, pieces, stroke)
  }

  mark
}

// Two lists of pieces that draw the same thing make the same mark.
pub proof fn pieces_do_not_matter(first: List<Stroke>, second: List<Stroke>) {
  require every stroke: Stroke { draws(first, stroke) == draws(second, stroke) }
  claim Mark(first) == Mark(second)

  look_alikes_are_equal(Mark(first), Mark(second))
}

// Adds a piece to strokes that are already joined.
fn joined_with(strokes: [Stroke], piece: Stroke) -> List<Stroke> {
  proved require are_joined(strokes)
  claim are_joined(result), have_same_ink(result, strokes + [piece])

  var apart = List<Stroke>(), grown = piece
  for at, stroke in strokes {
    // One pass is enough, since a stroke that's set apart can't join one that's absorbed later.
    invariant is_partly_joined(strokes, piece, at, apart, grown)

    proof joining_step(strokes, piece, at, apart, grown)
    if grown.joins(stroke) { grown = span(grown, stroke) } else { apart.push(stroke) }
  }

  apart + [grown]
}

fn span(a: Stroke, b: Stroke) -> Stroke {
  claim never panics

  Segment { start: min(a.start, b.start), end: max(a.end, b.end) }
}
