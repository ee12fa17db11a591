part of overlaps

spec fn any_spans(pieces: [FineSegment], point: FinePoint) -> Bool {
  any piece in pieces { spans(piece, point) }
}

spec fn are_along(pieces: [FineSegment], line: FineSegment) -> Bool {
  every piece in pieces { runs_forward(piece) and lies_along(piece, line) }
}

spec fn start_in_order(pieces: [FineSegment], limit: FinePoint) -> Bool {
  every at, piece in pieces {
    order(piece.start) < order(limit)
      and every earlier in 0..at { order(pieces[earlier].start) <= order(piece.start) }
  }
}

// Two points fix a line.
proof fn line_is_shared(piece: FineSegment, line: FineSegment, point: FinePoint) {
  require runs_forward(piece), lies_along(piece, line)
  claim is_in_line(piece, point) == is_in_line(line, point)

  (short, long, away) =
    (toward(piece.start, piece.end), toward(line.start, line.end), toward(piece.start, point))
  prove are_parallel(long, short)
  prove is_in_line(line, point) == are_parallel(long, away)
}

proof fn lying_along_carries_over(piece: FineSegment, stroke: FineSegment, line: FineSegment) {
  require runs_forward(piece), runs_forward(stroke)
  claim if lies_along(stroke, line) { lies_along(piece, line) == lies_along(piece, stroke) }
  claim if lies_along(piece, stroke) and lies_along(piece, line) { lies_along(stroke, line) }

  if lies_along(piece, stroke) and lies_along(piece, line) {
    line_is_shared(piece, stroke, stroke.start)
    line_is_shared(piece, stroke, stroke.end)
  }
}

proof fn own_line_is_enough(found: [FineSegment], stroke: FineSegment, cover: [FineSegment]) {
  require runs_forward(stroke),
    are_along(found, stroke),
    every piece in cover { runs_forward(piece) }
  require every point: FinePoint {
    any_spans(found, point) == (spans(stroke, point) and not runs_on(cover, stroke, point))
  }

  claim is_difference(found, [stroke], cover)

  prove every line: FineSegment {
    every gap in found { lies_along(gap, line) == lies_along(stroke, line) }
  } by {
    lying_along_carries_over(gap, stroke, line)
  }

  prove every line: FineSegment {
    every piece in cover {
      if lies_along(stroke, line) { lies_along(piece, line) == lies_along(piece, stroke) }
    }
  }
}
