// Finds the parts of some strokes that others don't cover. All are counted in the same parts of a
// square, so their ends are points of one fine grid.
part proofs/overlaps

import ./fractions { FinePoint, FineSegment, Parts }
import ./geometry { Vector, are_parallel }

spec fn toward(from: FinePoint, to: FinePoint) -> Vector {
  Vector { x: to.x - from.x, y: to.y - from.y }
}

spec fn is_in_line(line: FineSegment, point: FinePoint) -> Bool {
  are_parallel(toward(line.start, line.end), toward(line.start, point))
}

spec fn lies_along(piece: FineSegment, line: FineSegment) -> Bool {
  opaque
  runs_forward(line) and is_in_line(line, piece.start) and is_in_line(line, piece.end)
}

spec fn spans(piece: FineSegment, point: FinePoint) -> Bool {
  order(piece.start) <= order(point) and order(point) < order(piece.end)
}

// One of the pieces runs on from this point of the fine grid, along the line.
pub spec fn runs_on(pieces: [FineSegment], line: FineSegment, point: FinePoint) -> Bool {
  any piece in pieces { lies_along(piece, line) and spans(piece, point) }
}

pub spec fn runs_forward(piece: FineSegment) -> Bool { spans(piece, piece.start) }

// A stroke's run and rise are whole squares of its own mark, which span `square` parts each.
pub spec fn is_stroke(segment: FineSegment, square: Parts) -> Bool {
  Vector { x, y } = toward(segment.start, segment.end)
  runs_forward(segment) and x % square == 0 and y % square == 0
}

// What's found has ink just where the strokes have it and the cover doesn't.
pub spec fn is_difference(
  found: [FineSegment],
  strokes: [FineSegment],
  cover: [FineSegment],
) -> Bool {
  every line: FineSegment {
    every point: FinePoint {
      runs_on(found, line, point)
        == (runs_on(strokes, line, point) and not runs_on(cover, line, point))
    }
  }
}

pub fn uncovered(strokes: [FineSegment], square: Parts, cover: [FineSegment]) -> List<FineSegment> {
  proved require every stroke in strokes { is_stroke(stroke, square) }
  proved require every piece in cover { runs_forward(piece) }
  claim is_difference(result, strokes, cover), every piece in result { runs_forward(piece) }

  strokes.flat_map(stroke => gaps(stroke, square, cover))
}

fn gaps(stroke: FineSegment, square: Parts, cover: [FineSegment]) -> List<FineSegment> {
  proved require is_stroke(stroke, square), every piece in cover { runs_forward(piece) }
  claim is_difference(result, [stroke], cover), every gap in result { runs_forward(gap) }

  covering =
    cover.filter(each => overlap(stroke, square, each)).sorted_by(each => order(each.start))
  found = gaps_between(stroke, covering)
  proof own_line_is_enough(found, stroke, cover)
  found
}

// The pieces all overlap the stroke, and are in the order of their starts.
fn gaps_between(stroke: FineSegment, pieces: [FineSegment]) -> List<FineSegment> {
  proved require runs_forward(stroke), are_along(pieces, stroke), start_in_order(pieces, stroke.end)
  claim are_along(result, stroke)
  claim every point: FinePoint {
    any_spans(result, point) == (spans(stroke, point) and not any_spans(pieces, point))
  }

  var found = List<FineSegment>(), start = stroke.start
  for at, other in pieces {
    invariant is_in_line(stroke, start) and are_along(found, stroke)
    invariant order(stroke.start) <= order(start)
    invariant every done in pieces[..at] { order(done.end) <= order(start) }
    invariant every point: FinePoint {
      any_spans(found, point)
        == (order(point) < order(start) and spans(stroke, point) and not any_spans(pieces, point))
    }

    if order(start) < order(other.start) { found.push(FineSegment { start, end: other.start }) }
    if order(start) < order(other.end) { start = other.end }
  }

  if order(start) < order(stroke.end) { found.push(FineSegment { start, end: stroke.end }) }
  found
}

// The order of points along a line.
fn order(point: FinePoint) -> (i128, i128) { (point.x, point.y) }

fn overlap(a: FineSegment, square: Parts, b: FineSegment) -> Bool {
  require a.start.parts == b.start.parts
  claim if is_stroke(a, square) {
    result == (lies_along(b, a) and order(a.start) < order(b.end) and order(b.start) < order(a.end))
  }

  // The run and rise are in whole squares. In parts, a product could overflow.
  FinePoint { x, y, .. } = a.start
  (run, rise) = ((a.end.x - x) / square, (a.end.y - y) / square)
  proof geometry.scaling_keeps_direction(
    Vector { x: run, y: rise },
    square,
    toward(a.start, b.start),
  )
  proof geometry.scaling_keeps_direction(Vector { x: run, y: rise }, square, toward(a.start, b.end))
  order(a.start) < order(b.end)
    and order(b.start) < order(a.end)
    and [b.start, b.end].all(point => run * (point.y - y) == rise * (point.x - x))
}
