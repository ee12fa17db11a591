// A mark is what a list of strokes draws, whatever pieces they were entered in.
import ./geometry { Point, Segment }

// The spec doesn't limit the grid. This limit keeps a moved mark within the range of a Coordinate.
pub const grid_limit = 100_000_000

pub fn is_on_grid(point: Point) -> Bool {
  -grid_limit <= point.x <= grid_limit and -grid_limit <= point.y <= grid_limit
}

pub type GridPoint = Point where is_on_grid(it)
pub type Stroke = Segment where it.start < it.end and is_on_grid(it.start) and is_on_grid(it.end)

// The strokes are joined and sorted, so two marks that look the same are equal.
pub type Mark { pub readonly strokes: List<Stroke> }

pub fn Mark.new(pieces: [Stroke]) -> Mark {
  var strokes = List<Stroke>()
  for piece in pieces { strokes = joined_with(strokes, piece) }
  Mark { strokes: strokes.sorted() }
}

// Adds a piece to strokes that are already joined.
fn joined_with(strokes: [Stroke], piece: Stroke) -> List<Stroke> {
  var apart = List<Stroke>(), grown = piece
  for stroke in strokes {
    if grown.joins(stroke) { grown = span(grown, stroke) } else { apart.push(stroke) }
  }

  apart + [grown]
}

fn span(a: Stroke, b: Stroke) -> Stroke {
  Segment { start: min(a.start, b.start), end: max(a.end, b.end) }
}
