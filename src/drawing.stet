// Draws a design and a moved brand on top of each other, in text.
import ./geometry { Point, Segment }

table Ink       | symbol: u8 | meaning: Str {
  in_both       | '#'        | "in both"
  add_to_brand  | '+'        | "add to the brand"
  add_to_design | 'o'        | "add to the design"
}

// Returns the lines of the picture, and then a caption.
pub fn draw(design: [Segment], brand: [Segment]) -> List<Text> {
  require design.size > 0

  var canvas = Canvas(design + brand)
  canvas.paint(design + brand, :in_both)

  // What's missing is painted last, so that it shows even if it's smaller than a character.
  canvas.paint(design.flat_map(stroke => gaps(stroke, brand)), :add_to_brand)
  canvas.paint(brand.flat_map(stroke => gaps(stroke, design)), :add_to_design)
  canvas.lines() + ["", canvas.caption()]
}

// The parts of a stroke that a mark doesn't cover.
fn gaps(stroke: Segment, mark: [Segment]) -> List<Segment> {
  var found = List<Segment>(), start = stroke.start
  for other in mark.filter(each => stroke.joins(each)).sorted() {
    if start < other.start { found.push(Segment { start, end: other.start }) }
    start = max(start, other.end)
  }

  if start < stroke.end { found.push(Segment { start, end: stroke.end }) }
  found
}

// The widest picture then fits in 80 columns.
const max_rows = 32

// A character is about twice as tall as it's wide.
const columns_per_row = 2

type Canvas {
  low: Point,
  high: Point,

  // The scale: this many rows stand for this many squares.
  rows: Int,
  squares: Int,

  // From the bottom row up.
  cells: List<List<u8>> = [],
}

fn Canvas.new(strokes: [Segment]) -> Canvas {
  var low = strokes[0].start, high = low
  for point in strokes.flat_map(stroke => [stroke.start, stroke.end]) {
    low = Point { x: min(low.x, point.x), y: min(low.y, point.y) }
    high = Point { x: max(high.x, point.x), y: max(high.y, point.y) }
  }

  squares = max(high.x - low.x, high.y - low.y)
  rows = if 2 * squares <= max_rows { 2 * squares } else { min(squares, max_rows) }
  var canvas = Canvas { low, high, rows, squares }
  (last_column, last_row) = canvas.cell_of(high)
  canvas.cells = List.filled(last_row + 1, List.filled(last_column + 1, u8(' ')))
  if not canvas.is_reduced() { canvas.dot_grid_points() }
  canvas
}

fn Canvas.is_reduced(self) -> Bool { @rows < @squares }

fn Canvas.cell_of(self, point: Point) -> (Int, Int) {
  column = nearest((point.x - @low.x) * @rows * columns_per_row, @squares)
  (column, nearest((point.y - @low.y) * @rows, @squares))
}

fn nearest(numerator: Int, denominator: Int) -> Int {
  (2 * numerator + denominator).floor_div(2 * denominator)
}

fn Canvas.dot_grid_points(edit self) {
  for x in @low.x..=@high.x {
    for y in @low.y..=@high.y {
      (column, row) = @cell_of(Point { x, y })
      @cells[row][column] = '.'
    }
  }
}

fn Canvas.paint(edit self, strokes: [Segment], ink: Ink) {
  for stroke in strokes {
    (column, row) = @cell_of(stroke.start)
    (last_column, last_row) = @cell_of(stroke.end)
    (across, up) = (last_column - column, last_row - row)

    // A stroke that's diagonal or steeper looks best with one character in each row.
    is_steep = across <= up.abs() * columns_per_row
    steps = if is_steep { max(up.abs(), 1) } else { across }
    for step in 0..=steps {
      @cells[row + nearest(up * step, steps)][column + nearest(across * step, steps)] = ink.symbol
    }
  }
}

fn Canvas.lines(self) -> List<Text> { @cells.reversed().map(row => row.trim_end().utf8_lossy()) }

fn Canvas.caption(self) -> Text {
  shown = Ink.all.filter(ink => @cells.any(row => row.has(ink.symbol)))
  key = shown.map(ink => "{Char(ink.symbol)} {ink.meaning}").join("   ")
  note = if @is_reduced() { ", reduced" } else { "" }
  "{key}   ({@low.x},{@low.y} to {@high.x},{@high.y}{note})"
}
