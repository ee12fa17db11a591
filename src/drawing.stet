// Draws a design and a moved brand on top of each other, in text.
part proofs/drawing

import ./fractions { FinePoint, FineSegment }
import ./geometry { Point }
import ./marks { Stroke }
import ./movements { Movement, Transform, transformed }
import ./overlaps { runs_on, uncovered }

table Ink       | symbol: u8 | meaning: Str {
  in_both       | '#'        | "in both"
  add_to_brand  | '+'        | "add to the brand"
  add_to_design | 'o'        | "add to the design"
  add_to_each   | '*'        | "add to each"
}

spec fn true_ink(in_design: Bool, in_brand: Bool) -> Ink? {
  match (in_design, in_brand) {
    (true, true) => :in_both
    (true, false) => :add_to_brand
    (false, true) => :add_to_design
    (false, false) => none
  }
}

// Returns the lines of the picture, and then a caption.
pub fn draw(design: [Stroke], brand: [Stroke], movement: Movement) -> List<Text> {
  require design.size > 0

  spec in_place = Transform.shifting(FinePoint { x: 0, y: 0, parts: movement.transform.parts })
  spec design_ink = design.map(stroke => transformed(stroke, in_place))
  spec brand_ink = brand.map(stroke => movement.apply(stroke))

  // Each ink is painted on all the stretches that it stands for, and on no others. No stretch is
  // missing from both marks, so * only comes from two that share a cell.
  claim every ink in Ink.all { ink == :add_to_each or Canvas.paint(ink: ink) called }
  claim before Canvas.paint(_, pieces, ink) {
    every line: FineSegment {
      every point: FinePoint {
        runs_on(pieces, line, point)
          == (true_ink(runs_on(design_ink, line, point), runs_on(brand_ink, line, point)) == ink)
      }
    }
  }

  // Every missing part can still be seen in the finished picture, whatever else runs through it.
  claim any Canvas.lines(_) returned picture { result.first_items(picture.size) == picture }
  claim before Canvas.lines(finished) {
    every Canvas.paint(_, pieces, ink) returned _ {
      every piece in pieces {
        match ink {
          :in_both | :add_to_each => true
          :add_to_brand => finished.shows(piece, '+')
          :add_to_design => finished.shows(piece, 'o')
        }
      }
    }
  }

  // The design stays where it is, but is counted in the same parts of a square as the moved brand.
  Transform { scale, parts, .. } = movement.transform
  fixed = design.map(stroke => transformed(stroke, Transform { scale: parts, x: 0, y: 0, parts }))
  moved = brand.map(stroke => movement.apply(stroke))
  only_design = uncovered(fixed, parts, moved)

  // A part's ends are rounded, so painting it over its whole stroke wouldn't hide that.
  var canvas = Canvas(fixed + moved)
  canvas.paint(uncovered(fixed, parts, only_design), :in_both)

  // What's missing is painted last, so that it shows even if it's smaller than a character.
  canvas.paint(only_design, :add_to_brand)
  canvas.paint(uncovered(moved, scale, fixed), :add_to_design)
  canvas.bring_out(only_design)
  canvas.lines() + ["", canvas.caption()]
}

// The widest picture then fits in 80 columns.
const max_rows = 32

// A character is about twice as tall as it's wide.
const columns_per_row = 2

// A column and a row.
type Cell = (Int, Int)

type Canvas {
  low: Point,
  high: Point,

  // The scale: this many rows stand for this many squares.
  rows: Int,
  squares: Int,

  // From the bottom row up.
  cells: List<List<u8>> = [],
}

fn Canvas.new(strokes: [FineSegment]) -> Canvas {
  var (low, high) = frame_of(strokes[0].start)
  for point in strokes.flat_map(stroke => [stroke.start, stroke.end]) {
    (below, above) = frame_of(point)
    low = Point { x: min(low.x, below.x), y: min(low.y, below.y) }
    high = Point { x: max(high.x, above.x), y: max(high.y, above.y) }
  }

  squares = max(high.x - low.x, high.y - low.y)
  rows = if 2 * squares <= max_rows { 2 * squares } else { min(squares, max_rows) }
  var canvas = Canvas { low, high, rows, squares }
  (last_column, last_row) = canvas.cell_of(FinePoint.at(high))
  canvas.cells = List.filled(last_row + 1, List.filled(last_column + 1, u8(' ')))
  if not canvas.is_reduced() { canvas.dot_grid_points() }
  canvas
}

// The grid points that it rounds down to and up to.
fn frame_of(point: FinePoint) -> (Point, Point) {
  FinePoint { x, y, parts } = point
  below = Point { x: Int(x.floor_div(parts)), y: Int(y.floor_div(parts)) }
  above = Point {
    x: Int((x + parts - 1).floor_div(parts)),
    y: Int((y + parts - 1).floor_div(parts)),
  }

  (below, above)
}

fn Canvas.is_reduced(self) -> Bool { @rows < @squares }

fn Canvas.cell_of(self, point: FinePoint) -> Cell {
  (across, up) = point.offset_from(@low)
  size = i128(@squares) * point.parts
  (nearest(across * @rows * columns_per_row, size), nearest(up * @rows, size))
}

fn nearest(numerator: i128, denominator: i128) -> Int {
  // It's within a half, and a tie goes up.
  claim if denominator > 0 {
    -denominator < 2 * (result * denominator - numerator) <= denominator
  }

  Int((2 * numerator + denominator).floor_div(2 * denominator))
}

fn Canvas.dot_grid_points(edit self) {
  for x in @low.x..=@high.x {
    for y in @low.y..=@high.y {
      (column, row) = @cell_of(FinePoint { x, y, parts: 1 })
      @cells[row][column] = '.'
    }
  }
}

// The cell is between the ends, and within half a character of the straight line that joins them.
spec fn is_on_the_way(cell: Cell, first: Cell, last: Cell) -> Bool {
  opaque
  (across, up) = (last.0 - first.0, last.1 - first.1)
  error = across * (cell.1 - first.1) - up * (cell.0 - first.0)
  min(first.0, last.0) <= cell.0 <= max(first.0, last.0)
    and min(first.1, last.1) <= cell.1 <= max(first.1, last.1)
    and 2 * max(error, -error) <= max(max(across, -across), max(up, -up))
}

spec fn Canvas.at(self, cell: Cell) -> u8? { (try @cells.get(cell.1)).get(cell.0) }

// A cell along the stroke has the symbol, or the * that stands for both + and o.
spec fn Canvas.shows(self, stroke: FineSegment, symbol: u8) -> Bool {
  any cell: Cell {
    is_on_the_way(cell, @cell_of(stroke.start), @cell_of(stroke.end))
      and (@at(cell) == symbol or @at(cell) == '*')
  }
}

fn Canvas.paint(edit self, strokes: [FineSegment], ink: Ink) {
  // Only the cells along the strokes change.
  claim every cell: Cell {
    @at(cell) == (old self).at(cell)
      or (@at(cell) == ink.symbol and any stroke in strokes {
        is_on_the_way(cell, (old self).cell_of(stroke.start), (old self).cell_of(stroke.end))
      })
  }

  // However short a stroke is, both of its ends show.
  claim every stroke in strokes {
    @at((old self).cell_of(stroke.start)) == ink.symbol
      and @at((old self).cell_of(stroke.end)) == ink.symbol
  }

  claim every stroke in strokes {
    every cell in (old self).cells_along(stroke) { @at(cell) == ink.symbol }
  }

  for stroke in strokes { @fill(@cells_along(stroke), ink) }
}

// Takes strokes that were painted +, and turns the o's to * on any that they hide altogether.
fn Canvas.bring_out(edit self, strokes: [FineSegment]) {
  proved require every stroke in strokes {
    every cell in @cells_along(stroke) { @at(cell) == '+' or @at(cell) == 'o' }
  }

  claim every stroke in strokes { @shows(stroke, '+') }
  claim every cell: Cell {
    @at(cell) == (old self).at(cell)
      or ((old self).at(cell) == 'o' and @at(cell) == '*' and any stroke in strokes {
        is_on_the_way(cell, (old self).cell_of(stroke.start), (old self).cell_of(stroke.end))
      })
  }

  for stroke in strokes {
    cells = @cells_along(stroke)
    is_shown = cells.any(((column, row)) => @cells[row][column] == Ink.add_to_brand.symbol)
    if not is_shown { @fill(cells, :add_to_each) }
  }
}

fn Canvas.fill(edit self, cells: [Cell], ink: Ink) {
  claim every cell: Cell {
    if cells.has(cell) { @at(cell) == ink.symbol } else { @at(cell) == (old self).at(cell) }
  }

  for (column, row) in cells { @cells[row][column] = ink.symbol }
}

fn Canvas.cells_along(self, stroke: FineSegment) -> List<Cell> {
  cells_between(@cell_of(stroke.start), @cell_of(stroke.end))
}

// Two columns are as far as one row.
spec fn are_neighbors(a: Cell, b: Cell) -> Bool { -2 <= b.0 - a.0 <= 2 and -1 <= b.1 - a.1 <= 1 }

fn cells_between(first: Cell, last: Cell) -> List<Cell> {
  claim every cell in result { is_on_the_way(cell, first, last) }
  claim result.has(first) and result.has(last)

  // The line has no holes.
  claim every at in 1..result.size { are_neighbors(result[at - 1], result[at]) }

  (column, row) = first
  (across, up) = (last.0 - column, last.1 - row)

  // A stroke that's diagonal or steeper looks best with one character in each row.
  is_steep = across.abs() <= up.abs() * columns_per_row
  steps = if is_steep { max(up.abs(), 1) } else { across.abs() }
  var cells = List<Cell>()
  for step in 0..steps + 1 {
    invariant step == 0 or cells.has(first), step <= steps or cells.has(last)
    invariant if cells.last() is some(latest) {
      is_rounded(latest.0 - column, across, step - 1, steps)
        and is_rounded(latest.1 - row, up, step - 1, steps)
    }

    next = (column + nearest(across * step, steps), row + nearest(up * step, steps))
    proof rounding_stays_on_the_way(next, first, last, step, steps)
    cells.push(next)
  }

  cells
}

fn Canvas.lines(self) -> List<Text> { @cells.reversed().map(row => row.trim_end().utf8_lossy()) }

fn Canvas.caption(self) -> Text {
  shown = Ink.all.filter(ink => @cells.any(row => row.has(ink.symbol)))
  key = shown.map(ink => "{Char(ink.symbol)} {ink.meaning}").join("   ")
  note = if @is_reduced() { ", reduced" } else { "" }
  "{key}   ({@low.x},{@low.y} to {@high.x},{@high.y}{note})"
}
