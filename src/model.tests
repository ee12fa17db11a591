// A slow model of the spec for the tests, which calls none of the program's functions. It cuts each
// stroke at every grid point that it passes, and treats a mark as the set of those links.
import ./geometry { Point, Segment }
import ./marks { Stroke }

pub type Dot = (Int, Int)
pub type Link = (Dot, Dot)

pub fn link(a: Dot, b: Dot) -> Link {
  if a < b { (a, b) } else { (b, a) }
}

pub fn links_between(a: Dot, b: Dot) -> List<Link> {
  count = (b.0 - a.0).gcd(b.1 - a.1)
  dots =
    List.filled_by(count + 1, i => (a.0 + (b.0 - a.0) / count * i, a.1 + (b.1 - a.1) / count * i))
  List.filled_by(count, i => link(dots[i], dots[i + 1]))
}

pub fn links_of(segment: Segment) -> List<Link> {
  links_between((segment.start.x, segment.start.y), (segment.end.x, segment.end.y))
}

pub fn ink(strokes: [Stroke]) -> Set<Link> { Set.of(strokes.flat_map(stroke => links_of(stroke))) }

// The longest straight runs of links, which are what the spec calls joined strokes.
pub fn runs(links: Set<Link>) -> List<List<Link>> {
  var found = List<List<Link>>()
  for (a, b) in links {
    (dx, dy) = (b.0 - a.0, b.1 - a.1)
    if links.has(((a.0 - dx, a.1 - dy), a)) { continue }
    var run = List<Link>(), next = (a, b)
    while links.has(next) {
      run.push(next)
      next = (next.1, (next.1.0 + dx, next.1.1 + dy))
    }

    found.push(run)
  }

  found
}

pub fn moved(links: Set<Link>, move: fn(Dot) -> Dot) -> Set<Link> {
  Set.of(links.map(((a, b)) => link(move(a), move(b))))
}

pub fn mirrored(links: Set<Link>) -> Set<Link> { moved(links, ((x, y)) => (-x, y)) }
pub fn quarter_turned(links: Set<Link>) -> Set<Link> { moved(links, ((x, y)) => (-y, x)) }

pub fn slid(links: Set<Link>, shift: Dot) -> Set<Link> {
  moved(links, ((x, y)) => (x + shift.0, y + shift.1))
}

// The same mark on a grid that has this many parts to a square.
pub fn magnified(links: Set<Link>, parts: Int) -> Set<Link> {
  stretched = moved(links, ((x, y)) => (x * parts, y * parts))
  Set.of(stretched.keys().flat_map(((a, b)) => links_between(a, b)))
}

// How many of the strokes the mark lacks, once they're shifted.
fn lacking(strokes: [List<Link>], shift: Dot, mark: Set<Link>) -> Int {
  (x, y) = shift
  strokes.count(run => not run.all(((a, b)) => mark.has(((a.0 + x, a.1 + y), (b.0 + x, b.1 + y)))))
}

// How two marks lie, and how many strokes apart: 0 is identical, 1 that the design contains the
// brand, 2 the reverse, and 3 neither.
pub type Standing = (Int, Int)

fn standing_of(design_lacks: Int, brand_lacks: Int) -> Standing {
  kind = match (design_lacks == 0, brand_lacks == 0) {
    (true, true) => 0
    (true, false) => 1
    (false, true) => 2
    (false, false) => 3
  }

  (kind, design_lacks + brand_lacks)
}

pub fn standing(design: Set<Link>, brand: Set<Link>) -> Standing {
  standing_of(lacking(runs(brand), (0, 0), design), lacking(runs(design), (0, 0), brand))
}

// The closest standing, of every shift that lays some link on another and one that lays none.
fn closest_by_shifting(design: Set<Link>, brand: Set<Link>) -> Standing {
  var shifts = Set<Dot>()
  for (a, b) in brand {
    for (c, d) in design {
      if (c.0 - a.0, c.1 - a.1) == (d.0 - b.0, d.1 - b.1) { shifts.add((c.0 - a.0, c.1 - a.1)) }
    }
  }

  (design_runs, brand_runs) = (runs(design), runs(brand))
  var best = standing_of(brand_runs.size, design_runs.size)
  for (x, y) in shifts {
    design_lacks = lacking(brand_runs, (x, y), design)
    best = min(best, standing_of(design_lacks, lacking(design_runs, (-x, -y), brand)))
  }

  best
}

// Of two fits, the lesser is the one to report.
pub data Fit { standing: Standing, is_between_points: Bool, is_mirrored: Bool, degrees: Int }

pub Fit is Ordered

// Lines that have the slopes below cross at halves, thirds, quarters or fifths of a square.
const most_parts = 5

pub type Split = Int where 1 <= it <= most_parts

// The best fit, of those in each orientation on finer and finer grids.
pub fn closest(design: Set<Link>, brand: Set<Link>) -> Fit {
  var fits = List<Fit>()
  for parts in 1..=most_parts {
    (fixed, moving) = (magnified(design, parts), magnified(brand, parts))
    for is_mirrored in [false, true] {
      var turned = if is_mirrored { mirrored(moving) } else { moving }
      for degrees in 0..360 by 90 {
        best = closest_by_shifting(fixed, turned)
        fits.push(Fit { standing: best, is_between_points: parts > 1, is_mirrored, degrees })
        turned = quarter_turned(turned)
      }
    }
  }

  fits.min() else panic("no fits")
}

fn number(text: Str) -> Int { text.to_int() else panic("not a number") }

// Reads a whole number, or a fraction in lowest terms, as a count of parts.
fn count_of_parts(text: Str, parts: Int) -> Int {
  (top, some(bottom)) = text.cut('/') else return number(text) * parts
  (numerator, denominator) = (number(top), number(bottom))
  expect denominator > 1 and numerator.gcd(denominator) == 1 and parts % denominator == 0
  numerator * parts / denominator
}

pub fn dot(text: Str, parts: Int) -> Dot {
  (x, some(y)) = text.cut(',') else panic("not a point")
  (count_of_parts(x, parts), count_of_parts(y, parts))
}

// Draws printed strokes on a grid that has this many parts to a square.
pub fn traced(strokes: Str, parts: Int) -> Set<Link> {
  var links = Set<Link>()
  for stroke in strokes.split(';') {
    if stroke.words().list() is [a, b] { links.extend(links_between(dot(a, parts), dot(b, parts))) }
  }

  links
}

// Follows a printed movement, as a reader would on paper that has this many parts to a square.
pub fn follow(movement: Str, links: Set<Link>, parts: Int = 1) -> Set<Link> {
  var now = magnified(links, parts)
  for step in movement.split_text(", then ") {
    match step.words().list() {
      ["none"] => {}
      ["scale", "by", factor, "about", "0,0"] => {
        expect movement.starts_with(step)
        now = magnified(links, count_of_parts(factor, parts))
      }
      ["mirror", "x", "to", "-x"] => now = mirrored(now)
      ["turn", degrees, "degrees", "anticlockwise", "about", "0,0"] => for _ in 0
          ..number(degrees) / 90 {
        now = quarter_turned(now)
      }
      ["shift", "by", shift] => now = slid(now, dot(shift, parts))
      else => panic("not a step")
    }
  }

  now
}

// A clash as a report prints it.
pub data Printed { movement: Text, add_to_design: Text, add_to_brand: Text }

// Under the movement the marks have that standing, and with the strokes to add, each has the ink of
// both and no more.
pub fn Printed.expect_true(self, design: Set<Link>, brand: Set<Link>, expected: Standing) {
  // Sixtieths can measure any of the model's shifts.
  parts = if @movement.contains("/") { 60 } else { 1 }
  (fixed, laid) = (magnified(design, parts), follow(@movement, brand, parts))
  expect standing(fixed, laid) == expected
  expect fixed.union(traced(@add_to_design, parts)) == fixed.union(laid)
  expect laid.union(traced(@add_to_brand, parts)) == fixed.union(laid)
}

pub fn stroke_of(ends: Link) -> Stroke {
  (a, b) = link(ends.0, ends.1)
  Segment { start: Point { x: a.0, y: a.1 }, end: Point { x: b.0, y: b.1 } }
}

// Generated strokes have few places and slopes, so that they often overlap.
pub table Slope | dx: Int | dy: Int {
  level         | 1       | 0
  upright       | 0       | 1
  rising        | 1       | 1
  falling       | 1       | -1
  steep         | 1       | 2
  shallow       | -2      | 1
}

pub type Place = Int where -2 <= it <= 2
pub type Length = Int where 1 <= it <= 4
pub data Sketch { x: Place, y: Place, slope: Slope, length: Length }
pub type Sketches = List<Sketch> where it.size > 0
pub type FewSketches = List<Sketch> where 1 <= it.size <= 6

pub fn strokes_of(sketches: [Sketch]) -> List<Stroke> {
  sketches.map(sketch => {
    Sketch { x, y, slope, length } = sketch
    stroke_of(((x, y), (x + slope.dx * length, y + slope.dy * length)))
  })
}
