// A slow model of the spec for the tests, which calls none of the program's functions. It cuts each
// stroke at every grid point that it passes, and treats a mark as the set of those links.
import ./geometry { Point, Segment }
import ./marks { Stroke }

pub type Dot = (Int, Int)
pub type Link = (Dot, Dot)

pub fn link(a: Dot, b: Dot) -> Link {
  if a < b { (a, b) } else { (b, a) }
}

pub fn links_between(a: Dot, b: Dot) -> List<Link> {
  count = (b.0 - a.0).gcd(b.1 - a.1)
  dots =
    List.filled_by(count + 1, i => (a.0 + (b.0 - a.0) / count * i, a.1 + (b.1 - a.1) / count * i))
  List.filled_by(count, i => link(dots[i], dots[i + 1]))
}

pub fn links_of(segment: Segment) -> List<Link> {
  links_between((segment.start.x, segment.start.y), (segment.end.x, segment.end.y))
}

pub fn ink(strokes: [Stroke]) -> Set<Link> { Set.of(strokes.flat_map(stroke => links_of(stroke))) }

// The longest straight runs of links, which are what the spec calls joined strokes.
pub fn runs(links: Set<Link>) -> List<List<Link>> {
  var found = List<List<Link>>()
  for (a, b) in links {
    (dx, dy) = (b.0 - a.0, b.1 - a.1)
    if links.has(((a.0 - dx, a.1 - dy), a)) { continue }
    var run = List<Link>(), next = (a, b)
    while links.has(next) {
      run.push(next)
      next = (next.1, (next.1.0 + dx, next.1.1 + dy))
    }

    found.push(run)
  }

  found
}

pub fn stroke_of(ends: Link) -> Stroke {
  (a, b) = link(ends.0, ends.1)
  Segment { start: Point { x: a.0, y: a.1 }, end: Point { x: b.0, y: b.1 } }
}

// Generated strokes have few places and slopes, so that they often overlap.
pub table Slope | dx: Int | dy: Int {
  level         | 1       | 0
  upright       | 0       | 1
  rising        | 1       | 1
  falling       | 1       | -1
  steep         | 1       | 2
  shallow       | -2      | 1
}

pub type Place = Int where -2 <= it <= 2
pub type Length = Int where 1 <= it <= 4
pub data Sketch { x: Place, y: Place, slope: Slope, length: Length }

pub fn strokes_of(sketches: [Sketch]) -> List<Stroke> {
  sketches.map(sketch => {
    Sketch { x, y, slope, length } = sketch
    stroke_of(((x, y), (x + slope.dx * length, y + slope.dy * length)))
  })
}
