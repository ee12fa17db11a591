// A slow model of the spec for the tests, which calls none of the program's functions. It cuts each
// stroke at every grid point that it passes, and treats a mark as the set of those links.
import ./geometry { Point, Segment }
import ./marks { Stroke }

pub type Dot = (Int, Int)
pub type Link = (Dot, Dot)

pub fn link(a: Dot, b: Dot) -> Link {
  if a < b { (a, b) } else { (b, a) }
}

pub fn links_between(a: Dot, b: Dot) -> List<Link> {
  count = (b.0 - a.0).gcd(b.1 - a.1)
  dots =
    List.filled_by(count + 1, i => (a.0 + (b.0 - a.0) / count * i, a.1 + (b.1 - a.1) / count * i))
  List.filled_by(count, i => link(dots[i], dots[i + 1]))
}

pub fn links_of(segment: Segment) -> List<Link> {
  links_between((segment.start.x, segment.start.y), (segment.end.x, segment.end.y))
}

pub fn ink(strokes: [Stroke]) -> Set<Link> { Set.of(strokes.flat_map(stroke => links_of(stroke))) }

// The longest straight runs of links, which are what the spec calls joined strokes.
pub fn runs(links: Set<Link>) -> List<List<Link>> {
  var found = List<List<Link>>()
  for (a, b) in links {
    (dx, dy) = (b.0 - a.0, b.1 - a.1)
    if links.has(((a.0 - dx, a.1 - dy), a)) { continue }
    var run = List<Link>(), next = (a, b)
    while links.has(next) {
      run.push(next)
      next = (next.1, (next.1.0 + dx, next.1.1 + dy))
    }

    found.push(run)
  }

  found
}

pub fn moved(links: Set<Link>, move: fn(Dot) -> Dot) -> Set<Link> {
  Set.of(links.map(((a, b)) => link(move(a), move(b))))
}

pub fn mirrored(links: Set<Link>) -> Set<Link> { moved(links, ((x, y)) => (-x, y)) }
pub fn quarter_turned(links: Set<Link>) -> Set<Link> { moved(links, ((x, y)) => (-y, x)) }

pub fn slid(links: Set<Link>, shift: Dot) -> Set<Link> {
  moved(links, ((x, y)) => (x + shift.0, y + shift.1))
}

// How many of one mark's strokes the other lacks.
pub fn lacking(mark: Set<Link>, other: Set<Link>) -> Int {
  runs(mark).count(run => not run.all(each => other.has(each)))
}

// Returns how two marks lie as they are, and how many strokes apart: 0 is identical, 1 that the
// design contains the brand, 2 the reverse, and 3 neither.
pub fn standing(design: Set<Link>, brand: Set<Link>) -> (Int, Int) {
  kind = match (design.has_all(brand), brand.has_all(design)) {
    (true, true) => 0
    (true, false) => 1
    (false, true) => 2
    (false, false) => 3
  }

  (kind, lacking(design, brand) + lacking(brand, design))
}

// The closest standing, of every movement that lays some link on another and one that lays none.
pub fn closest(design: Set<Link>, brand: Set<Link>) -> (Int, Int) {
  var best = standing(design, slid(brand, (1000, 1000))), turned = brand
  for _ in 0..4 {
    turned = quarter_turned(turned)
    for facing in [turned, mirrored(turned)] {
      var shifts = Set<Dot>()
      for (a, b) in facing {
        for (c, d) in design {
          if (c.0 - a.0, c.1 - a.1) == (d.0 - b.0, d.1 - b.1) { shifts.add((c.0 - a.0, c.1 - a.1)) }
        }
      }

      for shift in shifts { best = min(best, standing(design, slid(facing, shift))) }
    }
  }

  best
}

fn number(text: Str) -> Int { text.to_int() else panic("not a number") }

pub fn dot(text: Str) -> Dot {
  (x, some(y)) = text.cut(',') else panic("not a point")
  (number(x), number(y))
}

// Follows a printed movement, as a reader with squared paper would.
pub fn follow(movement: Str, links: Set<Link>) -> Set<Link> {
  var now = links
  for step in movement.split_text(", then ") {
    match step.words().list() {
      ["none"] => {}
      ["mirror", "x", "to", "-x"] => now = mirrored(now)
      ["turn", degrees, "degrees", "anticlockwise", "about", "0,0"] => for _ in 0
          ..number(degrees) / 90 {
        now = quarter_turned(now)
      }
      ["shift", "by", shift] => now = slid(now, dot(shift))
      else => panic("not a step")
    }
  }

  now
}

pub fn stroke_of(ends: Link) -> Stroke {
  (a, b) = link(ends.0, ends.1)
  Segment { start: Point { x: a.0, y: a.1 }, end: Point { x: b.0, y: b.1 } }
}

// Generated strokes have few places and slopes, so that they often overlap.
pub table Slope | dx: Int | dy: Int {
  level         | 1       | 0
  upright       | 0       | 1
  rising        | 1       | 1
  falling       | 1       | -1
  steep         | 1       | 2
  shallow       | -2      | 1
}

pub type Place = Int where -2 <= it <= 2
pub type Length = Int where 1 <= it <= 4
pub data Sketch { x: Place, y: Place, slope: Slope, length: Length }

pub fn strokes_of(sketches: [Sketch]) -> List<Stroke> {
  sketches.map(sketch => {
    Sketch { x, y, slope, length } = sketch
    stroke_of(((x, y), (x + slope.dx * length, y + slope.dy * length)))
  })
}
