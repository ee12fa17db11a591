// Decides whether a design clashes with a registered brand. The design stays where it is, and the
// brand is moved onto it.
import ./geometry { Segment }
import ./marks { Mark }
import ./movements { Movement, Orientation }
import ./shifts

// From the most serious to the least.
pub type Kind = identical | contains_brand | inside_brand | near

// How many strokes of the other mark each one lacks, in whole or in part.
pub data Difference { design_lacks: Size, brand_lacks: Size }

pub fn Difference.strokes_apart(self) -> Int { @design_lacks + @brand_lacks }

pub fn Difference.kind(self) -> Kind {
  match (@design_lacks, @brand_lacks) {
    (0, 0) => :identical
    (0, _) => :contains_brand
    (_, 0) => :inside_brand
    else => :near
  }
}

// A containment is a clash however many strokes it takes.
pub fn Difference.is_clash(self, near_limit: Size) -> Bool {
  @kind() is not :near or @strokes_apart() <= near_limit
}

// A more serious clash has a lower rank.
pub fn Difference.rank(self) -> (Int, Int) { (Int(@kind()), @strokes_apart()) }

pub data Clash {
  movement: Movement,

  // Both lists are in the design's coordinates. A stroke may run over ink that's already there.
  add_to_design: List<Segment>,
  add_to_brand: List<Segment>,
}

pub fn Clash.difference(self) -> Difference {
  Difference { design_lacks: @add_to_design.size, brand_lacks: @add_to_brand.size }
}

// Returns the most serious clash under any movement, or none if the marks are clear of each other.
pub fn find(design: Mark, brand: Mark, near_limit: Size) -> Clash? {
  var best: Clash? = none
  for orientation in Orientation.all {
    turned = brand.strokes.map(stroke => orientation.turn(stroke))
    for shift in shifts.worth_trying(turned, design.strokes) {
      clash = overlay(design, brand, Movement { orientation, shift }, near_limit) else continue
      if best is some(known) and known.difference().rank() <= clash.difference().rank() { continue }
      best = clash
    }
  }

  best
}

// The clash under just this movement, if there is one.
fn overlay(design: Mark, brand: Mark, movement: Movement, near_limit: Size) -> Clash? {
  moved = brand.strokes.map(stroke => movement.apply(stroke))

  // Nearly every movement is hopeless, and a few strokes are enough to show it.
  if lacks_more_than(0, design.strokes, moved)
      and lacks_more_than(near_limit, moved, design.strokes) {
    return none
  }

  clash = Clash {
    movement,
    add_to_design: lacking(design.strokes, moved),
    add_to_brand: lacking(moved, design.strokes),
  }

  if clash.difference().is_clash(near_limit) { clash } else { none }
}

// A mark's strokes are joined, so if they cover a stroke, one of them does it alone.
fn lacks(mark: [Segment], stroke: Segment) -> Bool { not mark.any(own => own.covers(stroke)) }

fn lacking(mark: [Segment], strokes: [Segment]) -> List<Segment> {
  strokes.filter(stroke => lacks(mark, stroke))
}

fn lacks_more_than(limit: Size, mark: [Segment], strokes: [Segment]) -> Bool {
  var count = 0
  for stroke in strokes {
    if lacks(mark, stroke) { count += 1 }
    if count > limit { return true }
  }

  false
}
