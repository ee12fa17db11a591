// Decides whether a design clashes with a registered brand. The design stays where it is, and the
// brand is moved onto it.
import ./geometry { Segment }
import ./marks { Mark }
import ./movements { Movement, Orientation }
import ./shifts

// From the most serious to the least.
pub type Kind = identical | contains_brand | inside_brand | near

// How many strokes of the other mark each one lacks, in whole or in part.
pub data Difference { design_lacks: Size, brand_lacks: Size }

pub fn Difference.strokes_apart(self) -> Int { @design_lacks + @brand_lacks }

pub fn Difference.kind(self) -> Kind {
  match (@design_lacks, @brand_lacks) {
    (0, 0) => :identical
    (0, _) => :contains_brand
    (_, 0) => :inside_brand
    else => :near
  }
}

// A containment is a clash however many strokes it takes.
pub fn Difference.is_clash(self, near_limit: Size) -> Bool {
  @kind() is not :near or @strokes_apart() <= near_limit
}

// A more serious clash has a lower rank.
pub fn Difference.rank(self) -> (Int, Int) { (Int(@kind()), @strokes_apart()) }

pub data Clash {
  movement: Movement,

  // Both lists are in the design's coordinates. A stroke may run over ink that's already there.
  add_to_design: List<Segment>,
  add_to_brand: List<Segment>,
}

pub fn Clash.difference(self) -> Difference {
  Difference { design_lacks: @add_to_design.size, brand_lacks: @add_to_brand.size }
}

// Returns the most serious clash under any movement, or none if the marks are clear of each other.
pub fn find(design: Mark, brand: Mark, near_limit: Size) -> Clash? {
  var best: Clash? = none
  for orientation in Orientation.all {
    turned = brand.strokes.map(stroke => orientation.turn(stroke))
    for shift in shifts.worth_trying(turned, design.strokes) {
      clash = overlay(design, brand, Movement { orientation, shift })
      difference = clash.difference()
      if not difference.is_clash(near_limit) { continue }
      if best is some(known) and known.difference().rank() <= difference.rank() { continue }
      best = clash
    }
  }

  best
}

fn overlay(design: Mark, brand: Mark, movement: Movement) -> Clash {
  moved = brand.strokes.map(stroke => movement.apply(stroke))
  Clash {
    movement,
    add_to_design: uncovered(moved, design.strokes),
    add_to_brand: uncovered(design.strokes, moved),
  }
}

// A mark's strokes are joined, so if they cover a stroke, one of them does it alone.
fn uncovered(strokes: [Segment], mark: [Segment]) -> List<Segment> {
  strokes.filter(stroke => not mark.any(other => other.covers(stroke)))
}
