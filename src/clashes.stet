// Decides whether a design clashes with a registered brand. The design stays where it is, and the
// brand is moved onto it.
part proofs/clashes

import ./covering { covers, keeps_every_cover }
import ./fractions { FineSegment }
import ./marks { Mark, Stroke }
import ./movements { ModestTransform, Movement, Orientation, Placement, Shift, Transform }
import ./plane { Mapping, Position, lands_on }
import ./scales { ScaleRange, has_better_factor, have_same_factor, is_factor_better }
import ./scalings { scalings_to_try }
import ./shifts { is_as_good_a_shift, shifts_to_try }

// From the most serious to the least.
pub type Kind = identical | contains_brand | inside_brand | near

// How many strokes of the other mark each one lacks, in whole or in part.
pub data Difference { design_lacks: Size, brand_lacks: Size }

pub fn Difference.strokes_apart(self) -> Int { @design_lacks + @brand_lacks }

pub fn Difference.kind(self) -> Kind {
  match (@design_lacks, @brand_lacks) {
    (0, 0) => :identical
    (0, _) => :contains_brand
    (_, 0) => :inside_brand
    else => :near
  }
}

// A containment is a clash however many strokes it takes.
pub fn Difference.is_clash(self, near_limit: Size) -> Bool {
  @kind() is not :near or @strokes_apart() <= near_limit
}

// A more serious clash has a lower rank.
pub fn Difference.rank(self) -> (Int, Int) { (Int(@kind()), @strokes_apart()) }

// Ranks go by the order in README.md: identical marks, a design that contains the brand, one that's
// inside it, and then the rest. Within each of those, fewer strokes come first.
pub proof fn ranks_follow_seriousness(a: Difference, b: Difference) {
  claim (a.rank() < b.rank())
    == ((a.design_lacks > 0, a.brand_lacks > 0, a.design_lacks + a.brand_lacks)
      < (b.design_lacks > 0, b.brand_lacks > 0, b.design_lacks + b.brand_lacks))
}

pub data Clash {
  movement: Movement,

  // Both lists are in the design's coordinates. A stroke may run over ink that's already there.
  add_to_design: List<FineSegment>,
  add_to_brand: List<Stroke>,
}

pub fn Clash.difference(self) -> Difference {
  Difference { design_lacks: @add_to_design.size, brand_lacks: @add_to_brand.size }
}

// Of equally serious clashes, the one with the better factor is reported, and at the brand's own
// size, one with a whole shift.
fn Clash.beats(self, other: Clash) -> Bool {
  claim if result { @is_no_worse_than(other) }
  claim if not result and Int(other.movement.orientation) <= Int(@movement.orientation) {
    other.is_no_worse_than(self)
  }

  (rank, other_rank) = (@difference().rank(), other.difference().rank())
  if rank != other_rank { return rank < other_rank }
  if @movement.is_scaled() or other.movement.is_scaled() {
    return is_factor_better(@movement.transform, other.movement.transform)
  }

  @movement.shift().is_whole() and not other.movement.shift().is_whole()
}

// The design has this stroke of the brand, once that's moved.
pub spec fn design_has(design: Mark, stroke: Stroke, placement: Placement) -> Bool {
  any own in design.strokes {
    lands_on(placement.orientation.turn(stroke), placement.mapping, own)
  }
}

// The moved brand has this stroke of the design, so undoing the shift and the scaling lands the
// stroke on the turned brand.
pub spec fn brand_has(brand: Mark, stroke: Stroke, placement: Placement) -> Bool {
  any own in brand.strokes {
    lands_on(stroke, placement.mapping.inverse(), placement.orientation.turn(own))
  }
}

pub spec fn design_contains(design: Mark, brand: Mark, placement: Placement) -> Bool {
  every stroke in brand.strokes { design_has(design, stroke, placement) }
}

pub spec fn brand_contains(design: Mark, brand: Mark, placement: Placement) -> Bool {
  every stroke in design.strokes { brand_has(brand, stroke, placement) }
}

pub spec fn difference_under(design: Mark, brand: Mark, placement: Placement) -> Difference {
  Difference {
    design_lacks: brand.strokes.count(stroke => not design_has(design, stroke, placement)),
    brand_lacks: design.strokes.count(stroke => not brand_has(brand, stroke, placement)),
  }
}

pub spec fn clashes_under(
  design: Mark,
  brand: Mark,
  placement: Placement,
  near_limit: Int,
) -> Bool {
  design_contains(design, brand, placement)
    or brand_contains(design, brand, placement)
    or difference_under(design, brand, placement).strokes_apart() <= near_limit
}

// All that the clash says is true under its own movement.
pub spec fn Clash.is_accurate(self, design: Mark, brand: Mark) -> Bool {
  kind = @difference().kind()
  placement = @movement.placement()
  (kind is :identical | :contains_brand) == design_contains(design, brand, placement)
    and (kind is :identical | :inside_brand) == brand_contains(design, brand, placement)
    and @difference() == difference_under(design, brand, placement)
    and @add_to_brand == design.strokes.filter(stroke => not brand_has(brand, stroke, placement))
    and @add_to_design
      == brand.strokes
        .filter(stroke => not design_has(design, stroke, placement))
        .map(stroke => @movement.apply(stroke))
}

// The least is the simplest: a whole shift if the size is kept, then no mirroring, and then the
// least turn.
spec fn effort(placement: Placement) -> (Bool, Bool, Int) {
  Placement { orientation, mapping } = placement
  (
    mapping.keeps_size() and not mapping.shift().is_whole(),
    orientation.is_mirrored,
    orientation.degrees,
  )
}

spec fn is_as_simple(a: Placement, b: Placement) -> Bool {
  opaque
  has_better_factor(a.mapping, b.mapping)
    or (have_same_factor(a.mapping, b.mapping) and effort(a) <= effort(b))
}

// If this placement gives a clash, then `found` is more serious, or as serious and at least as
// simple.
pub spec fn accounts_for(
  found: Clash?,
  design: Mark,
  brand: Mark,
  placement: Placement,
  near_limit: Int,
) -> Bool {
  opaque
  if not clashes_under(design, brand, placement, near_limit) { return true }
  clash = found else return false
  (rank, other_rank) =
    (clash.difference().rank(), difference_under(design, brand, placement).rank())
  rank < other_rank or (rank == other_rank and is_as_simple(clash.movement.placement(), placement))
}

// Returns the most serious clash under any movement in the range, or none if the marks are clear of
// each other.
pub fn find(design: Mark, brand: Mark, near_limit: Size, range: ScaleRange) -> Clash? {
  claim if result is some(clash) {
    clash.is_accurate(design, brand)
      and clash.difference().is_clash(near_limit)
      and range.allows(clash.movement.transform.mapping())
  }

  // No clash is missed, and none is reported as less serious than it is.
  claim every placement: Placement {
    if range.allows(placement.mapping) {
      accounts_for(result, design, brand, placement, near_limit)
    }
  }

  // A containment is never played down as a near miss.
  claim every placement: Placement {
    if range.allows(placement.mapping)
        and (design_contains(design, brand, placement)
          or brand_contains(design, brand, placement)) {
      result is some(clash) and clash.difference().kind() is not :near
    }
  }

  // A tie goes to the earlier orientation: not mirrored if possible, and with the least turn.
  var best: Clash? = none
  for at, orientation in Orientation.all {
    invariant if best is some(known) { Int(known.movement.orientation) < at }

    // The orientations that are done are accounted for at every factor and shift.
    invariant every placement: Placement {
      if Int(placement.orientation) < at and range.allows(placement.mapping) {
        accounts_for(best, design, brand, placement, near_limit)
      }
    }

    turned = brand.strokes.map(stroke => orientation.turn(stroke))
    tried = transforms_to_try(turned, design.strokes, range)
    for count, transform in tried {
      invariant if best is some(known) { Int(known.movement.orientation) <= at }
      invariant every placement: Placement {
        if Int(placement.orientation) < at and range.allows(placement.mapping) {
          accounts_for(best, design, brand, placement, near_limit)
        }
      }

      // And so is this one, under the transforms that have been tried.
      invariant every done in tried[..count] {
        accounts_for(
          best,
          design,
          brand,
          Placement { orientation, mapping: done.mapping() },
          near_limit,
        )
      }

      movement = Movement { orientation, transform }
      clash = overlay(design, brand, turned, movement, near_limit) else continue
      prove accounts_for(clash, design, brand, movement.placement(), near_limit)
      if best is some(known) {
        proof winner_accounts_for_more(known, clash, design, brand, near_limit)
        proof winner_accounts_for_more(clash, known, design, brand, near_limit)
        if not clash.beats(known) { continue }
      }

      best = clash
    }

    proof tried_transforms_are_enough(
      best, design, brand, orientation, turned, tried, near_limit, range,
    )
  }

  best
}

fn transforms_to_try(
  moving: [Stroke],
  fixed: [Stroke],
  range: ScaleRange,
) -> List<ModestTransform> {
  claim every tried in result { range.allows(tried.mapping()) }
  claim are_enough(result, moving, fixed, range)

  own_shifts = shifts_to_try(moving, fixed).keys()
  unscaled = own_shifts.map(shift => Transform.shifting(shift))
  scaled = scalings_to_try(moving, fixed, range)
  proof shifts_are_enough(unscaled, own_shifts, moving, fixed)
  proof both_are_enough(unscaled, scaled, moving, fixed, range)
  unscaled + scaled
}

// The clash under just this movement, if there is one.
fn overlay(
  design: Mark,
  brand: Mark,
  turned: [Stroke],
  movement: Movement,
  near_limit: Size,
) -> Clash? {
  proved require turned == brand.strokes.map(stroke => movement.orientation.turn(stroke))

  spec placement = movement.placement()
  claim (result is not none) == clashes_under(design, brand, placement, near_limit)
  claim if result is some(clash) {
    clash.movement == movement and clash.is_accurate(design, brand)
  }

  Movement { orientation, transform } = movement
  back = transform.inverse()
  prove back.mapping() == placement.mapping.inverse()
  prove every stroke in design.strokes {
    lacks(turned, stroke, back) == not brand_has(brand, stroke, placement)
  }

  prove every stroke in brand.strokes {
    lacks(design.strokes, orientation.turn(stroke), transform)
      == not design_has(design, stroke, placement)
  }

  spec design_lacks = turned.count(stroke => lacks(design.strokes, stroke, transform))
  spec brand_lacks = design.strokes.count(stroke => lacks(turned, stroke, back))
  prove difference_under(design, brand, placement) == Difference { design_lacks, brand_lacks }
  prove design_contains(design, brand, placement) == (design_lacks == 0)
  prove brand_contains(design, brand, placement) == (brand_lacks == 0)

  // Nearly every movement is hopeless, and a few strokes are enough to show it.
  if lacks_more_than(0, design.strokes, turned, transform)
      and lacks_more_than(near_limit, turned, design.strokes, back) {
    return none
  }

  clash = Clash {
    movement,
    add_to_design: brand.strokes
      .filter(stroke => lacks(design.strokes, orientation.turn(stroke), transform))
      .map(stroke => movement.apply(stroke)),
    add_to_brand: design.strokes.filter(stroke => lacks(turned, stroke, back)),
  }

  if clash.difference().is_clash(near_limit) { clash } else { none }
}

// Whether the mark lacks any of the stroke, once that's scaled and shifted. A mark's strokes are
// joined, so if they cover it, one of them does it alone.
fn lacks(mark: [Stroke], stroke: Stroke, transform: Transform) -> Bool {
  not mark.any(own => covers(own, stroke, transform))
}

fn lacks_more_than(limit: Size, mark: [Stroke], strokes: [Stroke], transform: Transform) -> Bool {
  claim result == (strokes.count(stroke => lacks(mark, stroke, transform)) > limit)

  var count = 0
  for stroke in strokes {
    if lacks(mark, stroke, transform) { count += 1 }
    if count > limit { return true }
  }

  false
}
