// The ways to move a mark: scale it, mirror it or not, turn it about 0,0, and then shift it.
//
// Four types stand for these, in two pairs:
//
//                                  in the code    in the claims
//   a factor and a shift           Transform      Mapping, in plane.stet
//   those, and an Orientation      Movement       Placement
//
// The code's types have numbers of a fixed size, so they can't hold every factor and shift. A claim
// about every Movement would say nothing of a brand that only fits at some finer fraction. So the
// claims range over the other two, whose numbers have no limit, and which are never built.
// `Transform.mapping` and `Movement.placement` say which one a value in the code stands for.
// FinePoint and Position are a pair in the same way.
//
// The search takes one orientation at a time, and turns the brand first. What's left to find is a
// factor and a shift, which is why those have a type without the orientation.
part proofs/movements

import ./fractions { FinePoint, FineSegment, NumberStyle, Parts, format_number, is_within }
import ./geometry { Point, Segment }
import ./marks { GridPoint, Stroke, grid_limit }
import ./plane { Mapping, Position, position_of }
import ./wording

// Mirroring swaps left and right, and comes first. Turns are anticlockwise.
pub table Orientation     | is_mirrored: Bool | degrees: Int {
  upright                 | false             | 0
  quarter_turn            | false             | 90
  half_turn               | false             | 180
  three_quarters          | false             | 270
  mirrored                | true              | 0
  mirrored_quarter_turn   | true              | 90
  mirrored_half_turn      | true              | 180
  mirrored_three_quarters | true              | 270
}

// The claims about every movement only range over that table, so it mustn't leave one out.
pub proof fn no_orientation_is_missing(is_mirrored: Bool, degrees: Int) {
  require degrees is 0 | 90 | 180 | 270
  claim any each in Orientation.all { each.is_mirrored == is_mirrored and each.degrees == degrees }
}

pub fn Orientation.turn_point(self, point: GridPoint) -> GridPoint {
  Point { x, y } = point
  match self {
    :upright => Point { x, y }
    :quarter_turn => Point { x: -y, y: x }
    :half_turn => Point { x: -x, y: -y }
    :three_quarters => Point { x: y, y: -x }
    :mirrored => Point { x: -x, y }
    :mirrored_quarter_turn => Point { x: -y, y: -x }
    :mirrored_half_turn => Point { x, y: -y }
    :mirrored_three_quarters => Point { x: y, y: x }
  }
}

pub fn Orientation.turn(self, stroke: Stroke) -> Stroke {
  claim never panics

  Segment.between(@turn_point(stroke.start), @turn_point(stroke.end))
}

// A longer shift would take every point of a mark off the grid.
const shift_limit = 2 * grid_limit

pub fn is_shift(point: Point) -> Bool {
  -shift_limit <= point.x <= shift_limit and -shift_limit <= point.y <= shift_limit
}

pub type WholeShift = Point where is_shift(it)

pub type Shift = FinePoint
  where is_within(shift_limit, it.x, it.parts) and is_within(shift_limit, it.y, it.parts)

pub const no_shift: Shift = FinePoint { x: 0, y: 0, parts: 1 }

pub fn shift_between(from: GridPoint, to: GridPoint) -> WholeShift {
  Point { x: to.x - from.x, y: to.y - from.y }
}

pub const max_factor = 10

type Numerator = i128 where is_within(shift_limit, it, Int.max_value())

// Scales by scale / parts about 0,0, and then shifts by x / parts and y / parts.
pub data Transform { scale: Parts, x: Numerator, y: Numerator, parts: Parts }

pub fn Transform.shifting(shift: Shift) -> ModestTransform {
  Transform { scale: shift.parts, x: shift.x, y: shift.y, parts: shift.parts }
}

pub spec fn Transform.mapping(self) -> Mapping {
  Mapping { scale: @scale, x: @x, y: @y, parts: @parts }
}

pub fn Transform.inverse(self) -> Transform {
  Transform { scale: @parts, x: -@x, y: -@y, parts: @scale }
}

// How far past `target` it takes a point, counted in parts.
pub fn Transform.overshoot(self, point: GridPoint, target: GridPoint) -> (i128, i128) {
  (
    i128(point.x) * @scale + @x - i128(target.x) * @parts,
    i128(point.y) * @scale + @y - i128(target.y) * @parts,
  )
}

// One that leaves every mark within the range of a FinePoint.
pub type ModestTransform = Transform
  where is_within(max_factor, it.scale, it.parts)
    and is_within(shift_limit, it.x, it.parts)
    and is_within(shift_limit, it.y, it.parts)

fn transformed_point(point: GridPoint, transform: ModestTransform) -> FinePoint {
  claim never panics

  Transform { scale, x, y, parts } = transform
  FinePoint { x: i128(point.x) * scale + x, y: i128(point.y) * scale + y, parts }
}

// Both ends are counted in the transform's parts.
pub fn transformed(stroke: Stroke, transform: ModestTransform) -> FineSegment {
  FineSegment {
    start: transformed_point(stroke.start, transform),
    end: transformed_point(stroke.end, transform),
  }
}

// Any way to lay a mark on a hide. The claims range over these, and not just over Movements.
pub spec data Placement { orientation: Orientation, mapping: Mapping }

pub data Movement { orientation: Orientation, transform: ModestTransform }

pub spec fn Movement.placement(self) -> Placement {
  Placement { orientation: @orientation, mapping: @transform.mapping() }
}

pub fn Movement.is_scaled(self) -> Bool { @transform.scale != @transform.parts }

pub fn Movement.factor_text(self, style: NumberStyle) -> Text {
  claim wording.names_number(result, @transform.scale, @transform.parts, style)
    and wording.is_word(result)

  format_number(@transform.scale, @transform.parts, style)
}

pub fn Movement.shift(self) -> Shift {
  FinePoint { x: @transform.x, y: @transform.y, parts: @transform.parts }
}

// Where a point ends up after the steps that `describe` prints.
spec fn Movement.by_hand(self, point: Point) -> Position {
  (across, y) = (point.x * @transform.scale, point.y * @transform.scale)
  x = if @orientation.is_mirrored { -across } else { across }
  (cosine, sine) = match @orientation.degrees {
    0 => (1, 0)
    90 => (0, 1)
    180 => (-1, 0)
    270 => (0, -1)
    else => (0, 0)
  }

  Position {
    x: x * cosine - y * sine + @transform.x,
    y: x * sine + y * cosine + @transform.y,
    parts: @transform.parts,
  }
}

pub fn Movement.apply(self, stroke: Stroke) -> FineSegment {
  transformed(@orientation.turn(stroke), @transform)
}

pub proof fn movement_is_as_described(movement: Movement, stroke: Stroke) {
  spec moved = movement.apply(stroke)
  spec first = movement.by_hand(stroke.start)
  spec second = movement.by_hand(stroke.end)
  spec ends = (moved.start.position(), moved.end.position())
  claim ends == (first, second) or ends == (second, first)
  claim (moved.start.x, moved.start.y) <= (moved.end.x, moved.end.y)
}

// Whoever follows the text takes each point to just where the movement does.
pub spec fn Movement.is_described_by(self, text: [u8], style: NumberStyle) -> Bool {
  every point: Point {
    wording.follow(text, position_of(point), style) is some(moved)
      and moved.is_same_as(@by_hand(point))
  }
}

// Says how to make the movement by hand, one step after another.
pub fn Movement.describe(self, style: NumberStyle = :fractions) -> Text {
  claim @is_described_by(result, style)

  (factor, shift) = (@factor_text(style), @shift().format(style))
  steps = @steps(factor, shift)
  text: Text = if steps.is_empty() { "none" } else { steps.join(", then ") }
  proof joining_chains(steps)
  proof steps_read_back(self, factor, shift, text, style)
  text
}

fn Movement.steps(self, factor: Str, shift: Str) -> List<Text> {
  claim chained(result)
    == scaling_step(@transform.mapping(), factor)
      + mirroring_step(@orientation.is_mirrored)
      + turning_step(@orientation.degrees)
      + shifting_step(@transform.mapping(), shift)

  var steps = List<Text>()
  if @is_scaled() { steps.push("scale by {factor} about 0,0") }
  spec scaled = chained(steps)
  prove scaled == scaling_step(@transform.mapping(), factor)
  if @orientation.is_mirrored { steps.push("mirror x to -x") }
  spec mirrored = chained(steps)
  prove mirrored == scaled + mirroring_step(@orientation.is_mirrored)
  if @orientation.degrees != 0 {
    steps.push("turn {@orientation.degrees} degrees anticlockwise about 0,0")
  }

  spec turned = chained(steps)
  prove turned == mirrored + turning_step(@orientation.degrees)
  if @transform.x != 0 or @transform.y != 0 { steps.push("shift by {shift}") }
  prove chained(steps) == turned + shifting_step(@transform.mapping(), shift)
  steps
}
