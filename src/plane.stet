// What the claims mean by one stroke lying on another. A hide has no grid, so a position may be any
// fraction, however large or fine. Nothing here depends on what the program's own types can hold.
part proofs/plane

import ./geometry { Point, Segment, Vector, are_parallel }
import ./wording { Fraction, scaled_by }

// The point, or the shift, whose coordinates are x / parts and y / parts.
pub spec data Position { x: Int, y: Int, parts: Int } where parts > 0

pub spec fn position_of(point: Point) -> Position { Position { x: point.x, y: point.y, parts: 1 } }

pub spec fn Position.is_same_as(self, other: Position) -> Bool {
  @x * other.parts == other.x * @parts and @y * other.parts == other.y * @parts
}

pub spec fn Position.is_whole(self) -> Bool { @x % @parts == 0 and @y % @parts == 0 }

pub spec fn Position.shifted_by(self, shift: Position) -> Position {
  Position {
    x: @x * shift.parts + shift.x * @parts,
    y: @y * shift.parts + shift.y * @parts,
    parts: @parts * shift.parts,
  }
}

pub spec fn Position.minus(self, other: Position) -> Position { @shifted_by(other.opposite()) }

pub spec fn Position.opposite(self) -> Position { Position { x: -@x, y: -@y, parts: @parts } }

pub spec fn Position.is_in_line_with(self, segment: Segment) -> Bool {
  segment.run() * (@y - segment.start.y * @parts)
    == segment.rise() * (@x - segment.start.x * @parts)
}

// Positions are ordered as points are.
pub spec fn Position.is_before(self, point: Point) -> Bool {
  @x < point.x * @parts or (@x == point.x * @parts and @y < point.y * @parts)
}

pub spec fn Position.is_after(self, point: Point) -> Bool {
  @x > point.x * @parts or (@x == point.x * @parts and @y > point.y * @parts)
}

pub spec fn Position.is_on(self, segment: Segment) -> Bool {
  opaque
  @is_in_line_with(segment) and not @is_before(segment.start) and not @is_after(segment.end)
}

// A segment has the positions of its line that are between its ends, both across and up.
pub proof fn on_means_between_the_ends(position: Position, segment: Segment) {
  spec parts = position.parts
  spec low = min(segment.start.y, segment.end.y)
  spec high = max(segment.start.y, segment.end.y)
  claim position.is_on(segment)
    == (position.is_in_line_with(segment)
      and segment.start.x * parts <= position.x <= segment.end.x * parts
      and low * parts <= position.y <= high * parts)
}

// Scales by scale / parts about 0,0, and then shifts by x / parts and y / parts. The top of
// movements.stet says how this relates to a Transform, a Movement and a Placement.
pub spec data Mapping { scale: Int, x: Int, y: Int, parts: Int } where scale > 0 and parts > 0

pub spec fn shifting(shift: Position) -> Mapping {
  Mapping { scale: shift.parts, x: shift.x, y: shift.y, parts: shift.parts }
}

pub spec fn Mapping.shift(self) -> Position { Position { x: @x, y: @y, parts: @parts } }

pub spec fn Mapping.keeps_size(self) -> Bool { @scale == @parts }

pub spec fn Mapping.inverse(self) -> Mapping {
  Mapping { scale: @parts, x: -@x, y: -@y, parts: @scale }
}

pub spec fn Mapping.image(self, point: Point) -> Position {
  Position { x: @x + point.x * @scale, y: @y + point.y * @scale, parts: @parts }
}

pub spec fn Position.under(self, mapping: Mapping) -> Position {
  Position {
    x: @x * mapping.scale + mapping.x * @parts,
    y: @y * mapping.scale + mapping.y * @parts,
    parts: @parts * mapping.parts,
  }
}

// The claims about every movement only range over mappings, so those mustn't leave out any factor
// or shift.
pub proof fn no_mapping_is_missing(factor: Fraction, shift: Position) {
  require factor.numerator > 0

  spec mapping = Mapping {
    scale: factor.numerator * shift.parts,
    x: shift.x * factor.denominator,
    y: shift.y * factor.denominator,
    parts: factor.denominator * shift.parts,
  }

  claim every position: Position {
    position.under(mapping) == scaled_by(factor, position).shifted_by(shift)
  }
}

// Once it's mapped, all of `moving` lies on `fixed`.
pub spec fn lands_on(moving: Segment, mapping: Mapping, fixed: Segment) -> Bool {
  opaque
  mapping.image(moving.start).is_on(fixed) and mapping.image(moving.end).is_on(fixed)
}
