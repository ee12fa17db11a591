// When one stroke covers another, at any size. Both searches, in shifts.stet and scalings.stet, go
// by this: they only leave a mapping out if one that they try keeps all of its covers.
import ./marks { Stroke }
import ./movements { Transform }
import ./plane { Mapping, lands_on }

// Whether `fixed` covers `moving`, once that's scaled and shifted.
pub fn covers(fixed: Stroke, moving: Stroke, transform: Transform) -> Bool {
  claim never panics
  claim result == lands_on(moving, transform.mapping(), fixed)

  proof plane.landing_goes_by_the_ends(moving, transform.mapping(), fixed)
  if not moving.is_parallel_to(fixed) { return false }
  (across, up) = transform.overshoot(moving.start, fixed.start)
  fixed.run() * up == fixed.rise() * across
    and (across, up) >= (0, 0)
    and transform.overshoot(moving.end, fixed.end) <= (0, 0)
}

// Whichever of the two strokes covers the other under `mapping` still does under `better`.
pub spec fn keeps_cover(moving: Stroke, fixed: Stroke, mapping: Mapping, better: Mapping) -> Bool {
  (lands_on(moving, better, fixed) or not lands_on(moving, mapping, fixed))
    and (lands_on(fixed, better.inverse(), moving)
      or not lands_on(fixed, mapping.inverse(), moving))
}

pub spec fn keeps_every_cover(
  moving: [Stroke],
  fixed: [Stroke],
  mapping: Mapping,
  better: Mapping,
) -> Bool {
  every stroke in moving {
    every other in fixed { keeps_cover(stroke, other, mapping, better) }
  }
}
