part of shifts

spec fn has_every_slide(slides: [Slide], moving: [Stroke], fixed: [Stroke]) -> Bool {
  every stroke in moving {
    every other in fixed {
      if stroke.is_parallel_to(other) { slides.has(slide(stroke, other)) }
    }
  }
}

spec fn cross_at(first: Slide, second: Slide, shift: Position) -> Bool {
  shift.is_on(first) and shift.is_on(second) and not first.is_parallel_to(second)
}

spec fn has_position(found: Set<Shift>, shift: Position) -> Bool {
  any each in found { shift.is_same_as(each.position()) }
}

// `found` has the crossings of one slide with the first `count`.
spec fn has_crossings(found: Set<Shift>, slides: [Slide], at: Int, count: Int) -> Bool {
  require 0 <= count <= at < slides.size

  every before in 0..count {
    every shift: Position {
      if cross_at(slides[at], slides[before], shift) { has_position(found, shift) }
    }
  }
}

// `found` has the landmarks of the first `count` slides.
spec fn has_landmarks(found: Set<Shift>, slides: [Slide], count: Int) -> Bool {
  require count <= slides.size

  found.has(no_shift) and every at in 0..count {
    found.has(FinePoint.at(slides[at].start)) and has_crossings(found, slides, at, at)
  }
}

proof fn crossing_is_found(
  found: Set<Shift>,
  slides: [Slide],
  a: Slide,
  b: Slide,
  shift: Position,
) {
  require has_landmarks(found, slides, slides.size), slides.has(a), slides.has(b)
  claim if cross_at(a, b, shift) { has_position(found, shift) }
}

// A landmark that's on every slide that the shift is on.
spec fn landmark_for(found: Set<Shift>, slides: [Slide], shift: Position) -> Shift {
  require has_landmarks(found, slides, slides.size)
  claim found.has(result)
  claim if shift.is_whole() { result.position().is_whole() }
  claim every each in slides {
    if shift.is_on(each) { result.position().is_on(each) }
  }

  if found.keys().first_where(each => shift.is_same_as(each.position())) is some(same) {
    prove every each in slides {
      if shift.is_on(each) { same.position().is_on(each) }
    } by {
      plane.same_position_is_on(shift, same.position(), each)
    }

    if shift.is_whole() { plane.same_position_is_whole(shift, same.position()) }
    return same
  }

  last = slides.filter(each => shift.is_on(each)).max_by(each => each.start) else return no_shift
  prove slides.has(last) and shift.is_on(last)
  prove every each in slides {
    if shift.is_on(each) { position_of(last.start).is_on(each) }
  } by {
    crossing_is_found(found, slides, each, last, shift)
    plane.later_start_is_shared(each, last, shift)
    plane.grid_point_is_on(last.start, each)
  }

  FinePoint.at(last.start)
}

// A slide holds exactly the shifts at which the longer stroke covers the shorter.
proof fn slide_is_exact(moving: Stroke, fixed: Stroke, shift: Position) {
  spec starts = shift_between(moving.start, fixed.start)
  spec ends = shift_between(moving.end, fixed.end)
  spec is_on_slide = moving.is_parallel_to(fixed) and shift.is_on(slide(moving, fixed))
  claim lands_on(moving, shifting(shift), fixed) == (is_on_slide and starts <= ends)
  claim lands_on(fixed, shifting(shift).inverse(), moving) == (is_on_slide and ends <= starts)

  // The moving stroke lands on the fixed one.
  plane.landing_shifts(moving, shift, fixed, starts, ends)

  // The reverse is the same, with the strokes swapped and every shift turned round.
  plane.landing_shifts(
    fixed,
    shift.opposite(),
    moving,
    shift_between(fixed.start, moving.start),
    shift_between(fixed.end, moving.end),
  )
  plane.opposite_is_between(shift, ends, starts)
  plane.on_segment_between(ends, starts, shift)
}

proof fn staying_keeps_covers(
  moving: [Stroke],
  fixed: [Stroke],
  slides: [Slide],
  shift: Position,
  better: Position,
) {
  require has_every_slide(slides, moving, fixed)
  require every each in slides {
    if shift.is_on(each) { better.is_on(each) }
  }

  claim keeps_every_cover(moving, fixed, shifting(shift), shifting(better))

  prove every stroke in moving {
    every other in fixed {
      keeps_cover(stroke, other, shifting(shift), shifting(better))
    }
  } by {
    slide_is_exact(stroke, other, shift)
    slide_is_exact(stroke, other, better)
  }
}
