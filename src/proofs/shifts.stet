part of shifts

spec fn has_every_slide(slides: [Slide], moving: [Stroke], fixed: [Stroke]) -> Bool {
  every stroke in moving {
    every other in fixed {
      if stroke.is_parallel_to(other) { slides.has(slide(stroke, other)) }
    }
  }
}

spec fn cross_at(first: Slide, second: Slide, shift: Shift) -> Bool {
  first.has(shift) and second.has(shift) and not first.is_parallel_to(second)
}

spec fn is_crossing(slides: [Slide], shift: Shift) -> Bool {
  any at in 0..slides.size {
    any before in 0..at { cross_at(slides[at], slides[before], shift) }
  }
}

spec fn is_landmark(slides: [Slide], shift: Shift) -> Bool {
  shift == no_shift or is_crossing(slides, shift) or any each in slides { each.start == shift }
}

// `found` has the crossings of one slide with the first `count`.
spec fn has_crossings(found: Set<Shift>, slides: [Slide], at: Int, count: Int) -> Bool {
  require 0 <= count <= at < slides.size

  every before in 0..count {
    every shift: Shift {
      if cross_at(slides[at], slides[before], shift) { found.has(shift) }
    }
  }
}

// `found` has the landmarks of the first `count` slides.
spec fn has_landmarks(found: Set<Shift>, slides: [Slide], count: Int) -> Bool {
  require count <= slides.size

  found.has(no_shift) and every at in 0..count {
    found.has(slides[at].start) and has_crossings(found, slides, at, at)
  }
}

// A landmark that's on every slide that the shift is on.
spec fn landmark_for(slides: [Slide], shift: Shift) -> Shift {
  claim is_landmark(slides, result)
  claim every each in slides {
    if each.has(shift) { each.has(result) }
  }

  if is_crossing(slides, shift) { return shift }
  last = slides.filter(each => each.has(shift)).max_by(each => each.start) else return no_shift
  prove slides.has(last) and last.has(shift)
  prove every each in slides {
    if each.has(shift) { each.has(last.start) }
  } by {
    prove last.is_parallel_to(each)
    if last.start < last.end { geometry.same_line(last, each, shift, last.start) }
  }

  last.start
}

// A slide holds exactly the shifts at which the longer stroke covers the shorter.
proof fn slide_is_exact(moving: Stroke, fixed: Stroke, shift: Shift) {
  spec starts = shift_between(moving.start, fixed.start)
  spec ends = shift_between(moving.end, fixed.end)
  spec is_on_slide = moving.is_parallel_to(fixed) and slide(moving, fixed).has(shift)
  claim fixed.covers(shifted(moving, shift)) == (is_on_slide and starts <= ends)
  claim shifted(moving, shift).covers(fixed) == (is_on_slide and ends <= starts)

  moved = shifted(moving, shift)
  offset = starts.toward(shift)
  along = starts.toward(ends)
  is_in_line = moving.is_parallel_to(fixed) and geometry.are_parallel(fixed.vector(), offset)
  geometry.sharing_a_line(fixed, moved)
  geometry.sharing_a_line(moved, fixed)
  prove fixed.shares_line_with(moved) == is_in_line

  geometry.line_between(starts, ends, shift)
  prove moving.is_parallel_to(fixed) == geometry.are_parallel(along, fixed.vector())
}

proof fn staying_keeps_covers(
  moving: [Stroke],
  fixed: [Stroke],
  slides: [Slide],
  shift: Shift,
  better: Shift,
) {
  require has_every_slide(slides, moving, fixed)
  require every each in slides {
    if each.has(shift) { each.has(better) }
  }

  claim keeps_every_cover(moving, fixed, shift, better)

  prove every stroke in moving {
    every other in fixed { keeps_cover(stroke, other, shift, better) }
  } by {
    slide_is_exact(stroke, other, shift)
    slide_is_exact(stroke, other, better)
  }
}
