// Finds the few shifts that are worth trying at a brand's own size, however large the marks are.
//
// The shifts at which one of two parallel strokes covers the other form a straight segment, which
// we call a slide. A shift is at least as good as another if it's on all of that one's slides. If a
// shift is on slides that aren't parallel, it's where they cross. Otherwise it can run back along
// them, without leaving any, until it reaches the start of one. So the starts and the crossings are
// all that we have to try. A start is a whole shift, but a crossing may be any fraction.
part proofs/shifts

import ./covering { keeps_cover, keeps_every_cover }
import ./fractions { FinePoint, crossing }
import ./geometry { Segment }
import ./marks { Stroke }
import ./movements { Shift, is_shift, no_shift, shift_between }
import ./plane { Position, lands_on, position_of, shifting }

type Slide = Segment where is_shift(it.start) and is_shift(it.end)

pub spec fn is_as_good_a_shift(
  moving: [Stroke],
  fixed: [Stroke],
  shift: Position,
  better: Position,
) -> Bool {
  keeps_every_cover(moving, fixed, shifting(shift), shifting(better))
    and (better.is_whole() or not shift.is_whole())
}

pub fn shifts_to_try(moving: [Stroke], fixed: [Stroke]) -> Set<Shift> {
  // No shift is better than all of those that are tried.
  claim every shift: Position {
    any tried in result { is_as_good_a_shift(moving, fixed, shift, tried.position()) }
  }

  slides = slides_between(moving, fixed)
  found = landmarks(slides)
  prove every shift: Position {
    any tried in found { is_as_good_a_shift(moving, fixed, shift, tried.position()) }
  } by {
    staying_keeps_covers(
      moving,
      fixed,
      slides,
      shift,
      landmark_for(found, slides, shift).position(),
    )
  }

  found
}

fn slide(moving: Stroke, fixed: Stroke) -> Slide {
  Segment.between(shift_between(moving.start, fixed.start), shift_between(moving.end, fixed.end))
}

fn slides_between(moving: [Stroke], fixed: [Stroke]) -> List<Slide> {
  claim has_every_slide(result, moving, fixed)

  var slides = List<Slide>()
  for stroke in moving {
    for other in fixed {
      if stroke.is_parallel_to(other) { slides.push(slide(stroke, other)) }
    }
  }

  slides
}

// The starts and the crossings. `no_shift` stands for the shifts that are on no slide.
fn landmarks(slides: [Slide]) -> Set<Shift> {
  claim has_landmarks(result, slides, slides.size)

  var found = Set<Shift>()
  found.add(no_shift)
  for at, first in slides {
    invariant has_landmarks(found, slides, at)

    found.add(FinePoint.at(first.start))
    for before, second in slides[..at] {
      invariant has_landmarks(found, slides, at) and found.has(FinePoint.at(first.start))
      invariant has_crossings(found, slides, at, before)

      if crossing(first, second) is some(shift) { found.add(shift) }
    }
  }

  found
}
