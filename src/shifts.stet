// Finds the few shifts that are worth trying, however large the marks are.
//
// The shifts at which one of two parallel strokes covers the other form a straight segment, which
// we call a slide. A shift is at least as good as another if it's on all of that one's slides. If a
// shift is on slides that aren't parallel, it's where they cross. Otherwise it can run back along
// them, without leaving any, until it reaches the start of one. So the starts and the crossings are
// all that we have to try.
import ./geometry { Segment }
import ./marks { Stroke }
import ./movements { Shift, no_shift, shift_between }

pub fn worth_trying(moving: [Stroke], fixed: [Stroke]) -> Set<Shift> {
  landmarks(slides_between(moving, fixed))
}

fn slide(moving: Stroke, fixed: Stroke) -> Segment {
  Segment.between(shift_between(moving.start, fixed.start), shift_between(moving.end, fixed.end))
}

fn slides_between(moving: [Stroke], fixed: [Stroke]) -> List<Segment> {
  var slides = List<Segment>()
  for stroke in moving {
    for other in fixed {
      if stroke.is_parallel_to(other) { slides.push(slide(stroke, other)) }
    }
  }

  slides
}

// The starts and the crossings. `no_shift` stands for the shifts that are on no slide.
fn landmarks(slides: [Segment]) -> Set<Shift> {
  var found = Set<Shift>()
  found.add(no_shift)
  for at, first in slides {
    found.add(first.start)
    for second in slides[..at] {
      if first.crossing(second) is some(shift) { found.add(shift) }
    }
  }

  found
}
