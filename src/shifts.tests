import ./model { Link, stroke_of }

fn tried(moving: [Link], fixed: [Link]) -> List<Text> {
  shifts = shifts_to_try(moving.map(stroke_of), fixed.map(stroke_of))
  shifts.map(shift => "{shift}").sorted()
}

test "strokes with different slopes stay where they are" {
  expect tried([((0, 0), (1, 0))], [((5, 5), (6, 6))]) == ["0,0"]
}

test "a short stroke is tried at just one end of a long one" {
  expect tried([((0, 0), (1, 0))], [((5, 5), (1_000_000, 5))]) == ["0,0", "5,5"]
}

test "a small cross is tried in the middle of a large one, where no ends meet" {
  small: List<Link> = [((-1, 0), (1, 0)), ((0, -1), (0, 1))]
  large: List<Link> = [((0, 5), (10, 5)), ((5, 0), (5, 10))]
  expect tried(small, large) == ["0,0", "1,5", "5,1", "5,5"]
  expect tried(large, small).has("-5,-5")
}
