part of drawing

spec fn is_rounded(offset: Int, distance: Int, step: Int, steps: Int) -> Bool {
  -steps < 2 * (offset * steps - distance * step) <= steps
}

proof fn rounding_stays_in_range(offset: Int, distance: Int, step: Int, steps: Int) {
  require 0 <= step <= steps, is_rounded(offset, distance, step, steps)
  claim min(0, distance) <= offset <= max(0, distance)
  claim if step == 0 { offset == 0 }, if step == steps { offset == distance }
  claim if distance == steps { offset == step }, if distance == -steps { offset == -step }
}

proof fn rounding_stays_on_the_way(cell: Cell, first: Cell, last: Cell, step: Int, steps: Int) {
  spec across = last.0 - first.0
  spec up = last.1 - first.1

  require 0 <= step <= steps, steps == max(across, -across) or steps == max(max(up, -up), 1)
  require is_rounded(cell.0 - first.0, across, step, steps),
    is_rounded(cell.1 - first.1, up, step, steps)

  claim is_on_the_way(cell, first, last)
  claim if step == 0 { cell == first }, if step == steps { cell == last }

  rounding_stays_in_range(cell.0 - first.0, across, step, steps)
  rounding_stays_in_range(cell.1 - first.1, up, step, steps)
}
