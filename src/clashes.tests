import ./geometry { Point }
import ./marks { grid_limit }
import ./model {
  Link, Place, Sketch, closest, follow, ink, links_of, standing, stroke_of, strokes_of,
}

fn mark_of(strokes: [Link]) -> Mark { Mark(strokes.map(stroke_of)) }

fn verdict(design: [Link], brand: [Link], near_limit: Size = 2) -> (Kind, Int)? {
  difference = (try find(mark_of(design), mark_of(brand), near_limit)).difference()
  (difference.kind(), difference.strokes_apart())
}

const letter_l: List<Link> = [((0, 0), (0, 4)), ((0, 0), (3, 0))]
const letter_t: List<Link> = [((2, 0), (2, 4)), ((0, 4), (4, 4))]
const letter_f: List<Link> = [((0, 0), (0, 4)), ((0, 4), (3, 4)), ((0, 2), (2, 2))]
const letter_e: List<Link> = letter_f + [((0, 0), (3, 0))]
const letter_k: List<Link> = [((0, 0), (0, 4)), ((0, 2), (2, 4)), ((0, 2), (2, 0))]

test "each kind of clash" {
  expect verdict(letter_l, [((9, 9), (5, 9)), ((9, 9), (9, 6))]) == (:identical, 0)
  expect verdict(letter_e, letter_f) == (:contains_brand, 1)
  expect verdict(letter_l, letter_e) == (:inside_brand, 2)
  expect verdict(letter_l, letter_t) == (:near, 2)
}

test "the limit applies to near misses, and never to containment" {
  expect verdict(letter_k, letter_l, near_limit: 2) is none
  expect verdict(letter_k, letter_l, near_limit: 3) == (:near, 3)
  expect verdict(letter_e, letter_l, near_limit: 0) == (:contains_brand, 2)
  expect verdict(letter_l, letter_e, near_limit: 0) == (:inside_brand, 2)
}

test "a stroke isn't contained across a gap" {
  dashes: List<Link> = [((0, 0), (2, 0)), ((3, 0), (5, 0))]
  expect verdict(dashes, [((0, 0), (4, 0))], near_limit: 0) is none
  expect verdict(dashes, [((0, 0), (5, 0))], near_limit: 0) == (:inside_brand, 1)
}

test "a small brand is found in the middle of a design that fills the grid" {
  cross: List<Link> = [((-grid_limit, 7), (grid_limit, 7)), ((5, -grid_limit), (5, grid_limit))]
  expect find(mark_of(cross), mark_of(letter_l), 0)?.movement
    == Movement { orientation: :upright, shift: Point { x: 5, y: 7 } }
}

test "marks in opposite corners of the grid are identical" {
  low: Link = ((-grid_limit, -grid_limit), (1 - grid_limit, -grid_limit))
  high: Link = ((grid_limit, grid_limit), (grid_limit - 1, grid_limit))
  expect verdict([low], [high]) == (:identical, 0)
}

test "a shift is a whole number of squares" {
  expect verdict([((0, 0), (4, 4)), ((0, 4), (4, 0))], [((0, 0), (3, 3)), ((0, 3), (3, 0))], 9)
    == (:near, 3)
}

// Checks the verdict, the movement and the strokes to add.
fn expect_as_modeled(design: Set<Link>, brand: Set<Link>, near_limit: Size) {
  (kind, apart) = closest(design, brand)
  found = find(Mark(design.map(stroke_of)), Mark(brand.map(stroke_of)), near_limit)
  expect (found is none) == (kind == 3 and apart > near_limit)

  clash = found else return
  moved = follow(clash.movement.describe(), brand)
  expect clash.difference().rank() == (kind, apart)
  expect standing(design, moved) == (kind, apart)
  expect design.union(Set.of(clash.add_to_design.flat_map(links_of))) == design.union(moved)
  expect moved.union(Set.of(clash.add_to_brand.flat_map(links_of))) == design.union(moved)
}

type Sketches = List<Sketch> where 1 <= it.size <= 6
type Extras = List<Sketch> where it.size <= 2
type Limit = Int where 0 <= it <= 12

test "unrelated marks match the model" (design: Sketches, brand: Sketches, near_limit: Limit) {
  set_time_limit(120s)
  expect_as_modeled(ink(strokes_of(design)), ink(strokes_of(brand)), near_limit)
}

test "marks with a moved part in common match the model" (
  common: Sketches,
  extras: (Extras, Extras),
  orientation: Orientation,
  shift: (Place, Place),
) {
  set_time_limit(120s)
  movement = Movement { orientation, shift: Point { x: shift.0, y: shift.1 } }
  design = follow(movement.describe(), ink(strokes_of(common + extras.0)))
  expect_as_modeled(design, ink(strokes_of(common + extras.1)), 2)
}
