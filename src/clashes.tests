import ./fractions { FinePoint }
import ./marks { grid_limit }
import ./model {
  FewSketches, Link, Place, Printed, Sketch, Slope, Split, closest, follow, ink, magnified,
  standing, stroke_of, strokes_of,
}
import ./movements { at_own_size }
import ./notation { parse_design }
import ./report { format_strokes }
import ./scales { own_size }

fn mark_of(strokes: [Link]) -> Mark { Mark(strokes.map(stroke_of)) }

fn verdict(design: [Link], brand: [Link], near_limit: Size = 2) -> (Kind, Int)? {
  difference = (try find(mark_of(design), mark_of(brand), near_limit, own_size)).difference()
  (difference.kind(), difference.strokes_apart())
}

const letter_l: List<Link> = [((0, 0), (0, 4)), ((0, 0), (3, 0))]
const letter_t: List<Link> = [((2, 0), (2, 4)), ((0, 4), (4, 4))]
const letter_f: List<Link> = [((0, 0), (0, 4)), ((0, 4), (3, 4)), ((0, 2), (2, 2))]
const letter_e: List<Link> = letter_f + [((0, 0), (3, 0))]
const letter_k: List<Link> = [((0, 0), (0, 4)), ((0, 2), (2, 4)), ((0, 2), (2, 0))]

test "each kind of clash" {
  expect verdict(letter_l, [((9, 9), (5, 9)), ((9, 9), (9, 6))]) == (:identical, 0)
  expect verdict(letter_e, letter_f) == (:contains_brand, 1)
  expect verdict(letter_l, letter_e) == (:inside_brand, 2)
  expect verdict(letter_l, letter_t) == (:near, 2)
}

test "the limit applies to near misses, and never to containment" {
  expect verdict(letter_k, letter_l, near_limit: 2) is none
  expect verdict(letter_k, letter_l, near_limit: 3) == (:near, 3)
  expect verdict(letter_e, letter_l, near_limit: 0) == (:contains_brand, 2)
  expect verdict(letter_l, letter_e, near_limit: 0) == (:inside_brand, 2)
}

test "a stroke isn't contained across a gap" {
  dashes: List<Link> = [((0, 0), (2, 0)), ((3, 0), (5, 0))]
  expect verdict(dashes, [((0, 0), (4, 0))], near_limit: 0) is none
  expect verdict(dashes, [((0, 0), (5, 0))], near_limit: 0) == (:inside_brand, 1)
}

test "a small brand is found in the middle of a design that fills the grid" {
  cross: List<Link> = [((-grid_limit, 7), (grid_limit, 7)), ((5, -grid_limit), (5, grid_limit))]
  expect find(mark_of(cross), mark_of(letter_l), 0, own_size)?.movement
    == at_own_size(:upright, FinePoint { x: 5, y: 7, parts: 1 })
}

test "marks in opposite corners of the grid are identical" {
  low: Link = ((-grid_limit, -grid_limit), (1 - grid_limit, -grid_limit))
  high: Link = ((grid_limit, grid_limit), (grid_limit - 1, grid_limit))
  expect verdict([low], [high]) == (:identical, 0)
}

test "a shift that's whole only one way doesn't win a tie" {
  letter_v: List<Link> = [((0, 2), (1, 0)), ((1, 0), (2, 2))]
  tall_x: List<Link> = [((0, 0), (3, 6)), ((0, 6), (3, 0))]
  roof: List<Link> = [((5, 0), (6, 2)), ((6, 2), (7, 0))]
  expect find(mark_of(tall_x), mark_of(letter_v), 0, own_size)?.movement
    == at_own_size(:upright, FinePoint { x: 1, y: 6, parts: 2 })
  expect find(mark_of(tall_x + roof), mark_of(letter_v), 0, own_size)?.movement
    == at_own_size(:half_turn, FinePoint { x: 7, y: 2, parts: 1 })
}

// Checks the verdict, the movement and the strokes to add.
fn expect_as_modeled(design: Set<Link>, brand: Set<Link>, near_limit: Size) {
  best = closest(design, brand)
  (kind, apart) = best.standing
  found = find(Mark(design.map(stroke_of)), Mark(brand.map(stroke_of)), near_limit, own_size)
  expect (found is none) == (kind == 3 and apart > near_limit)

  clash = found else return
  movement = clash.movement.describe()
  expect clash.difference().rank() == best.standing
  expect movement.contains("/") == best.is_between_points
  expect clash.movement.orientation.is_mirrored == best.is_mirrored
  expect clash.movement.orientation.degrees == best.degrees

  printed = Printed {
    movement,
    add_to_design: format_strokes(clash.add_to_design),
    add_to_brand: format_strokes(clash.add_to_brand),
  }

  printed.expect_true(design, brand, best.standing)
}

type Extras = List<Sketch> where it.size <= 2
type Limit = Int where 0 <= it <= 12

test "unrelated marks match the model" (
  design: FewSketches,
  brand: FewSketches,
  near_limit: Limit,
) {
  set_time_limit(120s)
  expect_as_modeled(ink(strokes_of(design)), ink(strokes_of(brand)), near_limit)
}

test "marks with a moved part in common match the model" (
  common: FewSketches,
  extras: (Extras, Extras),
  orientation: Orientation,
  shift: (Place, Place),
) {
  set_time_limit(120s)
  movement = at_own_size(orientation, FinePoint { x: shift.0, y: shift.1, parts: 1 })
  design = follow(movement.describe(), ink(strokes_of(common + extras.0)))
  expect_as_modeled(design, ink(strokes_of(common + extras.1)), 2)
}

// These strokes start close together, so they often cross, and seldom at a grid point.
data Spoke { slope: Slope, is_right: Bool, is_up: Bool }

type Spokes = List<Spoke> where 2 <= it.size <= 4

test "crossed strokes and a fan with the same slopes match the model" (
  spokes: Spokes,
  extras: Extras,
  near_limit: Limit,
) {
  set_time_limit(120s)
  crossed = ink(spokes.map(spoke => {
    (x, y, dx, dy) = (Int(spoke.is_right), Int(spoke.is_up), spoke.slope.dx, spoke.slope.dy)
    stroke_of(((x - 2 * dx, y - 2 * dy), (x + 2 * dx, y + 2 * dy)))
  }))

  arms = spokes.map(spoke => Sketch { x: 0, y: 0, slope: spoke.slope, length: 1 })
  fan = ink(strokes_of(arms + extras))
  expect_as_modeled(crossed, fan, near_limit)
  expect_as_modeled(fan, crossed, near_limit)
}

// The kind of clash and its movement, at factors from small / large to large / small.
fn scaled(design: Str, brand: Str, large: Int, small: Int = 1) -> Text {
  range = ScaleRange { large, small }
  clash = find(parse_design(design), parse_design(brand), 0, range) else return "clear"
  "{clash.difference().kind().name}: {clash.movement.describe()}"
}

test "both ends of the range are tried, and nothing past them" {
  (small, large) = ("0,0 2,0 2,2 0,2 0,0", "0,0 3,0 3,3 0,3 0,0")
  expect scaled(large, small, 3, 2) == "identical: scale by 3/2 about 0,0"
  expect scaled(small, large, 3, 2) == "identical: scale by 2/3 about 0,0"
  expect scaled(large, small, 100, 67) == "clear"
  expect scaled(small, large, 100, 67) == "clear"
}

test "a factor may be fixed by two ends, by an end and a line, or by three lines" {
  expect scaled("0,0 7,0", "0,0 5,0", 2) == "identical: scale by 7/5 about 0,0"
  expect scaled("-9,0 9,0; 0,0 0,3", "-5,0 5,0; 0,0 0,4", 2)
    == "contains_brand: scale by 3/4 about 0,0"
  expect scaled("-1,0 9,0; 0,-1 0,9; -1,6 6,-1", "0,0 3,0 0,3 0,0", 2)
    == "contains_brand: scale by 5/3 about 0,0"
}

test "dashes on one line are scaled just until they fit on a stroke, or clear a gap" {
  expect scaled("-9,0 0,0; 5,0 14,0", "-4,0 0,0; 3,0 7,0", 2)
    == "contains_brand: scale by 9/11 about 0,0, then shift by -63/11,0"
  expect scaled("-3,0 0,0; 10,0 13,0", "-1,0 0,0; 9,0 10,0", 2)
    == "contains_brand: scale by 10/9 about 0,0"
}

test "a whole shift wins no tie at another size" {
  // The brand has two flags. Its second would fit with a half turn and a whole shift.
  expect scaled("0,0 2,0 0,1 0,0", "1,1 5,1 1,3 1,1; 10,10 6,10 10,8 10,10", 2)
    == "inside_brand: scale by 1/2 about 0,0, then shift by -1/2,-1/2"
}

test "a copy at another size is found in a design that has more" (
  sketches: FewSketches,
  extras: Extras,
  orientation: Orientation,
  sizes: (Split, Split),
) {
  set_time_limit(120s)
  turn = at_own_size(orientation, FinePoint { x: 1, y: 0, parts: 1 }).describe()
  design = follow(turn, ink(strokes_of(sketches + extras)), sizes.0)
  brand = magnified(ink(strokes_of(sketches)), sizes.1)
  range = ScaleRange { large: max(sizes.0, sizes.1), small: min(sizes.0, sizes.1) }
  clash =
    find(Mark(design.map(stroke_of)), Mark(brand.map(stroke_of)), 0, range) else panic("clear")
  rank = clash.difference().rank()
  expect rank <= standing(ink(strokes_of(sketches + extras)), ink(strokes_of(sketches)))

  Transform { scale, x, y, parts: all_parts } = clash.movement.transform
  parts = all_parts / all_parts.gcd(scale).gcd(Int(x)).gcd(Int(y))
  expect standing(magnified(design, parts), follow(clash.movement.describe(), brand, parts)) == rank
}
