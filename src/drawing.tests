import ./marks { Mark }
import ./model { Place, Sketch, Split, follow, ink, magnified, strokes_of, traced }
import ./movements { Shift, no_shift }
import ./notation { format_strokes, parse_design }

fn drawn(design: Str, brand: Str, shift: Shift = no_shift) -> List<Text> {
  movement = Movement { orientation: :upright, shift }
  draw(parse_design(design).strokes, parse_design(brand).strokes, movement)
}

test "only the missing part of a stroke is shown as added" {
  expect drawn("0,2 2,2; 1,2 1,0", "0,2 1,2 1,0 2,0") == [
    "####+++++",
    "    #",
    ".   #   .",
    "    #",
    ".   ooooo",
    "",
    "# in both   + add to the brand   o add to the design   (0,0 to 2,2)",
  ]
}

test "sloping strokes, below and left of 0,0" {
  expect drawn("-2,0 -1,-2 1,0", "-2,0 -1,-2") == [
    "#   .   .   +",
    " #        +",
    ". # .   +   .",
    "   #  +",
    ".   +   .   .",
    "",
    "# in both   + add to the brand   (-2,-2 to 1,0)",
  ]
}

test "ends between grid points go to the nearest character, in a frame of whole squares" {
  expect drawn("0,0 1,0", "0,0 1,0", FinePoint { x: -1, y: -2, parts: 3 }) == [
    ".   +++++",
    "   ooooo",
    ".   .   .",
    "",
    "+ add to the brand   o add to the design   (-1,-1 to 1,0)",
  ]
}

test "a huge mark is reduced, and a tiny gap in it still shows" {
  expect drawn("-100000000,0 100000000,0", "-100000000,0 0,0; 1,0 100000000,0") == [
    "{"#".repeat(32)}+{"#".repeat(32)}",
    "",
    "# in both   + add to the brand   (-100000000,0 to 100000000,0, reduced)",
  ]
}

test "a picture fits a terminal at every scale" {
  size = each(1..70)
  lines = drawn("0,0 {size},{size}", "0,{size} {size},1")
  picture = lines[..lines.size - 2]
  expect picture.size <= 33 and picture.all(line => line.size <= 65)
}

type Sketches = List<Sketch> where it.size > 0

test "what's drawn as missing is what the model finds" (
  first: Sketches,
  second: Sketches,
  shift: (Place, Place),
  parts: Split,
) {
  (design, brand) = (Mark(strokes_of(first)).strokes, Mark(strokes_of(second)).strokes)
  movement = Movement { orientation: :upright, shift: FinePoint { x: shift.0, y: shift.1, parts } }
  fixed = design.map(stroke => shifted(stroke, FinePoint { x: 0, y: 0, parts }))
  moved = brand.map(stroke => movement.apply(stroke))
  missing = fixed.flat_map(stroke => gaps(stroke, moved))

  design_ink = magnified(ink(design), parts)
  brand_ink = follow(movement.describe(), ink(brand), parts)
  expect traced(format_strokes(missing), parts) == design_ink.difference(brand_ink)
  expect draw(design, brand, movement).any(line => line.contains("o add to the design"))
    == not design_ink.has_all(brand_ink)
}
