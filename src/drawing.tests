import ./marks { Mark }
import ./model { Sketch, ink, links_of, strokes_of }
import ./notation { parse_design }

fn drawn(design: Str, brand: Str) -> List<Text> {
  draw(parse_design(design).strokes, parse_design(brand).strokes)
}

test "only the missing part of a stroke is shown as added" {
  expect drawn("0,2 2,2; 1,2 1,0", "0,2 1,2 1,0 2,0") == [
    "####+++++",
    "    #",
    ".   #   .",
    "    #",
    ".   ooooo",
    "",
    "# in both   + add to the brand   o add to the design   (0,0 to 2,2)",
  ]
}

test "sloping strokes, below and left of 0,0" {
  expect drawn("-2,0 -1,-2 1,0", "-2,0 -1,-2") == [
    "#   .   .   +",
    " #        +",
    ". # .   +   .",
    "   #  +",
    ".   +   .   .",
    "",
    "# in both   + add to the brand   (-2,-2 to 1,0)",
  ]
}

test "a huge mark is reduced, and a tiny gap in it still shows" {
  expect drawn("-100000000,0 100000000,0", "-100000000,0 0,0; 1,0 100000000,0") == [
    "{"#".repeat(32)}+{"#".repeat(32)}",
    "",
    "# in both   + add to the brand   (-100000000,0 to 100000000,0, reduced)",
  ]
}

test "a picture fits a terminal at every scale" {
  size = each(1..70)
  lines = drawn("0,0 {size},{size}", "0,{size} {size},1")
  picture = lines[..lines.size - 2]
  expect picture.size <= 33 and picture.all(line => line.size <= 65)
}

type Sketches = List<Sketch> where it.size > 0

test "what's drawn as missing is what the model finds" (first: Sketches, second: Sketches) {
  design = Mark(strokes_of(first)).strokes
  brand = Mark(strokes_of(second)).strokes
  missing = design.flat_map(stroke => gaps(stroke, brand))
  expect Set.of(missing.flat_map(links_of)) == ink(design).difference(ink(brand))
  expect draw(design, brand).any(line => line.contains("o add to the design"))
    == not ink(design).has_all(ink(brand))
}
