import ./marks { Mark }
import ./model {
  Dot, FewSketches, Link, Place, Sketch, Sketches, Split, follow, ink, magnified, strokes_of,
  traced,
}
import ./movements { Orientation, Shift, at_own_size, no_shift }
import ./notation { parse_design }
import ./report { format_strokes }

fn drawn(design: Str, brand: Str, shift: Shift = no_shift) -> List<Text> {
  movement = at_own_size(:upright, shift)
  draw(parse_design(design).strokes, parse_design(brand).strokes, movement)
}

test "only the missing part of a stroke is shown as added" {
  expect drawn("0,2 2,2; 1,2 1,0", "0,2 1,2 1,0 2,0") == [
    "####+++++",
    "    #",
    ".   #   .",
    "    #",
    ".   ooooo",
    "",
    "# in both   + add to the brand   o add to the design   (0,0 to 2,2)",
  ]
}

test "sloping strokes, below and left of 0,0" {
  expect drawn("-2,0 -1,-2 1,0", "-2,0 -1,-2") == [
    "#   .   .   +",
    " #        +",
    ". # .   +   .",
    "   #  +",
    ".   +   .   .",
    "",
    "# in both   + add to the brand   (-2,-2 to 1,0)",
  ]
}

test "ends between grid points go to the nearest character, in a frame of whole squares" {
  expect drawn("0,0 1,0", "0,0 1,0", FinePoint { x: -1, y: -2, parts: 3 }) == [
    ".   +++++",
    "   ooooo",
    ".   .   .",
    "",
    "+ add to the brand   o add to the design   (-1,-1 to 1,0)",
  ]
}

test "a huge mark is reduced, and a tiny gap in it still shows" {
  expect drawn("-100000000,0 100000000,0", "-100000000,0 0,0; 1,0 100000000,0") == [
    "{"#".repeat(32)}+{"#".repeat(32)}",
    "",
    "# in both   + add to the brand   (-100000000,0 to 100000000,0, reduced)",
  ]
}

test "an end that's halfway between two characters goes right or up" {
  expect drawn("0,0 0,1", "0,0 1,0", FinePoint { x: 1, y: 2, parts: 8 })[..3]
    == ["+   .   .", "+ooooo", "+   .   ."]
}

test "where two missing parts cross, the one that the design lacks shows" {
  expect drawn("0,1 2,1", "1,0 1,2")[2] == "++++o++++"
}

test "a stroke for the brand still shows where one for the design has all of its characters" {
  expect drawn("0,0 1,0; 0,1 1,1", "0,0 5,1; 0,1 1,1") == [
    "#####   .   .  oooooo",
    "     oooooooooo",
    "*****   .   .   .   .",
    "",
    "# in both   o add to the design   * add to each   (0,0 to 5,1)",
  ]
}

test "a picture fits a terminal at every scale" {
  size = each(1..70)
  lines = drawn("0,0 {size},{size}", "0,{size} {size},1")
  picture = lines[..lines.size - 2]
  expect picture.size <= 33 and picture.all(line => line.size <= 65)
}

test "what's drawn as missing is what the model finds" (
  first: Sketches,
  second: Sketches,
  shift: (Place, Place),
  parts: Split,
  other_scale: Split,
) {
  set_time_limit(120s)
  (design, brand) = (Mark(strokes_of(first)).strokes, Mark(strokes_of(second)).strokes)
  scale = each(parts, other_scale)
  transform = Transform { scale, x: shift.0, y: shift.1, parts }
  movement = Movement { orientation: :upright, transform }
  fixed = design.map(stroke => transformed(stroke, Transform { scale: parts, x: 0, y: 0, parts }))
  moved = brand.map(stroke => movement.apply(stroke))
  missing = uncovered(fixed, parts, moved)

  design_ink = magnified(ink(design), parts)
  brand_ink = follow(movement.describe(), ink(brand), parts)
  expect traced(format_strokes(missing), parts) == design_ink.difference(brand_ink)
  expect traced(format_strokes(uncovered(moved, scale, fixed)), parts)
    == brand_ink.difference(design_ink)

  text = draw(design, brand, movement).join("\n")
  for_each = text.contains("* add to each")
  expect (for_each or text.contains("o add to the design")) == not design_ink.has_all(brand_ink)
  expect (for_each or text.contains("+ add to the brand")) == not brand_ink.has_all(design_ink)
}

// A picture as its reader sees it. Its units are small enough to measure characters and links
// alike.
data Picture {
  characters: List<(Dot, u8)>,
  low: Dot,
  units_per_part: Int,
  units_per_character: Int,
}

fn read_picture(lines: [Text], parts: Int) -> Picture {
  caption = lines[lines.size - 1]
  frame = caption.cut('(').1 else panic("no frame")
  [first, "to", last] =
    frame.trim_suffix(")").trim_suffix(", reduced").words().list() else panic("no corners")
  (low, high) = (model.dot(first, parts), model.dot(last, parts))
  squares = max(high.0 - low.0, high.1 - low.1) / parts
  expect caption.ends_with(", reduced)") == (squares > 32)

  size = squares * parts
  var characters = List<(Dot, u8)>()
  for row, line in lines[..lines.size - 2].reversed() {
    for column, symbol in line.bytes {
      if symbol is not ' ' | '.' { characters.push(((column * size, row * size), symbol)) }
    }
  }

  rows = if squares <= 16 { 2 * squares } else { min(squares, 32) }
  Picture { characters, low, units_per_part: rows, units_per_character: size }
}

// Whether the link passes within this many characters of the spot, both across and up.
fn Picture.is_near(self, link: Link, spot: Dot, characters: Int) -> Bool {
  (start, end) = link
  x = 2 * (start.0 - @low.0) * @units_per_part - spot.0
  y = (start.1 - @low.1) * @units_per_part - spot.1
  (run, rise) = (2 * (end.0 - start.0) * @units_per_part, (end.1 - start.1) * @units_per_part)
  reach = characters * @units_per_character
  max(x, min(y, y + rise)) <= reach
    and min(x + run, max(y, y + rise)) >= -reach
    and (run * y - rise * x).abs() <= reach * (run + rise.abs())
}

fn layers_under(symbol: u8) -> List<Int> {
  match symbol {
    '#' => [0]
    '+' => [1]
    'o' => [2]
    '*' => [1, 2]
    else => panic("not a symbol")
  }
}

// Each symbol is beside ink of its own kind, and all ink shows, unless a later symbol hides it.
fn expect_true_picture(design: [Stroke], brand: [Stroke], movement: Movement) {
  parts = movement.transform.parts
  picture = read_picture(draw(design, brand, movement), parts)
  (fixed, moved) = (magnified(ink(design), parts), follow(movement.describe(), ink(brand), parts))
  layers = [fixed.intersection(moved), fixed.difference(moved), moved.difference(fixed)]
  for (spot, symbol) in picture.characters {
    for layer in layers_under(symbol) {
      expect layers[layer].any(link => picture.is_near(link, spot, 1))
    }
  }

  for layer, links in layers {
    shown = picture.characters.filter(((_, symbol)) => "#+o*"[layer..].has(symbol))
    expect links.all(link => shown.any(((spot, _)) => picture.is_near(link, spot, 2)))
  }
}

test "a missing part has no # beside it, where its ends are rounded" {
  (design, brand) = (parse_design("-2,-1 4,2; 0,1 2,-3"), parse_design("2,1 0,0 1,-2"))
  movement = at_own_size(:upright, FinePoint { x: 2, y: 1, parts: 5 })
  expect_true_picture(design.strokes, brand.strokes, movement)
}

test "a short stroke shows beside a long one, at every scale" {
  (design, brand) = ("0,0 {each("1,0", "0,1")}", "0,0 {each(1..70)},{each(1, 20)}")
  lines = drawn(design, brand)
  key = lines[lines.size - 1]
  expect key.contains("+ add to the brand") != key.contains("* add to each")
  expect key.contains("o add to the design")

  in_place = at_own_size(:upright, no_shift)
  expect_true_picture(parse_design(design).strokes, parse_design(brand).strokes, in_place)
}

type Scale = Int where 1 <= it <= 12

fn enlarged(sketches: [Sketch], scale: Int) -> List<Stroke> {
  links = model.moved(ink(strokes_of(sketches)), ((x, y)) => (x * scale, y * scale))
  Mark(links.map(model.stroke_of)).strokes
}

test "every character is where the model has ink of its kind" (
  first: FewSketches,
  second: FewSketches,
  scale: Scale,
  orientation: Orientation,
  distance: Place,
  parts: Split,
) {
  set_time_limit(120s)

  // The brand has the design's first stroke and slides along it, so that the two partly overlap.
  (design, brand) = (enlarged(first, scale), enlarged([first[0]] + second, scale))
  slope = first[0].slope
  shift = FinePoint { x: slope.dx * distance * scale, y: slope.dy * distance * scale, parts }
  expect_true_picture(design, brand, at_own_size(:upright, shift))
  expect_true_picture(design, brand, at_own_size(orientation, shift))
}

test "a scaled brand is drawn where the model has it" (
  design: FewSketches,
  extra: Sketch,
  scale: Split,
  parts: Split,
) {
  set_time_limit(120s)

  // The start of the first stroke stays in place, so that the two marks partly overlap.
  Sketch { x, y, .. } = design[0]
  transform = Transform { scale, x: x * (parts - scale), y: y * (parts - scale), parts }
  movement = Movement { orientation: :upright, transform }
  expect_true_picture(enlarged(design, 1), enlarged(design + [extra], 1), movement)
}
