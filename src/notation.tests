import ./model { Sketch, strokes_of }
import ./report { format_strokes }

fn design_as_read(text: Str, limit: Limit = grid_limit) -> Text {
  mark = parse_design(text, limit) catch invalid { return invalid.message() }
  format_strokes(mark.strokes)
}

fn register_as_read(text: Str, limit: Limit = grid_limit) -> Text {
  register = parse_register(text, limit) catch invalid { return invalid.message() }
  register.brands.map(brand => "{brand.line_number}={brand.name}").join(", ")
}

test "a design's paths are split by semicolons, and then joined" {
  expect design_as_read("0,4 0,0 3,0") == "0,0 0,4; 0,0 3,0"
  expect design_as_read("# A bar\n\n-1,0\t1,0; 1,0 2,0;\r\n4,0 2,0") == "-1,0 4,0"
}

test "however a design is wrapped, it's the same mark, or else a path was broken and it's refused" {
  line_break = each("\n", "\r\n", " \n\n\t", "\n# top; 5,5 6,6;\n")
  words = "; 0,2 1,4 2,2 0,0 ; 2,0 4,0 ; ; 3,3 4,5 ;".words().list()
  whole = parse_design(words.join(" "))

  // Each bit of `breaks` says whether one of the spaces becomes a line break.
  for breaks in 0..1 << (words.size - 1) {
    var text = "{words[0]}", is_path_broken = false
    for at in 1..words.size {
      is_break = ((breaks >> (at - 1)) & 1) == 1
      text += if is_break { "{line_break}{words[at]}" } else { " {words[at]}" }
      if is_break and words[at - 1] != ";" and words[at] != ";" { is_path_broken = true }
    }

    if is_path_broken {
      expect parse_design(text) fails Invalid { .. }
    } else {
      expect parse_design(text) == whole
    }
  }
}

test "a design that can't be read is refused" {
  expect design_as_read(each("", "# nothing\n", ";")) == "there are no strokes"
  expect design_as_read("0,0 1,1\n2,2") == "line 2: the stroke from 2,2 needs a second point"
  expect design_as_read("0,0 1,1 1,1") == "line 1: the stroke from 1,1 ends where it starts"
  expect design_as_read("0,0 1,1\r2,2 3,0") == "line 1: there's a control character"
}

test "a missing semicolon is reported on the line that has the next point" {
  design =
    each("0,0 1,1\n\n \n2,2 3,0", "0,0 1,1;\n1,1 2,0\n# ;\n 2,2 3,0;", ";\n;\n;0,0 1,1\n2,2 3,0")
  expect design_as_read(design).starts_with("line 4: there's no ';' since the last point")
}

test "a point is two whole numbers" {
  word = each("1", "1,", ",1", "1,2,3", "1.5,2", "a,b", "99999999999999999999,0")
  expect design_as_read("0,0 {word}") == "line 1: expected a point such as 3,-1, but found '{word}'"
}

test "the edges of the grid" {
  corners = "-100000000,-100000000 100000000,100000000"
  expect design_as_read(corners) == corners

  word = each("100000001,0", "-100000001,0", "0,100000001", "0,-9223372036854775808")
  expect design_as_read("0,0 {word}")
    == "line 1: {word} has a coordinate more than 100,000,000 from 0"
}

test "a lower limit holds for both kinds of file, but not for a comment" {
  corners = "-1000,-1000 1000,1000"
  expect design_as_read(corners, 1_000) == corners
  expect register_as_read("# Lapsed: 0,0 1001,0\nA: {corners}", 1_000) == "2=A"

  word = each("1001,0", "-1001,0", "0,1001", "0,-1001", "100000001,0")
  message = "line 2: {word} has a coordinate more than 1,000 from 0"
  expect design_as_read("{corners}\n{word} 0,0", 1_000) == message
  expect register_as_read("A: {corners}\nB: 0,0 {word}", 1_000) == message
}

test "a register keeps each brand's name and line" {
  expect register_as_read("") == ""
  expect register_as_read("\u{feff}# Note: old\r\n#\n Peña Bar : 0,0 4,0\n\nPeña Bar:0,0 0,1")
    == "3=Peña Bar, 5=Peña Bar"
}

test "a brand is never taken for a comment or for part of a name" {
  expect register_as_read("#12: 0,0 4,0") == "1=#12"
  expect register_as_read("# Brands\rBar: 0,0 4,0\r") == "line 1: there's a control character"
  expect register_as_read("Bar: 0,0 4,0 Post: 0,0 0,4")
    == "line 1: expected a point such as 3,-1, but found 'Post:'"
}

test "a comment reads as a brand if strokes are all that follow its last colon" {
  comment = each("# Date: MayBox: 0,0 2,0", "\t#\t:;0,0 1,0; 1,1 -100000000,1; ", "# A:0,0 1,0\r\n")
  expect parse_register("\u{feff}{comment}", 1_000)
    == Register { brands: [], commented_brands: [1] }
}

test "no other comment does" {
  rest = each(
    "",
    "0,0 2,0",
    "Fee: 1,000",
    "A:",
    "A: ;",
    "A: 0,0 0,0",
    "A: 0,0 2,0; 3,3",
    "A: 0,0 100000001,0",
    "A: 0,0 2,0 lapsed",
    "A: 0,0 2,0:",
  )

  expect parse_register("# {rest}") == Register { brands: [], commented_brands: [] }
}

test "a brand that's joined to any comment is named" (
  note: Text,
  first: Sketch,
  rest: List<Sketch>,
) {
  line = "# {note.replace("\n", " ")}A: {format_strokes(strokes_of([first] + rest))}"
  if has_control_character(line) {
    expect register_as_read(line) == "line 1: there's a control character"
  } else {
    expect parse_register("B: 0,0 1,0\n\n{line}").commented_brands == [3]
  }
}

test "a line of nothing but control characters isn't blank" {
  line = each("\u{c}", " \r ", "\r\r")
  expect register_as_read("Bar: 0,0 4,0\n{line}\n") == "line 2: there's a control character"
  expect design_as_read("0,0 4,0\n{line}\n") == "line 2: there's a control character"
}

test "one bad line refuses the whole register" {
  expect register_as_read("Bar: 0,0 4,0\nBlank:") == "line 2: there are no strokes"
  expect register_as_read(each("0,0 4,0", " : 0,0 4,0"))
    == "line 1: expected a name and a colon, as in 'Bar: 0,0 4,0'"
}

test "printed strokes read back as the same mark" (first: Sketch, rest: List<Sketch>) {
  strokes = strokes_of([first] + rest)
  expect parse_design(format_strokes(strokes)) == Mark(strokes)
  expect parse_register("A: {format_strokes(strokes)}").brands
    == [Brand { name: "A", line_number: 1, mark: Mark(strokes) }]
}

test "a brand has every stroke of every path, however its line is spaced or ended" {
  (gap, ending) = (each(" ", "\t", "  "), each("", ";", "\n", " \r\n"))
  line = "A:0,0 0,4 3,4 3,2; ;0,2 2,2 ; +5,-0 06,1{ending}".replace(" ", gap)
  expect parse_register(line).brands.map(brand => format_strokes(brand.mark.strokes))
    == ["0,0 0,4; 0,2 2,2; 0,4 3,4; 3,2 3,4; 5,0 6,1"]
}

test "changing any one byte loses no brand without an error" {
  intact = "A: 0,0 4,0; -1,2 3,4 5,6\nB: 0,0 0,1\n"
  for at in 0..intact.size {
    for byte in 0..128 {
      var damaged = copy intact.bytes
      damaged[at] = u8(byte)
      register = parse_register(damaged.utf8_lossy()) catch _ { continue }
      expect register.brands.size == 2
    }
  }
}
