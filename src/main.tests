// These tests run the real main on a simulated machine.
import server/scenarios { CommandResult, run_command, start_command, write_file }
import ./model { Printed, Sketch, closest, strokes_of }

with scenarios

const box = "0,0 2,0 2,2 0,2 0,0"
const letter_u = "0,2 0,0 2,0 2,2"

const three_brands = """
  # Three brands
  Tall T: 2,0 2,3; 0,3 4,3
  Plain L: 0,2 0,0 2,0
  Box: 5,5 7,5 7,7 5,7 5,5
  """

const sample_register: Str = embed "../examples/register.txt"

// Starts a new machine, with `three_brands` in the file "register" and `letter_u` in the file "u".
fn with_tool(scene: fn()) {
  scenarios.run(main, autostart: false, files: [("register", three_brands), ("u", letter_u)], scene)
}

// Runs the tool once on such a machine, after writing any other files.
fn run_tool(arguments: Str, input: Str = "", files: [(Str, [u8])] = []) -> CommandResult {
  var run = CommandResult {}
  with_tool(() => {
    for (name, contents) in files { write_file(name, contents) }
    run = run_command(arguments, input: input)
  })

  run
}

// Runs the tool with the design on standard input, and just these brands in the register.
fn compared(design: Str, brands: Str, options: Str = "") -> CommandResult {
  run_tool("register - {options}", input: design, files: [("register", brands)])
}

fn clear(stdout: Str, stderr: Str = "") -> CommandResult {
  CommandResult { exit_code: 0, stdout, stderr }
}

fn not_clear(stdout: Str, stderr: Str = "") -> CommandResult {
  CommandResult { exit_code: 1, stdout, stderr }
}

fn refusal(message: Str) -> CommandResult {
  CommandResult { exit_code: 2, stderr: "brand-clash: {message}\n" }
}

fn line_break_refusal(line_number: Int) -> CommandResult {
  cures = "join the lines if they're one path, or add ';' if they're two"
  refusal("standard input: line {line_number}: there's no ';' since the last point: {cures}")
}

fn warning(message: Str) -> Text { "brand-clash: register: {message}\n" }

type FewStrokes = List<Sketch> where 1 <= it.size <= 3
type FewBrands = List<FewStrokes> where 2 <= it.size <= 4

// What follows the label, on the line that has it.
fn labeled(entry: Str, label: Str) -> Text {
  entry.lines().filter_map(line => line.strip_prefix("  {label}: ")).join("")
}

fn printed_in(entry: Str) -> Printed {
  Printed {
    movement: labeled(entry, "Movement of the brand"),
    add_to_design: labeled(entry, "Add to the design"),
    add_to_brand: labeled(entry, "Add to the moved brand"),
  }
}

test "clashes are listed with the most serious first" {
  expect run_tool("register u") == not_clear("""
    The design contains Plain L (line 3), 1 stroke apart
      Movement of the brand: none
      Add to the moved brand: 2,0 2,2

        #   .   +
        #       +
        #   .   +
        #       +
        ########+

        # in both   + add to the brand   (0,0 to 2,2)

    The design is contained in Box (line 4), 1 stroke apart
      Movement of the brand: shift by -5,-5
      Add to the design: 0,2 2,2

        ooooooooo
        #       #
        #   .   #
        #       #
        #########

        # in both   o add to the design   (0,0 to 2,2)

    NOT CLEAR: 2 clashes among 3 registered brands

    """)
}

test "the example in README.md" {
  run = compared("0,0 0,4 3,4; 0,2 2,2 2,0\n", sample_register, "--near 1")
  expect run == not_clear("""
    The design contains Plain F (line 3), 1 stroke apart
      Movement of the brand: none
      Add to the moved brand: 2,0 2,2

        #############
        #
        #   .   .   .
        #
        ########+   .
        #       +
        #   .   +   .
        #       +
        #   .   +   .

        # in both   + add to the brand   (0,0 to 3,4)

    NOT CLEAR: 1 clash among 7 registered brands

    """)
}

test "a design that's unlike any brand is clear" {
  expect run_tool("register -", input: "0,4 2,0 4,4")
    == clear("CLEAR: no clashes among 3 registered brands\n")
}

test "--near says how many strokes are a few" {
  expect run_tool("register u --near 3").stdout
    .contains("The design is close to Tall T (line 2), 3 strokes apart\n")
  expect run_tool("register u --near 0") == run_tool("register u")
}

test "a design entered in pieces gets the same report" {
  expect run_tool("register -", input: "2,2 2,1; 1,0 2,0 2,2;\n0,1 0,2; 1,0 0,0 0,1")
    == run_tool("register u")
}

test "equally serious clashes keep the register's order" {
  run = compared(letter_u, "Z: {letter_u}\nA: 0,0 0,2 2,2 2,0")
  expect run.stdout.lines().filter(line => line.starts_with("The"))
    == ["The design is identical to Z (line 1)", "The design is identical to A (line 2)"]
}

test "input that can't be read gets no verdict" {
  expect run_tool("torn u", files: [("torn", "{three_brands}\nBar: 0,0")])
    == refusal("torn: line 5: the stroke from 0,0 needs a second point")
  expect run_tool("missing u") == refusal("missing: no such file or folder")
  expect run_tool("register binary", files: [("binary", [u8(255)])])
    == refusal("binary: it isn't UTF-8")
  expect run_tool("register -", input: "") == refusal("standard input: there are no strokes")
  expect run_tool("register u --near=-1").exit_code == 2
  expect run_tool("register").exit_code == 2
}

test "a reader that goes away ends the tool with 141" {
  with_tool(() => {
    process = start_command("register u")
    process.close_output()
    expect process.wait_for_exit(1m) == 141
  })
}

test "an X contains one with shorter arms, half a square along" {
  run = compared("0,0 4,4; 0,4 4,0", "Small X: 0,0 3,3; 0,3 3,0")
  expect run == not_clear("""
    The design contains Small X (line 1), 2 strokes apart
      Movement of the brand: shift by 1/2,1/2
      Add to the moved brand: 0,0 4,4; 0,4 4,0

        +   .   .   .   +
          +           +
        .   #   .   #   .
              #   #
        .   .   #   .   .
              #   #
        .   #   .   #   .
          +           +
        +   .   .   .   +

        # in both   + add to the brand   (0,0 to 4,4)

    NOT CLEAR: 1 clash among 1 registered brand

    """)
}

test "a V is found where two strokes cross between grid points" {
  run = compared("0,0 3,3; 0,3 3,0", "Small V: 0,1 1,0 2,1")
  expect run == not_clear("""
    The design contains Small V (line 1), 2 strokes apart
      Movement of the brand: shift by 1/2,3/2
      Add to the moved brand: 0,0 3,3; 0,3 3,0

        +   .   .   +
          +       +
        .   #   #   .
              +
        .   +   +   .
          +       +
        +   .   .   +

        # in both   + add to the brand   (0,0 to 3,3)

    NOT CLEAR: 1 clash among 1 registered brand

    """)
}

test "strokes to add may end between grid points, and the frame widens to hold them" {
  run = compared("0,0 2,2; 0,2 2,0", "Small X: 0,0 3,3; 0,3 3,0")
  expect run == not_clear("""
    The design is contained in Small X (line 1), 2 strokes apart
      Movement of the brand: shift by -1/2,-1/2
      Add to the design: -1/2,-1/2 5/2,5/2; -1/2,5/2 5/2,-1/2

        .   .   .   .   .
          o           o
        .   o   .   o   .
              #   #
        .   .   #   .   .
              #   #
        .   o   .   o   .
          o           o
        .   .   .   .   .

        # in both   o add to the design   (-1,-1 to 3,3)

    NOT CLEAR: 1 clash among 1 registered brand

    """)
}

test "a brand is turned and then shifted by part of a square" {
  run = compared("0,0 3,6; 0,6 3,0", "Lazy V: 0,0 2,1 0,2")
  expect run == not_clear("""
    The design contains Lazy V (line 1), 2 strokes apart
      Movement of the brand: turn 90 degrees anticlockwise about 0,0, then shift by 5/2,1
      Add to the moved brand: 0,0 3,6; 0,6 3,0

        +   .   .   +
         +         +
        . + .   . + .
           +     +
        .   +   +   .
             + +
        .   . + .   .
             # #
        .   #   #   .
           #     #
        . + .   . + .
         +         +
        +   .   .   +

        # in both   + add to the brand   (0,0 to 3,6)

    NOT CLEAR: 1 clash among 1 registered brand

    """)
}

test "a near miss is found between grid points" {
  run = compared("0,0 4,4; 1,3 3,1", "Small X: 0,0 3,3; 0,3 3,0")
  expect run == not_clear("""
    The design is close to Small X (line 1), 2 strokes apart
      Movement of the brand: shift by 1/2,1/2
      Add to the moved brand: 0,0 4,4
      Add to the design: 1/2,7/2 7/2,1/2

        .   .   .   .   +
          o           +
        .   o   .   #   .
              #   #
        .   .   #   .   .
              #   #
        .   #   .   o   .
          +           o
        +   .   .   .   .

        # in both   + add to the brand   o add to the design   (0,0 to 4,4)

    NOT CLEAR: 1 clash among 1 registered brand

    """)
}

test "a whole shift comes before an equally good one with less of a turn" {
  run = compared("0,0 3,3; 0,3 3,0; 0,4 2,6 4,4", "Small V: 0,1 1,0 2,1")
  expect run == not_clear("""
    The design contains Small V (line 1), 4 strokes apart
      Movement of the brand: turn 180 degrees anticlockwise about 0,0, then shift by 3,6
      Add to the moved brand: 0,0 3,3; 0,3 3,0; 0,4 2,6; 2,6 4,4

        .   .   #   .   .
              #   #
        .   +   .   +   .
          +           +
        +   .   .   .   +

        +   .   .   +   .
          +       +
        .   +   +   .   .
              +
        .   +   +   .   .
          +       +
        +   .   .   +   .

        # in both   + add to the brand   (0,0 to 4,6)

    NOT CLEAR: 1 clash among 1 registered brand

    """)
}

test "a V that's too wide for an X is clear of it" {
  expect compared("0,0 3,3; 0,3 3,0", "Wide V: 0,2 2,0 4,2")
    == clear("CLEAR: no clashes among 1 registered brand\n")
}

test "a shift may be in thirds" {
  run = compared("0,0 4,4; 0,5 2,1", "Tick: 0,2 1,0 2,1")
  expect run.exit_code == 1
  expect run.stdout.starts_with("The design contains Tick (line 1), 2 strokes apart\n")
  expect run.stdout.contains("  Movement of the brand: shift by 2/3,5/3\n")
}

test "a whole report reads as the model says" (own: FewStrokes, brands: FewBrands) {
  set_time_limit(120s)
  strokes = strokes_of(own + brands[1])
  design = model.ink(strokes)

  var lines = List<Text>(), clashing = List<(model.Standing, Int)>()
  for at, sketches in brands {
    lines.push("Brand {at}: {notation.format_strokes(strokes_of(sketches))}")
    (kind, apart) = closest(design, model.ink(strokes_of(sketches))).standing
    if kind < 3 or apart <= 4 { clashing.push(((kind, apart), at)) }
  }

  run = compared(notation.format_strokes(strokes), lines.join("\n# A comment\n"), "--near 4")
  entries = run.stdout.split_text("The design ")
  expect run.exit_code == 1 and entries.size == clashing.size + 1

  for place, (best, at) in clashing.sorted() {
    entry = entries[place + 1]
    relation = ["is identical to", "contains", "is contained in", "is close to"][best.0]
    expect entry.starts_with("{relation} Brand {at} (line {2 * at + 1})")
    printed_in(entry).expect_true(design, model.ink(strokes_of(brands[at])), best)
  }
}

test "a box that's drawn twice as large is identical" {
  run = compared("0,0 4,0 4,4 0,4 0,0", "Box: {box}", "--scale 2")
  expect run == not_clear("""
    The design is identical to Box (line 1) scaled by 2
      At its own size: no clash
      Movement of the brand: scale by 2 about 0,0

        #################
        #               #
        #   .   .   .   #
        #               #
        #   .   .   .   #
        #               #
        #   .   .   .   #
        #               #
        #################

        # in both   (0,0 to 4,4)

    NOT CLEAR: 1 clash among 1 registered brand, at scales 1/2 to 2

    """)
}

test "a factor outside the range isn't tried, and the range is printed in lowest terms" {
  expect compared("0,0 4,0 4,4 0,4 0,0", "Box: {box}", "--scale 6/4")
    == clear("CLEAR: no clashes among 1 registered brand, at scales 2/3 to 3/2\n")
}

test "a scaled clash replaces a less serious one, and a tie stays at the brand's own size" {
  brands = "Small V: 0,1 1,0 2,1\nSmall X: 0,0 3,3; 0,3 3,0"
  run = compared("0,0 4,4; 0,4 4,0", brands, "--scale 3/2")
  expect run == not_clear("""
    The design is identical to Small X (line 2) scaled by 4/3
      At its own size: also clashes
      Movement of the brand: scale by 4/3 about 0,0

        #   .   .   .   #
          #           #
        .   #   .   #   .
              #   #
        .   .   #   .   .
              #   #
        .   #   .   #   .
          #           #
        #   .   .   .   #

        # in both   (0,0 to 4,4)

    The design contains Small V (line 1), 2 strokes apart
      Movement of the brand: shift by 1,2
      Add to the moved brand: 0,0 4,4; 0,4 4,0

        +   .   .   .   +
          +           +
        .   +   .   +   .
              #   #
        .   .   +   .   .
              +   +
        .   +   .   +   .
          +           +
        +   .   .   .   +

        # in both   + add to the brand   (0,0 to 4,4)

    NOT CLEAR: 2 clashes among 2 registered brands, at scales 2/3 to 3/2

    """)
}

test "a wedge is scaled to fit where three strokes cross" {
  run = compared("0,1 7,1; 1,0 1,4; 0,3 6,0", "Wedge: 0,0 2,0 0,4 0,0", "--scale 2")
  expect run == not_clear("""
    The design contains Wedge (line 1) scaled by 3/4, 3 strokes apart
      At its own size: no clash
      Movement of the brand: scale by 3/4 about 0,0, then mirror x to -x, then turn 270 degrees anticlockwise about 0,0, then shift by 1,1
      Add to the moved brand: 0,1 7,1; 0,3 6,0; 1,0 1,4

        .   +   .   .   .   .   .   .
            +
        +++ +   .   .   .   .   .   .
           ++##
        .   #  #### .   .   .   .   .
            #      ####
        +++++###########+++++++++++++
            +              ++++
        .   +   .   .   .   .  ++   .

        # in both   + add to the brand   (0,0 to 7,4)

    NOT CLEAR: 1 clash among 1 registered brand, at scales 1/2 to 2

    """)
}

test "a shrunken brand's strokes to add are fractions" {
  run = compared(box, "Box Tail: 0,0 3,0 3,3 0,3 0,0; 3,1 5,1", "--scale 2 --near 0")
  expect run == not_clear("""
    The design is contained in Box Tail (line 1) scaled by 2/3, 1 stroke apart
      At its own size: no clash
      Movement of the brand: scale by 2/3 about 0,0
      Add to the design: 2,2/3 10/3,2/3

        #########   .   .
        #       #
        #   .   #   .   .
        #       oooooo
        #########   .   .

        # in both   o add to the design   (0,0 to 4,2)

    NOT CLEAR: 1 clash among 1 registered brand, at scales 1/2 to 2

    """)
}

test "a near miss is found at another size" {
  run = compared("0,0 3,0 3,3 0,3 0,0; 0,1 3,1", "Flag Box: {box}; 2,2 3,3", "--scale 2")
  expect run == not_clear("""
    The design is close to Flag Box (line 1) scaled by 3/2, 2 strokes apart
      At its own size: no clash
      Movement of the brand: scale by 3/2 about 0,0
      Add to the moved brand: 0,1 3,1
      Add to the design: 3,3 9/2,9/2

        .   .   .   .   .   .
                          o
        .   .   .   .   o   .
                      o
        ############o   .   .
        #           #
        #   .   .   #   .   .
        #           #
        +++++++++++++   .   .
        #           #
        #############   .   .

        # in both   + add to the brand   o add to the design   (0,0 to 5,5)

    NOT CLEAR: 1 clash among 1 registered brand, at scales 1/2 to 2

    """)
}

test "of two factors that are as near 1, the larger is reported" {
  run = compared("0,0 1,0 1,1 0,1 0,0; 2,0 6,0 6,4 2,4 2,0", "Box: {box}", "--scale 2")
  expect run == not_clear("""
    The design contains Box (line 1) scaled by 2, 4 strokes apart
      At its own size: no clash
      Movement of the brand: scale by 2 about 0,0, then shift by 2,0
      Add to the moved brand: 0,0 0,1; 0,0 1,0; 0,1 1,1; 1,0 1,1

        .   .   #################
                #               #
        .   .   #   .   .   .   #
                #               #
        .   .   #   .   .   .   #
                #               #
        +++++   #   .   .   .   #
        +   +   #               #
        +++++   #################

        # in both   + add to the brand   (0,0 to 6,4)

    NOT CLEAR: 1 clash among 1 registered brand, at scales 1/2 to 2

    """)
}

test "with other sizes, a coordinate past 1,000 in either file gets no verdict" {
  expect compared(letter_u, "Box: {box}\nFar: 0,0 1001,0", "--scale 2")
    == refusal("register: line 2: 1001,0 has a coordinate more than 1,000 from 0")
  expect compared("0,0 0,-1001", "", "--scale 100/99")
    == refusal("standard input: line 1: 0,-1001 has a coordinate more than 1,000 from 0")
}

test "--scale 1 is the same as no option" {
  option = each("--scale 1", "--scale 7/7")
  brands = "{three_brands}\nFar: 5000,0 5002,0\nLarge U: 0,4 0,0 4,0 4,4"
  expect compared(letter_u, brands, option) == compared(letter_u, brands)
}

test "any other --scale is a wrong argument" {
  value = each("0", "11", "2/3", "1.5", "101/100", "")
  rule = "must be from 1 to 10, such as 2 or 3/2, written with numbers from 1 to 100"
  expect run_tool("register u --scale={value}") == refusal("--scale {rule} (see --help)")
}

test "--brief prints a line for a clash, and then the last line" {
  run = compared("0,0 0,4 3,4; 0,2 2,2 2,0", "Plain F: 0,0 0,4 3,4; 0,2 2,2", "--brief")
  expect run == not_clear("""
    The design contains Plain F (line 1), 1 stroke apart. Movement: none
    NOT CLEAR: 1 clash among 1 registered brand

    """)
}

test "the short list has the most serious clash first, and no blank lines" {
  brands = """
    Flag Box: {box}; 2,2 3,3
    Window: {box}; 0,1 4,1; 1,0 1,1
    # Lapsed: 0,0 2,0
    Big X: 0,0 9,9; 0,9 9,0
    Box: 5,5 7,5 7,7 5,7 5,5
    Pot: {box}; 0,1 4,1
    """

  stdout = """
    The design is identical to Pot (line 6). Movement: none
    The design contains Box (line 5), 1 stroke apart. Movement: shift by -5,-5
    The design is contained in Window (line 2), 1 stroke apart. Movement: none
    The design is close to Flag Box (line 1), 2 strokes apart. Movement: none
    NOT CLEAR: 4 clashes among 5 registered brands

    """

  stderr = warning("1 comment reads as a brand and wasn't checked: line 3")
  expect compared("{box}; 0,1 4,1", brands, "--brief") == not_clear(stdout, stderr)
}

test "the short list's shifts are decimals" {
  run = compared("0,0 4,4; 0,4 4,0", "Small X: 1,0 4,3; 1,3 4,0", "--brief")
  expect run == not_clear("""
    The design contains Small X (line 1), 2 strokes apart. Movement: shift by -0.5,0.5
    NOT CLEAR: 1 clash among 1 registered brand

    """)
}

test "the short list's factors are decimals, and its last line keeps its fractions" {
  run = compared("0,1 7,1; 1,0 1,4; 0,3 6,0", "Wedge: 0,0 2,0 0,4 0,0", "--scale 2 --brief")
  expect run == not_clear("""
    The design contains Wedge (line 1) scaled by 0.75, 3 strokes apart. Movement: scale by 0.75 about 0,0, then mirror x to -x, then turn 270 degrees anticlockwise about 0,0, then shift by 1,1
    NOT CLEAR: 1 clash among 1 registered brand, at scales 1/2 to 2

    """)
}

test "a decimal keeps a zero after its point, but not at its end" {
  run = compared("0,0 21,0 21,21 0,21 0,0", "Box: 1,2 21,2 21,22 1,22 1,2", "--scale 3/2 --brief")
  expect run == not_clear("""
    The design is identical to Box (line 1) scaled by 1.05. Movement: scale by 1.05 about 0,0, then shift by -1.05,-2.1
    NOT CLEAR: 1 clash among 1 registered brand, at scales 2/3 to 3/2

    """)
}

test "a whole factor has no point in the short list" {
  run = compared("0,0 20,0 20,20 0,20 0,0", "Box: {box}", "--scale 10 --brief")
  expect run == not_clear("""
    The design is identical to Box (line 1) scaled by 10. Movement: scale by 10 about 0,0
    NOT CLEAR: 1 clash among 1 registered brand, at scales 1/10 to 10

    """)
}

test "a clear design's short list is just the last line" {
  expect compared("0,0 4,0 4,4 0,4 0,0", "Box: {box}", "--scale 3/2 --brief")
    == clear("CLEAR: no clashes among 1 registered brand, at scales 2/3 to 3/2\n")
}

test "the short list doesn't round a factor, since the clash wouldn't hold" {
  run = compared(box, "Box: 1,3 4,3 4,6 1,6 1,3", "--scale 2 --brief")
  expect run == not_clear("""
    The design is identical to Box (line 1) scaled by 2/3. Movement: scale by 2/3 about 0,0, then shift by -2/3,-2
    NOT CLEAR: 1 clash among 1 registered brand, at scales 1/2 to 2

    """)
}

test "nor does the short list round a shift" {
  run = compared("0,0 4,4; 0,5 2,1", "Tick: 0,2 1,0 2,1", "--brief")
  expect run == not_clear("""
    The design contains Tick (line 1), 2 strokes apart. Movement: shift by 2/3,5/3
    NOT CLEAR: 1 clash among 1 registered brand

    """)
}

test "--brief goes with --near" {
  expect run_tool("register u --brief --near 3") == not_clear("""
    The design contains Plain L (line 3), 1 stroke apart. Movement: none
    The design is contained in Box (line 4), 1 stroke apart. Movement: shift by -5,-5
    The design is close to Tall T (line 2), 3 strokes apart. Movement: turn 90 degrees anticlockwise about 0,0, then shift by 3,-2
    NOT CLEAR: 3 clashes among 3 registered brands

    """)
}

test "--brief doesn't change an error" {
  brands = "Box: {box}\nBar 0,0 4,0"
  run = compared(box, brands, "--brief")
  expect run.exit_code == 2 and run.stdout == "" and run.stderr.contains("line 2")
  expect run == compared(box, brands)
}

test "a design whose line was wrapped gets no verdict" {
  expect compared("0,2 1,4 2,2 0,2 0,0 2,0 2,2\n", "Box: {box}\n").exit_code == 1
  expect compared("0,2 1,4 2,2 0,2 0,0\n2,0 2,2\n", "Box: {box}\n") == line_break_refusal(2)
}

test "a blank line doesn't end a path, and nor does a semicolon in a comment" {
  design = "0,0 2,0 2,2\n\n# top; then left\n2,2 0,2 0,0\n"
  expect compared(design, "Box: {box}\n", "--brief") == line_break_refusal(4)
}

test "a semicolon may end a line, start one or have its own" {
  design = "# a box: 0,0 2,0\n0,0 2,0;\n\n2,0 2,2\n# top\n; 2,2 0,2\n;\n0,2 0,0\n"
  run = compared(design, "Box: {box}\n", "--brief")
  expect run == not_clear("""
    The design is identical to Box (line 1). Movement: none
    NOT CLEAR: 1 clash among 1 registered brand

    """)
}

test "a brand that was joined to the end of a comment gets a warning" {
  expect compared("{box}\n", "Bar: 0,0 9,1\n# endBox: {box}\n") == clear(
    "CLEAR: no clashes among 1 registered brand\n",
    warning("1 comment reads as a brand and wasn't checked: line 2"),
  )
}

test "so does one after a tab, or in an indented comment" {
  expect compared("0,0 4,0\n", "#\t12: 0,0 4,0\n# Fee: 1,000\n  # 13: 0,0 4,0\n") == clear(
    "CLEAR: no clashes among 0 registered brands\n",
    warning("2 comments read as brands and weren't checked: lines 1, 3"),
  )
}

test "the warning is the same under every option, so --scale's limit doesn't hide a comment" {
  brands = """
    # Date: MayBar: 0,0 2,0
    # Far: 0,0 5000,0
    # Old: 0,0 4,0 lapsed
    Box: 0,0 3,0 3,3 0,3 0,0

    """

  stdout = """
    The design is identical to Box (line 4) scaled by 2/3. Movement: scale by 2/3 about 0,0
    NOT CLEAR: 1 clash among 1 registered brand, at scales 1/2 to 2

    """

  stderr = warning("2 comments read as brands and weren't checked: lines 1, 2")
  expect compared("{box}\n", brands, "--scale 2 --brief") == not_clear(stdout, stderr)
  for options in ["--scale 1", "--scale 2", "--brief", "--near 9"] {
    expect compared(box, brands, options).stderr == stderr
  }
}

test "the warning lists every line in plain digits, however many there are" {
  listed = List.filled_by(1_200, at => "{at + 1}").join(", ")
  expect compared(box, "# Box: {box}\n".repeat(1_200)).stderr
    == warning("1,200 comments read as brands and weren't checked: lines {listed}")
}

test "there's no warning without a verdict, or for a design's comments" {
  expect compared(box, "# Box: {box}\nBar:") == refusal("register: line 2: there are no strokes")
  expect compared("0,0 2,0\n2,2 0,2", "# Box: {box}") == line_break_refusal(2)
  expect compared("# Box: {box}\n{box}", "").stderr == ""
}
