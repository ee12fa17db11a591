// The full report, with each brand at its own size.
import server/scenarios
import /src/main { clear, compared, letter_u, not_clear, run_tool }
import /src/model { Printed, Sketch, closest, strokes_of }
import /src/report { format_strokes }

with scenarios

type FewStrokes = List<Sketch> where 1 <= it.size <= 3
type FewBrands = List<FewStrokes> where 2 <= it.size <= 4

// What follows the label, on the line that has it.
fn labeled(entry: Str, label: Str) -> Text {
  entry.lines().filter_map(line => line.strip_prefix("  {label}: ")).join("")
}

fn printed_in(entry: Str) -> Printed {
  Printed {
    movement: labeled(entry, "Movement of the brand"),
    add_to_design: labeled(entry, "Add to the design"),
    add_to_brand: labeled(entry, "Add to the moved brand"),
  }
}

test "clashes are listed with the most serious first" {
  expect run_tool("register u") == not_clear("""
    The design contains Plain L (line 3), 1 stroke apart
      Movement of the brand: none
      Add to the moved brand: 2,0 2,2

        #   .   +
        #       +
        #   .   +
        #       +
        ########+

        # in both   + add to the brand   (0,0 to 2,2)

    The design is contained in Box (line 4), 1 stroke apart
      Movement of the brand: shift by -5,-5
      Add to the design: 0,2 2,2

        ooooooooo
        #       #
        #   .   #
        #       #
        #########

        # in both   o add to the design   (0,0 to 2,2)

    NOT CLEAR: 2 clashes among 3 registered brands

    """)
}

test "equally serious clashes keep the register's order" {
  run = compared(letter_u, "Z: {letter_u}\nA: 0,0 0,2 2,2 2,0")
  expect run.stdout.lines().filter(line => line.starts_with("The"))
    == ["The design is identical to Z (line 1)", "The design is identical to A (line 2)"]
}

test "a design that's unlike any brand is clear" {
  expect run_tool("register -", input: "0,4 2,0 4,4")
    == clear("CLEAR: no clashes among 3 registered brands\n")
}

test "--near says how many strokes are a few" {
  expect run_tool("register u --near 3").stdout
    .contains("The design is close to Tall T (line 2), 3 strokes apart\n")
  expect run_tool("register u --near 0") == run_tool("register u")
}

test "an X contains one with shorter arms, half a square along" {
  run = compared("0,0 4,4; 0,4 4,0", "Small X: 0,0 3,3; 0,3 3,0")
  expect run == not_clear("""
    The design contains Small X (line 1), 2 strokes apart
      Movement of the brand: shift by 1/2,1/2
      Add to the moved brand: 0,0 4,4; 0,4 4,0

        +   .   .   .   +
          +           +
        .   #   .   #   .
              #   #
        .   .   #   .   .
              #   #
        .   #   .   #   .
          +           +
        +   .   .   .   +

        # in both   + add to the brand   (0,0 to 4,4)

    NOT CLEAR: 1 clash among 1 registered brand

    """)
}

test "a V is found where two strokes cross between grid points" {
  run = compared("0,0 3,3; 0,3 3,0", "Small V: 0,1 1,0 2,1")
  expect run == not_clear("""
    The design contains Small V (line 1), 2 strokes apart
      Movement of the brand: shift by 1/2,3/2
      Add to the moved brand: 0,0 3,3; 0,3 3,0

        +   .   .   +
          +       +
        .   #   #   .
              +
        .   +   +   .
          +       +
        +   .   .   +

        # in both   + add to the brand   (0,0 to 3,3)

    NOT CLEAR: 1 clash among 1 registered brand

    """)
}

test "a V that's too wide for an X is clear of it" {
  expect compared("0,0 3,3; 0,3 3,0", "Wide V: 0,2 2,0 4,2")
    == clear("CLEAR: no clashes among 1 registered brand\n")
}

test "a shift may be in thirds" {
  run = compared("0,0 4,4; 0,5 2,1", "Tick: 0,2 1,0 2,1")
  expect run.exit_code == 1
  expect run.stdout.starts_with("The design contains Tick (line 1), 2 strokes apart\n")
  expect run.stdout.contains("  Movement of the brand: shift by 2/3,5/3\n")
}

test "strokes to add may end between grid points, and the frame widens to hold them" {
  run = compared("0,0 2,2; 0,2 2,0", "Small X: 0,0 3,3; 0,3 3,0")
  expect run == not_clear("""
    The design is contained in Small X (line 1), 2 strokes apart
      Movement of the brand: shift by -1/2,-1/2
      Add to the design: -1/2,-1/2 5/2,5/2; -1/2,5/2 5/2,-1/2

        .   .   .   .   .
          o           o
        .   o   .   o   .
              #   #
        .   .   #   .   .
              #   #
        .   o   .   o   .
          o           o
        .   .   .   .   .

        # in both   o add to the design   (-1,-1 to 3,3)

    NOT CLEAR: 1 clash among 1 registered brand

    """)
}

test "a brand is turned and then shifted by part of a square" {
  run = compared("0,0 3,6; 0,6 3,0", "Lazy V: 0,0 2,1 0,2")
  expect run == not_clear("""
    The design contains Lazy V (line 1), 2 strokes apart
      Movement of the brand: turn 90 degrees anticlockwise about 0,0, then shift by 5/2,1
      Add to the moved brand: 0,0 3,6; 0,6 3,0

        +   .   .   +
         +         +
        . + .   . + .
           +     +
        .   +   +   .
             + +
        .   . + .   .
             # #
        .   #   #   .
           #     #
        . + .   . + .
         +         +
        +   .   .   +

        # in both   + add to the brand   (0,0 to 3,6)

    NOT CLEAR: 1 clash among 1 registered brand

    """)
}

test "a near miss is found between grid points" {
  run = compared("0,0 4,4; 1,3 3,1", "Small X: 0,0 3,3; 0,3 3,0")
  expect run == not_clear("""
    The design is close to Small X (line 1), 2 strokes apart
      Movement of the brand: shift by 1/2,1/2
      Add to the moved brand: 0,0 4,4
      Add to the design: 1/2,7/2 7/2,1/2

        .   .   .   .   +
          o           +
        .   o   .   #   .
              #   #
        .   .   #   .   .
              #   #
        .   #   .   o   .
          +           o
        +   .   .   .   .

        # in both   + add to the brand   o add to the design   (0,0 to 4,4)

    NOT CLEAR: 1 clash among 1 registered brand

    """)
}

test "a whole shift comes before an equally good one with less of a turn" {
  run = compared("0,0 3,3; 0,3 3,0; 0,4 2,6 4,4", "Small V: 0,1 1,0 2,1")
  expect run == not_clear("""
    The design contains Small V (line 1), 4 strokes apart
      Movement of the brand: turn 180 degrees anticlockwise about 0,0, then shift by 3,6
      Add to the moved brand: 0,0 3,3; 0,3 3,0; 0,4 2,6; 2,6 4,4

        .   .   #   .   .
              #   #
        .   +   .   +   .
          +           +
        +   .   .   .   +

        +   .   .   +   .
          +       +
        .   +   +   .   .
              +
        .   +   +   .   .
          +       +
        +   .   .   +   .

        # in both   + add to the brand   (0,0 to 4,6)

    NOT CLEAR: 1 clash among 1 registered brand

    """)
}

test "a * stands for a part of each mark, where one would hide the other" {
  run = compared("0,0 1,0; 0,1 2,1\n", "Ramp: 0,0 5,1; 0,1 2,1\n")
  expect run == not_clear("""
    The design is close to Ramp (line 1), 2 strokes apart
      Movement of the brand: none
      Add to the moved brand: 0,0 1,0
      Add to the design: 0,0 5,1

        #########   .  oooooo
             oooooooooo
        *****   .   .   .   .

        # in both   o add to the design   * add to each   (0,0 to 5,1)

    NOT CLEAR: 1 clash among 1 registered brand

    """)
}

test "a wide drawing is reduced, and says so" {
  run = compared("0,4 0,0 40,0 40,4\n", "Long L: 0,4 0,0 40,0\n")
  expect run == not_clear("""
    The design contains Long L (line 1), 1 stroke apart
      Movement of the brand: none
      Add to the moved brand: 40,0 40,4

        #                                                               +
        #                                                               +
        #                                                               +
        ################################################################+

        # in both   + add to the brand   (0,0 to 40,4, reduced)

    NOT CLEAR: 1 clash among 1 registered brand

    """)
}

test "a whole report reads as the model says" (own: FewStrokes, brands: FewBrands) {
  set_time_limit(120s)
  strokes = strokes_of(own + brands[1])
  design = model.ink(strokes)

  var lines = List<Text>(), clashing = List<(model.Standing, Int)>()
  for at, sketches in brands {
    lines.push("Brand {at}: {format_strokes(strokes_of(sketches))}")
    (kind, apart) = closest(design, model.ink(strokes_of(sketches))).standing
    if kind < 3 or apart <= 4 { clashing.push(((kind, apart), at)) }
  }

  run = compared(format_strokes(strokes), lines.join("\n# A comment\n"), "--near 4")
  entries = run.stdout.split_text("The design ")
  expect run.exit_code == 1 and entries.size == clashing.size + 1

  for place, (best, at) in clashing.sorted() {
    entry = entries[place + 1]
    relation = ["is identical to", "contains", "is contained in", "is close to"][best.0]
    expect entry.starts_with("{relation} Brand {at} (line {2 * at + 1})")
    printed_in(entry).expect_true(design, model.ink(strokes_of(brands[at])), best)
  }
}
