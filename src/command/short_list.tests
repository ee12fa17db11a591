// The short list that --brief prints.
import server/scenarios
import /src/main { box, clear, compared, not_clear, run_tool, warning }

with scenarios

test "--brief prints a line for a clash, and then the last line" {
  run = compared("0,0 0,4 3,4; 0,2 2,2 2,0", "Plain F: 0,0 0,4 3,4; 0,2 2,2", "--brief")
  expect run == not_clear("""
    The design contains Plain F (line 1), 1 stroke apart. Movement: none
    NOT CLEAR: 1 clash among 1 registered brand

    """)
}

test "the short list has the most serious clash first, and no blank lines" {
  brands = """
    Flag Box: {box}; 2,2 3,3
    Window: {box}; 0,1 4,1; 1,0 1,1
    # Lapsed: 0,0 2,0
    Big X: 0,0 9,9; 0,9 9,0
    Box: 5,5 7,5 7,7 5,7 5,5
    Pot: {box}; 0,1 4,1
    """

  stdout = """
    The design is identical to Pot (line 6). Movement: none
    The design contains Box (line 5), 1 stroke apart. Movement: shift by -5,-5
    The design is contained in Window (line 2), 1 stroke apart. Movement: none
    The design is close to Flag Box (line 1), 2 strokes apart. Movement: none
    NOT CLEAR: 4 clashes among 5 registered brands

    """

  stderr = warning("1 comment reads as a brand and wasn't checked: line 3")
  expect compared("{box}; 0,1 4,1", brands, "--brief") == not_clear(stdout, stderr)
}

test "a clear design's short list is just the last line" {
  expect compared("0,0 4,0 4,4 0,4 0,0", "Box: {box}", "--scale 3/2 --brief")
    == clear("CLEAR: no clashes among 1 registered brand, at scales 2/3 to 3/2\n")
}

test "--brief goes with --near" {
  expect run_tool("register u --brief --near 3") == not_clear("""
    The design contains Plain L (line 3), 1 stroke apart. Movement: none
    The design is contained in Box (line 4), 1 stroke apart. Movement: shift by -5,-5
    The design is close to Tall T (line 2), 3 strokes apart. Movement: turn 90 degrees anticlockwise about 0,0, then shift by 3,-2
    NOT CLEAR: 3 clashes among 3 registered brands

    """)
}

test "-n is short for --near" {
  brands = "Plain L: 0,4 0,0 3,0\nWindow: 0,0 3,0 3,4 0,4 0,0; 0,2 3,2\n"
  run = compared("0,0 0,4; 2,4 0,2 2,0\n", brands, "-n 3 --brief")
  expect run == not_clear("""
    The design is close to Plain L (line 1), 3 strokes apart. Movement: none
    NOT CLEAR: 1 clash among 2 registered brands

    """)
}

test "the short list's shifts are decimals" {
  run = compared("0,0 4,4; 0,4 4,0", "Small X: 1,0 4,3; 1,3 4,0", "--brief")
  expect run == not_clear("""
    The design contains Small X (line 1), 2 strokes apart. Movement: shift by -0.5,0.5
    NOT CLEAR: 1 clash among 1 registered brand

    """)
}

test "the short list's factors are decimals, and its last line keeps its fractions" {
  run = compared("0,1 7,1; 1,0 1,4; 0,3 6,0", "Wedge: 0,0 2,0 0,4 0,0", "--scale 2 --brief")
  expect run == not_clear("""
    The design contains Wedge (line 1) scaled by 0.75, 3 strokes apart. Movement: scale by 0.75 about 0,0, then mirror x to -x, then turn 270 degrees anticlockwise about 0,0, then shift by 1,1
    NOT CLEAR: 1 clash among 1 registered brand, at scales 1/2 to 2

    """)
}

test "a decimal keeps a zero after its point, but not at its end" {
  run = compared("0,0 21,0 21,21 0,21 0,0", "Box: 1,2 21,2 21,22 1,22 1,2", "--scale 3/2 --brief")
  expect run == not_clear("""
    The design is identical to Box (line 1) scaled by 1.05. Movement: scale by 1.05 about 0,0, then shift by -1.05,-2.1
    NOT CLEAR: 1 clash among 1 registered brand, at scales 2/3 to 3/2

    """)
}

test "a whole factor has no point in the short list" {
  run = compared("0,0 20,0 20,20 0,20 0,0", "Box: {box}", "--scale 10 --brief")
  expect run == not_clear("""
    The design is identical to Box (line 1) scaled by 10. Movement: scale by 10 about 0,0
    NOT CLEAR: 1 clash among 1 registered brand, at scales 1/10 to 10

    """)
}

test "the short list doesn't round a factor, since the clash wouldn't hold" {
  run = compared(box, "Box: 1,3 4,3 4,6 1,6 1,3", "--scale 2 --brief")
  expect run == not_clear("""
    The design is identical to Box (line 1) scaled by 2/3. Movement: scale by 2/3 about 0,0, then shift by -2/3,-2
    NOT CLEAR: 1 clash among 1 registered brand, at scales 1/2 to 2

    """)
}

test "nor does the short list round a shift" {
  run = compared("0,0 4,4; 0,5 2,1", "Tick: 0,2 1,0 2,1", "--brief")
  expect run == not_clear("""
    The design contains Tick (line 1), 2 strokes apart. Movement: shift by 2/3,5/3
    NOT CLEAR: 1 clash among 1 registered brand

    """)
}

test "one shift may have both a decimal and a fraction" {
  run = compared("0,0 5,0 5,5 0,5 0,0\n", "Box: 3,1 9,1 9,7 3,7 3,1\n", "--scale 6/5 --brief")
  expect run == not_clear("""
    The design is identical to Box (line 1) scaled by 5/6. Movement: scale by 5/6 about 0,0, then shift by -2.5,-5/6
    NOT CLEAR: 1 clash among 1 registered brand, at scales 5/6 to 6/5

    """)
}
