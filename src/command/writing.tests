// The different ways to write the same marks.
import server/scenarios
import /src/main { box, compared, letter_u, not_clear, run_tool }

with scenarios

test "a design entered in pieces gets the same report" {
  expect run_tool("register -", input: "2,2 2,1; 1,0 2,0 2,2;\n0,1 0,2; 1,0 0,0 0,1")
    == run_tool("register u")
}

test "a semicolon may end a line, start one or have its own" {
  design = "# a box: 0,0 2,0\n0,0 2,0;\n\n2,0 2,2\n# top\n; 2,2 0,2\n;\n0,2 0,0\n"
  run = compared(design, "Box: {box}\n", "--brief")
  expect run == not_clear("""
    The design is identical to Box (line 1). Movement: none
    NOT CLEAR: 1 clash among 1 registered brand

    """)
}

test "the second half of a wrapped comment joins the design, if it's strokes with a semicolon" {
  expect run_tool("register -", input: "# First try:\n0,0 4,0;\n{letter_u}")
    == run_tool("register -", input: "0,0 4,0; {letter_u}")
}

test "a register may have a byte-order mark, CR LF, a name with a # and the same name twice" {
  brands = "\u{feff}#12: {letter_u}\r\n\r\n"
    + " Peña Bar : 5,5 7,5 7,7 5,7 5,5\r\nPeña Bar: 0,2 0,0 2,0\r\n"
  design = "2,2 2,1; 1,0 2,0 2,2;\n0,1 0,2; 1,0 0,0 0,1\n"
  run = run_tool("register design --brief", files: [("register", brands), ("design", design)])
  expect run == not_clear("""
    The design is identical to #12 (line 1). Movement: none
    The design contains Peña Bar (line 4), 1 stroke apart. Movement: none
    The design is contained in Peña Bar (line 3), 1 stroke apart. Movement: shift by -5,-5
    NOT CLEAR: 3 clashes among 3 registered brands

    """)
}
