// The warning about a register's comments that read as brands.
import server/scenarios
import /src/main { box, clear, compared, line_break_refusal, not_clear, refusal, warning }

with scenarios

test "a brand that was joined to the end of a comment gets a warning" {
  expect compared("{box}\n", "Bar: 0,0 9,1\n# endBox: {box}\n") == clear(
    "CLEAR: no clashes among 1 registered brand\n",
    warning("1 comment reads as a brand and wasn't checked: line 2"),
  )
}

test "so does one after a tab, or in an indented comment" {
  expect compared("0,0 4,0\n", "#\t12: 0,0 4,0\n# Fee: 1,000\n  # 13: 0,0 4,0\n") == clear(
    "CLEAR: no clashes among 0 registered brands\n",
    warning("2 comments read as brands and weren't checked: lines 1, 3"),
  )
}

test "the warning is the same under every option, so --scale's limit doesn't hide a comment" {
  brands = """
    # Date: MayBar: 0,0 2,0
    # Far: 0,0 5000,0
    # Old: 0,0 4,0 lapsed
    Box: 0,0 3,0 3,3 0,3 0,0

    """

  stdout = """
    The design is identical to Box (line 4) scaled by 2/3. Movement: scale by 2/3 about 0,0
    NOT CLEAR: 1 clash among 1 registered brand, at scales 1/2 to 2

    """

  stderr = warning("2 comments read as brands and weren't checked: lines 1, 2")
  expect compared("{box}\n", brands, "--scale 2 --brief") == not_clear(stdout, stderr)
  for options in ["--scale 1", "--scale 2", "--brief", "--near 9"] {
    expect compared(box, brands, options).stderr == stderr
  }
}

test "the warning lists every line in plain digits, however many there are" {
  listed = List.filled_by(1_200, at => "{at + 1}").join(", ")
  expect compared(box, "# Box: {box}\n".repeat(1_200)).stderr
    == warning("1,200 comments read as brands and weren't checked: lines {listed}")
}

test "there's no warning without a verdict, or for a design's comments" {
  expect compared(box, "# Box: {box}\nBar:") == refusal("register: line 2: there are no strokes")
  expect compared("0,0 2,0\n2,2 0,2", "# Box: {box}") == line_break_refusal(2)
  expect compared("# Box: {box}\n{box}", "").stderr == ""
}
