// The files and arguments that get no verdict.
import server/scenarios
import /src/main { box, compared, letter_u, line_break_refusal, refusal, run_tool, three_brands }

with scenarios

test "input that can't be read gets no verdict" {
  expect run_tool("torn u", files: [("torn", "{three_brands}\nBar: 0,0")])
    == refusal("torn: line 5: the stroke from 0,0 needs a second point")
  expect run_tool("missing u") == refusal("missing: no such file or folder")
  expect run_tool("register binary", files: [("binary", [u8(255)])])
    == refusal("binary: it isn't UTF-8")
  expect run_tool("register -", input: "") == refusal("standard input: there are no strokes")
  expect run_tool("register u --near=-1").exit_code == 2
  expect run_tool("register").exit_code == 2
}

test "a stroke that ends where it starts gets no verdict, even after a brand that clashes" {
  expect compared("{box}\n", "Box: {box}\nBar: 0,0 4,0 4,0\n")
    == refusal("register: line 2: the stroke from 4,0 ends where it starts")
}

test "a lone CR can't hide a brand in a comment" {
  expect compared("{box}\n", "Bar: 0,0 9,1\n# Brands\rBox: {box}\n")
    == refusal("register: line 2: there's a control character")
}

test "a design whose line was wrapped gets no verdict" {
  expect compared("0,2 1,4 2,2 0,2 0,0 2,0 2,2\n", "Box: {box}\n").exit_code == 1
  expect compared("0,2 1,4 2,2 0,2 0,0\n2,0 2,2\n", "Box: {box}\n") == line_break_refusal(2)
}

test "a blank line doesn't end a path, and nor does a semicolon in a comment" {
  design = "0,0 2,0 2,2\n\n# top; then left\n2,2 0,2 0,0\n"
  expect compared(design, "Box: {box}\n", "--brief") == line_break_refusal(4)
}

test "with other sizes, a coordinate past 1,000 in either file gets no verdict" {
  expect compared(letter_u, "Box: {box}\nFar: 0,0 1001,0", "--scale 2")
    == refusal("register: line 2: 1001,0 has a coordinate more than 1,000 from 0")
  expect compared("0,0 0,-1001", "", "--scale 100/99")
    == refusal("standard input: line 1: 0,-1001 has a coordinate more than 1,000 from 0")
}

test "any other --scale is a wrong argument" {
  value = each("0", "11", "2/3", "1.5", "101/100", "")
  rule = "must be from 1 to 10, such as 2 or 3/2, written with numbers from 1 to 100"
  refused = refusal("--scale {rule} (see --help)")
  expect run_tool("register u --scale={value}") == refused
  expect compared("{box}\n", "Box: {box}\n", "--scale '{value}'") == refused
}

test "--brief doesn't change an error" {
  brands = "Box: {box}\nBar 0,0 4,0"
  run = compared(box, brands, "--brief")
  expect run.exit_code == 2 and run.stdout == "" and run.stderr.contains("line 2")
  expect run == compared(box, brands)
}
