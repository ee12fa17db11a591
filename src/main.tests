// These tests run the real main on a simulated machine.
import server/scenarios { CommandResult, run_command, start_command, write_file }

const register = """
  # Three brands
  Tall T: 2,0 2,3; 0,3 4,3
  Plain L: 0,2 0,0 2,0
  Box: 5,5 7,5 7,7 5,7 5,5
  """

const letter_u = "0,2 0,0 2,0 2,2"

fn with_tool(scene: fn()) {
  scenarios.run(main, autostart: false, files: [("register", register), ("u", letter_u)], scene)
}

fn refusal(message: Str) -> CommandResult {
  CommandResult { exit_code: 2, stderr: "brand-clash: {message}\n" }
}

test "clashes are listed with the most serious first" with scenarios {
  stdout = """
    The design contains Plain L (line 3), 1 stroke apart
      Movement of the brand: none
      Add to the moved brand: 2,0 2,2

        #   .   +
        #       +
        #   .   +
        #       +
        ########+

        # in both   + add to the brand   (0,0 to 2,2)

    The design is contained in Box (line 4), 1 stroke apart
      Movement of the brand: shift by -5,-5
      Add to the design: 0,2 2,2

        ooooooooo
        #       #
        #   .   #
        #       #
        #########

        # in both   o add to the design   (0,0 to 2,2)

    NOT CLEAR: 2 clashes among 3 registered brands

    """

  with_tool(() => {
    expect run_command("register u") == CommandResult { exit_code: 1, stdout }
  })
}

test "a design that's unlike any brand is clear" with scenarios {
  with_tool(() => {
    expect run_command("register -", input: "0,4 2,0 4,4")
      == CommandResult { stdout: "CLEAR: no clashes among 3 registered brands\n" }
  })
}

test "--near says how many strokes are a few" with scenarios {
  with_tool(() => {
    expect run_command("register u --near 3").stdout
      .contains("The design is close to Tall T (line 2), 3 strokes apart\n")
    expect run_command("register u --near 0") == run_command("register u")
  })
}

test "a design entered in pieces gets the same report" with scenarios {
  with_tool(() => {
    expect run_command("register -", input: "2,2 2,1; 1,0 2,0 2,2\n0,1 0,2; 1,0 0,0 0,1")
      == run_command("register u")
  })
}

test "equally serious clashes keep the register's order" with scenarios {
  with_tool(() => {
    write_file("register", "Z: {letter_u}\nA: 0,0 0,2 2,2 2,0")
    expect run_command("register u").stdout.lines().filter(line => line.starts_with("The"))
      == ["The design is identical to Z (line 1)", "The design is identical to A (line 2)"]
  })
}

test "input that can't be read gets no verdict" with scenarios {
  with_tool(() => {
    write_file("torn", "{register}\nBar: 0,0")
    write_file("binary", [u8(255)])
    expect run_command("torn u")
      == refusal("torn: line 5: the stroke from 0,0 needs a second point")
    expect run_command("missing u") == refusal("missing: no such file or folder")
    expect run_command("register binary") == refusal("binary: it isn't UTF-8")
    expect run_command("register -", input: "") == refusal("standard input: there are no strokes")
    expect run_command("register u --near=-1").exit_code == 2
    expect run_command("register").exit_code == 2
  })
}

test "a reader that goes away ends the tool with 141" with scenarios {
  with_tool(() => {
    process = start_command("register u")
    process.close_output()
    expect process.wait_for_exit(1m) == 141
  })
}
