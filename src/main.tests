// These helpers run the real main on a simulated machine. README.md's examples and a closed pipe
// are tested here, and the rest of the command in src/command, with a file for each subject.
import server/scenarios { CommandResult, run_command, start_command, write_file }

with scenarios

pub const box = "0,0 2,0 2,2 0,2 0,0"
pub const letter_u = "0,2 0,0 2,0 2,2"

pub const three_brands = """
  # Three brands
  Tall T: 2,0 2,3; 0,3 4,3
  Plain L: 0,2 0,0 2,0
  Box: 5,5 7,5 7,7 5,7 5,5
  """

const sample_register: Str = embed "../examples/register.txt"
const sample_f = "0,0 0,4 3,4; 0,2 2,2 2,0\n"
const sample_diamond = "1,0 2,1 1,2 0,1 1,0\n"

// Starts a new machine, with `three_brands` in the file "register" and `letter_u` in the file "u".
fn with_tool(scene: fn()) {
  scenarios.run(main, autostart: false, files: [("register", three_brands), ("u", letter_u)], scene)
}

// Runs the tool once on such a machine, after writing any other files.
pub fn run_tool(arguments: Str, input: Str = "", files: [(Str, [u8])] = []) -> CommandResult {
  var run = CommandResult {}
  with_tool(() => {
    for (name, contents) in files { write_file(name, contents) }
    run = run_command(arguments, input: input)
  })

  run
}

// Runs the tool with the design on standard input, and just these brands in the register.
pub fn compared(design: Str, brands: Str, options: Str = "") -> CommandResult {
  run_tool("register - {options}", input: design, files: [("register", brands)])
}

pub fn clear(stdout: Str, stderr: Str = "") -> CommandResult {
  CommandResult { exit_code: 0, stdout, stderr }
}

pub fn not_clear(stdout: Str, stderr: Str = "") -> CommandResult {
  CommandResult { exit_code: 1, stdout, stderr }
}

pub fn refusal(message: Str) -> CommandResult {
  CommandResult { exit_code: 2, stderr: "brand-clash: {message}\n" }
}

pub fn line_break_refusal(line_number: Int) -> CommandResult {
  cures = "join the lines if they're one path, or add ';' if they're two"
  refusal("standard input: line {line_number}: there's no ';' since the last point: {cures}")
}

pub fn warning(message: Str) -> Text { "brand-clash: register: {message}\n" }

test "the first example in README.md" {
  run = compared(sample_f, sample_register, "--near 1")
  expect run == not_clear("""
    The design contains Plain F (line 3), 1 stroke apart
      Movement of the brand: none
      Add to the moved brand: 2,0 2,2

        #############
        #
        #   .   .   .
        #
        ########+   .
        #       +
        #   .   +   .
        #       +
        #   .   +   .

        # in both   + add to the brand   (0,0 to 3,4)

    NOT CLEAR: 1 clash among 7 registered brands

    """)
}

test "the example of --scale in README.md" {
  run = compared(sample_diamond, sample_register, "--scale 2")
  expect run == not_clear("""
    The design is identical to Diamond (line 5) scaled by 1/2
      At its own size: no clash
      Movement of the brand: scale by 1/2 about 0,0

        .   #   .
          #   #
        #   .   #
          #   #
        .   #   .

        # in both   (0,0 to 2,2)

    NOT CLEAR: 1 clash among 7 registered brands, at scales 1/2 to 2

    """)
}

test "the examples of --brief in README.md" {
  expect compared(sample_f, sample_register, "--brief") == not_clear("""
    The design contains Plain F (line 3), 1 stroke apart. Movement: none
    The design is close to Lazy E (line 4), 2 strokes apart. Movement: turn 270 degrees anticlockwise about 0,0, then shift by 0,4
    NOT CLEAR: 2 clashes among 7 registered brands

    """)

  expect compared(sample_diamond, sample_register, "--scale 2 --brief") == not_clear("""
    The design is identical to Diamond (line 5) scaled by 0.5. Movement: scale by 0.5 about 0,0
    NOT CLEAR: 1 clash among 7 registered brands, at scales 1/2 to 2

    """)
}

test "a reader that goes away ends the tool with 141" {
  with_tool(() => {
    process = start_command("register u")
    process.close_output()
    expect process.wait_for_exit(1m) == 141
  })
}
