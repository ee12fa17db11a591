// Reads designs and registers. A path such as "0,4 0,0 3,0" draws a stroke from each point to the
// next, and paths are separated by semicolons. A design may take several lines, but a path can't.
// A register has one line for each brand, as in "Lazy T: 0,0 0,4; 0,2 4,2".
import unicode
import ./geometry { Point, Segment }
import ./grammar
import ./marks { GridPoint, Mark, Stroke, grid_limit }

pub data Brand { name: Text, line_number: Int, mark: Mark }

pub data Register {
  brands: List<Brand>,
  commented_brands: List<Int>,  // the line numbers of the comments that read as brands
}

// It has the name that's before the line's first colon, and the mark that's after it.
pub spec fn Brand.is_written_as(self, line: Str) -> Bool {
  (label, some(paths)) = line.cut(':') else return false
  @name == unicode.trim(label) and @mark.is_drawn_by(grammar.strokes_in(paths))
}

// No brand is skipped, and none is made up.
pub spec fn are_read_from(brands: [Brand], lines: [Str]) -> Bool {
  (every index, line in lines {
    grammar.is_ignored(line) or any brand in brands { brand.line_number == index + 1 }
  })
    and every brand in brands {
      lines.get(brand.line_number - 1) is some(line)
        and not grammar.is_ignored(line)
        and brand.is_written_as(line)
    }
}

pub spec fn are_in_line_order(brands: [Brand]) -> Bool {
  every later in 0..brands.size {
    every earlier in 0..later { brands[earlier].line_number < brands[later].line_number }
  }
}

// How far from 0 a coordinate may be.
pub type Limit = Int where 0 < it <= grid_limit

pub type Problem =
  | control_character
  | no_name
  | no_strokes
  | not_a_point(Text)
  | off_grid(Text, Limit)
  | lone_point(Text)
  | repeated_point(Text)
  | no_semicolon

// There's no line number if the whole text is at fault.
pub data Invalid { line_number: Int?, problem: Problem }

pub fn Invalid.message(self) -> Text {
  reason: Text = match @problem {
    :control_character => "there's a control character"
    :no_name => "expected a name and a colon, as in 'Bar: 0,0 4,0'"
    :no_strokes => "there are no strokes"
    :not_a_point(word) => "expected a point such as 3,-1, but found '{word}'"
    :off_grid(word, limit) => "{word} has a coordinate more than {limit.with_commas()} from 0"
    :lone_point(word) => "the stroke from {word} needs a second point"
    :repeated_point(word) => "the stroke from {word} ends where it starts"
    :no_semicolon => "there's no ';' since the last point: "
      + "join the lines if they're one path, or add ';' if they're two"
  }

  if @line_number is some(number) { "line {number}: {reason}" } else { reason }
}

pub fn parse_design(text: Str, limit: Limit = grid_limit) -> Mark {
  spec lines = grammar.lines_in(text)

  // A design is refused only if it's wrongly written, and it has every stroke of every line.
  claim succeeds == grammar.is_design(lines, limit)
  claim if succeeds { result.is_drawn_by(grammar.design_strokes(lines)) }

  // Its line breaks neither lose a stroke nor add one.
  claim if succeeds {
    result.is_drawn_by(grammar.strokes_in(grammar.unwrapped(lines)))
  }

  var strokes = List<Stroke>(), is_path_open = false
  for index, line in lines_of(text) {
    invariant strokes == grammar.design_strokes(lines[..index])
    invariant is_path_open == grammar.leave_a_path_open(lines[..index])

    if is_blank_or_comment(line) { continue }
    paths = parse_paths(line, limit) catch problem {
      fail Invalid { line_number: index + 1, problem }
    }

    // A line break may end a path, or mail may have put it in the middle of one. We don't guess.
    if is_path_open and paths.starts_with_point() {
      fail Invalid { line_number: index + 1, problem: :no_semicolon }
    }

    is_path_open = paths.ends_with_point()
    strokes.append(paths.strokes)
  }

  if strokes.is_empty() { fail Invalid { line_number: none, problem: :no_strokes } }
  proof grammar.line_breaks_do_not_matter(lines)
  Mark(strokes)
}

pub fn parse_register(text: Str, limit: Limit = grid_limit) -> Register {
  spec lines = grammar.lines_in(text)

  // One line that can't be read refuses the register, and otherwise it has every line's brand.
  claim succeeds == grammar.is_register(lines, limit)
  claim if succeeds {
    are_read_from(result.brands, lines) and are_in_line_order(result.brands)
  }

  claim if succeeds { result.commented_brands == grammar.commented_brands(lines) }

  var brands = List<Brand>(), commented_brands = List<Int>()
  for index, line in lines_of(text) {
    line_number = index + 1
    if is_blank_or_comment(line) {
      if reads_as_brand(line) { commented_brands.push(line_number) }
      continue
    }

    brand = parse_brand(line, line_number, limit) catch problem {
      fail Invalid { line_number, problem }
    }

    brands.push(brand)
  }

  Register { brands, commented_brands }
}

// Some editors begin a file with a byte-order mark.
fn lines_of(text: Str) -> List<Str> { text.trim_prefix("\u{feff}").lines() }

// A comment needs a space after its #, so that a brand named "#12" isn't skipped. Neither can hold
// a control character, which an editor may show as the end of the line with a brand after it.
fn is_blank_or_comment(line: Str) -> Bool {
  claim result == grammar.is_ignored(line)

  first_word = line.words().first()
  (first_word is none or first_word == "#") and not has_control_character(line)
}

// The answer is the same under every option, so it doesn't go by the lower limit of --scale.
fn reads_as_brand(comment: Str) -> Bool {
  claim result == grammar.reads_as_brand(comment)

  (_, some(paths)) = comment.cut_last(':') else return false
  Paths { strokes, .. } = parse_paths(paths, grid_limit) catch _ { return false }
  not strokes.is_empty()
}

fn has_control_character(text: Str) -> Bool {
  claim result == not grammar.is_printable(text)

  text.char_list().any(char => char != '\t' and char.is_unsafe_to_print())
}

fn parse_brand(line: Str, line_number: Int, limit: Limit) -> Brand {
  claim succeeds == grammar.is_brand(line, limit)
  claim if succeeds {
    result.line_number == line_number and result.is_written_as(line)
  }

  (label, rest) = line.cut(':')
  if has_control_character(label) { fail Problem.control_character }
  paths = rest else fail Problem.no_name
  name = unicode.trim(label)
  if name.is_empty() { fail Problem.no_name }

  Paths { strokes, .. } = parse_paths(paths, limit)
  if strokes.is_empty() { fail Problem.no_strokes }
  Brand { name, line_number, mark: Mark(strokes) }
}

// The strokes of one line's paths, with the text of its first and last path, which may be empty.
data Paths { strokes: List<Stroke>, first: Str, last: Str }

fn Paths.starts_with_point(self) -> Bool { @first.words().first() is not none }
fn Paths.ends_with_point(self) -> Bool { @last.words().first() is not none }

fn parse_paths(text: Str, limit: Limit) -> Paths {
  claim succeeds == grammar.are_paths(text, limit)
  claim if succeeds {
    result.strokes == grammar.strokes_in(text)
      and result.starts_with_point() == grammar.starts_with_point(text)
      and result.ends_with_point() == grammar.ends_with_point(text)
  }

  if has_control_character(text) { fail Problem.control_character }
  paths = text.split(';').list()
  strokes = paths.flat_map(path => parse_path(path, limit))
  Paths { strokes, first: paths[0], last: paths[paths.size - 1] }
}

fn parse_path(path: Str, limit: Limit) -> List<Stroke> {
  claim succeeds == grammar.is_path(path, limit)
  claim if succeeds { result == grammar.strokes_along(path.word_list()) }

  words = path.words().list()
  points = words.map(word => parse_point(word, limit))
  if words is [only] { fail Problem.lone_point(only) }

  var strokes = List<Stroke>()
  for at in 1..points.size {
    if points[at - 1] == points[at] { fail Problem.repeated_point(words[at]) }
    strokes.push(Segment.between(points[at - 1], points[at]))
  }

  strokes
}

fn parse_point(word: Str, limit: Limit) -> GridPoint {
  claim succeeds == grammar.is_within(word, limit)
  claim if succeeds { grammar.point_in(word) == result }

  (left, some(right)) = word.cut(',') else fail Problem.not_a_point(word)
  (some(x), some(y)) = (left.to_int(), right.to_int()) else fail Problem.not_a_point(word)
  if not (-limit <= x <= limit and -limit <= y <= limit) { fail Problem.off_grid(word, limit) }

  Point { x, y }
}
