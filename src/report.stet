// Puts the findings into words and pictures, and prints them.
import io
import ./clashes { Kind, brand_contains, design_contains }
import ./drawing
import ./findings { Finding }
import ./fractions { FineSegment, NumberStyle, format_fraction }
import ./marks { Mark, Stroke }
import ./movements { Movement }
import ./scales { ScaleRange }
import ./wording { names_segments }

pub fn print_report(
  design: Mark,
  found: [Finding],
  brand_count: Size,
  range: ScaleRange,
  is_brief: Bool,
) {
  // Every finding is printed, once and in order, and then the verdict.
  claim if succeeds {
    io.printed()
      == found.flat_map(finding => "{entry(design, finding, is_brief)}\n".bytes)
        + "{summary(found.size, brand_count, range)}\n"
  }

  io.with_stdout(add => {
    for finding in found { add("{entry(design, finding, is_brief)}\n") }
    add("{summary(found.size, brand_count, range)}\n")
  })
}

fn entry(design: Mark, finding: Finding, is_brief: Bool) -> Text {
  claim if is_brief { result == describe_briefly(finding) }
  claim if not is_brief { result == describe(design, finding) }

  if is_brief { describe_briefly(finding) } else { describe(design, finding) }
}

table heading(kind: Kind) -> Str {
  :identical      => "The design is identical to"
  :contains_brand => "The design contains"
  :inside_brand   => "The design is contained in"
  :near           => "The design is close to"
}

// The brand's own name and line, and how the marks really lie under the finding's movement.
spec fn true_headline(design: Mark, finding: Finding, scaling: [u8]) -> [u8] {
  opaque
  Finding { brand, clash, .. } = finding
  placement = clash.movement.placement()
  has_brand = design_contains(design, brand.mark, placement)
  relation = match (has_brand, brand_contains(design, brand.mark, placement)) {
    (true, true) => "is identical to"
    (true, false) => "contains"
    (false, true) => "is contained in"
    (false, false) => "is close to"
  }

  distance = match clash.add_to_brand.size + clash.add_to_design.size {
    0 => ""
    1 => ", 1 stroke apart"
    count => ", " + decimal_with_commas(count) + " strokes apart"
  }

  "The design " + relation + " {brand.name} (line {brand.line_number})" + scaling + distance
}

spec fn own_size_line(finding: Finding) -> [u8] {
  if finding.clash.movement.transform.mapping().keeps_size() { return "" }
  if finding.clashes_at_own_size {
    "\n  At its own size: also clashes"
  } else {
    "\n  At its own size: no clash"
  }
}

spec fn addition(mark: [u8], count: Int, strokes: [u8]) -> [u8] {
  if count == 0 { "" } else { "  Add to the " + mark + ": " + strokes + "\n" }
}

spec fn indented(lines: [Text]) -> [u8] {
  lines.flat_map(line => if line.is_empty() { ['\n'] } else { "    " + line.bytes + "\n" })
}

fn describe(design: Mark, finding: Finding) -> Text {
  spec shown = finding.clash

  // What's under a brand's name is its own clash, with each list for the mark that lacks it.
  claim if shown.is_accurate(design, finding.brand.mark) {
    result
      == true_headline(design, finding, scaling_words(shown.movement, :fractions))
        + own_size_line(finding)
        + "\n  Movement of the brand: {shown.movement.describe(:fractions)}\n"
        + addition("moved brand", shown.add_to_brand.size, format_strokes(shown.add_to_brand))
        + addition("design", shown.add_to_design.size, format_strokes(shown.add_to_design))
        + "\n"
        + indented(drawing.draw(design.strokes, finding.brand.mark.strokes, shown.movement))
  }

  Finding { brand, clash, .. } = finding
  var text = headline(finding, :fractions)
  if clash.movement.is_scaled() {
    verdict = if finding.clashes_at_own_size { "also clashes" } else { "no clash" }
    text += "\n  At its own size: {verdict}"
  }

  text += "\n  Movement of the brand: {clash.movement.describe()}\n"
  if not clash.add_to_brand.is_empty() {
    text += "  Add to the moved brand: {format_strokes(clash.add_to_brand)}\n"
  }

  if not clash.add_to_design.is_empty() {
    text += "  Add to the design: {format_strokes(clash.add_to_design)}\n"
  }

  text + "\n" + indent(drawing.draw(design.strokes, brand.mark.strokes, clash.movement))
}

// The finding's one line in the short list.
fn describe_briefly(finding: Finding) -> Text {
  spec movement = finding.clash.movement

  claim every design: Mark {
    if finding.clash.is_accurate(design, finding.brand.mark) {
      result
        == true_headline(design, finding, scaling_words(movement, :decimals))
          + ". Movement: {movement.describe(:decimals)}"
    }
  }

  "{headline(finding, :decimals)}. Movement: {finding.clash.movement.describe(:decimals)}"
}

fn headline(finding: Finding, style: NumberStyle) -> Text {
  claim every design: Mark {
    if finding.clash.is_accurate(design, finding.brand.mark) {
      result == true_headline(design, finding, scaling_words(finding.clash.movement, style))
    }
  }

  Finding { brand, clash, .. } = finding
  difference = clash.difference()
  apart = difference.strokes_apart()

  var text = "{heading(difference.kind())} {brand.name} (line {brand.line_number})"
  text += scaling_words(clash.movement, style)
  if apart > 0 { text += ", {apart.with_noun("stroke", "strokes")} apart" }
  text
}

fn scaling_words(movement: Movement, style: NumberStyle) -> Text {
  spec mapping = movement.transform.mapping()
  claim if mapping.keeps_size() {
    result == ""
  } else {
    result.strip_prefix(" scaled by ") is some(factor)
      and wording.names_number(factor, mapping.scale, mapping.parts, style)
  }

  if movement.is_scaled() { " scaled by {movement.factor_text(style)}" } else { "" }
}

fn indent(lines: [Text]) -> Text {
  claim result == indented(lines)

  var text = ""
  for line in lines {
    text += if line.is_empty() { "\n" } else { "    {line}\n" }
  }

  text
}

fn summary(clash_count: Size, brand_count: Size, range: ScaleRange) -> Text {
  spec among = " among "
    + brand_count.with_noun("registered brand")
    + if range.large == range.small {
      ""
    } else {
      ", at scales "
        + format_fraction(range.small, range.large)
        + " to "
        + format_fraction(range.large, range.small)
    }

  claim result
    == if clash_count == 0 {
      "CLEAR: no clashes" + among
    } else {
      "NOT CLEAR: " + clash_count.with_noun("clash", "clashes") + among
    }

  var scope = brand_count.with_noun("registered brand", "registered brands")
  if range.has_other_sizes() {
    scope += ", at scales {format_fraction(range.small, range.large)} to {range}"
  }

  if clash_count == 0 { return "CLEAR: no clashes among {scope}" }
  "NOT CLEAR: {clash_count.with_noun("clash", "clashes")} among {scope}"
}

pub fn comment_warning(line_numbers: [Int]) -> Text {
  claim result == wording.comment_warning(line_numbers)

  listed = line_numbers.map(number => "{number}").join(", ")
  if line_numbers.size == 1 {
    return "1 comment reads as a brand and wasn't checked: line {listed}"
  }

  "{line_numbers.size.with_commas()} comments read as brands and weren't checked: lines {listed}"
}

pub fn format_strokes<T: Shown>(strokes: [T]) -> Text { strokes.map(each => "{each}").join("; ") }

// The printed lists name just the strokes that were found to be missing.
pub proof fn strokes_for_brand_read_back(strokes: [Stroke]) {
  require strokes.size > 0
  claim names_segments(format_strokes(strokes), strokes.map(each => each.ends()))

  wording.segments_read_back(strokes.map(each => "{each}"), strokes.map(each => each.ends()))
}

pub proof fn strokes_for_design_read_back(strokes: [FineSegment]) {
  require strokes.size > 0
  claim names_segments(format_strokes(strokes), strokes.map(each => each.ends()))

  prove every each in strokes { wording.names_segment("{each}", each.ends()) }

  wording.segments_read_back(strokes.map(each => "{each}"), strokes.map(each => each.ends()))
}
