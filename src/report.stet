// Puts the findings into words and pictures.
import ./clashes { Kind }
import ./drawing
import ./findings { Finding }
import ./fractions { FineSegment }
import ./marks { Mark, Stroke }
import ./notation { format_strokes }
import ./wording { names_segments }

table heading(kind: Kind) -> Str {
  :identical      => "The design is identical to"
  :contains_brand => "The design contains"
  :inside_brand   => "The design is contained in"
  :near           => "The design is close to"
}

pub fn describe(design: Mark, finding: Finding) -> Text {
  Finding { brand, clash } = finding
  difference = clash.difference()
  apart = difference.strokes_apart()

  var text = "{heading(difference.kind())} {brand.name} (line {brand.line_number})"
  if apart > 0 { text += ", {apart.with_noun("stroke", "strokes")} apart" }
  text += "\n  Movement of the brand: {clash.movement.describe()}\n"
  if not clash.add_to_brand.is_empty() {
    text += "  Add to the moved brand: {format_strokes(clash.add_to_brand)}\n"
  }

  if not clash.add_to_design.is_empty() {
    text += "  Add to the design: {format_strokes(clash.add_to_design)}\n"
  }

  text += "\n"
  for line in drawing.draw(design.strokes, brand.mark.strokes, clash.movement) {
    text += if line.is_empty() { "\n" } else { "    {line}\n" }
  }

  text
}

pub fn summary(clash_count: Size, brand_count: Size) -> Text {
  brands = brand_count.with_noun("registered brand", "registered brands")
  if clash_count == 0 { return "CLEAR: no clashes among {brands}" }
  "NOT CLEAR: {clash_count.with_noun("clash", "clashes")} among {brands}"
}

// The printed lists name just the strokes that were found to be missing.
pub proof fn strokes_for_brand_read_back(strokes: [Stroke]) {
  require strokes.size > 0
  claim names_segments(format_strokes(strokes), strokes.map(each => each.ends()))

  wording.segments_read_back(strokes.map(each => "{each}"), strokes.map(each => each.ends()))
}

pub proof fn strokes_for_design_read_back(strokes: [FineSegment]) {
  require strokes.size > 0
  claim names_segments(format_strokes(strokes), strokes.map(each => each.ends()))

  prove every each in strokes { wording.names_segment("{each}", each.ends()) }

  wording.segments_read_back(strokes.map(each => "{each}"), strokes.map(each => each.ends()))
}
