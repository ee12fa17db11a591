# Notes

## Rules that must always hold
1. A design is never passed as clear if it contains a registered brand, is inside one, or is only a
   few strokes from one. That holds however the brand has been shifted, turned or mirrored, at any
   factor that `--scale` allows, and even where it sits between grid points. So widening `--scale`
   never drops a brand from the report, or makes its clash less serious.
2. Every reported clash holds exactly under the printed movement, factor included, with nothing
   rounded.
3. The strokes shown with a clash are those that need adding: with them, the two marks are the same.
   No missing part vanishes from the drawing.
4. The short list of `--brief` has the same clashes in the same order as the full report, just as
   exact, with the same last line and exit code.
5. A long stroke and the same stroke entered in several pieces count as the same mark.
6. Putting line breaks in place of spaces in a design's paths never changes the answer. The run
   gives the same report, or it's refused.
7. No brand is skipped without a word. There's no verdict if a line can't be read, and none without
   naming every comment in the register that reads as a brand.

## Other rules

### Input
- Files are UTF-8, with LF or CR LF line ends, and may begin with a byte-order mark. A control
  character other than a tab is refused, even in a comment or on a line that's otherwise blank. So
  is an invisible mark that sets the direction of text.
- An empty register is allowed. Every design is clear of it, and the verdict says "0 registered
  brands".
- A name ends at the first colon. Two brands may share a name, and their line numbers tell them
  apart.
- A mark with no strokes, a lone point and a stroke that ends where it starts are refused. No mark
  is refused for having too many strokes.
- The numbers in `--scale R` are plain digits. `02` is 2, but `+2`, `1.5` and `3 / 2` are refused.
- The limit of 1,000 under `--scale` is on coordinates as they're written. It doesn't apply to a
  comment, and a scaled brand may reach past it.

### Comparing
- Registered brands aren't compared with each other.
- Strokes that overlap along one line are counted one by one. `0,0 2,0; 3,0 5,0` and `1,0 4,0`, in
  marks that are otherwise alike, are 3 strokes apart.
- A brand that shares no stroke with the design stays where it is, at its own size.

### Output
- In the warning about comments, the count has commas as the report's counts do, though the line
  numbers don't: `1,200 comments`, but `lines 999, 1000`.
- A drawing's frame widens to whole grid points, and the ends of strokes go to the nearest
  character. One that's halfway between two goes right or up.
- Where parts of a drawing share a character, `o` hides `+`, and both hide `#`.
- A drawing of more than 32 squares across or up is reduced to fit, and says so.
