# Notes

## Rules that must always hold
1. A design that contains a registered brand is never passed as clear, however the brand has been
   shifted, turned or mirrored, at any factor that `--scale` allows, and even where it sits between
   grid points.
2. Nor is a design that's inside a registered brand, or only a few strokes from one.
3. Every reported clash holds exactly under the printed movement, factor included, with nothing
   rounded. That goes for the short list of `--brief` too.
4. A long stroke and the same stroke entered in several pieces count as the same mark.
5. The strokes shown with a clash are those that need adding: with them, the two marks are the same.
   No missing part vanishes from the drawing.
6. No registered brand is skipped. If a line can't be read, there is no verdict.
7. Widening `--scale` never drops a brand from the report, or makes its clash less serious.
8. The short list has the same brands in the same order as the full report, with the same last line
   and exit code.
9. Putting line breaks in place of spaces in a design's paths never changes the answer. The run
   gives the same report, or it's refused.
10. No verdict is given without naming every comment in the register that reads as a brand.

## Other rules
- An empty register is allowed. Every design is clear of it, and the verdict says "0 registered
  brands".
- A mark with no strokes, a lone point and a stroke that ends where it starts are refused.
- A name ends at the first colon. Two brands may share a name, and their line numbers tell them
  apart.
- `#12: …` is a brand and not a comment.
- In the warning about comments, the count has commas as the report's counts do, though the line
  numbers don't: `1,200 comments`, but `lines 999, 1000`.
- Files are UTF-8, with LF or CR LF line ends. A control character other than a tab is refused, even
  in a comment or on a line that's otherwise blank. So is an invisible mark that sets the direction
  of text.
- Without `--scale`, a mark that's drawn twice as large is a different mark.
- The numbers in `--scale R` are plain digits. `02` is 2, but `+2`, `1.5` and `3 / 2` are refused.
- The limit of 1,000 under `--scale` is on coordinates as they're written. It doesn't apply to a
  comment, and a scaled brand may reach past it.
- Strokes that overlap along one line are counted one by one. `0,0 2,0; 3,0 5,0` and `1,0 4,0`, in
  marks that are otherwise alike, are 3 strokes apart.
- A brand that shares no stroke with the design stays where it is, at its own size.
- No mark is refused for having too many strokes.
- Registered brands aren't compared with each other, and the register is never written.
- Clashes of one kind are listed by how many strokes apart they are, and then in the register's
  order.
- Of equally good movements, the factor nearest 1 as a ratio comes first, and then the larger. At
  factor 1 alone, a whole shift comes next. Then comes no mirroring, and then the least turn.
- Under `--brief`, each factor and each coordinate of a shift is a decimal if two places give it
  exactly, and otherwise a fraction in lowest terms, with no rounded decimal beside it. One line may
  have both: `shift by 0.5,1/3`.
- A drawing's frame widens to whole grid points, and the ends of strokes go to the nearest
  character. One that's halfway between two goes right or up.
- Where parts of a drawing share a character, `o` hides `+`, and both hide `#`. `*` is only used
  where a part would have no `+` left.
- A drawing of more than 32 squares across or up is reduced to fit, and says so. The listed strokes
  stay exact.
