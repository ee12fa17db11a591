# Notes

## Open questions
None.

## Rules that must always hold
1. A design that contains a registered brand is never passed as clear, however the brand has been
   shifted, turned or mirrored, and even where it sits between grid points.
2. Nor is a design that's inside a registered brand, or only a few strokes from one.
3. Every reported containment holds exactly under the printed movement, with nothing rounded.
4. A long stroke and the same stroke entered in several pieces count as the same mark.
5. The strokes shown with a clash are those that need adding: with them, the two marks are the same.
6. No registered brand is skipped. If a line can't be read, there is no verdict.

## Other rules
- An empty register is allowed. Every design is clear of it, and the verdict says "0 registered brands".
- A mark with no strokes, a lone point and a stroke that ends where it starts are refused.
- A name ends at the first colon. Two brands may share a name, and their line numbers tell them apart.
- `#12: …` is a brand and not a comment.
- Files are UTF-8, with LF or CR LF line ends. A control character other than a tab is refused, even
  in a comment or on a line that's otherwise blank.
- Size matters: a mark that's drawn twice as large is a different mark.
- Registered brands aren't compared with each other, and the register is never written.
- Clashes of one kind are listed by how many strokes apart they are, and then in the register's order.
- Of equally good movements, one with a whole shift comes first, then one without mirroring, then
  the least turn.
- A drawing's frame widens to whole grid points, and the ends of strokes go to the nearest character.
  One that's halfway between two goes right or up.
- Where parts of a drawing share a character, `o` hides `+`, and both hide `#`. But a missing part
  never vanishes: if all of its `+`s would be hidden, they're drawn as `*`, "add to each".
- A drawing of more than 32 squares across or up is reduced to fit, and says so. The listed strokes
  stay exact.
