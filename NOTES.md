# Notes

## Open questions
1. Should strokes that overlap along one line count as one? `0,0 2,0; 3,0 5,0` and `1,0 4,0`, in
   marks that are otherwise alike, count as 3 strokes apart, so the design is clear by default. Yet
   adding `0,0 5,0` to each, which is 2 strokes, makes them the same.
2. Should an empty register be refused? Every design is clear of it, with exit code 0, even if it's
   only empty because an export failed.
3. Should a comment that reads as a brand be refused? `# 12: 0,0 4,0` is skipped without a word. That
   lets a brand be commented out, but a brand that's named "# 12" isn't protected.
4. Should a brand that shares no stroke with the design be moved next to it? It's left where it is,
   so `0,0 4,0` and `1000,1000 1003,1004`, which are 2 strokes apart, are drawn as two dots.
5. Can a real mark have more than a few dozen strokes? None is refused, but README.md's timings show
   that the search would then have to be made faster, or the number of strokes limited.

## Rules that must always hold
1. A design that contains a registered brand is never passed as clear, however the brand has been
   shifted, turned or mirrored, and even where it sits between grid points.
2. Nor is a design that's inside a registered brand, or only a few strokes from one.
3. Every reported containment holds exactly under the printed movement, with nothing rounded.
4. A long stroke and the same stroke entered in several pieces count as the same mark.
5. The strokes shown with a clash are those that need adding: with them, the two marks are the same.
   No missing part vanishes from the drawing.
6. No registered brand is skipped. If a line can't be read, there is no verdict.

## Other rules
- An empty register is allowed. Every design is clear of it, and the verdict says "0 registered brands".
- A mark with no strokes, a lone point and a stroke that ends where it starts are refused.
- A name ends at the first colon. Two brands may share a name, and their line numbers tell them apart.
- `#12: …` is a brand and not a comment.
- Files are UTF-8, with LF or CR LF line ends. A control character other than a tab is refused, even
  in a comment or on a line that's otherwise blank. So is an invisible mark that sets the direction
  of text.
- Size matters: a mark that's drawn twice as large is a different mark.
- Registered brands aren't compared with each other, and the register is never written.
- Clashes of one kind are listed by how many strokes apart they are, and then in the register's order.
- Of equally good movements, one with a whole shift comes first, then one without mirroring, then
  the least turn.
- A drawing's frame widens to whole grid points, and the ends of strokes go to the nearest character.
  One that's halfway between two goes right or up.
- Where parts of a drawing share a character, `o` hides `+`, and both hide `#`. `*` is only used
  where a part would have no `+` left.
- A drawing of more than 32 squares across or up is reduced to fit, and says so. The listed strokes
  stay exact.
