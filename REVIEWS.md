# Reviews

## 2027-01-08, after `--brief` (19760ac)

**No bug found.**

### What was tried
- 4,800 random designs against 12 brands each, with and without `--scale`, at coordinates up to both
  limits. For all 35,000 clashes, a separate exact model followed the printed movement, and checked
  the heading, the strokes to add, the drawing and the short list's line. Every planted copy was
  found.
- 60 full reports on 272 brands of letters. Each was byte for byte what it was before `--brief`.
- Odd files: empty, cut short, joined together, with CR or CR LF line ends, byte-order marks,
  invisible characters, huge numbers, the same brand twice, and names that look like comments or
  report lines. Also swapped files, links, pipes, and a report fed back in.
- The edges of `--near` and `--scale`, a full disk, a closed pipe, and marks of many strokes.

### For the owner to decide
1. **The short list still has fractions, though its ticket asks for decimals.** With the register
   `Box: 0,0 3,0 3,3 0,3 0,0`, the design `0,0 2,0 2,2 0,2 0,0` and `--scale 2 --brief`, it prints
   `scaled by 2/3`. Against the 272 brands at `--scale 2`, 191 of 1,291 lines had a fraction, which
   the clerk would still retype. It's deliberate, since SPEC.md says that a printed movement holds
   exactly, and it's the open question in NOTES.md.
2. **More lines are comments than README.md said.** It gave a comment as a line that starts with `#`
   and a space. But `#`, a tab and `12: 0,0 4,0` is skipped without a word too, and so is an
   indented `# 13: 0,0 4,0`. Against those two lines, the design `0,0 4,0` is clear "among 0
   registered brands". A register that's pasted from a spreadsheet could have such a tab. Should
   these stay comments?

### Gaps that the owner has already accepted
Each was tried, and is as NOTES.md and README.md describe it.
- An empty register clears every design, and a brand that's written as `# 12: …` is skipped.
- `1,0 4,0; 0,1 0,4 5,4 5,1` is clear of `Gate: 0,0 2,0; 3,0 5,0; 0,1 0,4 5,4 5,1`, at 3 strokes
  apart, though adding `0,0 5,0` to each would make them the same.
- Marks of more than about 20 strokes may be slow, and `--scale` makes that much worse. A circle of
  radius 20 that's traced from grid point to grid point has 92 strokes. Against itself it takes 0.1
  seconds, but five minutes with `--scale 2`. At 68 strokes that's 27 seconds, and at 44 it's 3.
