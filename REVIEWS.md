# Reviews

## 2027-01-08, after `--brief` (19760ac)

**No bug found.**

### What was tried
- 4,800 random designs against 12 brands each, with and without `--scale`, at coordinates up to both
  limits. For all 35,000 clashes, a separate exact model followed the printed movement, and checked
  the heading, the strokes to add, the drawing and the short list's line. Every planted copy was
  found.
- 60 full reports on 272 brands of letters. Each was byte for byte what it was before `--brief`.
- Odd files: empty, cut short, joined together, with CR or CR LF line ends, byte-order marks,
  invisible characters, huge numbers, the same brand twice, and names that look like comments or
  report lines. Also swapped files, links, pipes, and a report fed back in.
- The edges of `--near` and `--scale`, a full disk, a closed pipe, and marks of many strokes.

### Questions that the owner has settled
1. **The short list still has fractions, though its first ticket asked for decimals.** A number such
   as 2/3 stays an exact fraction, with no rounded decimal beside it.
2. **A `#` that's indented, or has a tab after it, starts a comment too.** Such lines stay comments,
   and those that read as brands now get a warning.

### Gaps that the owner has already accepted
Each was tried, and is as NOTES.md and README.md describe it.
- An empty register clears every design, and a brand that's written as `# 12: …` is skipped, now
  with a warning.
- `1,0 4,0; 0,1 0,4 5,4 5,1` is clear of `Gate: 0,0 2,0; 3,0 5,0; 0,1 0,4 5,4 5,1`, at 3 strokes
  apart, though adding `0,0 5,0` to each would make them the same.
- Marks of more than about 20 strokes may be slow, and `--scale` makes that much worse. A circle of
  radius 20 that's traced from grid point to grid point has 92 strokes. Against itself it takes 0.1
  seconds, but five minutes with `--scale 2`. At 68 strokes that's 27 seconds, and at 44 it's 3.

## 2027-01-08, a second look (a8f6fed)

**No bug found.** This review tried what the one above didn't.

### What was tried
- **The same marks, put another way.** 1,600 random designs against 10 brands each, under five
  ranges of scales. Turning, mirroring, shifting or enlarging both marks changed no heading. Cutting
  the strokes into shuffled, overlapping pieces changed no byte. Swapping the design and the brand
  changed no verdict.
- **Older answers.** Without `--scale`, those 1,600 reports were byte for byte what they were before
  that option (7b6e354). With it, so were all 6,087 entries at factor 1, and "At its own size" was
  always right.
- **Very fine fractions.** 40,000 clashes between slanted strokes, with denominators of up to 17
  digits. None panicked. Every drawing fitted in 80 columns, and its key matched its symbols.
- **Speed, on four cores.** With `--scale 2`, two rounded letters took at most 10 seconds against
  5,000 brands of three letters. The slowest of 12 pairs of 20-stroke marks took 2 seconds with
  `--scale 10`, and 18 with `--near 40` as well. A million slanted brands took 2 seconds and 500 MB,
  and two marks of 20 strokes, each in a million pieces, took 1 second.
- **Interruptions.** Five signals, each while reading, searching and writing, gave no verdict and no
  exit code of 0. Closed streams and a limit on the report's size gave 2 or 3. Pipes that stalled
  for 70 seconds lost nothing, a design could be typed at a terminal, and one to four cores gave the
  same report.
- **Odd text.** Every control, space and format character up to U+FFFF, in comments, names and paths.
  Also odd ways to write a number, repeated and misspelled options, and folders in place of files.

### Questions that the owner has settled
1. **A design lost a stroke where its line was wrapped,** and could then be clear. It's now refused
   unless there's a `;` between one line's last point and the next point on a later line.
2. **Joining two registers can put a brand inside a comment,** if the first ends with a comment and
   no line end. A run that gives a verdict now lists the comments that read as brands.
