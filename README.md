# Cattle Brand Clash Finder

A brand is the mark that an owner burns onto cattle to show whose they are. A breeders' association
keeps a register, which lists each brand's name and the straight strokes that make it up. Strokes
can be added to a hide, but they can't be taken off. So if one brand can be turned into another by
adding strokes, as an F can into an E, then one owner's cattle could be passed off as another's.

This program checks a proposed brand, called the design, before it's registered. It reports each
registered brand that clashes with the design, which means that the two are the same, that one
contains the other, or that they're only a few strokes apart. It tries each brand at every quarter
turn, mirrored, and shifted by any amount, even part of a square.

## Checking a design

Build the program with `stet build`, which writes `tmp/main`. Then run `tmp/main REGISTER DESIGN`,
where REGISTER is a file, and DESIGN is a file or `-` for standard input. The examples on this page
run from the project's top folder, and use the seven brands in examples/register.txt.

This design is an F with one more stroke. The option `--near 1` keeps the example short, by leaving
out the near misses, where neither mark contains the other.

```
$ echo '0,0 0,4 3,4; 0,2 2,2 2,0' | tmp/main examples/register.txt - --near 1
The design contains Plain F (line 3), 1 stroke apart
  Movement of the brand: none
  Add to the moved brand: 2,0 2,2

    #############
    #
    #   .   .   .
    #
    ########+   .
    #       +
    #   .   +   .
    #       +
    #   .   +   .

    # in both   + add to the brand   (0,0 to 3,4)

NOT CLEAR: 1 clash among 7 registered brands
```

The report says that the design is Plain F with a stroke added from 2,0 to 2,2, which the drawing
shows as `+`. A design that clashes with nothing gets just a last line that starts with `CLEAR`.

The program exits with 0 if the design is clear, 1 if it clashes, 2 if an argument or a file is
wrong, and 3 if the report couldn't be written. A closed pipe, as with `| head`, ends it with 141.

## Writing marks

A point is `x,y`, with x running right and y up, in whole numbers within 100,000,000 of 0. A path
such as `0,4 0,0 3,0` draws a straight stroke, at any slope, from each point to the next. Paths are
separated by `;`.

**A design may take several lines, but needs a `;` between one line's last point and the next point
on a later line.** It may end the earlier line, start the later one, or have a line of its own.
Blank lines and comments make no difference, and a `;` in a comment doesn't count. Without one the
design is refused, since the text can't show whether the line break ends a path or was put there by
mail. Join the lines if they're one path, or add `;` if they're two. The last path needs no `;`.

**That rule covers paths, and not comments.** If mail wraps a comment in a design, the second half
is read like any other line. If it's valid strokes with a `;`, those strokes join the design, and
there's no warning. That would happen to `# First try: 0,0 4,0;` if it were wrapped after the colon.

A register has one line for each brand:

```
# A comment is a line that starts with # and a space.
Plain F: 0,0 0,4 3,4; 0,2 2,2
Diamond: 2,0 4,2 2,4 0,2 2,0
```

**A line that starts with `#` and a space is always a comment, even if it reads as a brand.** That's
how a lapsed brand is set aside. So `# 12: 0,0 4,0` is skipped, and protects nothing. The same goes
if the `#` is indented, or has a tab after it. To register that name, leave out the space:
`#12: 0,0 4,0`.

A brand can also end up in a comment by accident, as when two registers are joined and the first has
no last line end. So after its verdict, a run lists on standard error every comment that reads as a
brand:

```
brand-clash: register.txt: 2 comments read as brands and weren't checked: lines 1, 3
```

A register's comment reads as a brand if it has a colon, and all that follows its last colon would
be accepted as a brand's strokes without `--scale`. So `# Date: MayBox: 0,0 2,0` does, and
`# Fee: 1,000` doesn't. **A comment with other words after the strokes gets no warning,** as in
`# Old: 0,0 4,0 lapsed`, and nor does a comment in a design. The warning is the same under every
option. It doesn't change the report or the exit code, even if it can't be written.

## Reading the report

Strokes that overlap or meet end to end on one line are joined first. Each brand is then reported
once, under the movement that gives its most serious clash. From the most serious down, the design:

1. **is identical to** the brand,
2. **contains** it, however many more strokes it has,
3. **is contained in** it, likewise, or
4. **is close to** it: they're at most 2 strokes apart, or as many as `--near N` says.

Clashes are listed in that order. Those of one kind go by how many strokes apart they are, and then
by their order in the register. Of equally good movements at a brand's own size, a whole shift is
chosen first, then one with no mirroring, and then the least turn.

Marks are one stroke apart for each joined stroke that one has and the other lacks, in whole or in
part. The design stays where you drew it, so the strokes to add are in its coordinates. They're
listed whole, and the drawing shows just the parts that are missing: `+` for the brand and `o` for
the design. If `o` would hide the whole of a part for the brand, `*` stands for the two together.

In a movement or a stroke to add, a number that isn't whole is an exact fraction in lowest terms, as
in `shift by 2/3,5/3`. `--brief` uses decimals where it can. Only the drawing is rounded.

## Other sizes

A mark that's drawn twice as large is a different mark, unless you give `--scale`.

`--scale R` also tries each brand enlarged or shrunk, equally across and up, by every factor from
1/R to R, ends included, however fine the fraction. The design stays as you drew it.

- R is a whole number or a fraction such as `3/2`, written with numbers from 1 to 100. Its value is
  from 1 to 10, and `--scale 1` is the same as no option.
- With R above 1, a coordinate more than 1,000 from 0 in either file is refused.

Each brand is still reported once, with its most serious clash at any factor, and then the fewest
strokes. A tie goes to the factor nearest 1 as a ratio, and then the larger: 1, 3/2, 2/3, 2. At a
factor other than 1, it then goes to no mirroring and the least turn, whatever the shift.

An entry at another size gives its factor, and says whether a run without the option would list the
brand. This design is the registered Diamond at half its size.

```
$ echo '1,0 2,1 1,2 0,1 1,0' | tmp/main examples/register.txt - --scale 2
The design is identical to Diamond (line 5) scaled by 1/2
  At its own size: no clash
  Movement of the brand: scale by 1/2 about 0,0

    .   #   .
      #   #
    #   .   #
      #   #
    .   #   .

    # in both   (0,0 to 2,2)

NOT CLEAR: 1 clash among 7 registered brands, at scales 1/2 to 2
```

## A short list

`--brief` prints a list to send to the applicant: a line for each clash, with its heading and its
movement, and then the last line. It has the same brands in the same order as the full report, with
the same last line and exit code. It works with `--near` and `--scale`. Here are the two designs
from above, and without `--near 1` the first has a near miss too.

```
$ echo '0,0 0,4 3,4; 0,2 2,2 2,0' | tmp/main examples/register.txt - --brief
The design contains Plain F (line 3), 1 stroke apart. Movement: none
The design is close to Lazy E (line 4), 2 strokes apart. Movement: turn 270 degrees anticlockwise about 0,0, then shift by 0,4
NOT CLEAR: 2 clashes among 7 registered brands
```

```
$ echo '1,0 2,1 1,2 0,1 1,0' | tmp/main examples/register.txt - --scale 2 --brief
The design is identical to Diamond (line 5) scaled by 0.5. Movement: scale by 0.5 about 0,0
NOT CLEAR: 1 clash among 7 registered brands, at scales 1/2 to 2
```

A clash's factor and shift are decimals, with at most two places and no trailing zeros. **A number
that two places can't give exactly stays a fraction,** as in `shift by 0.5,2/3` or `scale by 9/8`.
Nothing is rounded, since the brand wouldn't fit under a rounded movement.

## How long it takes

Brands are compared on all cores. These times are for one core, unless they say otherwise.

| The design | The register | Options | Time |
|-|-|-|-|
| 8 strokes | 100,000 brands of 6 strokes | | about 3 seconds |
| a lattice of 20 strokes | the same | | about 45 seconds |
| two square letters | 5,000 brands of up to three letters | `--scale 2` | under 20 seconds, or 5 on four cores |
| the same | 5,000 brands of three square letters, of 5 strokes each | `--scale 2` | about four times that |
| a lattice of 20 strokes | one brand of 20 | `--scale 10` | a second, or ten if `--near` is so large that everything clashes |

The time rises very steeply with the number of joined strokes, most of all where one mark is a
lattice of long strokes and the other has short ones. One such pair can take a second with 40
strokes each, and a minute and a half and 350 MB with 100. It rises faster still with `--scale`.

## What's proved

Stet's compiler proves the following for any two files, in any run that finishes. `stet prove`
checks the proofs.

A movement here is any of the eight ways to turn and mirror a brand, with any factor that `--scale`
allows and any shift, however large or fine. Without `--scale` the only factor is 1. A brand on a
comment line isn't registered, so nothing here protects it.

### The verdict
- A design that contains a registered brand is never judged clear.
- A design is judged clear exactly when no movement makes any brand clash with it.
- A larger `--scale` never drops a brand, or makes its clash less serious.
- Once the arguments are accepted, the exit code is 0 for clear, 1 for a clash, 2 for a refused file
  and 3 for a report that couldn't be written.

### Reading the files
- Each line of the register that isn't blank or a comment becomes one brand, with that line's name,
  number and strokes. The design has every stroke of every line but its comments. Nothing is dropped
  or made up.
- A design that's accepted has just the strokes that it would have on one line, with its comment
  lines left out and a space in place of each line break.
- Joining strokes doesn't change what they draw. Strokes that draw the same thing make the same
  mark, whatever pieces they come in.
- A file is refused exactly when it can't be read, isn't UTF-8, is wrongly written or has a
  coordinate past the limit. There's then no verdict.
- `--scale` accepts just the values that "Other sizes" gives.

### Each clash
- It holds exactly under its movement.
- No other movement gives a more serious clash, or the same kind with fewer strokes.
- A tie goes to the factor nearest 1, then the larger, then a whole shift if the factor is 1, then
  no mirroring, and then the least turn.
- The strokes to add make the two marks the same, and each adds something that its mark lacks.
- "At its own size" says "also clashes" exactly when a run without `--scale` would list the brand.

### What's printed
- The report has each brand that clashes once, and no others. They're ordered by seriousness, then
  strokes apart, and then line.
- Each heading has the right brand, kind of clash, factor and strokes apart. The last line has the
  right verdict, counts and range.
- The printed movements and strokes are exact, with fractions in lowest terms.
- The short list has the same clashes in the same order, with the same last line and exit code. Each
  line has just the heading and the movement, and those are exact too.
- In the short list, a clash's factor or shift is a decimal with no trailing zeros wherever two
  places can give it. Otherwise it's a fraction in lowest terms.
- A verdict is followed by one warning exactly when the register has comments that read as brands.
  The warning gives their count and all their line numbers, in order. There's none without a
  verdict.

### Drawings
- A drawing uses `+` for just the parts that only the design has, `o` for those that only the moved
  brand has, and `#` for the rest.
- Each part is drawn from end to end, though another may then cover it. Every missing part still has
  its symbol or a `*` somewhere along it.
- That's all that is proved of a drawing. Where the parts fall on the page, and printing the
  picture, are only tested.

The proofs rely on Stet's library to read the arguments and the files' bytes, and to deliver the
output. What they take a file to say is in src/grammar.stet, and what they take a printed movement,
stroke or warning to mean is in src/wording.stet. The limits in package.stet let the program write
no file.

## What's only tested

`stet test --scripts` runs the tests. They try the following on examples, and nothing proves it for
every input.

- A drawing has the right frame, scale, caption and key, and its ends are rounded to the right
  characters. The right symbol shows where two meet, and its cells are turned into the right text.
- Errors have the right wording, and the warning has the right file's name.
- A wrong argument and a closed pipe give the exit codes above.
- `--near` is 2 and `--scale` is 1 if you leave them out.
- A warning that can't be written changes nothing.
- An entry at factor 1 picks the same one of several equally good shifts as a run without `--scale`.
- A run finishes. Arithmetic and indexes that aren't proved safe are checked at run time, and would
  stop it before the verdict.

The tests also read whole reports as a user would, and compare them with two slow models. The one in
src/model.tests tries shifts one at a time, down to fifths of a square. It's also used to check each
`#`, `+`, `o` and `*` of a drawing, to within one character. The one in test/scales_hold.py covers
other sizes, and that script also checks each short list against its full report.
