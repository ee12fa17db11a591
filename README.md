# Cattle Brand Clash Finder

Checks a proposed cattle brand against a register, to see whether either mark could be turned into
the other by adding strokes. It covers every quarter turn, mirroring and shifts of any amount, even
part of a square.

Build it with `stet build`, which writes `tmp/main`, and run `tmp/main REGISTER DESIGN`. DESIGN is a
file, or `-` for standard input.

```
$ echo '0,0 0,4 3,4; 0,2 2,2 2,0' | tmp/main examples/register.txt - --near 1
The design contains Plain F (line 3), 1 stroke apart
  Movement of the brand: none
  Add to the moved brand: 2,0 2,2

    #############
    #
    #   .   .   .
    #
    ########+   .
    #       +
    #   .   +   .
    #       +
    #   .   +   .

    # in both   + add to the brand   (0,0 to 3,4)

NOT CLEAR: 1 clash among 7 registered brands
```

It exits with 0 if the design is clear, 1 if it clashes, 2 if an argument or a file is wrong, and 3
if the report couldn't be written.

## Writing marks

A point is `x,y`, with x running right and y up, in whole numbers within 100,000,000 of 0. A path
such as `0,4 0,0 3,0` draws a straight stroke, at any slope, from each point to the next. Paths are
separated by `;`, and in a design by new lines too. A register has one line for each brand:

```
# A comment is a line that starts with # and a space.
Plain F: 0,0 0,4 3,4; 0,2 2,2
Diamond: 2,0 4,2 2,4 0,2 2,0
```

## Reading the report

Strokes that overlap or meet end to end on one line are joined first. Each brand is then reported
once, under the movement that gives its most serious clash. From the most serious down, the design:

1. **is identical to** the brand,
2. **contains** it, however many more strokes it has,
3. **is contained in** it, likewise, or
4. **is close to** it: they're at most 2 strokes apart, or as many as `--near N` says.

Marks are one stroke apart for each joined stroke that one has and the other lacks, in whole or in
part. The design stays where you drew it, so the strokes to add are in its coordinates. They're
listed whole, and the drawing shows just the parts that are missing.

In a movement or a stroke to add, a number that isn't whole is an exact fraction in lowest terms, as
in `shift by 2/3,5/3`. Only the drawing is rounded.

## What's proved

For any design and register, once they've been read, and any run that finishes:

- A design that contains a registered brand is never judged clear. It's judged clear exactly when no
  movement makes any brand clash with it. That covers a shift by any whole number or fraction,
  however large or fine.
- Every clash that's found holds exactly under its movement, and its strokes to add are just those
  that each mark lacks. No other movement gives a more serious clash, or the same kind with fewer
  strokes.
- Joining loses no ink and adds none, and strokes that draw the same thing make the same mark,
  whatever pieces they come in.

Reading the files, the choice among equally good movements, the report's words, fractions and order,
the drawings and passing on the exit code are only tested. The tests also follow printed movements
step by step, and compare verdicts with a slow model that tries shifts one at a time, down to fifths
of a square.

A register of 100,000 brands of six strokes takes about 3 seconds. The length of the strokes hardly
matters, but their number does: one pair of marks can take a second with 100 strokes each, and half
a minute with 250.
