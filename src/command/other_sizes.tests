// The full report under --scale.
import server/scenarios
import /src/main { box, clear, compared, letter_u, not_clear, three_brands }

with scenarios

test "a box that's drawn twice as large is identical" {
  run = compared("0,0 4,0 4,4 0,4 0,0", "Box: {box}", "--scale 2")
  expect run == not_clear("""
    The design is identical to Box (line 1) scaled by 2
      At its own size: no clash
      Movement of the brand: scale by 2 about 0,0

        #################
        #               #
        #   .   .   .   #
        #               #
        #   .   .   .   #
        #               #
        #   .   .   .   #
        #               #
        #################

        # in both   (0,0 to 4,4)

    NOT CLEAR: 1 clash among 1 registered brand, at scales 1/2 to 2

    """)
}

test "a factor outside the range isn't tried, and the range is printed in lowest terms" {
  expect compared("0,0 4,0 4,4 0,4 0,0", "Box: {box}", "--scale 6/4")
    == clear("CLEAR: no clashes among 1 registered brand, at scales 2/3 to 3/2\n")
}

test "--scale 1 is the same as no option" {
  option = each("--scale 1", "--scale 7/7")
  brands = "{three_brands}\nFar: 5000,0 5002,0\nLarge U: 0,4 0,0 4,0 4,4"
  expect compared(letter_u, brands, option) == compared(letter_u, brands)
}

test "a scaled clash replaces a less serious one, and a tie stays at the brand's own size" {
  brands = "Small V: 0,1 1,0 2,1\nSmall X: 0,0 3,3; 0,3 3,0"
  run = compared("0,0 4,4; 0,4 4,0", brands, "--scale 3/2")
  expect run == not_clear("""
    The design is identical to Small X (line 2) scaled by 4/3
      At its own size: also clashes
      Movement of the brand: scale by 4/3 about 0,0

        #   .   .   .   #
          #           #
        .   #   .   #   .
              #   #
        .   .   #   .   .
              #   #
        .   #   .   #   .
          #           #
        #   .   .   .   #

        # in both   (0,0 to 4,4)

    The design contains Small V (line 1), 2 strokes apart
      Movement of the brand: shift by 1,2
      Add to the moved brand: 0,0 4,4; 0,4 4,0

        +   .   .   .   +
          +           +
        .   +   .   +   .
              #   #
        .   .   +   .   .
              +   +
        .   +   .   +   .
          +           +
        +   .   .   .   +

        # in both   + add to the brand   (0,0 to 4,4)

    NOT CLEAR: 2 clashes among 2 registered brands, at scales 2/3 to 3/2

    """)
}

test "a wedge is scaled to fit where three strokes cross" {
  run = compared("0,1 7,1; 1,0 1,4; 0,3 6,0", "Wedge: 0,0 2,0 0,4 0,0", "--scale 2")
  expect run == not_clear("""
    The design contains Wedge (line 1) scaled by 3/4, 3 strokes apart
      At its own size: no clash
      Movement of the brand: scale by 3/4 about 0,0, then mirror x to -x, then turn 270 degrees anticlockwise about 0,0, then shift by 1,1
      Add to the moved brand: 0,1 7,1; 0,3 6,0; 1,0 1,4

        .   +   .   .   .   .   .   .
            +
        +++ +   .   .   .   .   .   .
           ++##
        .   #  #### .   .   .   .   .
            #      ####
        +++++###########+++++++++++++
            +              ++++
        .   +   .   .   .   .  ++   .

        # in both   + add to the brand   (0,0 to 7,4)

    NOT CLEAR: 1 clash among 1 registered brand, at scales 1/2 to 2

    """)
}

test "a shrunken brand's strokes to add are fractions" {
  run = compared(box, "Box Tail: 0,0 3,0 3,3 0,3 0,0; 3,1 5,1", "--scale 2 --near 0")
  expect run == not_clear("""
    The design is contained in Box Tail (line 1) scaled by 2/3, 1 stroke apart
      At its own size: no clash
      Movement of the brand: scale by 2/3 about 0,0
      Add to the design: 2,2/3 10/3,2/3

        #########   .   .
        #       #
        #   .   #   .   .
        #       oooooo
        #########   .   .

        # in both   o add to the design   (0,0 to 4,2)

    NOT CLEAR: 1 clash among 1 registered brand, at scales 1/2 to 2

    """)
}

test "a near miss is found at another size" {
  run = compared("0,0 3,0 3,3 0,3 0,0; 0,1 3,1", "Flag Box: {box}; 2,2 3,3", "--scale 2")
  expect run == not_clear("""
    The design is close to Flag Box (line 1) scaled by 3/2, 2 strokes apart
      At its own size: no clash
      Movement of the brand: scale by 3/2 about 0,0
      Add to the moved brand: 0,1 3,1
      Add to the design: 3,3 9/2,9/2

        .   .   .   .   .   .
                          o
        .   .   .   .   o   .
                      o
        ############o   .   .
        #           #
        #   .   .   #   .   .
        #           #
        +++++++++++++   .   .
        #           #
        #############   .   .

        # in both   + add to the brand   o add to the design   (0,0 to 5,5)

    NOT CLEAR: 1 clash among 1 registered brand, at scales 1/2 to 2

    """)
}

test "of two factors that are as near 1, the larger is reported" {
  run = compared("0,0 1,0 1,1 0,1 0,0; 2,0 6,0 6,4 2,4 2,0", "Box: {box}", "--scale 2")
  expect run == not_clear("""
    The design contains Box (line 1) scaled by 2, 4 strokes apart
      At its own size: no clash
      Movement of the brand: scale by 2 about 0,0, then shift by 2,0
      Add to the moved brand: 0,0 0,1; 0,0 1,0; 0,1 1,1; 1,0 1,1

        .   .   #################
                #               #
        .   .   #   .   .   .   #
                #               #
        .   .   #   .   .   .   #
                #               #
        +++++   #   .   .   .   #
        +   +   #               #
        +++++   #################

        # in both   + add to the brand   (0,0 to 6,4)

    NOT CLEAR: 1 clash among 1 registered brand, at scales 1/2 to 2

    """)
}
