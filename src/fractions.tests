import decimal
import ./geometry { Coordinate }

test "each coordinate is printed whole, or in its own lowest terms" {
  expect "{FinePoint { x: -3, y: 10, parts: 6 }}" == "-1/2,5/3"
  expect "{FinePoint { x: 0, y: -12, parts: 6 }}" == "0,-2"
  expect "{FinePoint { x: -100_000_000_000_000_000_001, y: 2, parts: 1_000_000_000_000 }}"
    == "-100000000000000000001/1000000000000,1/500000000000"
}

test "a decimal has at most two places, and no trailing zeros" {
  expect format_number(3, 4, :decimals) == "0.75"
  expect format_number(21, 20, :decimals) == "1.05"
  expect format_number(-1, 2, :decimals) == "-0.5"
  expect format_number(-42, 20, :decimals) == "-2.1"
  expect format_number(-1, 100, :decimals) == "-0.01"
}

test "a whole number has no point, and keeps its zeros" {
  expect format_number(0, 7, :decimals) == "0"
  expect format_number(30, 3, :decimals) == "10"
  expect format_number(-200_000_000, 1, :decimals) == "-200000000"
}

test "a number that two places can't give exactly stays a fraction" {
  expect format_number(4, 6, :decimals) == "2/3"
  expect format_number(-1, 8, :decimals) == "-1/8"
  expect format_number(1_001, 1_000, :decimals) == "1001/1000"
  expect format_number(-1, 1_000, :decimals) == "-1/1000"
}

test "a decimal's numerator may need more than 64 bits" {
  expect format_number(-799_999_999_000_000_000_000_000_000, 4_000_000_000_000_000_000, :decimals)
    == "-199999999.75"
}

test "decimals are written as the library writes them" {
  for count in -1_100..=1_100 {
    expect format_number(3 * count, 300, :decimals)
      == decimal.text(count, 2).without_trailing_zeros()
  }
}

fn segment(x1: Coordinate, y1: Coordinate, x2: Coordinate, y2: Coordinate) -> Segment {
  Segment.between(Point { x: x1, y: y1 }, Point { x: x2, y: y2 })
}

test "segments cross at a grid point, which may be an end" {
  expect crossing(segment(0, 0, 4, 2), segment(2, -1, 2, 5)) == FinePoint { x: 2, y: 1, parts: 1 }
  expect crossing(segment(0, 0, 4, 2), segment(4, 2, 9, 0)) == FinePoint { x: 4, y: 2, parts: 1 }
}

test "segments cross between grid points" {
  expect crossing(segment(0, 0, 1, 1), segment(0, 1, 1, 0)) == FinePoint { x: 1, y: 1, parts: 2 }
}

test "there's no crossing past an end or on one line" {
  expect crossing(segment(0, 0, 1, 1), segment(2, 0, 2, 5)) is none
  expect crossing(segment(0, 0, 2, 2), segment(1, 1, 3, 3)) is none
}

test "the longest segments cross exactly" {
  far = 1_000_000_000
  rising = segment(-far, -far, far, far)
  expect crossing(rising, segment(-far, far, far, -far)) == FinePoint { x: 0, y: 0, parts: 1 }
  expect crossing(rising, segment(-far, far, far, 1 - far))
    == FinePoint { x: far, y: far, parts: 4 * far - 1 }
}

test "either segment finds the same crossing" (a: Segment, b: Segment) {
  expect crossing(a, b) == crossing(b, a)
}
