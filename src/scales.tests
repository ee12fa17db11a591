fn as_read(text: Str) -> Text? { "{try parse_range(text)}" }

test "a range is a whole number or a fraction, from 1 to 10" {
  expect as_read(each("1", "7/7", "100/100")) == "1"
  expect as_read(each("3/2", "6/4", "03/2")) == "3/2"
  expect as_read(each("10", "100/10")) == "10"
  expect as_read("100/99") == "100/99"
}

test "anything else is refused" {
  expect as_read(each("0", "11", "2/3", "99/100", "91/9", "101/100", "200/100", "1/0", "0/0"))
    is none
  expect as_read(each("", "/", "3/", "/2", "4/2/1", "1.5", "+2", "-4/-2", " 2", "3 / 2", "two"))
    is none
  expect as_read("18446744073709551618") is none
}

test "a tie goes to the factor nearest 1 as a ratio, and then the larger" {
  factors = [(1, 1), (3, 2), (2, 3), (7, 4), (2, 1), (1, 2), (3, 1)]
  transforms = factors.map(((scale, parts)) => Transform { scale, x: 0, y: 0, parts })
  (first, second) = (each(0..factors.size), each(0..factors.size))
  expect is_factor_better(transforms[first], transforms[second]) == (first < second)
}
