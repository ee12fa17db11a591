test "each coordinate is printed whole, or in its own lowest terms" {
  expect "{FinePoint { x: -3, y: 10, parts: 6 }}" == "-1/2,5/3"
  expect "{FinePoint { x: 0, y: -12, parts: 6 }}" == "0,-2"
  expect "{FinePoint { x: -100_000_000_000_000_000_001, y: 2, parts: 1_000_000_000_000 }}"
    == "-100000000000000000001/1000000000000,1/500000000000"
}
