pub fn line(count: PackCount, size: PackSize, price: Price) -> Line {
  Line { packs: Packs { count, size }, price }
}

test "the same price in another pack size is no gap" {
  expect price_gap(line(10, 24, 48.00), each(line(20, 12, 24.00), line(7, 1, 2.00))) == 0
  expect price_gap(line(1, 3, 1.00), line(5, 6, 2.00)) == 0
}

test "a gap is for all the billed units, in either direction" {
  expect price_gap(line(10, 24, 48.00), line(5, 12, 25.20)) == 6.00
  expect price_gap(line(10, 24, 48.00), line(5, 12, 23.00)) == -5.00
}

test "a gap of less than a cent still shows" {
  expect price_gap(line(1, 3, 1.00), line(1, 1, 0.33)) == -0.01
  expect price_gap(line(1, 3, 2.00), line(1, 1, 0.67)) == 0.01
}

test "the largest lines don't overflow" {
  (dearest, free) = (line(1_000_000, 1, 1_000_000), line(1_000_000, 10_000, 0))
  expect price_gap(dearest, free) == -10_000_000_000_000_000
  expect price_gap(free, dearest) == 1_000_000_000_000
}
