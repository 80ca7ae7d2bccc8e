pub fn line(count: PackCount, size: PackSize, price: Price) -> Line {
  Line { packs: Packs { count, size }, price }
}

fn gap(ordered: Line, billed: Line) -> Money { price_gap(ordered, billed.uncredited()) }

test "the same price in another pack size is no gap" {
  expect gap(line(10, 24, 48.00), each(line(20, 12, 24.00), line(7, 1, 2.00))) == 0
  expect gap(line(1, 3, 1.00), line(5, 6, 2.00)) == 0
}

test "a gap is for all the billed units, in either direction" {
  expect gap(line(10, 24, 48.00), line(5, 12, 25.20)) == 6.00
  expect gap(line(10, 24, 48.00), line(5, 12, 23.00)) == -5.00
}

test "a gap of less than a cent still shows" {
  expect gap(line(1, 3, 1.00), line(1, 1, 0.33)) == -0.01
  expect gap(line(1, 3, 2.00), line(1, 1, 0.67)) == 0.01
}

test "the largest lines don't overflow" {
  (dearest, free) = (line(1_000_000, 1, 1_000_000), line(1_000_000, 10_000, 0))
  expect gap(dearest, free) == -10_000_000_000_000_000
  expect gap(free, dearest) == 1_000_000_000_000
}

test "on a credited invoice, less than a cent is no gap" {
  // At $10 a dozen, 119 units cost $99.1666…, and 120 cost $100.
  for (units, total, expected) in [
    (119, Money(99.15), Money(-0.02)),
    (119, Money(99.16), Money(0)),
    (119, Money(99.17), Money(0)),
    (119, Money(99.18), Money(0.02)),
    (120, Money(99.99), Money(-0.01)),
    (120, Money(100.01), Money(0.01)),
  ] {
    expect price_gap(line(10, 12, 10.00), Net { units, total, is_credited: true }) == expected
  }
}
