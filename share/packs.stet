// Orders, deliveries and invoices each count in their own packs. This turns them into single units,
// and compares their prices without rounding either.

pub const currency = "USD"

pub type Money = Decimal(2)

// These limits are as wide as they can be while any count times any price still fits in an Int.
pub type PackCount = Int where 1 <= it <= 1_000_000, "Enter a number from 1 to 1,000,000."
pub type PackSize = Int where 1 <= it <= 10_000, "Enter a number from 1 to 10,000."
pub type Price = Money where 0 <= it <= 1_000_000, "Enter a price from 0 to 1,000,000."
pub type Units = Int where 0 <= it <= 10_000_000_000, "Enter a number from 0 to 10,000,000,000."

pub data Packs { count: PackCount, size: PackSize }

// The rules and the code that they judge both count with these helpers, so a slip in one would
// change both sides. Each has a claim in terms of its fields alone, which would notice.
pub fn Packs.units(self) -> Units {
  // The units fill just that many packs, with none left over.
  claim result / @size == @count and result % @size == 0

  @count * @size
}

// What an order or an invoice is for. The price is for one pack.
pub data Line { packs: Packs, price: Price }

pub fn Line.units(self) -> Units {
  claim result == @packs.count * @packs.size and result > 0

  @packs.units()
}

pub fn Line.total(self) -> Money {
  claim result.units == @price.units * @packs.count

  @price * @packs.count
}

pub fn Line.has_same_unit_price(self, other: Line) -> Bool {
  claim result == (@price.units * other.packs.size == other.price.units * @packs.size)

  @price * other.packs.size == other.price * @packs.size
}

// How much more the billed units cost than they would at the order's price. It's negative if they
// cost less.
pub fn price_gap(ordered: Line, billed: Line) -> Money {
  // Rounding never hides a gap, makes one up, or is out by a whole cent.
  claim (result == 0) == billed.has_same_unit_price(ordered)
  spec error =
    (billed.total() - result).units * ordered.packs.size - billed.units() * ordered.price.units
  claim -ordered.packs.size < error < ordered.packs.size

  // Both prices are scaled to the same number of units, so only the last step rounds.
  difference = billed.price.units * ordered.packs.size - ordered.price.units * billed.packs.size
  cents = (difference.abs() * billed.packs.count).ceil_div(ordered.packs.size)
  Money.units(if difference < 0 { -cents } else { cents })
}
