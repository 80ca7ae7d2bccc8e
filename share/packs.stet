// Orders, deliveries and invoices each count in their own packs. This turns them into single units,
// and compares their prices without rounding either.

pub const currency = "USD"

pub type Money = Decimal(2)

// These limits are as wide as they can be while any count times any price still fits in an Int.
pub type PackCount = Int where 1 <= it <= 1_000_000, "Enter a number from 1 to 1,000,000."
pub type PackSize = Int where 1 <= it <= 10_000, "Enter a number from 1 to 10,000."
pub type Price = Money where 0 <= it <= 1_000_000, "Enter a price from 0 to 1,000,000."
pub type Units = Int where 0 <= it <= 10_000_000_000, "Enter a number from 0 to 10,000,000,000."

// This is as large as a line's total can be.
pub type Amount = Money
  where 0 <= it <= 1_000_000_000_000, "Enter an amount from 0 to 1,000,000,000,000."

pub data Packs { count: PackCount, size: PackSize }

// The rules and the code that they judge both count with these helpers, so a slip in one would
// change both sides. Each has a claim in terms of its fields alone, which would notice.
pub fn Packs.units(self) -> Units {
  // The units fill just that many packs, with none left over.
  claim result / @size == @count and result % @size == 0

  @count * @size
}

// What an order or an invoice is for. The price is for one pack.
pub data Line { packs: Packs, price: Price }

pub fn Line.units(self) -> Units {
  claim result == @packs.count * @packs.size and result > 0

  @packs.units()
}

pub fn Line.total(self) -> Money {
  claim result.units == @price.units * @packs.count

  @price * @packs.count
}

pub fn Line.has_same_unit_price(self, other: Line) -> Bool {
  claim result == (@price.units * other.packs.size == other.price.units * @packs.size)

  @price * other.packs.size == other.price * @packs.size
}

// What an invoice comes to, once any credits are taken off.
pub data Net { units: Units, total: Amount, is_credited: Bool }

pub fn Line.uncredited(self) -> Net { Net { units: @units(), total: @total(), is_credited: false } }

// How much more the net units cost than they would at the order's price. It's negative if they
// cost less.
pub fn price_gap(ordered: Line, net: Net) -> Money {
  // Rounding never makes a gap up, or is out by a whole cent. It hides none, but for less than a
  // cent on a credited invoice, since credits come in whole cents.
  spec cent = ordered.packs.size
  spec exact = net.total.units * cent - net.units * ordered.price.units
  claim (result == 0) == (exact == 0 or (net.is_credited and -cent < exact < cent))
  claim -cent < exact - result.units * cent < cent

  // Both totals are scaled by the order's pack size, so only the last step rounds.
  difference = net.total.units * ordered.packs.size - net.units * ordered.price.units
  if net.is_credited and difference.abs() < ordered.packs.size { return 0 }
  cents = difference.abs().ceil_div(ordered.packs.size)
  Money.units(if difference < 0 { -cents } else { cents })
}

pub proof fn uncredited_prices_are_exact(ordered: Line, billed: Line) {
  claim (price_gap(ordered, billed.uncredited()) == 0) == billed.has_same_unit_price(ordered)
}
