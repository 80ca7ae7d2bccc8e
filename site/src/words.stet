// How quantities, prices and orders are written.
import locale
import time
import ../../share/names { order_name }
import ../../share/packs { currency, Line, Money, Net, Packs }
import ../../src/billing { InvoiceRow, RepeatReason }
import ../../src/goods { OrderLabel }

pub fn money(amount: Money) -> Text { locale.money(amount, currency) }

pub fn units(count: Int) -> Text {
  if count == 1 { "1 unit" } else { "{count.with_commas()} units" }
}

pub fn in_packs(packs: Packs) -> Text {
  plural = if packs.count == 1 { "" } else { "s" }
  if packs.size == 1 { return "{packs.count.with_commas()} single{plural}" }
  "{packs.count.with_commas()} pack{plural} of {packs.size.with_commas()}"
}

pub fn priced_packs(line: Line) -> Text { "{in_packs(line.packs)} at {money(line.price)}" }

// A credited invoice has no price for one unit that anyone wrote, so it's shown by these.
pub fn net(figures: Net) -> Text { "{money(figures.total)} for {units(figures.units)}" }

// Returns none if it has no credit.
pub fn credited(invoice: InvoiceRow) -> Text? {
  numbers = invoice.credit_numbers
  if numbers.is_empty() { return none }
  "Invoice {invoice.bill.number} billed {money(invoice.bill.line.total())}, and is {money(invoice.total)} after {if numbers.size == 1 { "credit note" } else { "credit notes" }} {locale.list(numbers)}."
}

pub fn gap(amount: Money) -> Text {
  if amount < 0 { "{money(-amount)} less" } else { "{money(amount)} more" }
}

pub fn due(day: time.Date, is_late: Bool) -> Text {
  if is_late { "Was due {locale.date(day)}" } else { "Due {locale.date(day)}" }
}

// A sentence for each reason that was given for taking it for a different invoice.
pub fn possible_repeats(invoice: InvoiceRow) -> List<Text> {
  var sentences = List<Text>()
  if invoice.repeat is some(repeat) { sentences.push(possible_repeat(invoice, repeat, "entering")) }
  sentences + invoice.restored_repeats.map(repeat => possible_repeat(invoice, repeat, "restoring"))
}

fn possible_repeat(invoice: InvoiceRow, repeat: RepeatReason, doing: Str) -> Text {
  "Invoice {invoice.bill.number} was a possible repeat. {repeat.given_by} gave this reason for {doing} it: “{repeat.reason}”"
}

pub fn order_title(label: OrderLabel) -> Text {
  "{order_name(label.number)} · {label.supplier} · {label.item}"
}

// With up to 10,000 units in a pack, two unit prices that differ do so within this many places.
const most_places = 10

type UnitPrice = Decimal(10)

pub fn unit_price(line: Line) -> Text { unit_price_beside(line, line) }

// This shows as many places as it takes to tell the price from the other line's.
pub fn unit_price_beside(line: Line, other: Line) -> Text {
  var least = 2
  while least < most_places
      and not line.has_same_unit_price(other)
      and rounded(line, least) == rounded(other, least) {
    least += 1
  }

  locale.money(rounded(line, least), currency, decimals: max(least, usual_places(line)))
}

fn rounded(line: Line, least_places: Int) -> UnitPrice {
  places = max(least_places, usual_places(line))
  UnitPrice.from_decimal(line.price, :half_up)?.div_to_places(line.packs.size, places, :half_up)
    else panic("any price fits")
}

// One unit often costs a fraction of a cent.
fn usual_places(line: Line) -> Int {
  (cents, size) = (line.price.units, line.packs.size)
  if cents % size == 0 { return 2 }
  if cents * 10 % size == 0 { return 3 }
  if cents > size { 4 } else { 6 }
}
