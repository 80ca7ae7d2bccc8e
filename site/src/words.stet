// How quantities, prices and orders are written.
import locale
import time
import ../../share/names { order_name }
import ../../share/packs { currency, Line, Money, Packs }
import ../../src/goods { OrderLabel }

pub fn money(amount: Money) -> Text { locale.money(amount, currency) }

pub fn units(count: Int) -> Text {
  if count == 1 { "1 unit" } else { "{count.with_commas()} units" }
}

pub fn in_packs(packs: Packs) -> Text {
  plural = if packs.count == 1 { "" } else { "s" }
  if packs.size == 1 { return "{packs.count.with_commas()} single{plural}" }
  "{packs.count.with_commas()} pack{plural} of {packs.size.with_commas()}"
}

pub fn priced_packs(line: Line) -> Text { "{in_packs(line.packs)} at {money(line.price)}" }

pub fn gap(amount: Money) -> Text {
  if amount < 0 { "{money(-amount)} less" } else { "{money(amount)} more" }
}

pub fn due(day: time.Date, is_late: Bool) -> Text {
  if is_late { "Was due {locale.date(day)}" } else { "Due {locale.date(day)}" }
}

pub fn order_title(label: OrderLabel) -> Text {
  "{order_name(label.number)} · {label.supplier} · {label.item}"
}

type UnitPrice = Decimal(6)

// One unit often costs a fraction of a cent, so this shows more places when it needs them.
pub fn unit_price(line: Line) -> Text {
  (cents, size) = (line.price.units, line.packs.size)
  decimals = if cents % size == 0 {
    2
  } else if cents * 10 % size == 0 {
    3
  } else if cents > size {
    4
  } else {
    6
  }

  locale.money(UnitPrice.units(cents * 10_000).div(size, :half_up), currency, decimals: decimals)
}
