// Shares out an order's delivered units among its invoices. A released invoice keeps the units that
// were saved with it. The rest are shared out afresh each time, so a new delivery, a correction or
// a voided invoice can't leave a stale match behind.
import ../share/packs { price_gap, Units }
import ./matching_spec {
  all_units_from, all_units_short, all_unpaid_units, is_drawn, is_exact_match, is_fair_match,
  is_fully_matched, is_first_come_first_served, is_left_after, is_used_up, left_on_order,
  released_from, stretch_start, units_ahead, units_from, units_in, units_paid, units_released,
  unpaid_units,
}
import ./records { Draw, Invoice, Order }

// How one invoice stands against its order and the deliveries.
pub data Match {
  draws: List<Draw> = [],
  short_units: Int = 0,         // ordered, but not delivered yet
  unordered_units: Int = 0,     // more than is left of the order
  has_price_gap: Bool = false,  // one that no buyer has accepted
}

pub fn Match.needs_buyer(self) -> Bool { @has_price_gap or @unordered_units > 0 }
pub fn Match.is_held(self) -> Bool { @needs_buyer() or @short_units > 0 }

// How many of a delivery's units have paid for released invoices.
pub fn paid_from(order: Order, delivery: Int) -> Int {
  claim result == units_paid(order, delivery)

  order.invoices.sum(invoice => paid_by(invoice, delivery))
}

fn paid_by(invoice: Invoice, delivery: Int) -> Int {
  :released(release) = invoice.status else return 0
  release.draws.sum(draw => if draw.delivery == delivery { Int(draw.units) } else { 0 })
}

// How many of each delivery's units haven't paid for anything.
fn unpaid_stock(order: Order) -> List<Size> {
  claim is_left_after(order, 0, result)
  claim every at, left in result { left == unpaid_units(order, at) }

  stock = List.filled_by(
    order.deliveries.size,
    at => Size(order.deliveries[at].units() - paid_from(order, at)),
  )
  prove every at, left in stock { left == unpaid_units(order, at) }
  stock
}

// Returns a Match for each of the order's invoices, in the same order.
pub fn match_invoices(order: Order) -> List<Match> {
  claim result.size == order.invoices.size

  // Each invoice gets just the units that the queue gives it, from just those deliveries.
  claim every position, found in result { is_exact_match(order, position, found) }

  // Each unit on an open invoice is drawn, short or unordered. It's held just when it isn't fully
  // matched.
  claim every position, found in result {
    invoice = order.invoices[position]
    if invoice.status is :open {
      units_in(found.draws) + found.short_units + found.unordered_units == invoice.units()
        and found.is_held() != is_fully_matched(order, position)
    }
  }

  // No unit goes to two invoices.
  claim every at, delivery in order.deliveries { all_units_from(result, at) <= delivery.units() }

  // No invoice is short while a delivered unit lies unused.
  claim if any found in result { found.short_units > 0 } {
    every at, delivery in order.deliveries { all_units_from(result, at) == delivery.units() }
  }

  // This is the shortage that the warehouse is shown.
  claim result.sum(found => found.short_units) == all_units_short(order)

  claim is_first_come_first_served(order, result)
  claim every position, found in result { is_fair_match(order, position, found) }

  var stock = unpaid_stock(order)
  var unbilled = max(0, order.wanted_units() - order.released_units())
  var matches = List<Match>()
  for position, invoice in order.invoices {
    invariant matches.size == position and stock.size == order.deliveries.size and unbilled >= 0
    invariant every at, left in stock {
      left
          + all_units_from(matches, at)
          - order.invoices[..position].sum(it => released_from(it, at))
        == unpaid_units(order, at)
    }

    invariant every found in matches {
      (if found.short_units > 0 { is_used_up(stock) })
        and (if found.unordered_units > 0 { unbilled == 0 })
    }

    invariant is_first_come_first_served(order, matches)
    invariant every at, left in stock { left <= unpaid_units(order, at) }
    invariant unbilled == 0
      or unbilled + units_ahead(order, position) <= order.terms.line.units() - units_released(order)
    invariant unbilled == 0
      or is_used_up(stock)
      or stock.sum() + units_ahead(order, position) == all_unpaid_units(order)
    invariant every earlier, found in matches { is_fair_match(order, earlier, found) }
    invariant unbilled == left_on_order(order) - stretch_start(order, position)
    invariant is_left_after(order, stretch_start(order, position), stock)
    invariant every earlier, found in matches { is_exact_match(order, earlier, found) }
    invariant matches.sum(found => found.short_units)
      == max(0, stretch_start(order, position) - all_unpaid_units(order))

    match invoice.status {
      :open => matches.push(match_open(order, invoice, edit stock, edit unbilled))
      :released(release) => matches.push(Match { draws: release.draws })
      :rejected(_) | :voided(_) => matches.push(Match {})
    }
  }

  matches
}

// Gives an invoice what it can have of the units that are left on the order, and in stock.
fn match_open(order: Order, invoice: Invoice, edit stock: List<Size>, edit unbilled: Int) -> Match {
  ordered = min(invoice.units(), unbilled)
  unbilled -= ordered
  draws = draw_from(edit stock, ordered)
  Match {
    short_units: ordered - draws.sum(draw => Int(draw.units)),
    unordered_units: invoice.units() - ordered,
    has_price_gap: invoice.accepted_gap is none
      and price_gap(order.terms.line, invoice.matched()) != 0,
    draws,
  }
}

// Takes up to `wanted` units, from the earliest deliveries that still have some.
fn draw_from(edit stock: List<Size>, wanted: Units) -> List<Draw> {
  claim is_drawn(old stock, stock, result)
  claim units_in(result) == wanted or (units_in(result) < wanted and is_used_up(stock))
  claim if wanted == 0 or is_used_up(old stock) { result.is_empty() }
  claim every draw in result { draw.units > 0 }

  // It takes from the front, so no delivery is touched until those before it are used up.
  claim every count in 0..=stock.size {
    stock[..count].sum() == max(0, (old stock)[..count].sum() - wanted)
  }

  claim every at in 0..stock.size {
    units_from(result, at)
      == min(wanted, (old stock)[..at + 1].sum()) - min(wanted, (old stock)[..at].sum())
  }

  var draws = List<Draw>(), needed = wanted
  for delivery in 0..stock.size {
    invariant is_drawn(old stock, stock, draws) and units_in(draws) + needed == wanted
    invariant needed == max(0, wanted - (old stock)[..delivery].sum())
    invariant every at in 0..delivery {
      stock[at]
        == max(0, (old stock)[..at + 1].sum() - wanted) - max(0, (old stock)[..at].sum() - wanted)
    }

    units = min(stock[delivery], needed)
    if units == 0 { continue }
    stock[delivery] -= units
    needed -= units
    draws.push(Draw { delivery, units })
  }

  draws
}
