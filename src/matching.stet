// Shares out an order's delivered units among its invoices. A released invoice keeps the units that
// were saved with it. The rest are shared out afresh each time, so a new delivery, a correction or
// a voided invoice can't leave a stale match behind.
import ../share/packs { Units }
import ./records { Draw, Invoice, Order }

// How one invoice stands against its order and the deliveries.
pub data Match {
  draws: List<Draw> = [],
  short_units: Int = 0,         // ordered, but not delivered yet
  unordered_units: Int = 0,     // more than is left of the order
  has_price_gap: Bool = false,  // one that no buyer has accepted
}

pub fn Match.needs_buyer(self) -> Bool { @has_price_gap or @unordered_units > 0 }
pub fn Match.is_held(self) -> Bool { @needs_buyer() or @short_units > 0 }

// How many of a delivery's units have paid for released invoices.
pub fn paid_from(order: Order, delivery: Int) -> Int {
  order.invoices.sum(invoice => paid_by(invoice, delivery))
}

fn paid_by(invoice: Invoice, delivery: Int) -> Int {
  :released(release) = invoice.status else return 0
  release.draws.sum(draw => if draw.delivery == delivery { Int(draw.units) } else { 0 })
}

// How many of each delivery's units haven't paid for anything.
fn unpaid_stock(order: Order) -> List<Size> {
  List.filled_by(
    order.deliveries.size,
    at => Size(order.deliveries[at].units() - paid_from(order, at)),
  )
}

// Returns a Match for each of the order's invoices, in the same order.
pub fn match_invoices(order: Order) -> List<Match> {
  claim result.size == order.invoices.size

  // No unit goes to two invoices.
  claim every at, delivery in order.deliveries { all_units_from(result, at) <= delivery.units() }

  // No invoice is short while a delivered unit lies unused.
  claim if any found in result { found.short_units > 0 } {
    every at, delivery in order.deliveries { all_units_from(result, at) == delivery.units() }
  }

  claim is_in_turn(order, result)

  var stock = unpaid_stock(order)
  var unbilled = max(0, order.wanted_units() - order.released_units())
  var matches = List<Match>()
  for position, invoice in order.invoices {
    invariant matches.size == position and stock.size == order.deliveries.size and unbilled >= 0
    invariant every at, left in stock {
      left
          + all_units_from(matches, at)
          - order.invoices[..position].sum(it => released_from(it, at))
        == order.deliveries[at].units() - order.invoices.sum(it => released_from(it, at))
    }

    invariant every found in matches {
      (if found.short_units > 0 { is_used_up(stock) })
        and (if found.unordered_units > 0 { unbilled == 0 })
    }

    invariant is_in_turn(order, matches)

    match invoice.status {
      :open => matches.push(match_open(order, invoice, edit stock, edit unbilled))
      :released(release) => matches.push(Match { draws: release.draws })
      :rejected(_) | :voided(_) => matches.push(Match {})
    }
  }

  matches
}

// Gives an invoice what it can have of the units that are left on the order, and in stock.
fn match_open(order: Order, invoice: Invoice, edit stock: List<Size>, edit unbilled: Int) -> Match {
  ordered = min(invoice.units(), unbilled)
  unbilled -= ordered
  draws = draw_from(edit stock, ordered)
  Match {
    short_units: ordered - draws.sum(draw => Int(draw.units)),
    unordered_units: invoice.units() - ordered,
    has_price_gap: invoice.accepted_gap is none
      and not invoice.bill.line.has_same_unit_price(order.terms.line),
    draws,
  }
}

// Takes up to `wanted` units, from the earliest deliveries that still have some.
fn draw_from(edit stock: List<Size>, wanted: Units) -> List<Draw> {
  claim is_drawn(old stock, stock, result)
  claim units_in(result) == wanted or (units_in(result) < wanted and is_used_up(stock))
  claim if wanted == 0 or is_used_up(old stock) { result.is_empty() }

  var draws = List<Draw>(), needed = wanted
  for delivery in 0..stock.size {
    invariant is_drawn(old stock, stock, draws) and units_in(draws) + needed == wanted
    invariant needed == 0 or every at in 0..delivery { stock[at] == 0 }

    units = min(stock[delivery], needed)
    if units == 0 { continue }
    stock[delivery] -= units
    needed -= units
    draws.push(Draw { delivery, units })
  }

  draws
}

// ## What the claims above are made of

spec fn units_in(draws: [Draw]) -> Int { draws.sum(draw => Int(draw.units)) }

spec fn units_from(draws: [Draw], delivery: Int) -> Int {
  draws.sum(draw => if draw.delivery == delivery { Int(draw.units) } else { 0 })
}

spec fn released_from(invoice: Invoice, delivery: Int) -> Int {
  if invoice.status is :released(release) { units_from(release.draws, delivery) } else { 0 }
}

spec fn all_units_from(matches: [Match], delivery: Int) -> Int {
  matches.sum(found => units_from(found.draws, delivery))
}

// An open invoice gets nothing while one ahead of it lacks anything.
spec fn is_in_turn(order: Order, matches: [Match]) -> Bool {
  every later, found in matches {
    every earlier in 0..later {
      if order.invoices[later].status is :open and matches[earlier].lacks_units() {
        found.draws.is_empty()
      }
    }
  }
}

spec fn Match.lacks_units(self) -> Bool { @short_units > 0 or @unordered_units > 0 }

spec fn is_used_up(stock: [Size]) -> Bool {
  every left in stock { left == 0 }
}

// `draws` are just the units that left the stock.
spec fn is_drawn(before: [Size], after: [Size], draws: [Draw]) -> Bool {
  after.size == before.size and every at, left in after {
    left <= before[at] and left + units_from(draws, at) == before[at]
  }
}
