// The definitions that the claims about matching are written in. None of this is built or run.
import ./matching { Match }
import ./records { Draw, Invoice, Order }

pub spec fn units_in(draws: [Draw]) -> Int { draws.sum(draw => Int(draw.units)) }

pub spec fn units_from(draws: [Draw], delivery: Int) -> Int {
  draws.sum(draw => if draw.delivery == delivery { Int(draw.units) } else { 0 })
}

pub spec fn released_from(invoice: Invoice, delivery: Int) -> Int {
  if invoice.status is :released(release) { units_from(release.draws, delivery) } else { 0 }
}

pub spec fn units_paid(order: Order, delivery: Int) -> Int {
  order.invoices.sum(invoice => released_from(invoice, delivery))
}

pub spec fn all_units_from(matches: [Match], delivery: Int) -> Int {
  matches.sum(found => units_from(found.draws, delivery))
}

pub spec fn unpaid_units(order: Order, delivery: Int) -> Int {
  order.deliveries[delivery].units()
    - order.invoices.sum(invoice => released_from(invoice, delivery))
}

pub spec fn all_unpaid_units(order: Order) -> Int {
  range_list(0, order.deliveries.size).sum(at => unpaid_units(order, at))
}

// A proof can't tell that the code's own sums return, so these restate them.
pub spec fn net_units(invoice: Invoice) -> Int {
  opaque

  claim 0 < result <= 10_000_000_000

  invoice.bill.line.packs.count * invoice.bill.line.packs.size
    - invoice.credits.sum(it => if it.voided is none { Int(it.note.units) } else { 0 })
}

// This leaves out the credits that came after its release.
pub spec fn net_cents(invoice: Invoice) -> Int {
  opaque

  invoice.bill.line.price.units * invoice.bill.line.packs.count
    - invoice.credits.sum(it => if it.voided is none { it.note.amount.units } else { 0 })
}

pub spec fn has_credit(invoice: Invoice) -> Bool {
  any credit in invoice.credits { credit.voided is none }
}

pub spec fn open_of(invoice: Invoice) -> Int {
  if invoice.status is :open { net_units(invoice) } else { 0 }
}

pub spec fn released_of(invoice: Invoice) -> Int {
  if invoice.status is :released(_) { net_units(invoice) } else { 0 }
}

pub spec fn units_released(order: Order) -> Int {
  order.invoices.sum(invoice => released_of(invoice))
}

pub spec fn units_ahead(order: Order, position: Int) -> Int {
  order.invoices[..position].sum(invoice => open_of(invoice))
}

// ## What the queue gives each invoice
// Picture an order's unpaid units in one row, in the order that their deliveries were recorded.
// Each open invoice takes the next stretch of that row, for as long as the order lasts.

// Where a delivery's units begin in the row.
pub spec fn unpaid_before(order: Order, delivery: Int) -> Int {
  range_list(0, delivery).sum(at => unpaid_units(order, at))
}

pub spec fn units_delivered(order: Order) -> Int {
  order.deliveries.sum(delivery => Int(delivery.units()))
}

// A closed order is for just what has arrived.
pub spec fn units_wanted(order: Order) -> Int {
  ordered = order.terms.line.units()
  if order.is_closed and units_delivered(order) < ordered {
    units_delivered(order)
  } else {
    ordered
  }
}

pub spec fn left_on_order(order: Order) -> Int {
  max(0, units_wanted(order) - units_released(order))
}

// Where an invoice's stretch begins, which is where the one before it ends.
pub spec fn stretch_start(order: Order, position: Int) -> Int {
  min(units_ahead(order, position), left_on_order(order))
}

// How many of a delivery's units lie in an invoice's stretch.
pub spec fn share_of(order: Order, position: Int, delivery: Int) -> Int {
  start = max(stretch_start(order, position), unpaid_before(order, delivery))
  end = min(stretch_start(order, position + 1), unpaid_before(order, delivery + 1))
  max(0, end - start)
}

// `draws` are just the invoice's share of each delivery, and name no other delivery.
pub spec fn is_its_share(order: Order, position: Int, draws: [Draw]) -> Bool {
  every draw in draws { draw.delivery < order.deliveries.size and draw.units > 0 }
    and every at in 0..order.deliveries.size {
      units_from(draws, at) == share_of(order, position, at)
    }
}

// The part of an invoice's stretch that's past the end of the row.
pub spec fn units_short(order: Order, position: Int) -> Int {
  max(
    0,
    stretch_start(order, position + 1)
      - max(stretch_start(order, position), all_unpaid_units(order)),
  )
}

pub spec fn all_units_short(order: Order) -> Int {
  max(0, stretch_start(order, order.invoices.size) - max(0, all_unpaid_units(order)))
}

pub spec fn has_agreed_price(order: Order, invoice: Invoice) -> Bool {
  invoice.accepted_gap is not none or is_at_order_price(order, invoice)
}

// Its net total is what its net units cost on the order, or with a credit, within a cent of that.
pub spec fn is_at_order_price(order: Order, invoice: Invoice) -> Bool {
  cent = order.terms.line.packs.size
  difference = net_cents(invoice) * cent - net_units(invoice) * order.terms.line.price.units
  difference == 0 or (has_credit(invoice) and -cent < difference < cent)
}

// This leaves no choice in any of a Match's figures.
pub spec fn is_exact_match(order: Order, position: Int, found: Match) -> Bool {
  invoice = order.invoices[position]
  match invoice.status {
    :open => is_its_share(order, position, found.draws)
      and found.short_units == units_short(order, position)
      and found.unordered_units >= 0
      and units_in(found.draws) + found.short_units
        == stretch_start(order, position + 1) - stretch_start(order, position)
      and units_in(found.draws) + found.short_units + found.unordered_units == net_units(invoice)
      and found.has_price_gap != has_agreed_price(order, invoice)
    :released(release) => found == Match { draws: release.draws }
    :rejected(_) | :voided(_) => found == Match {}
  }
}

// `stock` is what's left of each delivery once the first `taken` units of the row have gone.
pub spec fn is_left_after(order: Order, taken: Int, stock: [Size]) -> Bool {
  stock.size == order.deliveries.size and every count in 0..=stock.size {
    stock[..count].sum() == max(0, unpaid_before(order, count) - taken)
  }
}

// ## When an invoice may be released

// It's open, its price is agreed, and enough was both ordered and delivered for it and those ahead
// of it.
pub spec fn is_fully_matched(order: Order, position: Int) -> Bool {
  order.invoices.get(position) is some(invoice)
    and invoice.status is :open
    and has_agreed_price(order, invoice)
    and units_ahead(order, position) + net_units(invoice)
      <= min(left_on_order(order), all_unpaid_units(order))
}

pub spec fn relies_on_delivery_by(order: Order, position: Int, user_id: Str) -> Bool {
  any at, delivery in order.deliveries {
    delivery.recorded.user_id == user_id and share_of(order, position, at) > 0
  }
}

pub spec fn may_release(order: Order, position: Int, user_id: Str) -> Bool {
  is_fully_matched(order, position)
    and not relies_on_delivery_by(order, position, user_id)
    and not order.invoices[position].was_accepted_by(user_id)
}

// ## What makes a match fair

// An open invoice that isn't held has an agreed price and all its units. Those are unpaid, and
// leave enough for the invoices ahead of it.
pub spec fn is_fair_match(order: Order, position: Int, found: Match) -> Bool {
  invoice = order.invoices[position]
  needed = units_ahead(order, position) + net_units(invoice)
  if invoice.status is :open and not found.is_held() {
    has_agreed_price(order, invoice)
      and units_in(found.draws) == net_units(invoice)
      and every draw in found.draws { draw.delivery < order.deliveries.size }
      and every at in 0..order.deliveries.size {
        units_from(found.draws, at) <= unpaid_units(order, at)
      }
      and needed <= order.terms.line.units() - units_released(order)
      and needed <= all_unpaid_units(order)
  }
}

// An open invoice gets nothing while one ahead of it lacks anything.
pub spec fn is_first_come_first_served(order: Order, matches: [Match]) -> Bool {
  every later, found in matches {
    every earlier in 0..later {
      if order.invoices[later].status is :open and lacks_units(matches[earlier]) {
        found.draws.is_empty()
      }
    }
  }
}

spec fn lacks_units(found: Match) -> Bool { found.short_units > 0 or found.unordered_units > 0 }

pub spec fn is_used_up(stock: [Size]) -> Bool {
  every left in stock { left == 0 }
}

// `draws` are just the units that left the stock.
pub spec fn is_drawn(before: [Size], after: [Size], draws: [Draw]) -> Bool {
  after.size == before.size
    and after.sum() + units_in(draws) == before.sum()
    and every draw in draws { draw.delivery < before.size }
    and every at, left in after {
      left <= before[at] and left + units_from(draws, at) == before[at]
    }
}

// ## Lemmas

// If each delivery has lost just its share of `draws`, then together they've lost all of those
// units.
pub proof fn draws_add_up(was: Order, now: Order, draws: [Draw], count: Int) {
  require 0 <= count <= was.deliveries.size and now.deliveries.size == was.deliveries.size
  require every at in 0..count {
    unpaid_units(now, at) == unpaid_units(was, at) - units_from(draws, at)
  }

  claim range_list(0, count).sum(at => unpaid_units(now, at))
    == range_list(0, count).sum(at => unpaid_units(was, at)) - units_below(draws, count)

  if count > 0 { draws_add_up(was, now, draws, count - 1) }
}

spec fn units_below(draws: [Draw], count: Int) -> Int {
  draws.sum(draw => if draw.delivery < count { Int(draw.units) } else { 0 })
}

// Taking an invoice's share from each delivery cuts its stretch out of the row, and the rest close
// up.
pub proof fn share_is_cut_out(was: Order, now: Order, position: Int) {
  require 0 <= position < was.invoices.size and now.deliveries.size == was.deliveries.size
  require every at in 0..was.deliveries.size {
    unpaid_units(was, at) >= 0
      and unpaid_units(now, at) == unpaid_units(was, at) - share_of(was, position, at)
  }

  claim every at in 0..=was.deliveries.size {
    unpaid_before(now, at)
      == min(unpaid_before(was, at), stretch_start(was, position))
        + max(0, unpaid_before(was, at) - stretch_start(was, position + 1))
  }
}

// Counting what's been paid delivery by delivery gives the same as counting it invoice by invoice.
pub proof fn unpaid_adds_up(order: Order, count: Int) {
  require 0 <= count <= order.deliveries.size

  claim unpaid_before(order, count)
    == order.deliveries[..count].sum(delivery => Int(delivery.units()))
      - order.invoices.sum(invoice => released_below(invoice, count))

  if count > 0 {
    unpaid_adds_up(order, count - 1)
    one_more_for_each(order.invoices, count - 1)
  }
}

pub spec fn released_below(invoice: Invoice, count: Int) -> Int {
  if invoice.status is :released(release) { units_below(release.draws, count) } else { 0 }
}

proof fn one_more_for_each(invoices: [Invoice], at: Int) {
  claim invoices.sum(it => released_below(it, at + 1))
    == invoices.sum(it => released_below(it, at)) + invoices.sum(it => released_from(it, at))

  if invoices.size > 0 { one_more_for_each(invoices[1..], at) }
}

pub proof fn is_drawn_on(draws: [Draw], delivery: Int) {
  require every draw in draws { draw.units > 0 }

  claim (units_from(draws, delivery) > 0) == any draw in draws { draw.delivery == delivery }
}
