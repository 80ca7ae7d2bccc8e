// The definitions that the claims about matching are written in. None of this is built or run.
import ./matching { Match }
import ./records { Draw, Invoice, Order }

pub spec fn units_in(draws: [Draw]) -> Int { draws.sum(draw => Int(draw.units)) }

pub spec fn units_from(draws: [Draw], delivery: Int) -> Int {
  draws.sum(draw => if draw.delivery == delivery { Int(draw.units) } else { 0 })
}

pub spec fn released_from(invoice: Invoice, delivery: Int) -> Int {
  if invoice.status is :released(release) { units_from(release.draws, delivery) } else { 0 }
}

pub spec fn all_units_from(matches: [Match], delivery: Int) -> Int {
  matches.sum(found => units_from(found.draws, delivery))
}

pub spec fn unpaid_units(order: Order, delivery: Int) -> Int {
  order.deliveries[delivery].units()
    - order.invoices.sum(invoice => released_from(invoice, delivery))
}

pub spec fn all_unpaid_units(order: Order) -> Int {
  range_list(0, order.deliveries.size).sum(at => unpaid_units(order, at))
}

pub spec fn units_released(order: Order) -> Int {
  order.invoices.sum(invoice => Int(invoice.released_units()))
}

pub spec fn units_ahead(order: Order, position: Int) -> Int {
  order.invoices[..position].sum(invoice => Int(invoice.open_units()))
}

// An open invoice that isn't held has an agreed price and all its units. Those are unpaid, and
// leave enough for the invoices ahead of it.
pub spec fn is_fair_match(order: Order, position: Int, found: Match) -> Bool {
  invoice = order.invoices[position]
  needed = units_ahead(order, position) + invoice.units()
  if invoice.status is :open and not found.is_held() {
    (invoice.accepted_gap is not none or invoice.bill.line.has_same_unit_price(order.terms.line))
      and units_in(found.draws) == invoice.units()
      and every draw in found.draws { draw.delivery < order.deliveries.size }
      and every at in 0..order.deliveries.size {
        units_from(found.draws, at) <= unpaid_units(order, at)
      }
      and needed <= order.terms.line.units() - units_released(order)
      and needed <= all_unpaid_units(order)
  }
}

// An open invoice gets nothing while one ahead of it lacks anything.
pub spec fn is_in_turn(order: Order, matches: [Match]) -> Bool {
  every later, found in matches {
    every earlier in 0..later {
      if order.invoices[later].status is :open and lacks_units(matches[earlier]) {
        found.draws.is_empty()
      }
    }
  }
}

spec fn lacks_units(found: Match) -> Bool { found.short_units > 0 or found.unordered_units > 0 }

pub spec fn is_used_up(stock: [Size]) -> Bool {
  every left in stock { left == 0 }
}

// `draws` are just the units that left the stock.
pub spec fn is_drawn(before: [Size], after: [Size], draws: [Draw]) -> Bool {
  after.size == before.size
    and after.sum() + units_in(draws) == before.sum()
    and every draw in draws { draw.delivery < before.size }
    and every at, left in after {
      left <= before[at] and left + units_from(draws, at) == before[at]
    }
}

// If each delivery has lost just its share of `draws`, then together they've lost all of those
// units.
pub proof fn draws_add_up(was: Order, now: Order, draws: [Draw], count: Int) {
  require 0 <= count <= was.deliveries.size and now.deliveries.size == was.deliveries.size
  require every at in 0..count {
    unpaid_units(now, at) == unpaid_units(was, at) - units_from(draws, at)
  }

  claim range_list(0, count).sum(at => unpaid_units(now, at))
    == range_list(0, count).sum(at => unpaid_units(was, at)) - units_below(draws, count)

  if count > 0 {
    draws_add_up(was, now, draws, count - 1)
    one_more_delivery(draws, count - 1)
  }
}

spec fn units_below(draws: [Draw], count: Int) -> Int {
  draws.sum(draw => if draw.delivery < count { Int(draw.units) } else { 0 })
}

proof fn one_more_delivery(draws: [Draw], at: Int) {
  claim units_below(draws, at + 1) == units_below(draws, at) + units_from(draws, at)

  if draws.size > 0 { one_more_delivery(draws[1..], at) }
}
