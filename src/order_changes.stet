// Each way that an order can change, as a plain function. The mutations find the order, check who
// is asking and that their screen is up to date, and then call one of these.
import calls
import ../share/packs { Units }
import ./access
import ./matching { Match }
import ./order_rules { Actor }
import ./records {
  Amendment, Bill, Correction, Decision, Delivery, Invoice, Order, Reason, Receipt, Release, Terms,
}

// ## By a buyer

pub fn place(actor: Actor, number: Int, terms: Terms) -> Order {
  Order { number, terms, placed: actor.stamp }
}

pub fn amend(edit order: Order, actor: Actor, terms: Terms) {
  if order.is_in_use() and not is_same_deal(order.terms, terms) {
    fail calls.invalid(
      "This order has a delivery or an invoice, so only its number of packs and its due date can change."
    )
  }

  released = order.released_units()
  if terms.line.units() < released {
    fail calls.invalid(
      "Invoices for {released.with_commas()} of its units have been released, so it can't be for fewer."
    )
  }

  order.amendments.push(Amendment { stamp: actor.stamp, change: :edited(order.terms, terms) })
  order.terms = terms
}

fn is_same_deal(was: Terms, now: Terms) -> Bool {
  now.supplier == was.supplier
    and now.item == was.item
    and now.line.packs.size == was.line.packs.size
    and now.line.price == was.line.price
}

pub fn set_closed(edit order: Order, actor: Actor, is_closed: Bool) {
  if is_closed and order.missing_units() == 0 {
    fail calls.invalid("Everything has arrived, so there's nothing to close.")
  }

  order.is_closed = is_closed
  order.amendments.push(Amendment {
    stamp: actor.stamp,
    change: if is_closed { :closed } else { :reopened },
  })
}

pub fn accept_gap(edit order: Order, actor: Actor, position: Size, reason: Reason) {
  order.invoices[position].accepted_gap = Decision { stamp: actor.stamp, reason }
}

pub fn reject(edit order: Order, actor: Actor, position: Size, reason: Reason) {
  order.invoices[position].status = :rejected(Decision { stamp: actor.stamp, reason })
}

// ## By the warehouse

pub fn add_delivery(edit order: Order, actor: Actor, receipt: Receipt) {
  order.deliveries.push(Delivery { receipt, recorded: actor.stamp })
}

pub fn correct(edit order: Order, actor: Actor, position: Size, units: Units, reason: Reason) {
  // Raising a count would add units under the name of whoever recorded it.
  counted = order.deliveries[position].units()
  if units >= counted {
    fail calls.invalid(
      "Enter fewer than {counted.with_commas()}. If more came, record another delivery.",
      field: "units",
    )
  }

  paid = matching.paid_from(order, position)
  if units < paid {
    fail calls.invalid(
      "Released invoices have used {paid.with_commas()} of these units, so the count can't go below that.",
      field: "units",
    )
  }

  decision = Decision { stamp: actor.stamp, reason }
  order.deliveries[position].corrections.push(Correction { units, decision })
}

// ## By a clerk

pub fn add_invoice(edit order: Order, actor: Actor, bill: Bill) {
  order.invoices.push(Invoice { bill, entered: actor.stamp })
}

pub fn void(edit order: Order, actor: Actor, position: Size, reason: Reason) {
  order.invoices[position].status = :voided(Decision { stamp: actor.stamp, reason })
}

// Returns the match that it was released on.
pub fn release(edit order: Order, actor: Actor, position: Size) -> Match {
  found = matching.match_invoices(order)[position]
  check_matched(found)
  access.check_may_release(order, found.draws, actor.stamp.user_id)
  order.invoices[position].status = :released(Release { stamp: actor.stamp, draws: found.draws })
  found
}

fn check_matched(found: Match) {
  if found.has_price_gap {
    fail calls.invalid("A buyer has to accept this invoice's price gap first.")
  }

  if found.unordered_units > 0 {
    fail calls.invalid(
      "This invoice is for more than is left of its order. A buyer has to settle that first."
    )
  }

  if found.short_units > 0 {
    fail calls.invalid(
      "Deliveries don't cover this invoice. It's {found.short_units.with_commas()} short."
    )
  }
}
