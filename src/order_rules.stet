// The rules about an order, which state.stet holds every change to. `was` and `now` are the order
// before and after one. Nothing here calls matching.stet, so that a mistake there can't excuse
// itself.
import ./records { Delivery, Draw, Invoice, Order }

// Whoever is making a change, with the jobs that they had before it.
pub data Actor { id: Text, is_buyer: Bool, is_warehouse: Bool, is_clerk: Bool }

// ## What's true of every order

pub fn pays_only_for_ordered(order: Order) -> Bool {
  order.released_units() <= order.terms.line.units()
}

pub fn pays_only_for_received(order: Order) -> Bool {
  order.invoices.all(invoice => {
    :released(release) = invoice.status else return true
    release.draws.sum(draw => Int(draw.units)) == invoice.units()
      and release.draws.all(draw => draw.delivery < order.deliveries.size)
  })
}

pub fn no_unit_pays_twice(order: Order) -> Bool {
  every at, delivery in order.deliveries {
    order.invoices.sum(invoice => units_spent(invoice, at)) <= delivery.units()
  }
}

fn units_spent(invoice: Invoice, delivery: Int) -> Int {
  :released(release) = invoice.status else return 0
  release.draws.sum(draw => if draw.delivery == delivery { Int(draw.units) } else { 0 })
}

pub fn pays_only_agreed_prices(order: Order) -> Bool {
  order.invoices.all(invoice => {
    if invoice.status is not :released(_) or invoice.accepted_gap is not none { return true }
    (ordered, billed) = (order.terms.line, invoice.bill.line)
    billed.price * ordered.packs.size == ordered.price * billed.packs.size
  })
}

// ## Releasing

pub fn recorder_does_not_release(was: Order, now: Order, actor: Actor) -> Bool {
  every at, invoice in now.invoices {
    match invoice.status {
      :released(release) if was_open(was, at) =>
        release.draws.all(draw => now.deliveries.get(draw.delivery)?.recorded.user_id != actor.id)
      else => true
    }
  }
}

// After a release, what was both ordered and delivered still covers each open invoice ahead of it.
pub fn nobody_jumps_the_queue(was: Order, now: Order) -> Bool {
  unpaid = min(now.terms.line.units(), now.delivered_units()) - now.released_units()
  every at, invoice in now.invoices {
    not was_open(was, at)
      or invoice.status is not :released(_)
      or now.invoices[..at].sum(earlier => Int(earlier.open_units())) <= unpaid
  }
}

// An invoice that this change adds counts as having been open.
fn was_open(was: Order, at: Int) -> Bool { (was.invoices.get(at)?.status else :open) is :open }

// ## Who does what

pub fn only_buyers_order(was: Order?, now: Order, actor: Actor) -> Bool {
  earlier =
    was else return actor.is_buyer and now.placed.user_id == actor.id and now.amendments.is_empty()
  if now.amendments.size == earlier.amendments.size {
    return now.terms == earlier.terms and now.is_closed == earlier.is_closed
  }

  actor.is_buyer and every at in earlier.amendments.size..now.amendments.size {
    now.amendments[at].stamp.user_id == actor.id
  }
}

pub fn only_buyers_settle_gaps(was: Order, now: Order, actor: Actor) -> Bool {
  are_accepted_by_buyer = every at, invoice in now.invoices {
    invoice.accepted_gap == was.invoices.get(at)?.accepted_gap
      or (actor.is_buyer and invoice.accepted_gap?.stamp.user_id == actor.id)
  }

  are_accepted_by_buyer and every at, invoice in now.invoices {
    match invoice.status {
      :rejected(rejection) if was_open(was, at) =>
        actor.is_buyer and rejection.stamp.user_id == actor.id
      else => true
    }
  }
}

pub fn only_the_warehouse_counts(was: Order, now: Order, actor: Actor) -> Bool {
  every at, delivery in now.deliveries {
    was.deliveries.get(at) == delivery
      or (actor.is_warehouse and is_counted_by(was.deliveries.get(at), delivery, actor.id))
  }
}

fn is_counted_by(was: Delivery?, now: Delivery, user_id: Str) -> Bool {
  (was is not none or now.recorded.user_id == user_id)
    and every at in (was?.corrections.size else 0)..now.corrections.size {
      now.corrections[at].decision.stamp.user_id == user_id
    }
}

pub fn only_clerks_handle_invoices(was: Order, now: Order, actor: Actor) -> Bool {
  are_entered_by_clerk = every at, invoice in now.invoices {
    at < was.invoices.size or (actor.is_clerk and invoice.entered.user_id == actor.id)
  }

  are_entered_by_clerk and every at, invoice in now.invoices {
    match invoice.status {
      :released(release) if was_open(was, at) =>
        actor.is_clerk and release.stamp.user_id == actor.id
      :voided(voiding) if was_open(was, at) => actor.is_clerk and voiding.stamp.user_id == actor.id
      else => true
    }
  }
}

// ## The record

pub fn nothing_is_erased(was: Order, now: Order) -> Bool {
  now.placed == was.placed
    and every at, amendment in was.amendments { now.amendments.get(at) == amendment }
    and every at, delivery in was.deliveries {
      now.deliveries.get(at) is some(kept) and keeps_delivery(delivery, kept)
    }
    and every at, invoice in was.invoices {
      now.invoices.get(at) is some(kept) and keeps_invoice(invoice, kept)
    }
}

fn keeps_delivery(was: Delivery, now: Delivery) -> Bool {
  now.receipt == was.receipt
    and now.recorded == was.recorded
    and now.units() <= was.units()
    and every at, correction in was.corrections { now.corrections.get(at) == correction }
}

fn keeps_invoice(was: Invoice, now: Invoice) -> Bool {
  if was.status is not :open { return now == was }
  now.bill == was.bill
    and now.entered == was.entered
    and (was.accepted_gap is none or now.accepted_gap == was.accepted_gap)
}
