// The rules about an order, which store_rules.stet holds every change to. `was` and `now` are the
// order before and after one. Nothing here calls matching.stet, so that a mistake there can't
// excuse itself.
import ./matching_spec { all_unpaid_units, units_from, unpaid_before, unpaid_units }
import ./order_rules_spec {
  adds_only_new_notes, come_next, has_agreed_prices, is_backed_by_deliveries, is_new_note,
  is_within_order, keeps_the_queue, restores_on_the_same_deal, spends_units_once,
  uses_earliest_deliveries,
}
import ./records { Credit, Decision, Delivery, Draw, Invoice, Order, Receipt, Stamp }
import ./spelling

// Whoever is making a change and when, with the jobs that they had before it.
pub data Actor { stamp: Stamp, is_buyer: Bool, is_warehouse: Bool, is_clerk: Bool }

fn Actor.signed(self, stamp: Stamp) -> Bool { stamp == @stamp }

// ## What's true of every order

pub fn pays_only_for_ordered(order: Order) -> Bool {
  claim result == is_within_order(order)

  order.released_units() <= order.terms.line.units()
}

pub fn pays_only_for_received(order: Order) -> Bool {
  claim result == is_backed_by_deliveries(order)

  order.invoices.all(invoice => {
    :released(release) = invoice.status else return true
    release.draws.sum(draw => Int(draw.units)) == invoice.units()
      and release.draws.all(draw => draw.delivery < order.deliveries.size)
  })
}

pub fn no_unit_pays_twice(order: Order) -> Bool {
  claim result == spends_units_once(order)

  every at in 0..order.deliveries.size { units_left(order, at) >= 0 }
}

fn units_left(order: Order, delivery: Int) -> Int {
  claim result == unpaid_units(order, delivery)

  order.deliveries[delivery].units() - order.invoices.sum(invoice => units_spent(invoice, delivery))
}

fn all_units_left(order: Order) -> Int {
  claim result == all_unpaid_units(order)

  List.filled_by(order.deliveries.size, at => units_left(order, at)).sum()
}

fn units_spent(invoice: Invoice, delivery: Int) -> Int {
  :released(release) = invoice.status else return 0
  units_drawn(release.draws, delivery)
}

fn units_drawn(draws: [Draw], delivery: Int) -> Int {
  draws.sum(draw => if draw.delivery == delivery { Int(draw.units) } else { 0 })
}

pub fn pays_only_agreed_prices(order: Order) -> Bool {
  claim result == has_agreed_prices(order)

  order.invoices.all(invoice => {
    if invoice.status is not :released(_) or invoice.accepted_gap is not none { return true }
    (ordered, net) = (order.terms.line, invoice.matched())
    difference = net.total.units * ordered.packs.size - net.units * ordered.price.units
    difference == 0 or (net.is_credited and difference.abs() < ordered.packs.size)
  })
}

// ## Releasing

pub fn recorder_does_not_release(was: Order, now: Order, actor: Actor) -> Bool {
  all_invoice_changes(was, now, (before, after) => {
    :released(release) = after.status else return true
    before.status is not :open
      or release.draws.all(
        draw => now.deliveries.get(draw.delivery)?.recorded.user_id != actor.stamp.user_id
      )
  })
}

pub fn acceptor_does_not_release(was: Order, now: Order, actor: Actor) -> Bool {
  all_invoice_changes(was, now, (before, after) => {
    if before.status is not :open or after.status is not :released(_) { return true }
    not after.was_accepted_by(actor.stamp.user_id)
  })
}

// After a release, what was both ordered and delivered still covers each open invoice ahead of it.
pub fn nobody_jumps_the_queue(was: Order, now: Order) -> Bool {
  claim result == keeps_the_queue(was, now)

  every at, invoice in now.invoices {
    not was_open(was, at) or invoice.status is not :released(_) or covers_those_ahead(now, at)
  }
}

fn covers_those_ahead(order: Order, position: Int) -> Bool {
  waiting = units_waiting(order, position)
  waiting <= order.terms.line.units() - order.released_units() and waiting <= all_units_left(order)
}

// A release takes the units that come next after those of the open invoices ahead of it. If it
// could pick others, a clerk could get round having recorded its delivery, or pass theirs to
// another.
pub fn no_delivery_is_skipped(was: Order, now: Order) -> Bool {
  claim result == uses_earliest_deliveries(was, now)

  every at, invoice in now.invoices {
    match invoice.status {
      :released(release) if was_open(was, at) => are_next_in_line(now, at, release.draws)
      else => true
    }
  }
}

// The invoices ahead need all that's left of the deliveries before each one that's drawn on, and
// nothing from those after it. One that's overdrawn is for `no_unit_pays_twice` to refuse.
fn are_next_in_line(order: Order, position: Int, draws: [Draw]) -> Bool {
  claim result == come_next(order, position, draws)

  waiting = units_waiting(order, position)
  var left_before = 0
  for at in 0..order.deliveries.size {
    invariant left_before == unpaid_before(order, at)
    invariant every earlier in 0..at {
      if units_from(draws, earlier) > 0 and unpaid_units(order, earlier) >= 0 {
        unpaid_before(order, earlier) <= waiting <= unpaid_before(order, earlier + 1)
      }
    }

    left = units_left(order, at)
    if units_drawn(draws, at) > 0
        and left >= 0
        and not (left_before <= waiting <= left_before + left) {
      return false
    }

    left_before += left
  }

  true
}

fn units_waiting(order: Order, position: Int) -> Int {
  order.invoices[..position].sum(earlier => Int(earlier.open_units()))
}

// An invoice that this change adds counts as having been open.
fn was_open(was: Order, at: Int) -> Bool { (was.invoices.get(at)?.status else :open) is :open }

// ## Credits

// So an acceptance that stands is of just the net figures that the invoice has.
pub fn credits_end_acceptances(was: Order, now: Order) -> Bool {
  all_invoice_changes(was, now, (before, after) => {
    before.status is not :open
      or after.credits == before.credits
      or (after.accepted_gap is none and after.status is :open)
  })
}

pub fn credits_take_something_off(was: Order, now: Order) -> Bool {
  all_invoice_changes(was, now, (before, after) => {
    take_something_off(after.credits, before.credits.size, may_have_units: true)
      and take_something_off(after.later_credits, before.later_credits.size, may_have_units: false)
  })
}

fn take_something_off(credits: [Credit], first_new: Size, may_have_units: Bool) -> Bool {
  every at, credit in credits {
    at < first_new
      or if credit.note.units > 0 { may_have_units } else { credit.note.amount.units > 0 }
  }
}

// ## Paperwork and terms

// Only new deliveries need testing, since an earlier one keeps its note and its count never goes
// up.
pub fn notes_count_once(was: Order, now: Order) -> Bool {
  claim result == adds_only_new_notes(was, now)

  every at in was.deliveries.size..now.deliveries.size {
    not repeats_a_note(now.deliveries[..at], now.deliveries[at].receipt)
  }
}

fn repeats_a_note(earlier: [Delivery], receipt: Receipt) -> Bool {
  claim result != is_new_note(earlier, receipt)

  note = spelling.key_of(receipt.note_number)
  earlier.any(it => it.units() > 0 and spelling.key_of(it.receipt.note_number) == note)
}

pub fn is_restored(was: Order, now: Order, at: Int) -> Bool {
  was.invoices.get(at)?.status is some(:voided(_)) and now.invoices.get(at)?.status is some(:open)
}

pub fn closed_takes_no_deliveries(was: Order, now: Order) -> Bool {
  not was.is_closed or now.deliveries.size <= was.deliveries.size
}

// The locked terms stay exactly as they were typed. This doesn't call `Order.is_in_use`, which is
// what the mutation goes by.
pub fn locks_terms_in_use(was: Order, now: Order) -> Bool {
  is_unused = was.deliveries.all(delivery => delivery.units() == 0)
    and was.invoices.all(invoice => invoice.status is :voided(_))
  (before, after) = (was.terms, now.terms)
  is_unused
    or (after.supplier == before.supplier
      and after.item == before.item
      and after.line.packs.size == before.line.packs.size
      and after.line.price == before.line.price)
}

// An order's terms aren't locked while its invoices are voided, and those were matched on the deal
// that it had. That's looser than its locked terms, and allows other spellings and pack sizes.
pub fn restoring_keeps_the_deal(was: Order, now: Order) -> Bool {
  claim result == restores_on_the_same_deal(was, now)

  every at, invoice in was.invoices {
    match invoice.status {
      :voided(voiding) if is_restored(was, now, at) => {
        (before, after) = (was.terms_before(voiding.stamp), now.terms)
        spelling.key_of(after.supplier) == spelling.key_of(before.supplier)
          and spelling.key_of(after.item) == spelling.key_of(before.item)
          and after.line.has_same_unit_price(before.line)
      }
      else => true
    }
  }
}

// ## Blank text

// Text that was saved earlier may stay as it is.
pub fn new_text_is_visible(was: Order?, now: Order) -> Bool {
  earlier = was.map(order => blank_fields(order)) else []
  blank_fields(now).all(field => earlier.has(field))
}

// Names each of an order's fields that has nothing visible in it.
fn blank_fields(order: Order) -> List<Text> {
  var blank = List<Text>()
  if is_blank(order.terms.supplier) { blank.push("supplier") }
  if is_blank(order.terms.item) { blank.push("item") }

  for at, delivery in order.deliveries {
    if is_blank(delivery.receipt.note_number) { blank.push("note {at}") }
    if is_blank(delivery.repeat_reason) { blank.push("repeated note {at}") }
    for position, correction in delivery.corrections {
      if is_blank(correction.decision.reason) { blank.push("correction {at}.{position}") }
    }
  }

  for at, invoice in order.invoices {
    if is_blank(invoice.bill.number) { blank.push("invoice {at}") }
    if is_blank(invoice.repeat_reason) { blank.push("repeated invoice {at}") }
    if is_blank(invoice.accepted_gap?.reason) { blank.push("acceptance {at}") }
    if invoice.status is :rejected(ending) | :voided(ending) and is_blank(ending.reason) {
      blank.push("ending {at}")
    }

    // The voiding that each one keeps was tested as an ending, or saved before that test.
    for position, restoring in invoice.restorings {
      if is_blank(restoring.decision.reason) { blank.push("restoring {at}.{position}") }
      if is_blank(restoring.repeat_reason) { blank.push("restored repeat {at}.{position}") }
    }

    for position, credit in invoice.all_credits() {
      if is_blank(credit.note.number) { blank.push("credit {at}.{position}") }
      if is_blank(credit.voided?.reason) { blank.push("voided credit {at}.{position}") }
    }
  }

  blank
}

fn is_blank(field: Str?) -> Bool { field is some(text) and not spelling.is_visible(text) }

// ## Who does what

pub fn only_buyers_order(was: Order?, now: Order, actor: Actor) -> Bool {
  earlier =
    was else return actor.is_buyer and actor.signed(now.placed) and now.amendments.is_empty()
  if now.amendments.size == earlier.amendments.size {
    return now.terms == earlier.terms and now.is_closed == earlier.is_closed
  }

  actor.is_buyer and every at in earlier.amendments.size..now.amendments.size {
    actor.signed(now.amendments[at].stamp)
  }
}

pub fn only_buyers_settle_gaps(was: Order, now: Order, actor: Actor) -> Bool {
  all_invoice_changes(was, now, (before, after) => {
    if before.accepted_gap is none and after.accepted_gap is some(acceptance) {
      if not actor.is_buyer or not actor.signed(acceptance.stamp) { return false }
    }

    :rejected(rejection) = after.status else return true
    before.status is not :open or (actor.is_buyer and actor.signed(rejection.stamp))
  })
}

pub fn only_the_warehouse_counts(was: Order, now: Order, actor: Actor) -> Bool {
  every at, delivery in now.deliveries {
    if at < was.deliveries.size {
      made_corrections(actor, delivery, was.deliveries[at].corrections.size)
    } else {
      actor.is_warehouse and actor.signed(delivery.recorded) and delivery.corrections.is_empty()
    }
  }
}

fn made_corrections(actor: Actor, delivery: Delivery, first_new: Size) -> Bool {
  every at in first_new..delivery.corrections.size {
    actor.is_warehouse and actor.signed(delivery.corrections[at].decision.stamp)
  }
}

pub fn only_clerks_handle_invoices(was: Order, now: Order, actor: Actor) -> Bool {
  are_entered_by_clerk = every at in was.invoices.size..now.invoices.size {
    actor.is_clerk and actor.signed(now.invoices[at].entered)
  }

  are_entered_by_clerk and all_invoice_changes(was, now, (before, after) => {
    if before.status is not :open { return made_restorings(actor, after, before.restorings.size) }
    match after.status {
      :released(release) => actor.is_clerk and actor.signed(release.stamp)
      :voided(voiding) => actor.is_clerk and actor.signed(voiding.stamp)
      :open | :rejected(_) => true
    }
  })
}

fn made_restorings(actor: Actor, invoice: Invoice, first_new: Size) -> Bool {
  every at in first_new..invoice.restorings.size {
    actor.is_clerk and actor.signed(invoice.restorings[at].decision.stamp)
  }
}

pub fn only_clerks_handle_credits(was: Order, now: Order, actor: Actor) -> Bool {
  all_invoice_changes(was, now, (before, after) => {
    made_credit_changes(actor, before.credits, after.credits)
      and made_credit_changes(actor, before.later_credits, after.later_credits)
  })
}

fn made_credit_changes(actor: Actor, was: [Credit], now: [Credit]) -> Bool {
  every at, credit in now {
    if at >= was.size {
      actor.is_clerk and actor.signed(credit.entered) and credit.voided is none
    } else if was[at].voided is none and credit.voided is some(voiding) {
      actor.is_clerk and actor.signed(voiding.stamp)
    } else {
      true
    }
  }
}

// ## The record

pub fn nothing_is_erased(was: Order, now: Order) -> Bool {
  now.placed == was.placed
    and every at, amendment in was.amendments { now.amendments.get(at) == amendment }
    and every at, delivery in was.deliveries {
      now.deliveries.get(at) is some(kept) and keeps_delivery(delivery, kept)
    }
    and now.invoices.size >= was.invoices.size
    and all_invoice_changes(was, now, keeps_invoice)
}

fn keeps_delivery(was: Delivery, now: Delivery) -> Bool {
  now.receipt == was.receipt
    and now.recorded == was.recorded
    and now.repeat_reason == was.repeat_reason
    and now.units() <= was.units()
    and every at, correction in was.corrections { now.corrections.get(at) == correction }
}

fn keeps_invoice(was: Invoice, now: Invoice) -> Bool {
  if now.bill != was.bill or now.entered != was.entered or now.repeat_reason != was.repeat_reason {
    return false
  }

  if was.status is :open {
    return keeps_credits(was.credits, now.credits)
      and now.later_credits.is_empty()
      and keeps_acceptances(was, now)
      and now.restorings == was.restorings
  }

  keeps_ending = if was.status is :voided(voiding) and now.status is :open {
    keeps_voiding(was, now, voiding)
  } else {
    now.status == was.status and now.restorings == was.restorings
  }

  // Only a released invoice can have later credits.
  keeps_ending
    and now.credits == was.credits
    and now.accepted_gap == was.accepted_gap
    and now.ended_acceptances == was.ended_acceptances
    and keeps_credits(was.later_credits, now.later_credits)
}

// A voiding that's undone joins those that were undone before it.
fn keeps_voiding(was: Invoice, now: Invoice, voiding: Decision) -> Bool {
  earlier = was.restorings
  now.restorings.size == earlier.size + 1
    and now.restorings[earlier.size].voiding == voiding
    and every at, restoring in earlier { now.restorings[at] == restoring }
}

fn keeps_credits(was: [Credit], now: [Credit]) -> Bool {
  every at, credit in was {
    now.get(at) is some(kept)
      and kept.note == credit.note
      and kept.entered == credit.entered
      and (credit.voided is none or kept.voided == credit.voided)
  }
}

// Only a credit ends an acceptance, which then joins those that ended before it.
fn keeps_acceptances(was: Invoice, now: Invoice) -> Bool {
  earlier = was.ended_acceptances
  if was.accepted_gap is some(acceptance) and now.credits != was.credits {
    return now.ended_acceptances.size == earlier.size + 1
      and now.ended_acceptances[earlier.size] == acceptance
      and every at, ended in earlier { now.ended_acceptances[at] == ended }
  }

  now.ended_acceptances == earlier
    and (was.accepted_gap is none or now.accepted_gap == was.accepted_gap)
}

// Tests `rule` on each invoice, as it was and as it is. A new one is compared with itself as it
// should have begun.
fn all_invoice_changes(was: Order, now: Order, rule: fn(Invoice, Invoice) -> Bool) -> Bool {
  every at, invoice in now.invoices {
    if at < was.invoices.size {
      rule(was.invoices[at], invoice)
    } else {
      (bill, entered, repeat_reason) = (invoice.bill, invoice.entered, invoice.repeat_reason)
      rule(Invoice { bill, entered, repeat_reason }, invoice)
    }
  }
}
