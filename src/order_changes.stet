// Each way that an order can change, as a plain function. The mutations find the order, check who
// is asking and that their screen is up to date, and then call one of these.
import calls
import ../share/packs { Units }
import ./access
import ./matching { Match }
import ./matching_spec {
  all_unpaid_units, draws_add_up, has_agreed_price, is_drawn_on, is_its_share, may_release,
  net_units, share_is_cut_out, share_of, stretch_start, units_ahead, units_from, units_in,
  units_released, unpaid_units,
}
import ./order_rules { Actor }
import ./order_rules_spec {
  accepts_only, adds_only_credit, are_one_deal, come_next, credits_of, ends_only, follows_rules,
  is_new_note, is_sound, keeps_the_queue, may_credit, release_follows_rules, restores_only,
  terms_just_before, voids_only_credit,
}
import ./records {
  Amendment, Bill, Correction, Credit, CreditNote, Decision, Delivery, Invoice, Order, Reason,
  Receipt, Release, Restoring, Terms,
}

// ## By a buyer

pub fn place(actor: Actor, number: Int, terms: Terms) -> Order {
  Order { number, terms, placed: actor.stamp }
}

pub fn amend(edit order: Order, actor: Actor, terms: Terms) {
  proved require actor.is_buyer
  claim if succeeds { follows_rules(old order, order, actor) }

  if order.is_in_use() and not keeps_locked_terms(order.terms, terms) {
    fail calls.invalid(
      "This order has a delivery or an invoice, so only its number of packs and its due date can change."
    )
  }

  released = order.released_units()
  if terms.line.units() < released {
    fail calls.invalid(
      "Invoices for {released.with_commas()} of its units have been released, so it can't be for fewer."
    )
  }

  order.amendments.push(Amendment { stamp: actor.stamp, change: :edited(order.terms, terms) })
  order.terms = terms
}

// An order in use keeps these exactly, down to their spelling and the size of a pack.
fn keeps_locked_terms(was: Terms, now: Terms) -> Bool {
  now.supplier == was.supplier
    and now.item == was.item
    and now.line.packs.size == was.line.packs.size
    and now.line.price == was.line.price
}

pub fn set_closed(edit order: Order, actor: Actor, is_closed: Bool) {
  proved require actor.is_buyer
  claim if succeeds { follows_rules(old order, order, actor) }

  if is_closed and order.missing_units() == 0 {
    fail calls.invalid("Everything has arrived, so there's nothing to close.")
  }

  order.is_closed = is_closed
  order.amendments.push(Amendment {
    stamp: actor.stamp,
    change: if is_closed { :closed } else { :reopened },
  })
}

pub fn accept_gap(edit order: Order, actor: Actor, position: Size, reason: Reason) {
  proved require actor.is_buyer and is_open(order, position)
  proved require order.invoices[position].accepted_gap is none
  claim if succeeds { follows_rules(old order, order, actor) }
  claim if succeeds {
    accepts_only(old order, order, position, Decision { stamp: actor.stamp, reason })
  }

  order.invoices[position].accepted_gap = Decision { stamp: actor.stamp, reason }
}

pub fn reject(edit order: Order, actor: Actor, position: Size, reason: Reason) {
  proved require actor.is_buyer and is_open(order, position)
  claim if succeeds { follows_rules(old order, order, actor) }
  claim if succeeds {
    ends_only(old order, order, position, :rejected(Decision { stamp: actor.stamp, reason }))
  }

  order.invoices[position].status = :rejected(Decision { stamp: actor.stamp, reason })
}

// ## By the warehouse

pub fn add_delivery(edit order: Order, actor: Actor, receipt: Receipt, repeat_reason: Reason?) {
  proved require actor.is_warehouse
    and not order.is_closed
    and is_new_note(order.deliveries, receipt)
  claim if succeeds { follows_rules(old order, order, actor) }
  claim identical(order, Order { ..old order, deliveries: order.deliveries })
  claim identical(
    order.deliveries,
    (old order).deliveries + [Delivery { receipt, recorded: actor.stamp, repeat_reason }],
  )

  order.deliveries.push(Delivery { receipt, recorded: actor.stamp, repeat_reason })
}

pub fn correct(edit order: Order, actor: Actor, position: Size, units: Units, reason: Reason) {
  proved require actor.is_warehouse
  claim if succeeds { follows_rules(old order, order, actor) }

  // Raising a count would add units under the name of whoever recorded it.
  counted = order.deliveries[position].units()
  if units >= counted {
    fail calls.invalid(
      "Enter fewer than {counted.with_commas()}. If more came, record another delivery.",
      field: "units",
    )
  }

  paid = matching.paid_from(order, position)
  if units < paid {
    fail calls.invalid(
      "Released invoices have used {paid.with_commas()} of these units, so the count can't go below that.",
      field: "units",
    )
  }

  decision = Decision { stamp: actor.stamp, reason }
  order.deliveries[position].corrections.push(Correction { units, decision })
}

// ## By a clerk

pub fn add_invoice(edit order: Order, actor: Actor, bill: Bill, repeat_reason: Reason?) {
  proved require actor.is_clerk
  claim if succeeds { follows_rules(old order, order, actor) }

  order.invoices.push(Invoice { bill, entered: actor.stamp, repeat_reason })
}

pub fn void(edit order: Order, actor: Actor, position: Size, reason: Reason) {
  proved require actor.is_clerk and is_open(order, position)
  claim if succeeds { follows_rules(old order, order, actor) }
  claim if succeeds {
    ends_only(old order, order, position, :voided(Decision { stamp: actor.stamp, reason }))
  }

  order.invoices[position].status = :voided(Decision { stamp: actor.stamp, reason })
}

pub fn restore(
  edit order: Order,
  actor: Actor,
  position: Size,
  reason: Reason,
  repeat_reason: Reason?,
) {
  proved require actor.is_clerk
    and order.invoices.get(position)?.status is some(:voided(ending))
    and are_one_deal(terms_just_before(order, ending.stamp), order.terms)
  claim if succeeds { follows_rules(old order, order, actor) }
  claim if succeeds {
    restores_only(old order, order, position, Decision { stamp: actor.stamp, reason })
      and order.invoices[position].restorings.last() is some(added)
      and identical(added.repeat_reason, repeat_reason)
  }

  edit invoice = order.invoices[position]
  :voided(voiding) = invoice.status else panic("only a voided invoice is restored")
  decision = Decision { stamp: actor.stamp, reason }
  invoice.restorings.push(Restoring { voiding, decision, repeat_reason })
  invoice.status = :open
}

pub fn add_credit(edit order: Order, actor: Actor, position: Size, note: CreditNote) {
  proved require actor.is_clerk and stands(order, position)
  claim if succeeds { follows_rules(old order, order, actor) }
  claim never panics
  claim succeeds == may_credit((old order).invoices[position], note.units, note.amount)
  claim if succeeds {
    adds_only_credit(old order, order, position, Credit { note, entered: actor.stamp })
  }

  edit invoice = order.invoices[position]
  check_fits(invoice, note)
  credit = Credit { note, entered: actor.stamp }
  if invoice.status is :open {
    invoice.credits.push(credit)
    end_acceptance(edit invoice)
  } else {
    invoice.later_credits.push(credit)
  }
}

fn check_fits(invoice: Invoice, note: CreditNote) {
  if note.units == 0 and note.amount == 0 {
    fail calls.invalid(
      "Enter the units or the amount that it takes off. They can't both be 0.",
      field: "amount",
    )
  }

  if note.units > 0 and invoice.status is not :open {
    fail calls.invalid(
      "This invoice has been released, so a credit on it is for money alone.",
      field: "units",
    )
  }

  if note.units >= invoice.units() {
    fail calls.invalid(
      "A credit has to leave at least one unit, and this invoice has {invoice.units().with_commas()}.",
      field: "units",
    )
  }

  if note.amount > invoice.net_total() {
    fail calls.invalid("That's more than the invoice's net total.", field: "amount")
  }
}

// `at` is the credit's place among all of its invoice's.
pub fn void_credit(edit order: Order, actor: Actor, position: Size, at: Size, reason: Reason) {
  proved require actor.is_clerk and stands(order, position)
  proved require credits_of(order.invoices[position]).get(at) is some(credit)
    and credit.voided is none
  claim if succeeds { follows_rules(old order, order, actor) }
  claim if succeeds {
    voids_only_credit(old order, order, position, at, Decision { stamp: actor.stamp, reason })
  }

  edit invoice = order.invoices[position]
  decision = Decision { stamp: actor.stamp, reason }
  if invoice.status is :open {
    invoice.credits[at].voided = decision
    end_acceptance(edit invoice)
  } else if at >= invoice.credits.size {
    invoice.later_credits[at - invoice.credits.size].voided = decision
  } else {
    fail calls.invalid("Its invoice was released with this credit, so it can't be voided.")
  }
}

// A buyer accepted the figures that the invoice had then.
fn end_acceptance(edit invoice: Invoice) {
  if invoice.accepted_gap.take() is some(ended) { invoice.ended_acceptances.push(ended) }
}

// Returns the match that it was released on.
pub fn release(edit order: Order, actor: Actor, position: Size) -> Match {
  proved require actor.is_clerk and is_open(order, position)
  claim if succeeds { follows_rules(old order, order, actor) }
  claim succeeds == may_release(old order, position, actor.stamp.user_id)

  // What's saved is the invoice's own share of each delivery.
  claim if succeeds {
    is_its_share(old order, position, result.draws)
      and order.invoices[position].status
        == :released(Release { stamp: actor.stamp, draws: result.draws })
  }

  claim if succeeds {
    ends_only(old order, order, position, order.invoices[position].status)
  }

  found = matching.match_invoices(order)[position]
  check_matched(found)

  // The draws name just the deliveries that it has a share of.
  prove every draw in found.draws { share_of(order, position, draw.delivery) > 0 } by {
    is_drawn_on(found.draws, draw.delivery)
  }

  prove every at in 0..order.deliveries.size {
    if share_of(order, position, at) > 0 {
      any draw in found.draws { draw.delivery == at }
    }
  } by {
    is_drawn_on(found.draws, at)
  }

  access.check_may_release(order, order.invoices[position], found.draws, actor.stamp.user_id)
  order.invoices[position].status = :released(Release { stamp: actor.stamp, draws: found.draws })
  prove every at in 0..order.deliveries.size {
    unpaid_units(order, at) == unpaid_units(old order, at) - units_from(found.draws, at)
  }

  proof draws_add_up(old order, order, found.draws, order.deliveries.size)
  prove all_unpaid_units(order) == all_unpaid_units(old order) - units_in(found.draws)
  prove units_ahead(order, position) == units_ahead(old order, position)
  prove is_its_share(old order, position, found.draws)
  prove stretch_start(old order, position) == units_ahead(old order, position)
  proof share_is_cut_out(old order, order, position)
  prove come_next(order, position, found.draws)
  prove net_units(order.invoices[position]) == net_units((old order).invoices[position])
  prove units_released(order) == units_released(old order) + units_in(found.draws)
  prove keeps_the_queue(old order, order)
  prove has_agreed_price(order, order.invoices[position])
  prove if is_sound(old order) { is_sound(order) }
  proof release_follows_rules(old order, order, actor, position, found.draws)
  found
}

fn check_matched(found: Match) {
  if found.has_price_gap {
    fail calls.invalid("A buyer has to accept this invoice's price gap first.")
  }

  if found.unordered_units > 0 {
    fail calls.invalid(
      "This invoice is for more than is left of its order. A buyer has to settle that first."
    )
  }

  if found.short_units > 0 {
    fail calls.invalid(
      "Deliveries don't cover this invoice. It's {found.short_units.with_commas()} short."
    )
  }
}

spec fn is_open(order: Order, position: Int) -> Bool {
  order.invoices.get(position) is some(invoice) and invoice.status is :open
}

spec fn stands(order: Order, position: Int) -> Bool {
  order.invoices.get(position) is some(invoice) and invoice.stands()
}
