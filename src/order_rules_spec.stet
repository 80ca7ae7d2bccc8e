// The rules of order_rules.stet, gathered for the proof that no mutation breaks them. Those that
// add things up or compare names are restated, since a proof can't tell that such code returns.
// None of this is built or run.
import ../share/packs { Line, Money, Net, price_gap }
import ./matching_spec {
  all_unpaid_units, has_agreed_price, net_units, units_ahead, units_from, units_in, units_released,
  unpaid_before, unpaid_units,
}
import ./order_rules { Actor }
import ./records { Credit, Decision, Delivery, Draw, Invoice, Order, Receipt, Stamp, Status, Terms }
import ./spelling

pub spec fn follows_rules(was: Order, now: Order, actor: Actor) -> Bool {
  opaque

  (if is_sound(was) { is_sound(now) })
    and now.number == was.number
    and keeps_the_queue(was, now)
    and uses_earliest_deliveries(was, now)
    and order_rules.recorder_does_not_release(was, now, actor)
    and order_rules.acceptor_does_not_release(was, now, actor)
    and adds_only_new_notes(was, now)
    and order_rules.closed_takes_no_deliveries(was, now)
    and order_rules.locks_terms_in_use(was, now)
    and restores_on_the_same_deal(was, now)
    and order_rules.only_buyers_order(was, now, actor)
    and order_rules.only_buyers_settle_gaps(was, now, actor)
    and order_rules.only_the_warehouse_counts(was, now, actor)
    and order_rules.only_clerks_handle_invoices(was, now, actor)
    and order_rules.only_clerks_handle_credits(was, now, actor)
    and order_rules.credits_take_something_off(was, now)
    and order_rules.credits_end_acceptances(was, now)
    and order_rules.nothing_is_erased(was, now)
}

pub spec fn is_newly_placed(order: Order, actor: Actor) -> Bool {
  order_rules.only_buyers_order(none, order, actor)
    and order.deliveries.is_empty()
    and order.invoices.is_empty()
}

pub spec fn is_sound(order: Order) -> Bool {
  is_within_order(order)
    and is_backed_by_deliveries(order)
    and spends_units_once(order)
    and has_agreed_prices(order)
}

pub spec fn has_agreed_prices(order: Order) -> Bool {
  every invoice in order.invoices {
    if invoice.status is :released(_) { has_agreed_price(order, invoice) }
  }
}

pub spec fn is_within_order(order: Order) -> Bool {
  units_released(order) <= order.terms.line.units()
}

pub spec fn is_backed_by_deliveries(order: Order) -> Bool {
  every invoice in order.invoices {
    if invoice.status is :released(release) {
      units_in(release.draws) == net_units(invoice)
        and every draw in release.draws { draw.delivery < order.deliveries.size }
    }
  }
}

pub spec fn spends_units_once(order: Order) -> Bool {
  every at in 0..order.deliveries.size { unpaid_units(order, at) >= 0 }
}

pub spec fn keeps_the_queue(was: Order, now: Order) -> Bool {
  every at, invoice in now.invoices {
    if invoice.status is :released(_) and (was.invoices.get(at)?.status else :open) is :open {
      units_ahead(now, at)
        <= min(now.terms.line.units() - units_released(now), all_unpaid_units(now))
    }
  }
}

pub spec fn uses_earliest_deliveries(was: Order, now: Order) -> Bool {
  every at, invoice in now.invoices {
    if invoice.status is :released(release) and (was.invoices.get(at)?.status else :open) is :open {
      come_next(now, at, release.draws)
    }
  }
}

// `order` is as it is after the release, so `draws` are no longer among its unpaid units.
pub spec fn come_next(order: Order, position: Int, draws: [Draw]) -> Bool {
  every at in 0..order.deliveries.size {
    if units_from(draws, at) > 0 and unpaid_units(order, at) >= 0 {
      unpaid_before(order, at) <= units_ahead(order, position) <= unpaid_before(order, at + 1)
    }
  }
}

pub spec fn adds_only_new_notes(was: Order, now: Order) -> Bool {
  every at in was.deliveries.size..now.deliveries.size {
    is_new_note(now.deliveries[..at], now.deliveries[at].receipt)
  }
}

pub spec fn is_new_note(earlier: [Delivery], receipt: Receipt) -> Bool {
  every delivery in earlier {
    delivery.units() == 0 or are_different_notes(delivery.receipt, receipt)
  }
}

// A proof can't tell that `key_of` returns. Without `returns`, the store's proof fails for every
// route.
spec fn are_different_notes(one: Receipt, other: Receipt) -> Bool {
  if spelling.key_of(one.note_number) returns note {
    if spelling.key_of(other.note_number) returns other_note { note != other_note }
  }
}

pub spec fn restores_on_the_same_deal(was: Order, now: Order) -> Bool {
  every at, invoice in was.invoices {
    if invoice.status is :voided(voiding) and now.invoices.get(at)?.status is some(:open) {
      are_one_deal(terms_just_before(was, voiding.stamp), now.terms)
    }
  }
}

// They're what the first edit since then replaced, or else what the order has now.
pub spec fn terms_just_before(order: Order, stamp: Stamp) -> Terms {
  opaque

  first =
    order.amendments.first_where(it => it.stamp.is_since(stamp) and it.change is :edited(_, _))
  if first?.change is some(:edited(was, _)) { was } else { order.terms }
}

pub spec fn are_one_deal(one: Terms, other: Terms) -> Bool {
  are_one_name(one.supplier, other.supplier)
    and are_one_name(one.item, other.item)
    and one.line.has_same_unit_price(other.line)
}

spec fn are_one_name(one: Str, other: Str) -> Bool {
  if spelling.key_of(one) returns name {
    if spelling.key_of(other) returns other_name { name == other_name }
  }
}

// It takes something off, leaves a unit and a total of zero or more, and after release is for money
// alone.
pub spec fn may_credit(invoice: Invoice, units: Int, amount: Money) -> Bool {
  (units > 0 or amount > 0)
    and invoice.units() - units >= 1
    and invoice.net_total() - amount >= 0
    and (invoice.status is :open or (invoice.status is :released(_) and units == 0))
}

// ## What a decision changes
// The rules say who may decide, and not that it lands on the invoice that they meant.

pub spec fn accepts_only(was: Order, now: Order, position: Int, decision: Decision) -> Bool {
  opaque

  keeps_the_rest(was, now, position)
    and now.invoices[position].accepted_gap == decision
    and now.invoices[position].status is :open
}

pub spec fn ends_only(was: Order, now: Order, position: Int, status: Status) -> Bool {
  opaque

  keeps_the_rest(was, now, position)
    and now.invoices[position].accepted_gap == was.invoices[position].accepted_gap
    and now.invoices[position].status == status
}

// It's open again, with all that it had, and its voiding is kept beside the decision to undo it.
pub spec fn restores_only(was: Order, now: Order, position: Int, decision: Decision) -> Bool {
  opaque

  keeps_the_rest(was, now, position)
    and was.invoices[position].status is :voided(voiding)
    and identical(now.invoices[position], Invoice {
      ..was.invoices[position],
      status: :open,
      restorings: now.invoices[position].restorings,
    })
    and now.invoices[position].restorings.size == was.invoices[position].restorings.size + 1
    and now.invoices[position].restorings.last() is some(added)
    and added.voiding == voiding
    and added.decision == decision
}

pub spec fn adds_only_credit(was: Order, now: Order, position: Int, credit: Credit) -> Bool {
  opaque

  keeps_the_rest(was, now, position)
    and now.invoices[position].status == was.invoices[position].status
    and identical(credits_of(now.invoices[position]), credits_of(was.invoices[position]) + [credit])
}

pub spec fn voids_only_credit(
  was: Order,
  now: Order,
  position: Int,
  at: Int,
  decision: Decision,
) -> Bool {
  opaque

  keeps_the_rest(was, now, position)
    and now.invoices[position].status == was.invoices[position].status
    and is_voided_at(
      credits_of(was.invoices[position]),
      credits_of(now.invoices[position]),
      at,
      decision,
    )
}

spec fn is_voided_at(was: [Credit], now: [Credit], at: Int, decision: Decision) -> Bool {
  now.size == was.size
    and now.get(at)?.voided == decision
    and every other, credit in was { other == at or now[other] == credit }
}

pub spec fn credits_of(invoice: Invoice) -> [Credit] { invoice.credits + invoice.later_credits }

spec fn keeps_the_rest(was: Order, now: Order, position: Int) -> Bool {
  identical(now, Order { ..was, invoices: now.invoices })
    and now.invoices.size == was.invoices.size
    and 0 <= position < was.invoices.size
    and every at, invoice in was.invoices { at == position or identical(now.invoices[at], invoice) }
}

// Once a release's units add up, the other rules follow from its changing nothing but one status.
pub proof fn release_follows_rules(
  was: Order,
  now: Order,
  actor: Actor,
  position: Size,
  draws: List<Draw>,
) {
  require actor.is_clerk
    and keeps_the_rest(was, now, position)
    and was.invoices[position].status is :open
  require identical(now.invoices[position], Invoice {
    ..was.invoices[position],
    status: now.invoices[position].status,
  })

  require now.invoices[position].status is :released(release)
    and release.stamp == actor.stamp
    and release.draws == draws
  require (if is_sound(was) { is_sound(now) })
    and keeps_the_queue(was, now)
    and come_next(now, position, draws)
  require not was.invoices[position].was_accepted_by(actor.stamp.user_id)
  require every draw in draws {
    was.deliveries.get(draw.delivery)?.recorded.user_id != actor.stamp.user_id
  }

  claim follows_rules(was, now, actor)
}

// ## Harms that the rules have to prevent between them

// A buyer who was shown an invoice's net figures was shown its gap, however old their screen is.
// `gaps.accept` relies on this.
pub proof fn only_credits_move_a_gap(was: Order, now: Order, actor: Actor, position: Size) {
  require follows_rules(was, now, actor)
  require position < was.invoices.size and was.invoices[position].stands()

  claim now.invoices.get(position) is some(invoice)
    and price_gap(now.terms.line, invoice.matched()) == price_gap(was.terms.line, invoice.matched())
    and if invoice.credits == was.invoices[position].credits {
      invoice.matched() == was.invoices[position].matched()
    }
}

// It takes two people to pay any price but the order's.
pub proof fn nobody_pays_a_gap_alone(was: Order, now: Order, actor: Actor, position: Size) {
  require follows_rules(was, now, actor) and is_sound(was)
  require position < now.invoices.size and (was.invoices.get(position)?.status else :open) is :open

  spec invoice = now.invoices[position]
  claim if invoice.status is :released(release)
      and price_gap(now.terms.line, invoice.matched()) != 0 {
    invoice.accepted_gap is some(acceptance) and acceptance.stamp.user_id != release.stamp.user_id
  }
}

// An acceptance never comes to cover other figures than those that it was given for.
pub proof fn acceptance_keeps_its_figures(was: Order, now: Order, actor: Actor, position: Size) {
  require follows_rules(was, now, actor) and position < was.invoices.size

  claim now.invoices.get(position) is some(invoice)
    and if invoice.accepted_gap is not none {
      invoice.matched() == was.invoices[position].matched()
    }
}

// Nobody can wash off their acceptance with a credit, and then release the invoice themselves.
pub proof fn acceptors_stay_on_record(
  was: Order,
  now: Order,
  actor: Actor,
  position: Size,
  user_id: Str,
) {
  require follows_rules(was, now, actor) and position < was.invoices.size
  require was.invoices[position].was_accepted_by(user_id)

  claim now.invoices.get(position) is some(invoice) and invoice.was_accepted_by(user_id)
}

// No credit, and no restored invoice, changes what was paid or frees a unit that paid for it.
pub proof fn what_was_released_is_final(was: Order, now: Order, actor: Actor, position: Size) {
  require follows_rules(was, now, actor) and position < was.invoices.size
  require was.invoices[position].status is :released(_)

  claim now.invoices.get(position) is some(invoice)
    and invoice.status == was.invoices[position].status
    and invoice.matched() == was.invoices[position].matched()
}

proof fn one_unit_price_gives_one_gap(one: Line, other: Line, net: Net) {
  require one.has_same_unit_price(other)

  claim price_gap(one, net) == price_gap(other, net)
}

// Voiding an invoice and restoring it can't stretch its acceptance over another gap.
pub proof fn restoring_moves_no_gap(was: Order, now: Order, actor: Actor, position: Size) {
  require follows_rules(was, now, actor) and position < was.invoices.size

  spec before = was.invoices[position]
  claim now.invoices.get(position) is some(invoice)
    and if before.status is :voided(voiding) and invoice.status is :open {
      invoice.accepted_gap == before.accepted_gap
        and invoice.matched() == before.matched()
        and price_gap(now.terms.line, invoice.matched())
          == price_gap(terms_just_before(was, voiding.stamp).line, before.matched())
    }

  if before.status is :voided(voiding) and now.invoices[position].status is :open {
    one_unit_price_gives_one_gap(
      terms_just_before(was, voiding.stamp).line,
      now.terms.line,
      before.matched(),
    )
  }
}

// No voiding is ever lost, and none is undone but by a clerk in their own name.
pub proof fn voidings_stay_on_record(was: Order, now: Order, actor: Actor, position: Size) {
  require follows_rules(was, now, actor) and position < was.invoices.size

  spec before = was.invoices[position]
  claim now.invoices.get(position) is some(invoice)
    and every at, earlier in before.restorings { invoice.restorings.get(at) == earlier }
    and if before.status is :voided(voiding) and invoice.status != before.status {
      invoice.restorings.last() is some(added)
        and added.voiding == voiding
        and added.decision.stamp == actor.stamp
        and actor.is_clerk
    }
}

// No clerk can overrule a buyer.
pub proof fn rejections_stand(was: Order, now: Order, actor: Actor, position: Size) {
  require follows_rules(was, now, actor) and position < was.invoices.size
  require was.invoices[position].status is :rejected(_)

  claim now.invoices.get(position)?.status == was.invoices[position].status
}

// No change makes one truck count twice, even by way of a delivery that was corrected to 0.
pub proof fn no_truck_counts_twice(was: Order, now: Order, actor: Actor) {
  require follows_rules(was, now, actor) and has_distinct_notes(was)

  claim has_distinct_notes(now)
}

spec fn has_distinct_notes(order: Order) -> Bool {
  every at, one in order.deliveries {
    every other_at, other in order.deliveries {
      if at != other_at and one.units() > 0 and other.units() > 0 {
        are_different_notes(one.receipt, other.receipt)
      }
    }
  }
}
