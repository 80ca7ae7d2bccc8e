// What clerks do.
import calls { Seen }
import extra/data_table { Query }
import server/backend { Tx, User }
import ../share/names { named_order, order_name }
import ../share/packs { Line }
import ./access
import ./billing { InvoiceId, InvoiceRow, Standing }
import ./blanks
import ./desks_spec { lists_open_invoices }
import ./goods { OrderLabel }
import ./indexes
import ./matching { Match }
import ./matching_spec { may_release }
import ./order_changes
import ./order_rules_spec { ends_only, restores_only }
import ./records { Bill, Decision, Invoice, Order, Reason, trial_stamp }
import ./repeats { EarlierInvoice, Warning }
import ./repeats_spec { is_explained, is_later_rejection, may_repeat_invoice }
import ./restoring
import ./searches
import ./state { only_order_changed, State }

export query open_invoices(user: User, db: State) -> List<InvoiceRow> {
  claim succeeds == db.has_job(user.id, :clerk)

  // Every open invoice reaches the clerks' desk.
  claim if succeeds { lists_open_invoices(db, result) }

  billing.open_invoices(db, access.viewer_for(db, user, :handle_invoices))
}

// ## Entering an invoice

pub data BillableOrder { label: OrderLabel, line: Line, unbilled_units: Int }

fn billable(order: Order) -> BillableOrder {
  BillableOrder {
    label: goods.label_of(order),
    line: order.terms.line,
    unbilled_units: order.unbilled_units(),
  }
}

const most_suggestions = 10

pub data FoundOrders { search: Text, orders: List<BillableOrder> }

// One that's asked for by its number comes first. Then come the newest, but those that are fully
// billed go last.
export query find_orders(user: User, db: State, search: Text) -> FoundOrders {
  viewer = access.viewer_for(db, user, :handle_invoices)
  words = Query { search: searches.start_of(search) }.search_words()
  var found = db.orders.all().keys().map(number => billable(viewer.order(db, number)))
  found.retain(order => order.label.has_words(words))
  named = words.filter_map(word => named_order(word))
  found.sort_by(
    order => (not named.has(order.label.number), order.unbilled_units == 0, -order.label.number)
  )
  found.truncate(most_suggestions)
  FoundOrders { search, orders: found }
}

export query order_to_bill(user: User, db: State, number: Int) -> BillableOrder {
  billable(access.viewer_for(db, user, :handle_invoices).order(db, number))
}

// How an invoice for `line` would match if it were entered now.
export query preview(user: User, db: State, number: Int, line: Line) -> Match {
  var order = access.viewer_for(db, user, :handle_invoices).order(db, number)
  trial = Bill { number: "trial", line, due_on: order.terms.due_on }
  order.invoices.push(Invoice { bill: trial, entered: trial_stamp })
  matching.match_invoices(order)[order.invoices.size - 1]
}

export query possible_repeats(
  user: User,
  db: State,
  order: Int,
  bill: Bill,
) -> Warning<InvoiceId, EarlierInvoice> {
  viewer = access.viewer_for(db, user, :handle_invoices)
  repeats.invoice_warning(db, viewer, viewer.order(db, order).terms.supplier, bill)
}

export mutation enter(
  user: User,
  edit db: State,
  edit tx: Tx,
  seen: Seen<OrderLabel>,
  bill: Bill,
  reason: Reason? = none,
  warned_of: List<InvoiceId> = [],
) -> InvoiceId {
  // It saves what was typed, in the clerk's own name, and a possible repeat only with their reason.
  claim if succeeds {
    (old db).order(seen.value.number) is some(was)
      and db.order(seen.value.number)?.invoices.get(was.invoices.size) is some(added)
      and added.bill == bill
      and added.entered.user_id == tx.user_id
      and is_explained(added.repeat_reason, reason, warned_of, other => {
        may_repeat_invoice(old db, was.terms.supplier, bill, none, other)
      })
  }

  var order = access.order_to_change(db, tx, :handle_invoices, seen.value.number)
  seen.check_unchanged(goods.label_of(order))
  blanks.check_number(bill.number, "number")
  check_not_entered(db, order.terms.supplier, bill)
  viewer = access.viewer(db, user)
  repeat_reason = repeats.invoice_reason(db, viewer, order.terms.supplier, bill, reason, warned_of)
  id = InvoiceId { order: seen.value.number, position: order.invoices.size }
  prove db.order(id.order) is some(was) and identical(was, order)
  order_changes.add_invoice(edit order, db.actor(tx), bill, repeat_reason)
  db.save_order(id.order, order)
  prove db.order(id.order)?.invoices.get(id.position) is some(added)
    and identical(added.repeat_reason, repeat_reason)
  id
}

fn check_not_entered(db: State, supplier: Str, bill: Bill) {
  number = indexes.order_using_invoice_number(db, supplier, bill.number) else return
  fail calls.invalid(
    "That invoice from {supplier} has already been entered, on {order_name(number)}.",
    field: "number",
  )
}

// For an invoice that was mistyped, or that its supplier has withdrawn.
export mutation void(edit db: State, edit tx: Tx, id: InvoiceId, reason: Reason) {
  // It voids just the invoice that was asked for.
  claim if succeeds {
    decision = Decision { stamp: (old db).stamp(tx), reason }
    only_order_changed(old db, db, id.order, (was, now) => {
      ends_only(was, now, id.position, :voided(decision))
    })
  }

  var order = access.order_to_change(db, tx, :handle_invoices, id.order)
  billing.check_open(db, order, id.position)
  blanks.check_reason(reason)
  order_changes.void(edit order, db.actor(tx), id.position, reason)
  db.save_order(id.order, order)
}

// ## Restoring

// The voiding that a clerk means to undo. `times_restored` keeps a late Restore from undoing a
// newer one.
pub data Voided { id: InvoiceId, times_restored: Int }

export query repeats_on_restoring(
  user: User,
  db: State,
  id: InvoiceId,
) -> Warning<InvoiceId, EarlierInvoice> {
  viewer = access.viewer_for(db, user, :handle_invoices)
  order = viewer.order(db, id.order)
  invoice = billing.invoice_at(order, id.position)
  repeats.invoice_warning(
    db,
    viewer,
    order.terms.supplier,
    invoice.bill,
    since: restoring.voiding_of(db, invoice),
  )
}

// For an invoice that was voided by mistake.
export mutation restore(
  user: User,
  edit db: State,
  edit tx: Tx,
  seen: Seen<Voided>,
  reason: Reason,
  repeat_reason: Reason? = none,
  warned_of: List<InvoiceId> = [],
) {
  // It restores just the invoice that was asked for, from the voiding that they saw.
  spec asked = seen.value.id
  claim if succeeds {
    decision = Decision { stamp: (old db).stamp(tx), reason }
    only_order_changed(old db, db, asked.order, (was, now) => {
      restores_only(was, now, asked.position, decision)
        and was.invoices.get(asked.position)?.restorings.size == seen.value.times_restored
    })
  }

  // It comes back as a possible repeat only with their reason for that.
  claim if succeeds {
    (old db).order(asked.order) is some(was)
      and was.invoices.get(asked.position) is some(voided)
      and voided.status is :voided(voiding)
      and db.order(asked.order)?.invoices.get(asked.position)?.restorings.last() is some(added)
      and is_explained(added.repeat_reason, repeat_reason, warned_of, other => {
        may_repeat_invoice(old db, was.terms.supplier, voided.bill, voiding.stamp, other)
      })
  }

  // It never overrides a buyer's later rejection, on any order and whatever reason is given.
  claim if succeeds {
    (old db).order(asked.order) is some(was)
      and was.invoices.get(asked.position) is some(voided)
      and voided.status is :voided(voiding)
      and every other: InvoiceId {
        not is_later_rejection(old db, was.terms.supplier, voided.bill.number, voiding.stamp, other)
      }
  }

  id = seen.value.id
  var order = access.order_to_change(db, tx, :handle_invoices, id.order)
  invoice = billing.invoice_at(order, id.position)
  since = restoring.voiding_of(db, invoice)
  seen.check_unchanged(
    Voided { id, times_restored: invoice.restorings.size },
    message: "This invoice has been restored and voided again since. Close this, and see why in its history.",
  )
  blanks.check_reason(reason)
  viewer = access.viewer(db, user)
  restoring.check_may_restore(db, viewer, order, invoice, since)

  // This comes last, so that nobody is asked to explain a repeat that couldn't be restored anyway.
  why_different = repeats.invoice_reason(
    db,
    viewer,
    order.terms.supplier,
    invoice.bill,
    repeat_reason,
    warned_of,
    since: since,
    field: "repeat_reason",
  )
  order_changes.restore(edit order, db.actor(tx), id.position, reason, why_different)
  db.save_order(id.order, order)
}

// ## Releasing

// `reasons_shown` is how many possible-repeat reasons the clerk's confirmation gave.
export mutation release(edit db: State, edit tx: Tx, seen: Seen<Standing>, reasons_shown: Int = 0) {
  // Any clerk whose screen is up to date can release a fully matched invoice, unless they recorded
  // one of its deliveries or ever accepted a gap on it. Nobody else can.
  spec asked = seen.value.id
  claim succeeds
    == ((old db).has_job(tx.user_id, :clerk)
      and (old db).order(asked.order) is some(was)
      and may_release(was, asked.position, tx.user_id)
      and seen.value.net == was.invoices[asked.position].matched()
      and seen.value.found == matching.match_invoices(was)[asked.position]
      and reasons_shown == was.invoices[asked.position].repeat_reason_count())
  claim if succeeds {
    db.order(asked.order)?.invoices.get(asked.position)?.status is some(:released(saved))
      and saved.draws == seen.value.found.draws
  }

  // It's released for the net total that they saw.
  claim if succeeds {
    db.order(asked.order)?.invoices.get(asked.position) is some(invoice)
      and invoice.net_total() == seen.value.net.total
  }

  // A possible repeat is never released by someone who was given no reason for it.
  claim if succeeds and reasons_shown == 0 {
    (old db).order(asked.order)?.invoices.get(asked.position) is some(invoice)
      and invoice.repeat_reason is none
      and every earlier in invoice.restorings { earlier.repeat_reason is none }
  }

  // No other invoice is released along with it.
  claim if succeeds {
    only_order_changed(old db, db, asked.order, (was, now) => {
      now.invoices.get(asked.position) is some(invoice)
        and ends_only(was, now, asked.position, invoice.status)
    })
  }

  id = seen.value.id
  var order = access.order_to_change(db, tx, :handle_invoices, id.order)
  billing.check_open(db, order, id.position)
  net = order.invoices[id.position].matched()
  reason_count = order.invoices[id.position].repeat_reason_count()
  found = order_changes.release(edit order, db.actor(tx), id.position)

  // These come last, since the other refusals say more about what has changed.
  seen.check_unchanged(Standing { id, net, found })
  Seen.of(reasons_shown).check_unchanged(reason_count)
  spec changed = order
  db.save_order(id.order, order)
  prove db.order(id.order) is some(saved) and identical(saved, changed)
}
