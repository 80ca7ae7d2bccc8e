// The invoices that wait for a buyer, because of their price or because they're over the order.
import calls { Seen }
import server/backend { Tx, User }
import ../share/packs { Net, price_gap }
import ./access
import ./billing { InvoiceId, InvoiceRow, Standing }
import ./blanks
import ./desks_spec { is_listed, waits_for_buyer }
import ./matching
import ./order_changes
import ./order_rules_spec { accepts_only, ends_only }
import ./records { Decision, Reason, Stamp }
import ./state { only_order_changed, State }

export query waiting(user: User, db: State) -> List<InvoiceRow> {
  claim succeeds == db.has_job(user.id, :buyer)

  // Every invoice that waits for a buyer reaches their desk.
  claim if succeeds {
    every number: Int {
      if db.order(number) is some(order) {
        every position in 0..order.invoices.size {
          if waits_for_buyer(order, position) { is_listed(order, position, result) }
        }
      }
    }
  }

  viewer = access.viewer_for(db, user, :settle_gaps)
  billing.open_invoices(db, viewer).filter(invoice => invoice.found.needs_buyer())
}

// What a buyer goes by when they accept a gap. The order's price can't change while the invoice is
// open (`only_credits_move_a_gap`) or by way of a voiding (`restoring_moves_no_gap`), and its
// deliveries don't matter.
pub data Gap { id: InvoiceId, net: Net }

export mutation accept(edit db: State, edit tx: Tx, seen: Seen<Gap>, reason: Reason) {
  // It accepts the gap on just the invoice that was asked for, at the net figures that they saw.
  claim if succeeds {
    decision = Decision { stamp: (old db).stamp(tx), reason }
    only_order_changed(old db, db, seen.value.id.order, (was, now) => {
      accepts_only(was, now, seen.value.id.position, decision)
        and was.invoices.get(seen.value.id.position)?.matched() == seen.value.net
    })
  }

  id = seen.value.id
  var order = access.order_to_change(db, tx, :settle_gaps, id.order)
  billing.check_open(db, order, id.position)
  invoice = order.invoices[id.position]
  if invoice.accepted_gap is some(earlier) {
    fail calls.invalid("{db.name_of(earlier.stamp.user_id)} has already accepted this price.")
  }

  if price_gap(order.terms.line, invoice.matched()) == 0 {
    fail calls.invalid("This invoice is at the order's price, so there's no gap to accept.")
  }

  seen.check_unchanged(Gap { id, net: invoice.matched() })
  blanks.check_reason(reason)
  order_changes.accept_gap(edit order, db.actor(tx), id.position, reason)
  db.save_order(id.order, order)
}

export mutation reject(edit db: State, edit tx: Tx, seen: Seen<Standing>, reason: Reason) {
  // It rejects just the invoice that was asked for, at the net figures that they saw.
  claim if succeeds {
    decision = Decision { stamp: (old db).stamp(tx), reason }
    only_order_changed(old db, db, seen.value.id.order, (was, now) => {
      ends_only(was, now, seen.value.id.position, :rejected(decision))
        and was.invoices.get(seen.value.id.position)?.matched() == seen.value.net
    })
  }

  id = seen.value.id
  var order = access.order_to_change(db, tx, :settle_gaps, id.order)
  billing.check_open(db, order, id.position)
  found = matching.match_invoices(order)[id.position]
  if not found.needs_buyer() {
    fail calls.invalid(
      "This invoice isn't waiting for a buyer. If it's wrong, ask a clerk to void it."
    )
  }

  seen.check_unchanged(Standing { id, net: order.invoices[id.position].matched(), found })
  blanks.check_reason(reason)
  order_changes.reject(edit order, db.actor(tx), id.position, reason)
  db.save_order(id.order, order)
}
