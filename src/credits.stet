// Suppliers' credit notes, which clerks enter against invoices.
import calls
import server/backend { Tx, User }
import ../share/names { order_name }
import ../share/packs { Amount, Line, Money, Net, price_gap, Units }
import ./access
import ./billing { InvoiceId }
import ./blanks
import ./indexes
import ./matching { Match }
import ./order_changes
import ./order_rules { Actor }
import ./order_rules_spec { adds_only_credit, voids_only_credit }
import ./records { Credit, CreditNote, Decision, Reason, trial_stamp }
import ./state { only_order_changed, State }

pub data Suggestion { units: Units, amount: Amount }

// The credit to ask a supplier for, which would make a held invoice ready.
pub fn suggest(ordered: Line, net: Net, found: Match) -> Suggestion? {
  require 0 <= found.short_units
    and 0 <= found.unordered_units
    and found.short_units + found.unordered_units <= net.units

  // `exact` is what leaves the rest at the order's price, in parts of which `cent` make a cent.
  spec lacking = found.short_units + found.unordered_units
  spec cent = ordered.packs.size
  spec exact = net.total.units * cent - (net.units - lacking) * ordered.price.units
  claim (result is not none)
    == (found.is_held()
      and lacking < net.units
      and 2 * exact >= if lacking > 0 { -cent } else { cent })
  claim if result is some(credit) {
    credit.units == lacking and -cent <= 2 * (exact - credit.amount.units * cent) < cent
  }

  // A supplier is never asked for a credit that would be refused, or that would leave a gap.
  claim if result is some(credit) {
    (credit.units > 0 or credit.amount > 0)
      and credit.units < net.units
      and credit.amount <= net.total
      and price_gap(ordered, Net {
        units: net.units - credit.units,
        total: net.total - credit.amount,
        is_credited: true,
      }) == 0
  }

  units = found.short_units + found.unordered_units
  (rest, size) = (net.units - units, ordered.packs.size)
  difference = net.total.units * size - rest * ordered.price.units
  cents = (2 * difference + size).floor_div(2 * size)
  if not found.is_held() or rest == 0 or cents < 0 or (units == 0 and cents == 0) { return none }
  Suggestion { units, amount: Money.units(cents) }
}

pub type Preview = matched(net: Net, found: Match) | refused(why: Text)

// How an open invoice would match if this credit were entered now.
export query preview(
  user: User,
  db: State,
  id: InvoiceId,
  units: Units,
  amount: Amount,
) -> Preview {
  var order = access.viewer_for(db, user, :handle_credits).order(db, id.order)
  clerk = Actor { stamp: trial_stamp, is_buyer: false, is_warehouse: false, is_clerk: true }
  {
    billing.check_open(db, order, id.position)
    order_changes.add_credit(edit order, clerk, id.position, CreditNote {
      number: "trial",
      units,
      amount,
    })
  } catch refusal {
    return :refused(refusal.message)
  }

  :matched(order.invoices[id.position].matched(), matching.match_invoices(order)[id.position])
}

export mutation enter(edit db: State, edit tx: Tx, id: InvoiceId, note: CreditNote) {
  // It saves just what was typed, on just the invoice that was asked for.
  claim if succeeds {
    credit = Credit { note, entered: (old db).stamp(tx) }
    only_order_changed(
      old db,
      db,
      id.order,
      (was, now) => adds_only_credit(was, now, id.position, credit),
    )
  }

  var order = access.order_to_change(db, tx, :handle_credits, id.order)
  billing.check_stands(db, order, id.position)
  blanks.check_number(note.number, "number")
  check_not_entered(db, order.terms.supplier, note.number)
  order_changes.add_credit(edit order, db.actor(tx), id.position, note)
  spec changed = order
  db.save_order(id.order, order)
  prove db.order(id.order) is some(saved) and identical(saved, changed)
}

fn check_not_entered(db: State, supplier: Str, number: Str) {
  order = indexes.order_using_credit_number(db, supplier, number) else return
  fail calls.invalid(
    "That credit note from {supplier} has already been entered, on {order_name(order)}.",
    field: "number",
  )
}

// `position` is its place among its invoice's credits, in the order entered.
pub data CreditId { invoice: InvoiceId, position: Int }

// For a credit that was mistyped, or that its supplier has withdrawn.
export mutation void(edit db: State, edit tx: Tx, id: CreditId, reason: Reason) {
  // It voids just the credit that was asked for.
  claim if succeeds {
    decision = Decision { stamp: (old db).stamp(tx), reason }
    only_order_changed(old db, db, id.invoice.order, (was, now) => {
      voids_only_credit(was, now, id.invoice.position, id.position, decision)
    })
  }

  var order = access.order_to_change(db, tx, :handle_credits, id.invoice.order)
  billing.check_stands(db, order, id.invoice.position)
  credit = order.invoices[id.invoice.position].all_credits().get(id.position)
    else fail calls.not_found("There's no such credit note.")
  if credit.voided is some(earlier) {
    fail calls.invalid(
      "{db.name_of(earlier.stamp.user_id)} has already voided credit note {credit.note.number}."
    )
  }

  blanks.check_reason(reason)
  order_changes.void_credit(edit order, db.actor(tx), id.invoice.position, id.position, reason)
  db.save_order(id.invoice.order, order)
}
