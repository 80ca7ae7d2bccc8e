// What stops a voided invoice from being restored. `payables.restore` is the mutation.
import calls
import ../share/names { order_name }
import ./access { Viewer }
import ./billing { InvoiceId }
import ./indexes
import ./order_rules_spec { are_one_deal, terms_just_before }
import ./records { Invoice, numbers_of, Order, Stamp, Terms }
import ./repeats_spec { is_later_rejection }
import ./spelling
import ./state { State }

// Refuses if the invoice isn't voided. That comes first, since the rest go by its voiding.
pub fn voiding_of(db: State, invoice: Invoice) -> Stamp {
  if invoice.status is :voided(voiding) { return voiding.stamp }

  number = invoice.bill.number
  ending =
    billing.ending_of(db, invoice) else fail calls.invalid("Invoice {number} is already open.")
  fail calls.invalid(
    "{ending.who} has {ending.done} invoice {number}, and only a voided invoice can be restored."
  )
}

// Refuses if something has happened since the voiding that no reason gets round. The clerk is told
// of just the first, so their order matters.
pub fn check_may_restore(
  db: State,
  viewer: Viewer,
  order: Order,
  invoice: Invoice,
  voiding: Stamp,
) {
  // The others look up the order's supplier, which is the invoice's only if the deal is the same.
  check_same_deal(order, voiding)

  // A rejection is final. If a number that's in use were given first, the clerk might void a good
  // invoice to free it, and still be refused.
  check_not_rejected(db, viewer, order.terms.supplier, invoice.bill.number, voiding)

  // If the invoice was entered again with its credits, then voiding that copy frees theirs too.
  check_number_is_free(db, order.terms.supplier, invoice)
  check_credit_numbers_are_free(db, order.terms.supplier, invoice)
}

// An order's *deal* is its supplier, its item and its price for one unit, however the names are
// spelled and the units are packed.
fn check_same_deal(order: Order, voiding: Stamp) {
  claim succeeds == are_one_deal(terms_just_before(order, voiding), order.terms)

  term = changed_term(order.terms_before(voiding), order.terms) else return
  fail calls.invalid(
    "The order's {term} has changed since this invoice was voided, so it can't be restored. If it's still owed, enter it again."
  )
}

// An invoice takes its supplier and its item from its order, and its gap from the order's price.
fn changed_term(was: Terms, now: Terms) -> Text? {
  if spelling.key_of(now.supplier) != spelling.key_of(was.supplier) { return "supplier" }
  if spelling.key_of(now.item) != spelling.key_of(was.item) { return "item" }
  if now.line.has_same_unit_price(was.line) { none } else { "unit price" }
}

// It would come back with any acceptance that it had, though a buyer has turned it down since.
fn check_not_rejected(db: State, viewer: Viewer, supplier: Str, number: Str, voiding: Stamp) {
  claim if succeeds {
    every id: InvoiceId { not is_later_rejection(db, supplier, number, voiding, id) }
  }

  orders = indexes.orders_with_alike_unvoided_invoice(db, number)
  for done, order_number in orders {
    invariant every id: InvoiceId {
      not (orders[..done].has(id.order) and is_later_rejection(db, supplier, number, voiding, id))
    }

    order = viewer.order(db, order_number)
    for other in order.invoices {
      if other.status is :rejected(rejection)
          and rejection.stamp.is_since(voiding)
          and spelling.key_of(order.terms.supplier) == spelling.key_of(supplier)
          and spelling.alike_key(other.bill.number) == spelling.alike_key(number) {
        fail calls.invalid(
          "{db.name_of(rejection.stamp.user_id)} rejected invoice {other.bill.number}, on {order_name(order_number)}, after this one was voided, so it can't be restored. If it's still owed, enter it again."
        )
      }
    }

    prove every id: InvoiceId {
      id.order != order_number or not is_later_rejection(db, supplier, number, voiding, id)
    }
  }
}

fn check_number_is_free(db: State, supplier: Str, invoice: Invoice) {
  order = indexes.order_using_invoice_number(db, supplier, invoice.bill.number) else return
  fail calls.invalid(
    "Invoice {invoice.bill.number} from {supplier} has been entered again, on {order_name(order)}, so this one can't be restored."
  )
}

fn check_credit_numbers_are_free(db: State, supplier: Str, invoice: Invoice) {
  for number in numbers_of(invoice.credits) {
    order = indexes.order_using_credit_number(db, supplier, number) else continue
    fail calls.invalid(
      "Credit note {number} from {supplier} has been entered again, on {order_name(order)}, so this invoice can't be restored."
    )
  }
}
