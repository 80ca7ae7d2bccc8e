// What makes a paper a possible repeat, for the claims. None of this is built or run.
import ./billing { InvoiceId }
import ./goods { OrderLabel }
import ./records { Bill, Delivery, Invoice, Order, Reason, Stamp }
import ./repeats { DeliveryId }
import ./spelling { alike_key, key_of }
import ./state { State }

// `since` is the stamp of the invoice's voiding, if it's being restored.
pub spec fn may_repeat_invoice(
  db: State,
  supplier: Str,
  bill: Bill,
  since: Stamp?,
  id: InvoiceId,
) -> Bool {
  opaque

  db.order(id.order) is some(order) and is_like_invoice(order, id.position, supplier, bill, since)
}

pub spec fn is_like_invoice(
  order: Order,
  position: Int,
  supplier: Str,
  bill: Bill,
  since: Stamp?,
) -> Bool {
  order.invoices.get(position) is some(earlier)
    and earlier.status is (:open | :released(_))
    and (if since is some(voiding) { earlier.opened().is_since(voiding) })
    and alike_key(earlier.bill.number) == alike_key(bill.number)
    and (key_of(order.terms.supplier) == key_of(supplier)
      or earlier.bill.line.total() == bill.line.total())
}

// Whether `id` is this supplier's, has this number or an alike one, and was rejected after the
// voiding.
pub spec fn is_later_rejection(
  db: State,
  supplier: Str,
  number: Str,
  voiding: Stamp,
  id: InvoiceId,
) -> Bool {
  db.order(id.order) is some(order)
    and key_of(order.terms.supplier) == key_of(supplier)
    and order.invoices.get(id.position) is some(other)
    and other.status is :rejected(rejection)
    and rejection.stamp.is_since(voiding)
    and alike_key(other.bill.number) == alike_key(number)
}

pub spec fn may_repeat_delivery(
  db: State,
  label: OrderLabel,
  note_number: Str,
  id: DeliveryId,
) -> Bool {
  opaque

  db.order(id.order) is some(order)
    and key_of(order.terms.supplier) == key_of(label.supplier)
    and key_of(order.terms.item) == key_of(label.item)
    and order.deliveries.get(id.position) is some(earlier)
    and earlier.units() > 0
    and alike_key(earlier.receipt.note_number) == alike_key(note_number)
}

// A possible repeat is saved with the reason that was given, by someone who was warned of each
// paper that it may repeat. Any other paper is saved with none.
pub spec fn is_explained<Id: Equal>(
  saved: Reason?,
  given: Reason?,
  warned_of: [Id],
  may_repeat: fn(Id) -> Bool,
) -> Bool {
  every id: Id {
    if may_repeat(id) { warned_of.has(id) and saved is not none }
  }
    and if saved is not none {
      saved == given and any id: Id { may_repeat(id) }
    }
}

// ## The indexes

// A rejected one counts, since it may stop a restoring.
pub spec fn has_unvoided_invoice(invoices: [Invoice], key: Text) -> Bool {
  any invoice in invoices {
    invoice.status is not :voided(_) and alike_key(invoice.bill.number) == key
  }
}

pub spec fn has_note(deliveries: [Delivery], key: Text) -> Bool {
  any delivery in deliveries {
    delivery.units() > 0 and alike_key(delivery.receipt.note_number) == key
  }
}

pub spec fn has_note_key(order: Order, key: (Text, Text, Text)) -> Bool {
  key_of(order.terms.supplier) == key.0
    and key_of(order.terms.item) == key.1
    and has_note(order.deliveries, key.2)
}
