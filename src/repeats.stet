// Finds the earlier papers that a new one may repeat. It may still be a different one, so whoever
// has it in hand is shown those, and decides.
import calls
import fields
import ../share/packs { Money }
import ../share/refusals { possible_repeat }
import ./access { Viewer }
import ./billing { InvoiceId }
import ./blanks
import ./goods { DeliveryRow, OrderLabel }
import ./indexes
import ./records { Bill, Order, Reason, Stamp }
import ./repeats_spec { is_explained, is_like_invoice, may_repeat_delivery, may_repeat_invoice }
import ./spelling
import ./state { State }

// Returns the reason to save with a paper, which is none unless it's a possible repeat.
fn reason_to_save<Id: Key + Copy>(
  earlier: [Id],
  warned_of: [Id],
  reason: Reason?,
  field: Str = "reason",
) -> Reason? {
  claim if succeeds {
    is_explained(result, reason, warned_of, id => earlier.has(id))
  }

  if reason is some(given) { blanks.check_reason(given, field: field) }
  if earlier.is_empty() { return none }

  // A reason covers just what its author was warned of.
  covered = Set.of(warned_of)
  if not earlier.all(id => covered.has(id)) {
    fail calls.invalid("This may be a repeat, so it wasn't saved.").with_code(possible_repeat)
  }

  blanks.check_reason(reason else "", field: field)
  reason
}

const most_shown = 10

// `all` has those that aren't shown too, and is sent back with the reason.
pub data Warning<Id, Paper> { newest: List<Paper>, all: List<Id> }

// The newest come first, so that a second warning shows what has been entered since the first.
fn newest_of<Paper: Copy + Owned, Place: Ordered>(
  papers: [Paper],
  place: fn(Paper) -> Place,
) -> List<Paper> {
  var newest = papers.sorted_by(place).reversed()
  newest.truncate(most_shown)
  newest
}

// ## Invoices
// For one that's being restored, `since` is the stamp of its voiding. Those that have stood for
// longer stood beside it, and so were compared with it then.

pub data EarlierInvoice {
  id: InvoiceId,
  number: Text,
  supplier: Text,
  total: Money,
  opened: (Int, Moment),  // the place of its entering, or of its latest restoring
}

pub EarlierInvoice is fields.Fields

pub fn invoice_warning(
  db: State,
  viewer: Viewer,
  supplier: Str,
  bill: Bill,
  since: Stamp? = none,
) -> Warning<InvoiceId, EarlierInvoice> {
  earlier = earlier_invoices(db, viewer, supplier, bill, since)
  Warning { newest: newest_of(earlier, it => it.opened), all: earlier.map(it => it.id) }
}

pub fn invoice_reason(
  db: State,
  viewer: Viewer,
  supplier: Str,
  bill: Bill,
  reason: Reason?,
  warned_of: [InvoiceId],
  since: Stamp? = none,
  field: Str = "reason",
) -> Reason? {
  claim if succeeds {
    is_explained(result, reason, warned_of, id => may_repeat_invoice(db, supplier, bill, since, id))
  }

  earlier = earlier_invoices(db, viewer, supplier, bill, since).map(it => it.id)
  prove every id: InvoiceId {
    earlier.has(id) == may_repeat_invoice(db, supplier, bill, since, id)
  }

  reason_to_save(earlier, warned_of, reason, field: field)
}

fn earlier_invoices(
  db: State,
  viewer: Viewer,
  supplier: Str,
  bill: Bill,
  since: Stamp?,
) -> List<EarlierInvoice> {
  claim if succeeds {
    every id: InvoiceId {
      (any it in result { it.id == id }) == may_repeat_invoice(db, supplier, bill, since, id)
    }
  }

  numbers = indexes.orders_with_alike_unvoided_invoice(db, bill.number)
  var found = List<EarlierInvoice>()
  for done, number in numbers {
    invariant every id: InvoiceId {
      (any it in found { it.id == id })
        == (numbers[..done].has(id.order) and may_repeat_invoice(db, supplier, bill, since, id))
    }

    found.append(invoices_like(number, viewer.order(db, number), supplier, bill, since))
  }

  found
}

fn invoices_like(
  order_number: Int,
  order: Order,
  supplier: Str,
  bill: Bill,
  since: Stamp?,
) -> List<EarlierInvoice> {
  claim every id: InvoiceId {
    (any it in result { it.id == id })
      == (id.order == order_number and is_like_invoice(order, id.position, supplier, bill, since))
  }

  number = spelling.alike_key(bill.number)
  is_same_supplier = spelling.key_of(order.terms.supplier) == spelling.key_of(supplier)
  var found = List<EarlierInvoice>()
  for position, invoice in order.invoices {
    total = invoice.bill.line.total()
    is_recent = since.map(voiding => invoice.opened().is_since(voiding)) else true
    if invoice.stands()
        and is_recent
        and (is_same_supplier or total == bill.line.total())
        and spelling.alike_key(invoice.bill.number) == number {
      found.push(EarlierInvoice {
        id: InvoiceId { order: order_number, position },
        number: invoice.bill.number,
        supplier: order.terms.supplier,
        total,
        opened: invoice.opened().place(),
      })
    }
  }

  found
}

// ## Deliveries

pub data DeliveryId { order: Int, position: Int }

pub data EarlierDelivery {
  id: DeliveryId,
  note_number: Text,
  units: Int,
  recorded_by: Text,
  recorded_at: Moment,
}

pub EarlierDelivery is fields.Fields

pub fn delivery_warning(
  db: State,
  viewer: Viewer,
  label: OrderLabel,
  note_number: Str,
) -> Warning<DeliveryId, EarlierDelivery> {
  earlier = earlier_deliveries(db, viewer, label, note_number)
  Warning { newest: newest_of(earlier, it => it.recorded_at), all: earlier.map(it => it.id) }
}

pub fn delivery_reason(
  db: State,
  viewer: Viewer,
  label: OrderLabel,
  note_number: Str,
  reason: Reason?,
  warned_of: [DeliveryId],
) -> Reason? {
  claim if succeeds {
    is_explained(result, reason, warned_of, id => may_repeat_delivery(db, label, note_number, id))
  }

  earlier = earlier_deliveries(db, viewer, label, note_number).map(it => it.id)
  prove every id: DeliveryId {
    earlier.has(id) == may_repeat_delivery(db, label, note_number, id)
  }

  reason_to_save(earlier, warned_of, reason)
}

pub fn earlier_deliveries(
  db: State,
  viewer: Viewer,
  label: OrderLabel,
  note_number: Str,
) -> List<EarlierDelivery> {
  claim succeeds and every id: DeliveryId {
    (any it in result { it.id == id }) == may_repeat_delivery(db, label, note_number, id)
  }

  numbers = indexes.orders_with_alike_note(db, label.supplier, label.item, note_number)
  deliveries_like(numbers, viewer.deliveries_of(db, numbers), note_number)
}

// `rows` has the deliveries of each of those orders. This isn't given the store, so it can't tell
// the warehouse any more than that.
fn deliveries_like(
  numbers: [Int],
  rows: [List<DeliveryRow>],
  note_number: Str,
) -> List<EarlierDelivery> {
  proved require rows.size == numbers.size
  claim every id: DeliveryId {
    (any it in result { it.id == id }) == any at, order in numbers {
      order == id.order
        and rows[at].get(id.position) is some(row)
        and row.units > 0
        and spelling.alike_key(row.receipt.note_number) == spelling.alike_key(note_number)
    }
  }

  note = spelling.alike_key(note_number)
  var found = List<EarlierDelivery>()
  for at, order in numbers {
    for position, row in rows[at] {
      if row.units > 0 and spelling.alike_key(row.receipt.note_number) == note {
        found.push(EarlierDelivery {
          id: DeliveryId { order, position },
          note_number: row.receipt.note_number,
          units: row.units,
          recorded_by: row.recorded_by,
          recorded_at: row.recorded_at,
        })
      }
    }
  }

  found
}
