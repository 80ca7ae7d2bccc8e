// Finds the earlier papers that a new one may repeat. It may still be a different one, so whoever
// has it in hand is shown those, and decides.
import calls
import fields
import ../share/packs { Money }
import ../share/refusals { possible_repeat }
import ./access { Viewer }
import ./billing { InvoiceId }
import ./blanks
import ./goods { DeliveryRow, OrderLabel }
import ./records { Bill, Order, Reason }
import ./spelling
import ./state { State }

// Returns the reason to save with a paper, which is none unless it's a possible repeat.
pub fn reason_to_save<Id: Key + Copy>(earlier: [Id], warned_of: [Id], reason: Reason?) -> Reason? {
  if reason is some(given) { blanks.check_reason(given) }
  if earlier.is_empty() { return none }

  // A reason covers just what its author was warned of.
  covered = Set.of(warned_of)
  if not earlier.all(id => covered.has(id)) {
    fail calls.invalid("This may be a repeat, so it wasn't saved.").with_code(possible_repeat)
  }

  blanks.check_reason(reason else "")
  reason
}

const most_shown = 10

// `all` has those that aren't shown too, and is sent back with the reason.
pub data Warning<Id, Paper> { newest: List<Paper>, all: List<Id> }

// The newest come first, so that a second warning shows what has been entered since the first.
fn newest_of<Paper: Copy + Owned>(papers: [Paper], saved_at: fn(Paper) -> Moment) -> List<Paper> {
  var newest = papers.sorted_by(saved_at).reversed()
  newest.truncate(most_shown)
  newest
}

// ## Invoices

pub data EarlierInvoice {
  id: InvoiceId,
  number: Text,
  supplier: Text,
  total: Money,
  entered_at: Moment,
}

pub EarlierInvoice is fields.Fields

pub fn of_invoice(db: State, viewer: Viewer, supplier: Str, bill: Bill) -> List<EarlierInvoice> {
  db.orders_with_alike_invoice(bill.number)
    .flat_map(number => invoices_like(viewer.order(db, number), supplier, bill))
}

fn invoices_like(order: Order, supplier: Str, bill: Bill) -> List<EarlierInvoice> {
  number = spelling.alike_key(bill.number)
  is_same_supplier = spelling.key_of(order.terms.supplier) == spelling.key_of(supplier)
  var found = List<EarlierInvoice>()
  for position, invoice in order.invoices {
    total = invoice.bill.line.total()
    if invoice.stands()
        and (is_same_supplier or total == bill.line.total())
        and spelling.alike_key(invoice.bill.number) == number {
      found.push(EarlierInvoice {
        id: InvoiceId { order: order.number, position },
        number: invoice.bill.number,
        supplier: order.terms.supplier,
        total,
        entered_at: invoice.entered.at,
      })
    }
  }

  found
}

pub fn invoice_warning(earlier: [EarlierInvoice]) -> Warning<InvoiceId, EarlierInvoice> {
  Warning { newest: newest_of(earlier, it => it.entered_at), all: earlier.map(it => it.id) }
}

// ## Deliveries

pub data DeliveryId { order: Int, position: Int }

pub data EarlierDelivery {
  id: DeliveryId,
  note_number: Text,
  units: Int,
  recorded_by: Text,
  recorded_at: Moment,
}

pub EarlierDelivery is fields.Fields

pub fn of_delivery(
  db: State,
  viewer: Viewer,
  label: OrderLabel,
  note_number: Str,
) -> List<EarlierDelivery> {
  db.orders_with_alike_note(label.supplier, label.item, note_number)
    .flat_map(number => deliveries_like(number, viewer.deliveries(db, number), note_number))
}

fn deliveries_like(order: Int, rows: [DeliveryRow], note_number: Str) -> List<EarlierDelivery> {
  note = spelling.alike_key(note_number)
  rows
    .filter(row => row.units > 0 and spelling.alike_key(row.receipt.note_number) == note)
    .map(row => EarlierDelivery {
      id: DeliveryId { order, position: row.position },
      note_number: row.receipt.note_number,
      units: row.units,
      recorded_by: row.recorded_by,
      recorded_at: row.recorded_at,
    })
}

pub fn delivery_warning(earlier: [EarlierDelivery]) -> Warning<DeliveryId, EarlierDelivery> {
  Warning { newest: newest_of(earlier, it => it.recorded_at), all: earlier.map(it => it.id) }
}
