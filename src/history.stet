// Who did what to an order. It's read from the stamps on the records themselves, so it can't
// disagree with them.
import ./records { Credit, CreditNote, Invoice, Order, OrderChange, Stamp }
import ./state { State }

pub type InvoiceStep = entered | accepted | once_accepted | released | rejected | voided | restored

pub type Deed =
  | placed
  | amended(OrderChange)
  | recorded(note_number: Text, units: Int)
  | corrected(note_number: Text, units: Int)
  | handled(invoice_number: Text, step: InvoiceStep)
  | credited(invoice_number: Text, note: CreditNote)
  | voided_credit(invoice_number: Text, credit_number: Text)

// `turn` and `at` are its stamp's.
pub data Event { turn: Int, at: Moment, who: Text, deed: Deed, reason: Text }

// An event before its stamp is taken apart for the page.
data Entry { stamp: Stamp, deed: Deed, reason: Text }

fn Entry.new(stamp: Stamp, take deed: Deed, reason: Str = "") -> Entry {
  Entry { stamp, deed, reason }
}

pub fn of_order(db: State, order: Order) -> List<Event> { oldest_first(db, order_entries(order)) }

pub fn of_invoice(db: State, invoice: Invoice) -> List<Event> {
  oldest_first(db, invoice_entries(invoice))
}

fn oldest_first(db: State, take entries: List<Entry>) -> List<Event> {
  entries.sort_by(entry => entry.stamp.place())
  var events = List<Event>()
  for entry in take entries {
    Entry { stamp, deed, reason } = take entry
    who = db.name_of(stamp.user_id)
    events.push(Event { turn: stamp.turn, at: stamp.at, who, deed, reason })
  }

  events
}

fn order_entries(order: Order) -> List<Entry> {
  var entries: List<Entry> = [Entry(order.placed, :placed)]
  for amendment in order.amendments {
    entries.push(Entry(amendment.stamp, :amended(amendment.change)))
  }

  for delivery in order.deliveries {
    note = delivery.receipt.note_number
    entries.push(Entry(delivery.recorded, :recorded(note, delivery.receipt.packs.units())))
    for correction in delivery.corrections {
      decision = correction.decision
      entries.push(Entry(decision.stamp, :corrected(note, correction.units), decision.reason))
    }
  }

  for invoice in order.invoices { entries.append(invoice_entries(invoice)) }

  entries
}

fn invoice_entries(invoice: Invoice) -> List<Entry> {
  number = invoice.bill.number
  var entries: List<Entry> = [Entry(invoice.entered, :handled(number, :entered))]
  for decision in invoice.ended_acceptances {
    entries.push(Entry(decision.stamp, :handled(number, :once_accepted), decision.reason))
  }

  entries.append(credit_entries(number, invoice.credits))
  if invoice.accepted_gap is some(decision) {
    entries.push(Entry(decision.stamp, :handled(number, :accepted), decision.reason))
  }

  for restoring in invoice.restorings {
    (voiding, decision) = (restoring.voiding, restoring.decision)
    entries.push(Entry(voiding.stamp, :handled(number, :voided), voiding.reason))
    entries.push(Entry(decision.stamp, :handled(number, :restored), decision.reason))
  }

  match invoice.status {
    :open => {}
    :released(release) => entries.push(Entry(release.stamp, :handled(number, :released)))
    :rejected(decision) =>
      entries.push(Entry(decision.stamp, :handled(number, :rejected), decision.reason))
    :voided(decision) =>
      entries.push(Entry(decision.stamp, :handled(number, :voided), decision.reason))
  }

  entries.append(credit_entries(number, invoice.later_credits))
  entries
}

fn credit_entries(invoice_number: Str, credits: [Credit]) -> List<Entry> {
  var entries = List<Entry>()
  for credit in credits {
    entries.push(Entry(credit.entered, :credited(invoice_number, credit.note)))
    if credit.voided is some(decision) {
      deed = Deed.voided_credit(invoice_number, credit.note.number)
      entries.push(Entry(decision.stamp, deed, decision.reason))
    }
  }

  entries
}
