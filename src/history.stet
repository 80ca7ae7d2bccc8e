// Who did what to an order. It's read from the stamps on the records themselves, so it can't
// disagree with them.
import ./records { Credit, CreditNote, Invoice, Order, OrderChange, Stamp }
import ./state { State }

pub type InvoiceStep = entered | accepted | once_accepted | released | rejected | voided | restored

pub type Deed =
  | placed
  | amended(OrderChange)
  | recorded(note_number: Text, units: Int)
  | corrected(note_number: Text, units: Int)
  | handled(invoice_number: Text, step: InvoiceStep)
  | credited(invoice_number: Text, note: CreditNote)
  | voided_credit(invoice_number: Text, credit_number: Text)

// `turn` and `at` are its stamp's.
pub data Event { turn: Int, at: Moment, who: Text, deed: Deed, reason: Text }

fn Event.new(db: State, stamp: Stamp, take deed: Deed, reason: Str = "") -> Event {
  Event { turn: stamp.turn, at: stamp.at, who: db.name_of(stamp.user_id), deed, reason }
}

// The oldest comes first.
pub fn of_order(db: State, order: Order) -> List<Event> {
  var events: List<Event> = [Event(db, order.placed, :placed)]
  for amendment in order.amendments {
    events.push(Event(db, amendment.stamp, :amended(amendment.change)))
  }

  for delivery in order.deliveries {
    note = delivery.receipt.note_number
    events.push(Event(db, delivery.recorded, :recorded(note, delivery.receipt.packs.units())))
    for correction in delivery.corrections {
      decision = correction.decision
      events.push(Event(db, decision.stamp, :corrected(note, correction.units), decision.reason))
    }
  }

  for invoice in order.invoices { events.append(of_invoice(db, invoice)) }

  events.sorted_by(event => (event.turn, event.at))
}

pub fn of_invoice(db: State, invoice: Invoice) -> List<Event> {
  number = invoice.bill.number
  var events: List<Event> = [Event(db, invoice.entered, :handled(number, :entered))]
  for decision in invoice.ended_acceptances {
    events.push(Event(db, decision.stamp, :handled(number, :once_accepted), decision.reason))
  }

  events.append(of_credits(db, number, invoice.credits))
  if invoice.accepted_gap is some(decision) {
    events.push(Event(db, decision.stamp, :handled(number, :accepted), decision.reason))
  }

  for restoring in invoice.restorings {
    (voiding, decision) = (restoring.voiding, restoring.decision)
    events.push(Event(db, voiding.stamp, :handled(number, :voided), voiding.reason))
    events.push(Event(db, decision.stamp, :handled(number, :restored), decision.reason))
  }

  match invoice.status {
    :open => {}
    :released(release) => events.push(Event(db, release.stamp, :handled(number, :released)))
    :rejected(decision) =>
      events.push(Event(db, decision.stamp, :handled(number, :rejected), decision.reason))
    :voided(decision) =>
      events.push(Event(db, decision.stamp, :handled(number, :voided), decision.reason))
  }

  events.append(of_credits(db, number, invoice.later_credits))
  events.sorted_by(event => (event.turn, event.at))
}

fn of_credits(db: State, invoice_number: Str, credits: [Credit]) -> List<Event> {
  var events = List<Event>()
  for credit in credits {
    events.push(Event(db, credit.entered, :credited(invoice_number, credit.note)))
    if credit.voided is some(decision) {
      deed = Deed.voided_credit(invoice_number, credit.note.number)
      events.push(Event(db, decision.stamp, deed, decision.reason))
    }
  }

  events
}
