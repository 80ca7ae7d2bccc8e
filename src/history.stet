// Who did what to an order. It's read from the stamps on the records themselves, so it can't
// disagree with them.
import ./records { Invoice, Order, OrderChange, Stamp }
import ./state { State }

pub type InvoiceStep = entered | accepted | released | rejected | voided

pub type Deed =
  | placed
  | amended(OrderChange)
  | recorded(note_number: Text, units: Int)
  | corrected(note_number: Text, units: Int)
  | handled(invoice_number: Text, step: InvoiceStep)

pub data Event { at: Moment, who: Text, deed: Deed, reason: Text }

fn Event.new(db: State, stamp: Stamp, take deed: Deed, reason: Str = "") -> Event {
  Event { at: stamp.at, who: db.name_of(stamp.user_id), deed, reason }
}

// The oldest comes first.
pub fn of_order(db: State, order: Order) -> List<Event> {
  var events: List<Event> = [Event(db, order.placed, :placed)]
  for amendment in order.amendments {
    events.push(Event(db, amendment.stamp, :amended(amendment.change)))
  }

  for delivery in order.deliveries {
    note = delivery.receipt.note_number
    events.push(Event(db, delivery.recorded, :recorded(note, delivery.receipt.packs.units())))
    for correction in delivery.corrections {
      decision = correction.decision
      events.push(Event(db, decision.stamp, :corrected(note, correction.units), decision.reason))
    }
  }

  for invoice in order.invoices { events.append(of_invoice(db, invoice)) }

  events.sorted_by(event => event.at)
}

pub fn of_invoice(db: State, invoice: Invoice) -> List<Event> {
  number = invoice.bill.number
  var events: List<Event> = [Event(db, invoice.entered, :handled(number, :entered))]
  if invoice.accepted_gap is some(decision) {
    events.push(Event(db, decision.stamp, :handled(number, :accepted), decision.reason))
  }

  match invoice.status {
    :open => {}
    :released(release) => events.push(Event(db, release.stamp, :handled(number, :released)))
    :rejected(decision) =>
      events.push(Event(db, decision.stamp, :handled(number, :rejected), decision.reason))
    :voided(decision) =>
      events.push(Event(db, decision.stamp, :handled(number, :voided), decision.reason))
  }

  events
}
