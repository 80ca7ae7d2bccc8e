// Builds orders for the tests that don't start a server. Each unit costs $1 unless it says
// otherwise.
import ../share/packs { line, Price }

const day = time.date(Moment.epoch())

pub fn stamp(user_id: Str) -> Stamp { Stamp { user_id, at: Moment.epoch(), turn: 1 } }
pub fn decision(user_id: Str) -> Decision { Decision { stamp: stamp(user_id), reason: "Agreed" } }

pub fn order_of(units: Int, buyer: Str = "bea") -> Order {
  terms = Terms { supplier: "Acme", item: "Bolts", line: line(units, 1, 1.00), due_on: day }
  Order { number: 1, terms, placed: stamp(buyer) }
}

pub fn delivery_of(units: Int, recorder: Str = "wes", note_number: Str = "DN") -> Delivery {
  receipt = Receipt { note_number, packs: Packs { count: units, size: 1 }, arrived_on: day }
  Delivery { receipt, recorded: stamp(recorder) }
}

pub fn invoice_of(
  units: Int,
  price: Price = 1.00,
  clerk: Str = "cal",
  number: Str = "A",
) -> Invoice {
  Invoice { bill: Bill { number, line: line(units, 1, price), due_on: day }, entered: stamp(clerk) }
}

pub fn credit_of(units: Units, amount: Amount, clerk: Str = "cal", number: Str = "CN") -> Credit {
  Credit { note: CreditNote { number, units, amount }, entered: stamp(clerk) }
}

// Each pair is a delivery's position and a number of its units.
pub fn draws_of(pairs: [(Int, Int)]) -> List<Draw> {
  pairs.map(((delivery, units)) => Draw { delivery, units })
}

pub fn released_by(user_id: Str, pairs: [(Int, Int)]) -> Status {
  :released(Release { stamp: stamp(user_id), draws: draws_of(pairs) })
}

test "a delivery counts as its packs, and then as its latest correction" {
  var delivery = delivery_of(3)
  delivery.receipt.packs.size = 12
  expect delivery.units() == 36
  for units in [30, 7, 0] {
    delivery.corrections.push(Correction { units, decision: decision("wes") })
    expect delivery.units() == units
  }
}

test "a rejected or voided invoice counts as neither open nor released" {
  var order = order_of(20)
  order.invoices = [invoice_of(1), invoice_of(2), invoice_of(4), invoice_of(8)]
  order.invoices[1].status = released_by("cal", [(0, 2)])
  order.invoices[2].status = :rejected(decision("bea"))
  order.invoices[3].status = :voided(decision("cal"))
  expect (order.open_units(), order.released_units(), order.unbilled_units()) == (1, 2, 17)
}

test "an invoice's net figures leave out its voided credits, and its match those after release" {
  var invoice = invoice_of(10)
  invoice.credits.push(Credit { ..credit_of(9, 9.00), voided: decision("cal") })
  expect invoice.matched() == Net { units: 10, total: 10.00, is_credited: false }

  invoice.credits.extend([credit_of(2, 0), credit_of(1, 3.50)])
  invoice.status = released_by("cal", [(0, 7)])
  invoice.later_credits.push(credit_of(0, 6.50))
  expect invoice.matched() == Net { units: 7, total: 6.50, is_credited: true }
  expect invoice.net_total() == 0
}

fn old_stamp(minutes: Int) -> Stamp { Stamp { user_id: "bea", at: Moment.epoch() + 1m * minutes } }

test "an old edit is since an old voiding by its time, and a new edit whatever its time" {
  var order = order_of(20)
  was = copy order.terms
  order.terms.supplier = "Birch"
  for (edited, supplier) in [
    (old_stamp(9), "Birch"),
    (old_stamp(10), "Acme"),
    (old_stamp(11), "Acme"),
    (Stamp { ..old_stamp(0), turn: 1 }, "Acme"),
  ] {
    order.amendments = [Amendment { stamp: edited, change: :edited(was, order.terms) }]
    expect order.terms_before(old_stamp(10)).supplier == supplier
  }

  // Nor is an old edit ever since a new voiding.
  order.amendments[0].stamp = old_stamp(10)
  expect order.terms_before(Stamp { ..old_stamp(0), turn: 1 }).supplier == "Birch"
}
