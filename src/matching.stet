// Shares out an order's delivered units among its invoices. A released invoice keeps the units that
// were saved with it. The rest are shared out afresh each time, so a new delivery, a correction or
// a voided invoice can't leave a stale match behind.
import ./records { Draw, Invoice, Order }

// How one invoice stands against its order and the deliveries.
pub data Match {
  draws: List<Draw> = [],
  short_units: Int = 0,         // ordered, but not delivered yet
  unordered_units: Int = 0,     // more than is left of the order
  has_price_gap: Bool = false,  // one that no buyer has accepted
}

pub fn Match.needs_buyer(self) -> Bool { @has_price_gap or @unordered_units > 0 }
pub fn Match.is_held(self) -> Bool { @needs_buyer() or @short_units > 0 }

pub fn units_in(draws: [Draw]) -> Int { draws.sum(draw => Int(draw.units)) }

fn units_from(draws: [Draw], delivery: Int) -> Int {
  draws.sum(draw => if draw.delivery == delivery { Int(draw.units) } else { 0 })
}

// How many of a delivery's units have paid for released invoices.
pub fn paid_from(order: Order, delivery: Int) -> Int {
  order.invoices.sum(invoice => paid_by(invoice, delivery))
}

fn paid_by(invoice: Invoice, delivery: Int) -> Int {
  if invoice.status is :released(release) { units_from(release.draws, delivery) } else { 0 }
}

// Returns a Match for each of the order's invoices, in the same order.
pub fn match_invoices(order: Order) -> List<Match> {
  var stock =
    List.filled_by(order.deliveries.size, at => order.deliveries[at].units() - paid_from(order, at))
  var unbilled = max(0, order.wanted_units() - order.released_units())
  var matches = List<Match>()
  for invoice in order.invoices {
    match invoice.status {
      :open => {
        ordered = min(invoice.units(), unbilled)
        unbilled -= ordered
        draws = draw_from(edit stock, ordered)
        matches.push(Match {
          short_units: ordered - units_in(draws),
          unordered_units: invoice.units() - ordered,
          has_price_gap: invoice.accepted_gap is none
            and not invoice.bill.line.has_same_unit_price(order.terms.line),
          draws,
        })
      }
      :released(release) => matches.push(Match { draws: release.draws })
      :rejected(_) | :voided(_) => matches.push(Match {})
    }
  }

  matches
}

// Takes up to `wanted` units, from the earliest deliveries that still have some.
fn draw_from(edit stock: List<Int>, wanted: Int) -> List<Draw> {
  var draws = List<Draw>(), needed = wanted
  for delivery in 0..stock.size {
    units = min(stock[delivery], needed)
    if units <= 0 { continue }
    stock[delivery] -= units
    needed -= units
    draws.push(Draw { delivery, units })
  }

  draws
}
