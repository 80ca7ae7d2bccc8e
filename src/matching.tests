import ../share/packs { Money }
import ./order_rules
import ./records {
  Correction, Release, credit_of, decision, delivery_of, draws_of, invoice_of, order_of,
  released_by, stamp,
}

test "units go to invoices in the order those were entered, even past one that's held" {
  var order = order_of(100)
  order.deliveries = [delivery_of(30), delivery_of(40)]
  order.invoices = [invoice_of(50, price: 1.10), invoice_of(30), invoice_of(25)]
  expect match_invoices(order) == [
    Match { draws: draws_of([(0, 30), (1, 20)]), has_price_gap: true },
    Match { draws: draws_of([(1, 20)]), short_units: 10 },
    Match { short_units: 20, unordered_units: 5 },
  ]
}

test "a surplus pays for nothing" {
  var order = order_of(10)
  (order.deliveries, order.invoices) = ([delivery_of(12)], [invoice_of(12)])
  expect match_invoices(order) == [Match { draws: draws_of([(0, 10)]), unordered_units: 2 }]
}

test "a released invoice keeps its delivery when the one ahead of it is rejected" {
  var order = order_of(20)
  order.deliveries = [delivery_of(10), delivery_of(10)]
  order.invoices = [invoice_of(10), invoice_of(10), invoice_of(10)]
  order.invoices[0].status = :rejected(decision("bea"))
  order.invoices[1].status = released_by("cal", [(1, 10)])
  expect match_invoices(order)
    == [Match {}, Match { draws: draws_of([(1, 10)]) }, Match { draws: draws_of([(0, 10)]) }]
}

test "on a closed order, what hasn't arrived is no longer on order" {
  var order = order_of(10)
  (order.deliveries, order.invoices, order.is_closed) = ([delivery_of(6)], [invoice_of(10)], true)
  expect match_invoices(order) == [Match { draws: draws_of([(0, 6)]), unordered_units: 4 }]
}

test "a credited invoice keeps its place, and the units that it frees go to those behind it" {
  var order = order_of(24)
  (order.deliveries, order.invoices) = ([delivery_of(20)], [invoice_of(14), invoice_of(10)])
  order.invoices[0].credits.push(credit_of(4, 3.99))
  expect match_invoices(order) == [
    Match { draws: draws_of([(0, 10)]), has_price_gap: true },
    Match { draws: draws_of([(0, 10)]) },
  ]
}

// ## Against a model that hands out one unit at a time

type Few = Int where 1 <= it <= 6

type Step =
  | deliver(Few)
  | bill(Few)
  | release(Few)
  | void(Few)
  | credit(Few, units: Few, is_cent_short: Bool)
  | void_credit(Few)
  | lose_one(Few)
  | close_or_reopen

test "any history matches as it would unit by unit" (size: Few, steps: List<Step>) {
  var order = order_of(size * 4)
  for step in steps {
    take_step(edit order, step)
    expect match_invoices(order) == match_one_by_one(order)
  }
}

// The next test's own work grows as the fourth power of a history's length.
type ShortHistory = List<Step> where it.size <= 100

// The proofs show that the store's rules allow each fair release, and not that they refuse the
// rest.
test "after any history, the store refuses a release with one unit from another delivery" (
  steps: ShortHistory,
  last: Few,
) {
  var was = order_of(1000)
  for step in steps + [:deliver(6), :bill(last), :deliver(6)] { take_step(edit was, step) }

  for at, found in match_one_by_one(was) {
    if was.invoices[at].status is not :open or found.is_held() { continue }
    expect store_allows(was, at, found.draws)
    for moved, draw in found.draws {
      for other in 0..was.deliveries.size {
        var draws = found.draws + [Draw { delivery: other, units: 1 }]
        draws[moved].units -= 1
        expect store_allows(was, at, draws) == (other == draw.delivery)
      }
    }
  }
}

fn store_allows(was: Order, at: Int, draws: [Draw]) -> Bool {
  var now = copy was
  now.invoices[at].status = :released(Release { stamp: stamp("cal"), draws })
  order_rules.no_delivery_is_skipped(was, now) and order_rules.no_unit_pays_twice(now)
}

fn take_step(edit order: Order, step: Step) {
  open =
    List.filled_by(order.invoices.size, at => at).filter(at => order.invoices[at].status is :open)
  match step {
    :deliver(units) => order.deliveries.push(delivery_of(units))
    :bill(units) => order.invoices.push(invoice_of(units))
    :close_or_reopen => order.is_closed = not order.is_closed
    :release(_) | :void(_) | :credit(_, _, _) | :void_credit(_) if open.is_empty() => {}
    :credit(pick, units, is_cent_short) => {
      at = open[pick % open.size]
      if units >= net_by_hand(order.invoices[at]).0 { return }
      cents = units * 100 - if is_cent_short { 1 } else { 0 }
      order.invoices[at].credits.push(credit_of(units, Money.units(cents)))
    }
    :void_credit(pick) => {
      at = open[pick % open.size]
      first = order.invoices[at].credits.find_where(it => it.voided is none) else return
      order.invoices[at].credits[first].voided = decision("cal")
    }
    :void(pick) => order.invoices[open[pick % open.size]].status = :voided(decision("cal"))
    :release(pick) => {
      at = open[pick % open.size]
      found = copy match_invoices(order)[at]
      if found.is_held() { return }
      order.invoices[at].status = :released(Release { stamp: stamp("cal"), draws: found.draws })
    }
    :lose_one(pick) => {
      at = shelf_of(order).get(pick - 1) else return
      units = order.deliveries[at].units() - 1
      order.deliveries[at].corrections.push(Correction { units, decision: decision("wes") })
    }
  }
}

// One item for each unit that hasn't paid for anything, which is its delivery's position.
fn shelf_of(order: Order) -> List<Int> {
  var shelf = List<Int>()
  for at, delivery in order.deliveries { shelf.grow_by(delivery.units(), at) }
  for invoice in order.invoices {
    :released(release) = invoice.status else continue
    for draw in release.draws {
      for _ in 0..draw.units {
        _ = shelf.remove(shelf.find(draw.delivery) else panic("a unit paid twice"))
      }
    }
  }

  shelf
}

// An invoice's units and cents.
fn net_by_hand(invoice: Invoice) -> (Int, Int) {
  var units: Int = invoice.bill.line.packs.count, cents = units * 100
  for credit in invoice.credits {
    if credit.voided is not none { continue }
    units -= credit.note.units
    cents -= credit.note.amount.units
  }

  (units, cents)
}

fn match_one_by_one(order: Order) -> List<Match> {
  var shelf = shelf_of(order), matches = List<Match>()
  var billed = order.invoices.filter(it => it.status is :released(_)).sum(it => net_by_hand(it).0)
  for invoice in order.invoices {
    var found = Match {}
    if invoice.status is :released(release) { found.draws = release.draws }
    (units, cents) = if invoice.status is :open { net_by_hand(invoice) } else { (0, 0) }
    found.has_price_gap = cents != units * 100
    for _ in 0..units {
      billed += 1
      if billed > order.terms.line.units() or (order.is_closed and shelf.is_empty()) {
        found.unordered_units += 1
      } else if shelf.is_empty() {
        found.short_units += 1
      } else {
        delivery = shelf.remove(0)
        if found.draws.last()?.delivery != delivery {
          found.draws.push(Draw { delivery, units: 0 })
        }

        found.draws[found.draws.size - 1].units += 1
      }
    }

    matches.push(found)
  }

  matches
}
