// Unless a test says otherwise, Acme's order is for 10 packs of 24 at $48, and invoice A bills the
// same.
import calls { Seen }
import tasks
import server/scenarios
import ../share/packs { Amount, line, Money, Units }
import ./deliveries { Count }
import ./gaps
import ./invoices
import ./main { play }
import ./orders
import ./payables
import ./people { invited }
import ./team { bill, hired, terms }

with scenarios

test "a credit for what didn't arrive makes an invoice ready, and leaves its order as it was" {
  play(() => {
    team = hired()
    id = team.invoice_a(delivered: 238)
    team.credit(id, "CN-1", 2, 4.00)
    expect team.invoice(id).stages == [:ready] and team.invoice(id).total == 476.00

    [order] = team.warehouse.send(Server.deliveries.awaited()) else panic("one order is awaited")
    expect (order.packs.units(), order.missing_units, order.short_units) == (240, 2, 0)
    team.release(id)
    expect team.clerk.send(Server.orders.one(1001)).deliveries[0].paid_units == 238
  })
}

test "credits for an overcharge settle it with no buyer, if they come to just that" {
  play(() => {
    team = hired()
    id = team.invoice_a(billed: line(10, 24, 54.00))
    team.credit(id, "CN-1", 0, 40.00)
    expect team.buyer.send(Server.gaps.waiting()).map(it => it.gap) == [20.00]

    (amount, total, gap) =
      each((Amount(20.00), Money(480.00), Money(0)), (Amount(20.01), Money(479.99), Money(-0.01)))
    team.credit(id, "CN-2", 0, amount)
    invoice = team.invoice(id)
    expect (invoice.total, invoice.gap) == (total, gap) and invoice.stages.has(:ready) == (gap == 0)
    expect team.buyer.send(Server.gaps.waiting()).is_empty() == (gap == 0)
  })
}

test "a credit may be rounded either way to a whole cent" {
  play(() => {
    (team, dozens) = (hired(), line(10, 12, 10.00))
    id = team.invoice_a(delivered: 119, billed: dozens, ordered: dozens)
    amount = each(Amount(0.82), Amount(0.83), Amount(0.84))
    team.credit(id, "CN-1", 1, amount)
    if amount == 0.82 {
      expect team.invoice(id).stages == [:price_gap] and team.invoice(id).gap == 0.02
    } else {
      expect team.accept(id) fails e and e.message.contains("no gap to accept")
      team.release(id)
    }
  })
}

test "a credit ends an acceptance, and whoever gave that still can't release the invoice" {
  play(() => {
    (team, (jo, _)) = (hired(), invited("Jo", [:buyer, :clerk]))
    id = team.invoice_a(billed: line(10, 24, 54.00))
    at_sixty = Server.gaps.accept(team.gap(id), "Fine")
    jo.send(at_sixty)
    team.credit(id, "CN-1", 24, 54.00)
    expect team.buyer.send(Server.gaps.waiting()).map(it => (it.gap, it.total)) == [(54.00, 486.00)]
    expect team.buyer.send(at_sixty) fails e and e.code == "changed_elsewhere"

    team.accept(id, "Still fine")
    expect jo.send(Server.payables.release(team.seen(id))) fails e
      and e.message.starts_with("You accepted")
    team.release(id)
    expect team.invoice(id).total == 486.00
  })
}

test "a rejection or a release from before a credit is refused, though the match is the same" {
  play(() => {
    team = hired()
    dearer = team.invoice_a(billed: line(10, 24, 54.00))
    rejecting = Server.gaps.reject(team.seen(dearer), "No")
    team.credit(dearer, "CN-1", 0, 1.00)
    expect team.buyer.send(rejecting) fails e and e.code == "changed_elsewhere"

    team.accept(dearer)
    releasing = Server.payables.release(team.seen(dearer))
    team.credit(dearer, "CN-2", 0, 59.00)
    expect team.clerk.send(releasing) fails e and e.code == "changed_elsewhere"
    team.release(dearer)
  })
}

test "a credit after release is for money alone, up to what was paid" {
  play(() => {
    team = hired()
    id = team.invoice_a()
    team.release(id)
    expect team.credit(id, "CN-1", 24, 48.00) fails e and e.field == "units"
    team.credit(id, "CN-2", 0, 48.00)
    invoice = team.invoice(id)
    expect invoice.stages == [:released] and (invoice.total, invoice.gap) == (432.00, 0)
    expect team.credit(id, "CN-3", 0, 432.01) fails e and e.field == "amount"

    counted = Seen.of(Count { order: 1001, position: 0, units: 240 })
    expect team.warehouse.send(Server.deliveries.correct(counted, 216, "Sent back")) fails e
      and e.message.starts_with("Released invoices have used 240")
    team.credit(id, "CN-3", 0, 432.00)
  })
}

test "a credit has a number, takes something off, and leaves a unit and a total" {
  play(() => {
    team = hired()
    id = team.invoice_a()
    refused: List<(Text, Units, Amount, Text)> = [
      (
        "CN-1",
        240,
        480.00,
        "units: A credit has to leave at least one unit, and this invoice has 240.",
      ),
      ("CN-1", 0, 480.01, "amount: That's more than the invoice's net total."),
      (
        "CN-1",
        0,
        0,
        "amount: Enter the units or the amount that it takes off. They can't both be 0.",
      ),
      ("\u{200b}", 1, 2.00, "number: Enter its number, in up to 40 characters."),
    ]
    for (number, units, amount, why) in refused {
      expect team.credit(id, number, units, amount) fails e
        and "{e.field else ""}: {e.message}" == why
    }

    entering = Server.credits.enter(id, CreditNote { number: "A", units: 239, amount: 480.00 })
    for other in [copy team.buyer, copy team.warehouse] {
      expect other.send(entering) fails e
        and e.message == "Only a clerk can enter or void a credit note."
    }

    team.clerk.send(entering)
    expect team.credit(id, "CN-1", 1, 0) fails e and e.field == "units"
    expect team.credit(InvoiceId { ..id, position: each(-1, 1) }, "CN-1", 1, 0) fails e
      and e.kind is :not_found
  })
}

test "of credits that are sent at once, only those that fit are saved, and a number counts once" {
  play(() => {
    team = hired()
    clerks = [copy team.clerk, invited("Di", [:clerk]).0, invited("Ed", [:clerk]).0]
    id = team.invoice_a()
    if each(false, true) { team.release(id) }
    simulate(only: [], () => {
      large = tasks.map_index(3, at => {
        clerks[at].post_call(Server.credits.enter(id, CreditNote {
          number: "CN-{at}",
          units: 0,
          amount: 300.00,
        })).status()
      })

      same = tasks.map_index(3, at => {
        clerks[at].post_call(Server.credits.enter(id, CreditNote {
          number: "CN-9",
          units: 0,
          amount: 1.00,
        })).status()
      })

      expect large.sorted() == [200, 400, 400] and same.sorted() == [200, 400, 400]
      expect team.invoice(id).total == 179.00
    })
  })
}

test "a supplier's credit number is taken until its invoice is voided or rejected" {
  play(() => {
    team = hired()
    id = team.invoice_a()
    other = team.bill(team.order(terms(supplier: "ACME")), "B", line(5, 1, 2.00))
    team.credit(id, "CN-1", 0, 1.00)
    for target in [id, other] {
      expect team.credit(target, "cn-1", 0, 1.00) fails e
        and e.message.ends_with("has already been entered, on PO-1001.")
    }

    team.credit(other, "CN 1", 0, 1.00)
    team.credit(
      team.bill(team.order(terms(supplier: "Birch")), "C", line(5, 1, 2.00)),
      "CN-1",
      0,
      1.00,
    )

    (ender, ending, why) = each(
      (copy team.clerk, Server.payables.void(id, "Typo"), "Cal has already voided invoice A."),
      (
        copy team.buyer,
        Server.gaps.reject(team.seen(id), "No"),
        "Bea has already rejected invoice A.",
      ),
    )
    ender.send(ending)
    team.credit(other, "cn-1", 0, 1.00)
    expect team.credit(id, "CN-2", 0, 1.00) fails e and e.message == why
  })
}

test "a credit's number is the same with a common dash, but not with a rare one or a space" {
  play(() => {
    team = hired()
    id = team.invoice_a()
    team.credit(id, "CN-1", 0, 10.00)
    expect team.credit(id, "CN\u{2010}1", 0, 10.00) fails e
      and e.message == "That credit note from Acme has already been entered, on PO-1001."
    team.credit(id, "CN\u{2043}1", 0, 10.00)
    team.credit(id, "CN 1", 0, 10.00)
    expect team.invoice(id).total == 450.00
  })
}

test "a possible repeat of a credited invoice goes by what that billed" {
  play(() => {
    team = hired()
    team.credit(team.invoice_a(), "CN-1", 2, 4.00)
    order = team.order(terms(supplier: "Birch"))
    cases: List<(Int, List<Money>)> = [(240, [480.00]), (238, [])]
    for (units, totals) in cases {
      warning =
        team.clerk.send(Server.payables.possible_repeats(order, bill("a", line(units, 1, 2.00))))
      expect warning.newest.map(it => it.total) == totals
    }
  })
}

// ## Voiding

test "voiding a credit doesn't take back the units that a later invoice was released with" {
  play(() => {
    team = hired()
    id = team.invoice_a(delivered: 200, billed: line(140, 1, 2.00))
    later = team.bill(1001, "B", line(100, 1, 2.00))
    expect team.invoice(later).found.short_units == 40
    team.credit(id, "CN-1", 40, 80.00)
    expect team.invoice(id).stages == [:ready] and team.invoice(later).stages == [:ready]

    team.release(later)
    released = team.invoice(later)
    team.void_credit(id, 0)
    invoice = team.invoice(id)
    expect invoice.total == 280.00 and invoice.found.short_units == 40
    expect invoice.found.draws.map(it => Int(it.units)) == [100] and team.invoice(later) == released
  })
}

test "voiding a credit ends an acceptance too, and doesn't bring back an earlier one" {
  play(() => {
    team = hired()
    id = team.invoice_a(billed: line(10, 24, 54.00))
    team.accept(id)
    team.credit(id, "CN-1", 24, 54.00)
    team.accept(id, "Still fine")
    team.void_credit(id, 0)
    expect team.buyer.send(Server.gaps.waiting()).map(it => (it.gap, it.total)) == [(60.00, 540.00)]
  })
}

test "once its only credit is voided, an invoice's price is compared exactly again" {
  play(() => {
    team = hired()
    id = team.invoice_a(billed: line(2, 1, 0.67), ordered: line(100, 3, 2.00))
    team.credit(id, "CN-1", 1, 0.67)
    expect team.invoice(id).stages == [:ready]
    team.void_credit(id, 0)
    expect team.invoice(id).stages == [:price_gap]
  })
}

test "a clerk voids a credit once, which frees its number and its amount" {
  play(() => {
    team = hired()
    id = team.invoice_a()
    if each(false, true) { team.release(id) }
    team.credit(id, "CN-1", 0, 1.00)
    team.credit(id, "CN-2", 0, 479.00)
    for other in [copy team.buyer, copy team.warehouse] {
      expect other.send(Server.credits.void(CreditId { invoice: id, position: 1 }, "No")) fails e
        and e.kind is :forbidden
    }

    team.void_credit(id, 1)
    expect team.invoice(id).total == 479.00
    expect team.void_credit(id, 1) fails e
      and e.message == "Cal has already voided credit note CN-2."
    expect team.void_credit(id, each(-1, 2)) fails e and e.kind is :not_found
    team.credit(id, "CN-2", 0, 479.00)
  })
}

test "a credit is final once its invoice is released with it, voided or rejected" {
  play(() => {
    team = hired()
    (id, voided) = (team.invoice_a(delivered: 238), team.bill(1001, "B", line(9, 1, 2.00)))
    rejected = team.bill(1001, "C", line(9, 1, 2.00))
    for at, each_id in [id, voided, rejected] { team.credit(each_id, "CN-{at}", 2, 4.00) }
    team.release(id)
    team.clerk.send(Server.payables.void(voided, "Typo"))
    team.buyer.send(Server.gaps.reject(team.seen(rejected), "No"))
    expect team.void_credit(id, 0) fails e and e.message.contains("was released with this credit")
    expect team.void_credit(voided, 0) fails e and e.message == "Cal has already voided invoice B."
    expect team.void_credit(rejected, 0) fails e
      and e.message == "Bea has already rejected invoice C."

    team.credit(id, "CN-9", 0, 6.00)
    team.void_credit(id, 1)
    expect team.invoice(id).total == 476.00
  })
}

test "a release and the voiding of the credit that it relies on don't both happen" {
  play(() => {
    (team, (di, _)) = (hired(), invited("Di", [:clerk]))
    id = team.invoice_a(delivered: 238)
    team.credit(id, "CN-1", 2, 4.00)
    moves = [
      (copy team.clerk, Server.payables.release(team.seen(id))),
      (di, Server.credits.void(CreditId { invoice: id, position: 0 }, "Typo")),
    ]
    simulate(only: [], () => {
      replies = tasks.map_index(2, at => moves[at].0.post_call(moves[at].1).status())
      expect replies.sorted() == [200, 400]
      expect team.invoice(id).stages == [if replies[0] == 200 { :released } else { :short }]
    })
  })
}

// ## What to ask for

fn asked_for(ordered: Line, billed: Line, short: Int) -> Text {
  net = billed.uncredited()
  found = Match { short_units: short, has_price_gap: price_gap(ordered, net) != 0 }
  if suggest(ordered, net, found) is some(it) { "{it.units} and {it.amount}" } else { "nothing" }
}

test "a suggestion is rounded to the nearest cent, with a half rounded up" {
  eighths = line(10, 8, 1.00)
  expect asked_for(eighths, eighths, 1) == "1 and 0.13"
  expect asked_for(line(1, 3, 1.00), line(1, 3, 1.00), 1) == "1 and 0.33"
  expect asked_for(line(1, 3, 1.00), line(1, 3, 1.00), 2) == "2 and 0.67"
  expect asked_for(eighths, line(2, 1, 0.06), 1) == "1 and 0.00"
  expect asked_for(line(1, 1, 0), line(1_000_000, 10_000, 1_000_000), 0) == "0 and 1000000000000.00"
}

test "no credit is suggested that would be refused or negative" {
  gloves = line(10, 24, 48.00)
  expect asked_for(gloves, gloves, each(0, 240)) == "nothing"
  expect asked_for(gloves, line(10, 24, 40.00), each(0, 39)) == "nothing"
  expect asked_for(gloves, line(10, 24, 40.00), 40) == "40 and 0.00"
  expect asked_for(line(1, 3, 2.00), line(1, 1, 0.67), 0) == "nothing"
  expect asked_for(line(1, 1, 1_000_000), line(1_000_000, 10_000, 0), 1) == "nothing"
}

test "a suggestion goes by the net figures, and isn't made for an invoice that's ready" {
  play(() => {
    team = hired()
    id = team.invoice_a(delivered: 230, billed: line(10, 24, 54.00))
    team.credit(id, "CN-1", 4, 9.00)
    expect team.clerk.send(Server.invoices.one(id)).suggestion
      == Suggestion { units: 6, amount: 71.00 }
    team.deliver(1001, "DN-2", 10)
    team.accept(id)
    expect team.clerk.send(Server.invoices.one(id)).suggestion is none
  })
}
