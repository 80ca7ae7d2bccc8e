// Restoring a voided invoice. Unless a test says otherwise, Acme's order is for 10 packs of 24 at
// $48, invoice A bills the same, and it has all arrived.
import calls { Seen }
import tasks
import server/scenarios { anonymous, kill, start }
import ../share/packs { line }
import ./account { signed_in }
import ./billing { InvoiceId }
import ./deliveries
import ./gaps
import ./invoices
import ./main { play }
import ./orders
import ./payables { Voided }
import ./people { invited }
import ./records { Reason, Terms }
import ./register
import ./team { bill, day, hired, Team, terms }

with scenarios

fn story(team: Team, id: InvoiceId) -> List<Text> {
  team.clerk.send(Server.invoices.one(id)).events.filter_map(event => {
    :handled(_, step) = event.deed else return none
    "{event.who} {step.name} {event.reason}".trim()
  })
}

test "a clerk restores what another voided, and may go on to release it" {
  play(() => {
    (team, (di, _)) = (hired(), invited("Di", [:clerk]))
    id = team.invoice_a()
    team.void(id)
    di.send(Server.payables.restore(team.voided(id), "Voided by mistake"))
    expect di.send(Server.payables.open_invoices()).map(it => it.id) == [id]
    expect team.invoice(id).stages == [:ready]
    expect story(team, id)
      == ["Cal entered", "Cal voided Wrong one", "Di restored Voided by mistake"]

    di.send(Server.payables.release(team.seen(id)))
    expect team.downloaded().map(it => "{it.units} {it.total}") == ["240 480.00"]
  })
}

// Only 200 have arrived. A is for 140 and has been voided, which makes B, for 100, ready.
fn overtaken(team: Team) -> (InvoiceId, InvoiceId) {
  a = team.invoice_a(delivered: 200, billed: line(140, 1, 2.00))
  b = team.bill(1001, "B", line(100, 1, 2.00))
  team.void(a)
  expect team.invoice(b).stages == [:ready]
  (a, b)
}

test "a restored invoice has its old place in the queue, whatever another screen still shows" {
  play(() => {
    team = hired()
    (a, b) = overtaken(team)
    stale = Server.payables.release(team.seen(b))
    team.restore(a)
    expect team.invoice(a).stages == [:ready] and team.invoice(b).found.short_units == 40
    expect team.clerk.send(stale) fails e
      and e.message == "Deliveries don't cover this invoice. It's 40 short."
  })
}

test "units that were released meanwhile stay where they are" {
  play(() => {
    team = hired()
    (a, b) = overtaken(team)
    team.release(b)
    (released, sheet) =
      (team.clerk.send(Server.invoices.one(b)), team.clerk.send(Server.register.as_csv()))
    team.restore(a)
    found = team.invoice(a).found
    expect found.draws.map(it => it.units) == [100] and found.short_units == 40
    expect team.warehouse.send(Server.deliveries.awaited()).map(it => it.short_units) == [40]
    expect team.clerk.send(Server.invoices.one(b)) == released
    expect team.clerk.send(Server.register.as_csv()) == sheet

    team.deliver(1001, "DN-2", 40)
    expect team.invoice(a).stages == [:ready]
  })
}

test "an invoice whose order was paid meanwhile comes back over the order, for a buyer" {
  play(() => {
    team = hired()
    id = team.invoice_a()
    team.void(id)
    team.release(team.bill(1001, "B", line(10, 24, 48.00)))
    team.restore(id)
    expect team.buyer.send(Server.gaps.waiting()).map(it => it.found.unordered_units) == [240]
  })
}

test "an invoice comes back with its credits and its acceptance, which still bars whoever gave it" {
  play(() => {
    (team, (jo, _)) = (hired(), invited("Jo", [:buyer, :clerk]))
    id = team.invoice_a(billed: line(10, 24, 54.00))
    team.credit(id, "CN-1", 0, 40.00)
    team.credit(id, "CN-2", 0, 5.00)
    team.void_credit(id, 1)
    Team { ..team, buyer: jo }.accept(id)
    team.void(id)
    team.restore(id)
    expect team.invoice(id).stages == [:ready] and team.invoice(id).total == 500.00
    expect team.invoice(id).credit_numbers == ["CN-1"]
    expect team.void_credit(id, 1) fails e and e.message.contains("already voided")
    expect jo.send(Server.payables.release(team.seen(id))) fails e
      and e.message.starts_with("You accepted this invoice's price gap")

    if each(true, false) {
      team.release(id)
      expect team.downloaded().map(it => "{it.units} {it.total}") == ["240 500.00"]
    } else {
      team.void_credit(id, 0)
      expect team.invoice(id).stages == [:price_gap] and team.invoice(id).total == 540.00
    }
  })
}

test "an open, a released or a rejected invoice can't be restored" {
  play(() => {
    team = hired()
    released = team.invoice_a()
    team.release(released)
    (open, rejected) =
      (team.bill(1001, "B", line(1, 1, 2.00)), team.bill(1001, "C", line(1, 1, 3.00)))
    team.reject(rejected)
    before = team.clerk.send(Server.orders.one(1001))
    for (id, why) in [
      (open, "Invoice B is already open."),
      (released, "Cal has released invoice A, and only a voided invoice can be restored."),
      (rejected, "Bea has rejected invoice C, and only a voided invoice can be restored."),
      (InvoiceId { order: 1001, position: each(-1, 3) }, "There's no such invoice."),
    ] {
      seen = Seen.of(Voided { id, times_restored: 0 })
      expect team.clerk.send(Server.payables.restore(seen, "Oops")) fails e and e.message == why
    }

    expect team.clerk.send(Server.orders.one(1001)) == before
  })
}

test "only a clerk restores an invoice, and with a reason that can be seen" {
  play(() => {
    team = hired()
    id = team.invoice_a()
    team.void(id)
    before = team.clerk.send(Server.orders.one(1001))
    restoring = Server.payables.restore(team.voided(id), "Oops")
    for caller in [copy team.buyer, copy team.warehouse, signed_in("admin")] {
      expect caller.send(restoring) fails e
        and e.message == "Only a clerk can enter, void, restore or release an invoice."
    }

    expect anonymous().send(restoring) fails e and e.kind == :signed_out
    expect team.restore(id, "\u{200b}") fails e and e.field == "reason"
    expect team.clerk.send(Server.orders.one(1001)) == before
  })
}

test "of two clerks who restore an invoice at once, one is told that it's already open" {
  play(() => {
    team = hired()
    pair = [copy team.clerk, invited("Di", [:clerk]).0]
    id = team.invoice_a()
    team.void(id)
    restoring = Server.payables.restore(team.voided(id), "Oops")
    simulate(only: [], () => {
      replies = tasks.map_index(2, at => pair[at].post_call(restoring))
      expect replies.map(it => it.status()).sorted() == [200, 400]
      expect replies.count(it => it.contains("Invoice A is already open.")) == 1
    })

    expect story(team, id).size == 3
  })
}

test "a restoring and a release that need the same units pay for each once" {
  play(() => {
    team = hired()
    (a, b) = overtaken(team)
    moves = [Server.payables.restore(team.voided(a), "Oops"), Server.payables.release(team.seen(b))]
    simulate(only: [], () => {
      replies = tasks.map_index(2, at => team.clerk.post_call(moves[at]).status())
      shortages = [a, b].map(id => team.invoice(id).found.short_units)
      expect (replies == [200, 200] and shortages == [40, 0])
        or (replies == [200, 400] and shortages == [0, 40])
    })
  })
}

test "an invoice can be voided and restored again, but not from a screen of the earlier voiding" {
  play(() => {
    team = hired()
    id = team.invoice_a()
    team.void(id, "First")
    stale = Server.payables.restore(team.voided(id), "Late")
    team.restore(id, "Second")
    team.void(id, "Third")
    expect team.clerk.send(stale) fails e and e.code == "changed_elsewhere"
    team.restore(id, "Fourth")

    kill()
    start([])
    expect team.invoice(id).stages == [:ready]
    expect story(team, id)[1..]
      == ["Cal voided First", "Cal restored Second", "Cal voided Third", "Cal restored Fourth"]
  })
}

// ## What has happened since the voiding

test "an invoice that has been entered again isn't restored, unless that one is voided too" {
  play(() => {
    team = hired()
    id = team.invoice_a()
    team.void(id)
    _ = team.bill(team.order(terms(supplier: "Birch")), "A", line(1, 1, 2.00))
    order = each(1001, team.order(terms(supplier: "ACME")))
    again = team.bill(order, "a", line(1, 1, 3.00))
    why =
      "Invoice A from Acme has been entered again, on PO-{order}, so this one can't be restored."
    expect team.restore(id) fails e and e.message == why

    if each(false, true) {
      team.reject(again)
      expect team.restore(id) fails e and e.message.starts_with("Bea rejected invoice a,")
      return
    }

    team.void(again)
    team.restore(id)
    expect team.bill(order, "A", line(1, 1, 2.00)) fails e
      and e.message.ends_with("has already been entered, on PO-1001.")
  })
}

test "an invoice that was entered again and paid isn't restored" {
  play(() => {
    team = hired()
    id = team.invoice_a(billed: line(5, 24, 48.00))
    team.void(id)
    team.release(team.bill(1001, "A", line(5, 24, 48.00)))
    expect team.restore(id) fails e and e.message.contains("has been entered again")
  })
}

test "an invoice isn't restored with a credit that now counts on another" {
  play(() => {
    team = hired()
    id = team.invoice_a()
    team.credit(id, "CN-1", 0, 1.00)
    team.credit(id, "CN-2", 0, 1.00)
    team.void_credit(id, 0)
    team.void(id)
    other = team.bill(each(1001, team.order()), "B", line(10, 1, 2.00))
    team.credit(other, "CN-1", 0, 1.00)
    team.credit(other, "cn-2", 0, 1.00)
    expect team.restore(id) fails e
      and e.message.starts_with(
        "Credit note CN-2 from Acme has been entered again, on PO-{other.order}"
      )

    // Its own CN-1 was voided, so that one is no bar.
    team.void_credit(other, 1)
    team.restore(id)
    expect team.credit(other, "CN-2", 0, 1.00) fails e
      and e.message.contains("already been entered")
  })
}

test "an invoice that's restored and entered again at once counts once" {
  play(() => {
    team = hired()
    id = team.invoice_a()
    team.void(id)
    restoring = Server.payables.restore(team.voided(id), "Oops")
    entering = Server.payables.enter(team.label(1001), bill("A", line(10, 24, 48.00)))
    simulate(only: [], () => {
      replies = tasks.map_index(2, at => {
        if at == 0 { team.clerk.post_call(restoring) } else { team.clerk.post_call(entering) }
      })

      expect replies.map(it => it.status()).sorted() == [200, 400]
    })

    expect team.clerk.send(Server.payables.open_invoices()).size == 1
  })
}

test "an invoice isn't restored onto another supplier, item or price, until that's changed back" {
  play(() => {
    team = hired()
    id = team.bill(team.order(), "A", line(10, 24, 54.00))
    team.accept(id)
    team.void(id)
    (changed, term) = each(
      (terms(supplier: "Birch"), "supplier"),
      (terms("Tape"), "item"),
      (terms(ordered: line(10, 24, 24.00)), "unit price"),
      (terms(ordered: line(10, 48, 48.00)), "unit price"),
    )

    // A later edit mustn't hide that one.
    later = Terms { ..changed, due_on: day(9) }
    team.amend(1001, terms(), changed)
    team.amend(1001, changed, later)
    expect team.restore(id) fails e
      and e.message.starts_with("The order's {term} has changed since this invoice was voided")

    team.amend(1001, later, terms())
    team.restore(id)
    expect team.invoice(id).stages == [:short] and team.invoice(id).gap == 60.00
    expect team.amend(1001, terms(), changed) fails e
      and e.message.contains("only its number of packs")
  })
}

test "no other change to an order keeps an invoice from being restored" {
  play(() => {
    team = hired()
    _ = team.order(terms("Tape", "Birch", line(1, 1, 9.00)))
    team.amend(1001, terms("Tape", "Birch", line(1, 1, 9.00)), terms())
    id = team.bill(1001, "A", line(10, 24, 48.00))
    team.void(id)
    team.amend(1001, terms(), terms("GLOVES", "acme", line(30, 12, 24.00), due_in: 9))
    balance = team.buyer.send(Server.orders.one(1001)).books?.balance else panic("Bea sees that")
    team.buyer.send(Server.orders.set_closed(Seen.of(balance), true))
    team.restore(id)
    expect team.invoice(id).stages == [:over_order]
  })
}

test "of several things that stop a restoring, the deal is given first and a repeat last" {
  play(() => {
    team = hired()
    id = team.bill(team.order(), "INV-7", line(10, 24, 48.00))
    team.credit(id, "CN-1", 0, 10.00)
    team.void(id)
    again = team.bill(team.order(), "INV-7", line(1, 24, 48.00))
    alike = team.bill_anyway(1002, "INV 7", line(1, 24, 48.00))
    team.credit(alike, "CN-1", 0, 10.00)
    dearer = terms(ordered: line(10, 24, 50.00))
    nails = Terms { ..dearer, item: "Nails" }
    team.amend(1001, terms(), nails)
    expect team.restore(id) fails e and e.message.starts_with("The order's item has changed")

    team.amend(1001, nails, dearer)
    expect team.restore(id) fails e and e.message.starts_with("The order's unit price has changed")

    team.amend(1001, dearer, terms())
    expect team.restore(id) fails e
      and e.message
        == "Invoice INV-7 from Acme has been entered again, on PO-1002, so this one can't be restored."

    team.void(again)
    expect team.restore(id) fails e
      and e.message
        == "Credit note CN-1 from Acme has been entered again, on PO-1002, so this invoice can't be restored."

    team.void_credit(alike, 0)
    expect team.restore(id) fails e and e.code == "possible_repeat"
    expect warned_of(team, id) == [alike]
  })
}

// ## Possible repeats

fn warned_of(team: Team, id: InvoiceId) -> List<InvoiceId> {
  team.clerk.send(Server.payables.repeats_on_restoring(id)).all
}

test "an invoice that may have been retyped is restored only with a reason that covers each one" {
  play(() => {
    (team, (di, _)) = (hired(), invited("Di", [:clerk]))
    id = team.bill(team.order(), "INV-7", line(10, 1, 2.00))
    team.void(id)
    retyped = team.bill(each(1001, team.order()), "INV 7", line(11, 1, 2.00))
    expect team.restore(id) fails e and e.code == "possible_repeat"
    expect warned_of(team, id) == [retyped]

    seen = team.voided(id)
    blank = each(none, some(Reason("\u{200b}")))
    expect di.send(Server.payables.restore(seen, "Oops", blank, [retyped])) fails e
      and e.field == "repeat_reason"

    // This one has another supplier, but the same total.
    third = team.bill(team.order(terms(supplier: "Birch")), "inv7", line(10, 1, 2.00))
    expect di.send(Server.payables.restore(seen, "Oops", "Two trucks", [retyped])) fails e
      and e.code == "possible_repeat"

    di.send(Server.payables.restore(seen, "Oops", "Three trucks", [retyped, third]))
    expect team.invoice(id).restored_repeats.map(it => "{it.given_by}: {it.reason}")
      == ["Di: Three trucks"]
    expect team.invoice(id).repeat is none
  })
}

test "invoices that have stood side by side need no second reason, and none is kept" {
  play(() => {
    team = hired()
    first = team.bill(team.order(), "INV-7", line(10, 1, 2.00))
    second = team.bill_anyway(1001, "INV 7", line(10, 1, 2.00))
    id = each(first, second)
    team.void(id)
    team.clerk.send(Server.payables.restore(team.voided(id), "Oops", "Unasked"))
    expect team.invoice(id).restored_repeats.is_empty()
    expect team.invoice(second).repeat?.reason == "Second shipment"
  })
}

test "of two alike invoices that never stood together, the second to be restored is warned" {
  play(() => {
    team = hired()
    _ = team.order()
    ids = ["INV-7", "INV 7"].map(number => {
      id = team.bill(1001, number, line(10, 1, 2.00))
      team.void(id)
      id
    })

    restorings = ids.map(id => Server.payables.restore(team.voided(id), "Oops"))
    simulate(only: [], () => {
      replies = tasks.map_index(2, at => team.clerk.post_call(restorings[at]))
      expect replies.map(it => it.status()).sorted() == [200, 400]
      expect replies.count(it => it.contains("possible_repeat")) == 1
    })
  })
}

test "a reason for a new invoice doesn't cover one that was restored after the warning" {
  play(() => {
    team = hired()
    id = team.bill(team.order(), "INV-7", line(10, 1, 2.00))
    other = team.bill_anyway(1001, "INV.7", line(10, 1, 2.00))
    team.void(id)
    typed = bill("INV 7", line(10, 1, 2.00))
    warned = team.clerk.send(Server.payables.possible_repeats(1001, typed)).all
    team.restore(id)
    expect team.clerk.send(Server.payables.enter(team.label(1001), typed, "New", warned)) fails e
      and e.code == "possible_repeat"
    expect team.clerk.send(Server.payables.possible_repeats(1001, typed)).newest.map(it => it.id)
      == [id, other]
  })
}
