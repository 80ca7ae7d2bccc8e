// What happens between people: races, screens that are out of date, lost replies and restarts.
import calls { Seen }
import tasks
import test_tabs { css }
import server/scenarios { anonymous, becomes_true, kill, start, wait }
import ../share/packs { line }
import ./account { signed_in }
import ./deliveries { Count }
import ./invoices
import ./main { play }
import ./orders
import ./payables
import ./people { invited }
import ./records { Bill }
import ./team { day, hired, receipt, rows, type_delivery }

with scenarios

test "of three clerks who release an invoice at once, one does" {
  play(() => {
    team = hired()
    clerks = [copy team.clerk, invited("Di", [:clerk]).0, invited("Ed", [:clerk]).0]
    team.deliver(team.order(), "DN-1", 100)
    releasing = Server.payables.release(team.seen(team.bill(1001, "A-1", line(30, 1, 2.00))))
    simulate(only: [], () => {
      replies = tasks.map_index(3, at => clerks[at].post_call(releasing).status())
      expect replies.sorted() == [200, 400, 400]
    })

    expect team.clerk.send(Server.orders.one(1001)).deliveries[0].paid_units == 30
  })
}

test "a release and a correction that need the same units don't both happen" {
  play(() => {
    team = hired()
    team.deliver(team.order(), "DN-1", 30)
    id = team.bill(1001, "A-1", line(30, 1, 2.00))
    counted = Seen.of(Count { order: 1001, position: 0, units: 30 })
    moves = [
      (copy team.clerk, Server.payables.release(team.seen(id))),
      (copy team.warehouse, Server.deliveries.correct(counted, 29, "Torn")),
    ]
    simulate(only: [], () => {
      replies = tasks.map_index(2, at => moves[at].0.post_call(moves[at].1).status())
      expect replies.sorted() == [200, 400]
      expect team.invoice(id).stages == [if replies[0] == 200 { :released } else { :short }]
    })
  })
}

test "two people who enter the same paper at once make one record" {
  play(() => {
    team = hired()
    pair = ["Di", "Ed"].map(name => invited(name, [:warehouse, :clerk]).0)
    order = team.label(team.order())
    recording = Server.deliveries.record(order, receipt("DN-1", 30))
    entering =
      Server.payables.enter(order, Bill { number: "A-1", line: line(1, 1, 2.00), due_on: day(1) })
    simulate(only: [], () => {
      expect tasks.map_index(2, at => pair[at].post_call(recording).status()).sorted() == [200, 400]
      expect tasks.map_index(2, at => pair[at].post_call(entering).status()).sorted() == [200, 400]
    })
  })
}

test "a clerk is told if a correction overtakes their release" with test_tabs {
  play(() => {
    team = hired()
    team.deliver(team.order(), "DN-1", 30)
    id = team.bill(1001, "A-1", line(30, 1, 2.00))
    tab = team.clerk.open_tab("/payables")
    tab.click(css("thead input"))
    tab.click(each("Release A-1", "Release selected"))
    tab.set_network(:late_request(2s))
    tab.click("Release for payment")
    team.warehouse.send(
      Server.deliveries.correct(Seen.of(Count { order: 1001, position: 0, units: 30 }), 28, "Torn")
    )
    expect becomes_true(
      15s,
      () => tab.has_text(css("body"), "Deliveries don't cover this invoice. It's 2 short."),
    )
    expect team.invoice(id).stages == [:short]
  })
}

test "an invoice isn't released on other deliveries than the clerk was shown" {
  play(() => {
    team = hired()
    team.deliver(team.order(), "DN-1", 10)
    team.deliver(1001, "DN-2", 10)
    (ahead, id) =
      (team.bill(1001, "A-1", line(10, 1, 2.00)), team.bill(1001, "A-2", line(10, 1, 2.00)))
    stale = Server.payables.release(team.seen(id))
    team.clerk.send(Server.payables.void(ahead, "Withdrawn"))
    expect team.clerk.send(stale) fails e and e.code == "changed_elsewhere"
    team.release(id)
  })
}

test "a delivery is recorded once, whatever the network does" with test_tabs {
  play(() => {
    team = hired()
    tab = team.warehouse.open_tab("/orders/{team.order()}")
    tab.click("Record delivery")
    type_delivery(tab, "DN-1", "2", "24")
    tab.set_network(each(:lost_request(1), :lost_reply(1), :repeat(5s)))
    tab.click("Save delivery")
    wait(45s)
    expect rows(tab, "Deliveries").size == 1 and not tab.is_visible("Save delivery")
  })
}

test "a release is saved once, even if the server crashes or its disk fails" {
  play(() => {
    team = hired()
    team.deliver(team.order(), "DN-1", 50)
    releasing = Server.payables.release(team.seen(team.bill(1001, "A-1", line(30, 1, 2.00))))
    same_call = team.clerk.with_header("idempotency-key", "release")
    _ = simulate(() => same_call.post_call(releasing))
    same_call.send(releasing)
    expect team.invoice(team.bill(1001, "A-2", line(30, 1, 2.00))).found.short_units == 10
  })
}

test "a restart keeps the queue, the releases and the invoice numbers that are taken" {
  play(() => {
    team = hired()
    team.deliver(team.order(), "DN-1", 50)
    team.release(team.bill(1001, "A-1", line(30, 1, 2.00)))
    _ = team.bill(1001, "A-2", line(30, 1, 2.10))
    before = team.clerk.send(Server.orders.one(1001))
    kill()
    start([])
    expect team.clerk.send(Server.orders.one(1001)) == before
    expect team.clerk.send(Server.payables.open_invoices()).size == 1
    expect team.bill(team.order(), "A-1", line(1, 1, 2.00)) fails e
      and e.message.contains("already been entered")
  })
}

test "a visitor gets nothing, and nor does someone whose job was just taken away" {
  play(() => {
    (team, (di, di_id)) = (hired(), invited("Di", [:clerk]))
    team.deliver(team.order(), "DN-1", 1)
    id = team.bill(1001, "A-1", line(1, 1, 2.00))
    signed_in("admin").send(Server.people.set_job(di_id, :clerk, false))
    for (caller, kind) in [
      (anonymous(), calls.CallErrorKind.signed_out),
      (di, calls.CallErrorKind.forbidden),
    ] {
      expect caller.send(Server.payables.release(team.seen(id))) fails e and e.kind == kind
      expect caller.send(Server.invoices.one(id)) fails e and e.kind == kind
      expect caller.send(Server.orders.one(1001)) fails e and e.kind == kind
    }
  })
}
