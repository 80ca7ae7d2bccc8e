// The server's clock is set back. Unless a test says otherwise, Acme's order is for 10 packs of 24
// at $48.
import calls
import server/scenarios { kill, move_clock, start }
import ../share/packs { line }
import ./invoices
import ./main { play }
import ./orders
import ./payables
import ./team { bill, hired, terms }

with scenarios

fn maybe_restart() {
  if each(false, true) {
    kill()
    start([])
  }
}

test "an invoice isn't restored onto a deal that was made after its voiding" {
  play(() => {
    team = hired()
    id = team.bill(team.order(), "A", line(10, 24, 54.00))
    team.accept(id)
    team.void(id)
    move_clock(-10m)
    maybe_restart()
    birch = terms(supplier: "Birch", ordered: line(10, 24, 24.00))
    team.amend(1001, terms(), birch)
    team.deliver(1001, "DN-1", 240)
    maybe_restart()
    expect team.restore(id) fails e
      and e.message.starts_with("The order's supplier has changed since this invoice was voided")
  })
}

test "new rows come last in the download, and a restoring is warned of a new invoice" {
  play(() => {
    team = hired()
    team.deliver(team.order(), "DN-1", 240)
    id = team.bill(1001, "INV-7", line(10, 24, 48.00))
    team.deliver(team.order(), "DN-2", 240)
    first = team.bill(1002, "FIRST", line(5, 24, 48.00))
    second = team.bill(1002, "SECOND", line(5, 24, 48.00))
    team.release(first)
    team.void(id)
    move_clock(-10m)
    team.release(second)
    team.credit(first, "CN-1", 0, 10.00)
    twin = team.bill(team.order(), "INV 7", line(10, 24, 48.00))
    maybe_restart()
    expect team.downloaded().map(it => "{it.invoice} {it.total}")
      == ["FIRST 240.00", "SECOND 240.00", "FIRST -10.00"]

    expect team.clerk.send(Server.payables.repeats_on_restoring(id)).all == [twin]
    expect team.restore(id) fails e and e.code == "possible_repeat"
    team.restore_anyway(id)
  })
}

test "a history keeps its order, and shows the times that the clock gave" {
  play(() => {
    team = hired()
    id = team.invoice_a()
    move_clock(-10m)
    team.void(id, "First")
    move_clock(-10m)
    team.restore(id, "Second")
    events = team.clerk.send(Server.invoices.one(id)).events
    expect events.map(it => it.reason) == ["", "First", "Second"]
    expect events[2].at < events[1].at < events[0].at
    expect team.clerk.send(Server.orders.one(1001)).books?.events[2..].map(it => it.reason)
      == ["", "First", "Second"]
  })
}

test "a warning lists first the invoice that was entered last" {
  play(() => {
    team = hired()
    first = team.bill(team.order(), "INV-7", line(1, 1, 2.00))
    move_clock(-10m)
    second = team.bill_anyway(1001, "INV 7", line(1, 1, 2.00))
    warning =
      team.clerk.send(Server.payables.possible_repeats(1001, bill("INV7", line(1, 1, 2.00))))
    expect warning.newest.map(it => it.id) == [second, first]
  })
}
