// Restoring an invoice when a buyer has rejected another with its number. Unless a test says
// otherwise, Acme's order is for 10 packs of 24 at $48, and it has all arrived.
import tasks
import test_tabs { css }
import server/scenarios { kill, move_clock, start }
import ../share/packs { line }
import ./billing { InvoiceId }
import ./gaps
import ./main { play }
import ./payables
import ./team { hired, Team, terms }

with scenarios

const dear = line(10, 24, 54.00)

fn accepted_and_voided(team: Team) -> InvoiceId {
  team.deliver(team.order(), "DN-1", 240)
  id = team.bill(1001, "INV-7", dear)
  team.accept(id)
  team.void(id)
  id
}

test "an invoice isn't restored once its copy has been rejected, but can be entered again" {
  play(() => {
    team = hired()
    id = accepted_and_voided(team)
    move_clock(each(0m, -10m))
    (order, number) = (each(1001, team.order(terms(supplier: "ACME"))), each("INV-7", "INV 7"))
    team.reject(team.bill(order, number, dear))
    why = "Bea rejected invoice {number}, on PO-{order}, after this one was voided, so it can't be restored. If it's still owed, enter it again."
    expect team.restore(id) fails e and e.message == why

    kill()
    start([])
    expect team.restore_anyway(id) fails e and e.message == why
    expect team.invoice(id).stages == [:voided]
    expect team.downloaded().is_empty()

    third = team.bill(1001, "INV-7", dear)
    expect team.buyer.send(Server.gaps.waiting()).map(it => (it.id, it.gap)) == [(third, 60.00)]
    expect team.restore(id) fails e and e.message == why
  })
}

test "a rejection is given as the reason, even if the number is in use again too" {
  play(() => {
    team = hired()
    id = team.bill(team.order(), "R-1", line(10, 24, 48.00))
    team.void(id)
    team.reject(team.bill(1001, "R-1", dear))
    _ = team.bill(team.order(), "R-1", line(10, 24, 48.00))
    expect team.restore(id) fails e
      and e.message.starts_with("Bea rejected invoice R-1, on PO-1001")
  })
}

test "an earlier rejection, or another supplier's, doesn't stop a restoring" {
  play(() => {
    team = hired()
    team.deliver(team.order(), "DN-1", 240)
    team.reject(team.bill(1001, "INV-7", dear))
    move_clock(each(0m, -10m))
    id = team.bill(1001, "INV-7", line(10, 24, 48.00))
    team.void(id)
    team.reject(team.bill(team.order(terms(supplier: "Birch")), "INV-7", dear))
    team.restore(id)
    expect team.invoice(id).stages == [:ready] and team.invoice(id).total == 480.00
  })
}

test "it's the rejection that has to come after the voiding, and not the entering" {
  play(() => {
    team = hired()
    id = team.bill(team.order(), "INV-7", dear)
    twin = team.bill_anyway(team.order(), "INV 7", dear)
    team.void(id)
    if each(true, false) {
      team.reject(twin)
      expect team.restore(id) fails e and e.message.starts_with("Bea rejected invoice INV 7")
    } else {
      team.restore(id)
      team.reject(twin)
      team.void(id)
      team.restore(id)
    }
  })
}

test "a clerk is told who rejected the copy, and isn't asked for a reason to go on" with test_tabs {
  play(() => {
    team = hired()
    _ = accepted_and_voided(team)
    team.reject(team.bill(1001, "INV 7", dear))
    _ = team.bill(1001, "INV7", dear)
    tab = team.clerk.open_tab("/invoices/1001/0")
    tab.click("Restore INV-7")
    tab.type("Reason", "Voided by mistake")
    tab.click("Restore invoice")
    expect tab.has_text(css("dialog"), "Bea rejected invoice INV 7, on PO-1001")
    expect not tab.is_visible("Why is this a different invoice?")
  })
}

test "a restoring that races a rejection is saved before it or not at all" {
  play(() => {
    team = hired()
    id = accepted_and_voided(team)
    twin = team.bill(team.order(), "INV 7", dear)
    moves = [
      (copy team.clerk, Server.payables.restore(team.voided(id), "Oops", "Two trucks", [twin])),
      (copy team.buyer, Server.gaps.reject(team.seen(twin), "Too dear")),
    ]
    simulate(only: [], () => {
      replies = tasks.map_index(2, at => moves[at].0.post_call(moves[at].1))
      expect replies[1].status() == 200

      // Its reason is kept only if the twin still stood.
      expect team.invoice(id).restored_repeats.size == 1 or replies[0].contains("Bea rejected")
    })
  })
}
