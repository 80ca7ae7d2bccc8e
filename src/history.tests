import calls { Seen }
import test_tabs { css }
import server/scenarios
import ../share/packs { line }
import ./deliveries { Count }
import ./main { play }
import ./payables
import ./team { hired, terms }

test "an order's history says who did what and why, in order" with scenarios, test_tabs {
  play(() => {
    team = hired()
    id = team.bill(team.order(), "A-1", line(5, 12, 25.20))
    team.deliver(1001, "DN-1", 70)
    team.accept(id, "New price list")
    counted = Seen.of(Count { order: 1001, position: 0, units: 70 })
    team.warehouse.send(Server.deliveries.correct(counted, 60, "Torn"))
    team.release(id)
    team.amend(1001, terms(), terms(ordered: line(5, 24, 48.00)))
    team.clerk.send(Server.payables.void(team.bill(1001, "A-2", line(1, 1, 2.00)), "Typo"))

    tab = team.clerk.open_tab("/orders/1001")
    story = tab.texts(css(".timeline p"))
    expect story == [
      "Bea placed the order",
      "Cal entered invoice A-1",
      "Wes recorded delivery DN-1 of 70 units",
      "Bea accepted the price of invoice A-1: New price list",
      "Wes corrected delivery DN-1 to 60 units: Torn",
      "Cal released invoice A-1",
      "Bea changed the order from 10 packs of 24 at $48.00 to 5 packs of 24 at $48.00",
      "Cal entered invoice A-2",
      "Cal voided invoice A-2: Typo",
    ]
    tab.visit("/invoices/1001/0")
    expect tab.texts(css(".timeline p")) == story.filter(sentence => sentence.contains("A-1"))
  })
}

test "an invoice's history keeps each credit, and the acceptances that they ended"
    with scenarios, test_tabs {
  play(() => {
    team = hired()
    id = team.invoice_a(billed: line(10, 24, 54.00))
    team.accept(id, "First")
    team.credit(id, "CN-1", 24, 54.00)
    team.accept(id, "Second")
    team.void_credit(id, 0, "Withdrawn")
    team.accept(id, "Third")
    team.release(id)
    team.credit(id, "CN-2", 0, 1.00)

    story = team.clerk.open_tab("/invoices/1001/0").texts(css(".timeline p"))
    expect story == [
      "Cal entered invoice A",
      "Bea accepted the price of invoice A, until a change to its credits: First",
      "Cal entered credit note CN-1 on invoice A, for 24 units and $54.00",
      "Bea accepted the price of invoice A, until a change to its credits: Second",
      "Cal voided credit note CN-1 on invoice A: Withdrawn",
      "Bea accepted the price of invoice A: Third",
      "Cal released invoice A",
      "Cal entered credit note CN-2 on invoice A, for 0 units and $1.00",
    ]
    expect team.clerk.open_tab("/orders/1001").texts(css(".timeline p"))[2..] == story
  })
}
