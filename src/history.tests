import calls { Edit, Seen }
import test_tabs { css }
import server/scenarios
import ../share/packs { line }
import ./deliveries { Count }
import ./gaps
import ./main { play }
import ./orders
import ./payables
import ./team { hired, terms }

test "an order's history says who did what and why, in order" with scenarios, test_tabs {
  play(() => {
    team = hired()
    id = team.bill(team.order(), "A-1", line(5, 12, 25.20))
    team.deliver(1001, "DN-1", 70)
    team.buyer.send(Server.gaps.accept(team.gap(id), "New price list"))
    counted = Seen.of(Count { order: 1001, position: 0, units: 70 })
    team.warehouse.send(Server.deliveries.correct(counted, 60, "Torn"))
    team.release(id)
    _ = team.buyer.send(
      Server.orders.amend(1001, Edit.of(terms(), terms(ordered: line(5, 24, 48.00))))
    )
    team.clerk.send(Server.payables.void(team.bill(1001, "A-2", line(1, 1, 2.00)), "Typo"))

    tab = team.clerk.open_tab("/orders/1001")
    story = tab.texts(css(".timeline p"))
    expect story == [
      "Bea placed the order",
      "Cal entered invoice A-1",
      "Wes recorded delivery DN-1 of 70 units",
      "Bea accepted the price of invoice A-1: New price list",
      "Wes corrected delivery DN-1 to 60 units: Torn",
      "Cal released invoice A-1",
      "Bea changed the order from 10 packs of 24 at $48.00 to 5 packs of 24 at $48.00",
      "Cal entered invoice A-2",
      "Cal voided invoice A-2: Typo",
    ]
    tab.visit("/invoices/1001/0")
    expect tab.texts(css(".timeline p")) == story.filter(sentence => sentence.contains("A-1"))
  })
}
