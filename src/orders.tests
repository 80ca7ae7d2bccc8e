import test_tabs { css }
import server/scenarios
import ../share/packs { line }
import ./main { play }
import ./team { hired, rows, stats, terms, type_line }

with scenarios

test "a buyer sees an order in single units as they type it, and places it" with test_tabs {
  play(() => {
    tab = hired().buyer.open_tab("/orders")
    expect tab.is_visible("No orders have been placed yet.")
    tab.click("New order")
    tab.type("Supplier", "Acme")
    tab.type("Item", "Gloves")
    tab.type("Delivery due", "2027-02-26")
    type_line(tab, "0", "12", "10")
    tab.click("Place order")
    expect tab.is_visible("Enter a number from 1 to 1,000,000.")

    tab.type("Packs", "100")
    expect tab.texts(css("output > *")) == ["1,200 units at $0.8333 each", "$1,000.00"]
    tab.click("Place order")
    expect stats(tab) == [
      "Units ordered 1,200 100 packs of 12",
      "Delivered 0",
      "Still missing 1,200 Was due Feb 26, 2027",
      "Order value $1,000.00 $0.8333 a unit",
    ]
    tab.visit("/orders")
    expect rows(tab, "Orders")
      == ["PO-1001 Gloves Acme Awaited 0 of 1,200 Feb 26, 2027 3 days late $1,000.00"]
  })
}

test "orders can be searched, sorted and paged" {
  play(() => {
    team = hired()
    _ = team.order(terms("Tape", "Müller", line(1, 1, 9.00), due_in: 2))
    _ = team.order(terms("bolts", "Acme", line(2, 1, 5.00), due_in: 3))
    _ = team.order(terms("Gloves", "Acme", line(8, 1, 1.00), due_in: 1))
    cases: List<(Query, List<Int>)> = [
      (Query {}, [1003, 1002, 1001]),
      (Query { search: "muller" }, [1001]),
      (Query { search: "acme po-1002" }, [1002]),
      (Query { sort: "item" }, [1002, 1003, 1001]),
      (Query { sort: "-total" }, [1002, 1001, 1003]),
      (Query { sort: "due_on" }, [1003, 1001, 1002]),
      (Query { page: 2, page_size: 2 }, [1001]),
      (Query {}.with_filter("progress", "closed", true), []),
    ]
    for (query, numbers) in cases {
      expect team.clerk.send(Server.orders.list(query)).rows.map(it => it.label.number) == numbers
    }
  })
}

test "only a buyer is offered a new order, or can place one" with test_tabs {
  play(() => {
    team = hired()
    for other in [copy team.warehouse, copy team.clerk] {
      expect not other.open_tab("/orders").is_visible("New order")
      expect other.send(Server.orders.place(terms())) fails e
        and e.message == "Only a buyer can place or change an order."
    }
  })
}
