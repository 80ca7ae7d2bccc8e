import test_tabs
import server/scenarios
import ../share/packs { line }
import ./main { play }
import ./team { checks, hired, rows, stats, terms }

with scenarios

test "an invoice shows its share of each delivery, after those ahead of it" with test_tabs {
  play(() => {
    team = hired()
    team.deliver(team.order(), "DN-1", 100)
    team.deliver(1001, "DN-2", 50)
    _ = team.bill(1001, "A-1", line(5, 12, 24.00))
    _ = team.bill(1001, "A-2", line(20, 10, 21.00))

    tab = team.clerk.open_tab("/invoices/1001/0")
    expect rows(tab, "Deliveries") == ["DN-1 Mar 1, 2027 Wes 100 singles 60 of 100"]
    expect checks(tab) == [
      "Price matches $2.00 a unit, as ordered.",
      "Within the order The order has room for its 60 units.",
      "Goods received Deliveries cover 60 of its 60 units.",
    ]

    tab.visit("/invoices/1001/1")
    expect stats(tab) == [
      "Invoice total $420.00 Due Mar 31, 2027",
      "Units billed 200 20 packs of 10 at $21.00",
      "Units on PO-1001 240 10 packs of 24 at $48.00",
    ]
    expect rows(tab, "Deliveries")
      == ["DN-1 Mar 1, 2027 Wes 100 singles 40 of 100", "DN-2 Mar 1, 2027 Wes 50 singles 50 of 50"]
    expect checks(tab) == [
      "Price gap $2.10 a unit, but ordered at $2.00. That's $20.00 more in all. For a buyer to settle",
      "Over the order It bills 200 units, and the order has 180 left. That's 20 too many. For a buyer to settle",
      "Goods missing Deliveries cover 90 of the 180 units on order. That's 90 short. For the warehouse to settle",
    ]

    tab.visit("/invoices/1001/2")
    expect tab.is_visible("There's no such invoice.")
    expect team.warehouse.open_tab("/invoices/1001/0")
      .is_visible("Only buyers and clerks can see invoices and prices.")
  })
}

test "invoices are listed newest first, and on their order in the order entered" with test_tabs {
  play(() => {
    team = hired()
    tab = team.buyer.open_tab("/invoices")
    expect tab.is_visible("No invoices have been entered yet.")
      and not tab.is_visible("Enter invoice")

    team.deliver(team.order(), "DN-1", 70)
    team.release(team.bill(1001, "A-9", line(5, 12, 24.00), due_in: -3))
    _ = team.bill(team.order(terms("Tape", "Birch")), "B-1", line(1, 1, 3.00))
    _ = team.bill(1001, "A-1", line(30, 1, 2.00), due_in: -1)
    tab.reload()
    expect rows(tab, "Invoices") == [
      "A-1 Acme Gloves PO-1001 Goods missing Mar 1, 2027 Feb 28, 2027 1 day late $60.00",
      "B-1 Birch Tape PO-1002 Price gap Goods missing Mar 1, 2027 Mar 31, 2027 $3.00",
      "A-9 Acme Gloves PO-1001 Released Mar 1, 2027 Feb 26, 2027 $120.00",
    ]
    tab.visit("/orders/1001")
    expect rows(tab, "Invoices") == [
      "A-9 Acme 5 packs of 12 at $24.00 Released 60 of 60 $120.00",
      "A-1 Acme 30 singles at $2.00 Goods missing 10 of 30 $60.00",
    ]

    cases: List<(Query, Text)> = [
      (Query { search: "a-9" }, "A-9"),
      (Query { search: "gloves" }, "A-1 A-9"),
      (Query {}.with_filter("stages", "short", true), "A-1 B-1"),
      (Query { sort: "total" }, "B-1 A-1 A-9"),
      (Query { sort: "bill.number" }, "A-1 A-9 B-1"),
      (Query { sort: "bill.due_on" }, "A-9 A-1 B-1"),
    ]
    for (query, numbers) in cases {
      expect team.clerk.send(Server.invoices.list(query)).rows
          .map(row => Text(row.bill.number))
          .join(" ")
        == numbers
    }
  })
}
