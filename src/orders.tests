import test_tabs { css }
import server/scenarios
import ../share/packs { line }
import ./deliveries
import ./main { play }
import ./payables
import ./team { hired, receipt, rows, stats, terms, type_line }

with scenarios

test "a buyer sees an order in single units as they type it, and places it" with test_tabs {
  play(() => {
    tab = hired().buyer.open_tab("/orders")
    expect tab.is_visible("No orders have been placed yet.")
    tab.click("New order")
    tab.type("Supplier", "Acme")
    tab.type("Item", "Gloves")
    tab.type("Delivery due", "2027-02-26")
    type_line(tab, "0", "12", "10")
    tab.click("Place order")
    expect tab.is_visible("Enter a number from 1 to 1,000,000.")

    tab.type("Packs", "100")
    expect tab.texts(css("output > *")) == ["1,200 units at $0.8333 each", "$1,000.00"]
    tab.click("Place order")
    expect stats(tab) == [
      "Units ordered 1,200 100 packs of 12",
      "Delivered 0",
      "Still missing 1,200 Was due Feb 26, 2027",
      "Order value $1,000.00 $0.8333 a unit",
    ]
    tab.visit("/orders")
    expect rows(tab, "Orders")
      == ["PO-1001 Gloves Acme Awaited 0 of 1,200 Feb 26, 2027 3 days late $1,000.00"]
  })
}

test "a buyer is offered each earlier supplier once" with test_tabs {
  play(() => {
    team = hired()
    for supplier in ["NORDPACK", "Acme", "Nordpack"] { _ = team.order(terms(supplier: supplier)) }
    tab = team.buyer.open_tab("/orders")
    tab.click("New order")
    tab.type("Supplier", "nor")
    expect tab.texts(css("[role=option]")) == ["Nordpack"]
    tab.click(css("[role=option]"))
    expect tab.value("Supplier") == "Nordpack"
  })
}

test "orders can be searched, sorted and paged" {
  play(() => {
    team = hired()
    _ = team.order(terms("Tape", "Müller", line(1, 1, 9.00), due_in: 2))
    _ = team.order(terms("bolts", "Acme", line(2, 1, 5.00), due_in: 3))
    _ = team.order(terms("Gloves", "Acme", line(8, 1, 1.00), due_in: 1))
    cases: List<(Query, List<Int>)> = [
      (Query {}, [1003, 1002, 1001]),
      (Query { search: "muller" }, [1001]),
      (Query { search: "acme po-1002" }, [1002]),
      (Query { sort: "item" }, [1002, 1003, 1001]),
      (Query { sort: "-total" }, [1002, 1001, 1003]),
      (Query { sort: "due_on" }, [1003, 1001, 1002]),
      (Query { page: 2, page_size: 2 }, [1001]),
      (Query {}.with_filter("progress", "closed", true), []),
    ]
    for (query, numbers) in cases {
      expect team.clerk.send(Server.orders.list(query)).rows.map(it => it.label.number) == numbers
    }
  })
}

test "only a buyer is offered a new order, or can place one" with test_tabs {
  play(() => {
    team = hired()
    for other in [copy team.warehouse, copy team.clerk] {
      expect not other.open_tab("/orders").is_visible("New order")
      expect other.send(Server.orders.place(terms())) fails e
        and e.message == "Only a buyer can place or change an order."
    }
  })
}

test "raising an order lets a surplus be paid for, and it can't then be lowered again"
    with test_tabs {
  play(() => {
    team = hired()
    team.deliver(team.order(), "DN-1", 250)
    id = team.bill(1001, "A-1", line(25, 10, 20.00))
    expect team.invoice(id).stages == [:over_order]

    tab = team.buyer.open_tab("/orders/1001")
    tab.click("Edit order")
    expect tab.is_disabled("Price per pack ($)") and tab.is_disabled("Supplier")
    tab.type("Packs", "11")
    tab.click("Save order")
    team.release(id)

    tab.click("Edit order")
    tab.type("Packs", "10")
    tab.click("Save order")
    expect tab.has_text(css(".form-error"), "Invoices for 250 of its units have been released")
  })
}

test "an order's terms can all change only until something is recorded against it" {
  play(() => {
    team = hired()
    other = each(
      terms("Tape"),
      terms(supplier: "Birch"),
      terms(ordered: line(10, 12, 48.00)),
      terms(ordered: line(10, 24, 50.00)),
    )
    team.amend(team.order(), terms(), other)
    if each(true, false) {
      team.deliver(1001, "DN-1", 1)
    } else {
      _ = team.bill(1001, "A-1", line(1, 1, 2.00))
    }

    expect team.amend(1001, other, terms()) fails e
      and e.message.contains("only its number of packs")
  })
}

test "a delivery isn't recorded on an order that has become one for other goods" {
  play(() => {
    team = hired()
    recording = Server.deliveries.record(team.label(team.order()), receipt("DN-1", 5))
    team.amend(1001, terms(), terms("Tape"))
    expect team.warehouse.send(recording) fails e and e.code == "changed_elsewhere"
  })
}

test "closing an order moves its shortage from the warehouse to the buyers" with test_tabs {
  play(() => {
    team = hired()
    team.deliver(team.order(), "DN-1", 200)
    id = team.bill(1001, "A-1", line(10, 24, 48.00))
    balance = Seen.of(Balance { number: 1001, revision: 0, is_closed: false, missing_units: 40 })
    clerk = team.clerk.open_tab("/orders/1001")
    expect not clerk.is_visible("Close order") and not clerk.is_visible("Edit order")
    expect team.clerk.send(Server.orders.set_closed(balance, true)) fails e and e.kind is :forbidden
    expect team.clerk.send(Server.orders.amend(1001, Edit.of(terms(), terms(due_in: 9)))) fails e
      and e.kind is :forbidden

    tab = team.buyer.open_tab("/orders/1001")
    tab.click("Close order")
    expect tab.has_text(css("dialog"), "the missing 40 units")
    tab.click("Close it")
    expect team.invoice(id).stages == [:over_order]
      and team.warehouse.send(Server.deliveries.awaited()).is_empty()
    expect not team.warehouse.open_tab("/orders/1001").is_visible("Record delivery")
    expect team.deliver(1001, "DN-2", 40) fails e
      and e.message == "PO-1001 has been closed. Ask a buyer to reopen it."

    tab.click("Reopen order")
    expect team.buyer.send(Server.orders.set_closed(balance, true)) fails e
      and e.code == "changed_elsewhere"
    expect team.invoice(id).stages == [:short]
  })
}

test "the picture of an order joins each invoice to its own units" with test_tabs {
  play(() => {
    team = hired()
    team.deliver(team.order(terms(ordered: line(200, 1, 2.00))), "DN-1", 50)
    team.deliver(1001, "DN-2", 100)
    mistyped = team.bill(1001, "A-1", line(50, 1, 2.00))
    team.release(team.bill(1001, "A-2", line(2, 10, 20.00)))
    team.clerk.send(Server.payables.void(mistyped, "Typo"))
    _ = team.bill(1001, "A-3", line(160, 1, 2.00))

    tab = team.buyer.open_tab("/orders/1001")
    expect tab.texts(css(".block")) == ["DN-1 50", "DN-2 100", "Missing 50", "A-2 20", "A-3 160"]
    expect tab.texts(css(".block.paid")) == ["A-2 20"] and tab.count(css(".unit-flow path")) == 3
    expect tab.attribute(css(".block.paid"), "style")?.contains("10%") == true
    expect tab.texts(css(".ribbons > small")) == ["↓ 80"]
    for (tip, outline) in [
      ("20 units from DN-2 to A-2", "M25 0 C25 5 0 5 0 10 H10 C10 5 35 5 35 0 Z"),
      ("50 units from DN-1 to A-3", "M0 0 C0 5 10 5 10 10 H35 C35 5 25 5 25 0 Z"),
      ("80 units from DN-2 to A-3", "M35 0 C35 5 35 5 35 10 H75 C75 5 75 5 75 0 Z"),
    ] {
      expect tab.attribute(css("path[data-tip='{tip}']"), "d") == outline
    }
  })
}

// A test's tab has no layout, so this reads what the style sheet is given to choose by.
test "each part of the picture has a callout, for when it's too narrow for its caption"
    with test_tabs {
  play(() => {
    team = hired()
    team.deliver(team.order(terms(ordered: line(3_000, 1, 2.00))), "DN-1", 2_900)
    _ = team.bill(1001, "A-1", line(15, 1, 2.00))

    tab = team.buyer.open_tab("/orders/1001")
    expect tab.texts(css(".callout")) == ["DN-1 2,900", "Missing 100", "A-1 15"]
    for target in [css(".block.missing > .caption"), css(".callout", text: "Missing 100")] {
      style = tab.attribute(target, "style") else ""
      expect style.contains("--share: 3.33") and style.contains("--letters: 7")
    }
  })
}
