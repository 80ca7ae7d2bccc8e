import test_tabs { css }
import server/scenarios
import ../share/packs { line }
import ./main { play }
import ./team { checks, hired, stats, terms, type_line }

with scenarios

test "a clerk finds the order, sees how the invoice will match, and enters it" with test_tabs {
  play(() => {
    team = hired()
    team.deliver(team.order(), "DN-1", 100)
    _ = team.bill(1001, "A-1", line(40, 1, 2.00))
    _ = team.bill(team.order(terms("Tape", "Birch")), "B-1", line(10, 24, 48.00))

    tab = team.clerk.open_tab("/payables/new")
    expect tab.texts(css("[role=option]")) == [
      "PO-1001 · Acme · Gloves Ordered as 10 packs of 24 at $48.00, with 200 units not yet billed",
      "PO-1002 · Birch · Tape Ordered as 10 packs of 24 at $48.00, with 0 units not yet billed",
    ]
    tab.type("Find the order", "acme glo")
    expect tab.count(css("[role=option]")) == 1
    tab.press("enter")

    tab.type("Invoice number", "A-1")
    tab.type("Payment due", "2027-02-01")
    type_line(tab, "8", "10", "19.50")
    expected: List<Text> = [
      "Price gap $1.95 a unit, but ordered at $2.00. That's $4.00 less in all. For a buyer to settle",
      "Within the order The order has room for its 80 units.",
      "Goods missing Deliveries cover 60 of its 80 units on order. That's 20 short. For the warehouse to settle",
    ]
    expect checks(tab) == expected
    tab.click("Save invoice")
    expect tab.texts(css(".field-error"))
      == ["That invoice from Acme has already been entered, on PO-1001."]

    tab.type("Invoice number", "A-2")
    tab.click("Save invoice")
    expect tab.address() == "/invoices/1001/1" and checks(tab) == expected
    expect stats(tab)[0] == "Invoice total $156.00 Was due Feb 1, 2027"
  })
}

test "a supplier's invoice can't be entered twice, even on another order" {
  play(() => {
    team = hired()
    _ = team.bill(team.order(), "A-1", line(1, 1, 2.00))
    expect team.bill(
      each(1001, team.order(terms(supplier: "ACME"))),
      "a-1 ",
      line(2, 1, 2.00),
    ) fails e and e.message.ends_with("has already been entered, on PO-1001.")
    _ = team.bill(team.order(terms(supplier: "Birch")), "A-1", line(1, 1, 2.00))
  })
}

test "an invoice with the longest names and the largest figures can be entered" {
  play(() => {
    team = hired()
    number = team.order(terms(supplier: "𝔸".repeat(100), ordered: line(1_000_000, 1, 1_000_000)))
    _ = team.bill(number, "𝔹".repeat(40), line(1_000_000, 10_000, each(0, 1_000_000)))
  })
}
