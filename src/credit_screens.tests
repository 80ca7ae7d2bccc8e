// What the screens show of credits. Unless a test says otherwise, Acme's order is for 10 packs of
// 24 at $48, and invoice A bills the same.
import test_tabs { BrowserTab, css }
import extra/data_table { Query }
import server/scenarios
import ../share/packs { line }
import ./invoices
import ./main { play }
import ./payables
import ./people { invited }
import ./team { checks, hired, rows, stats, terms }

with scenarios, test_tabs

test "the clerks' desk, the lists and the release step go by net figures, and mark a credit" {
  play(() => {
    team = hired()
    id = team.invoice_a(delivered: 238)
    team.credit(id, "CN-1", 2, 4.00)
    _ = team.order(terms("Tape"))
    team.credit(team.bill(1002, "B", line(100, 1, 2.00)), "CN-2", 10, 20.00)
    mistaken = team.bill(1002, "C", line(95, 1, 2.00))
    team.credit(mistaken, "CN-3", 5, 10.00)
    team.void_credit(mistaken, 0)

    tab = team.clerk.open_tab("/orders/1001")
    expect rows(tab, "Invoices")
      == ["A Acme 10 packs of 24 at $48.00 Ready to release 238 of 238 $476.00 Credited"]
    expect tab.texts(css(".block.invoice")) == ["A 238"]
    expect team.clerk.send(Server.invoices.list(Query { sort: "total" })).rows.map(it => it.total)
      == [180.00, 190.00, 476.00]

    tab.visit("/payables")
    expect stats(tab)[..3] == [
      "Ready to release $476.00 1 invoice",
      "With buyers $0.00 0 invoices",
      "With the warehouse $370.00 2 invoices",
    ]
    expect rows(tab, "Ready to release")
      == ["A Acme Gloves PO-1001 Mar 31, 2027 $476.00 Credited Release"]
    expect rows(tab, "Held up") == [
      "B Acme Tape PO-1002 Goods missing 0 of 90 Mar 31, 2027 $180.00 Credited",
      "C Acme Tape PO-1002 Goods missing 0 of 95 Mar 31, 2027 $190.00",
    ]

    tab.click(css("thead input"))
    (button, question) = each(
      ("Release A", "Release $476.00 to Acme?"),
      ("Release selected", "Release 1 invoice for $476.00?"),
    )
    tab.click(button)
    expect tab.is_visible(question)
    expect tab.has_text(
      css("dialog"),
      "Invoice A billed $480.00, and is $476.00 after credit note CN-1.",
    )
    tab.click("Release for payment")

    team.credit(id, "CN-4", 0, 6.00)
    tab.visit("/invoices")
    expect rows(tab, "Invoices")[2]
      == "A Acme Gloves PO-1001 Released Mar 1, 2027 Mar 31, 2027 $470.00 Credited"
  })
}

test "a buyer sees the gap that a credit leaves, and can't accept the one from before it" {
  play(() => {
    team = hired()
    id = team.invoice_a(billed: line(10, 24, 54.00))
    tab = team.buyer.open_tab("/gaps")
    tab.click("Accept the price of A")
    expect tab.is_visible("Pay $60.00 more than agreed?")
    tab.type("Reason", "New price list")
    team.credit(id, "CN-1", 24, 54.00)
    scenarios.wait(each(0s, 15s))
    tab.click("Accept this price")
    expect team.invoice(id).stages == [:price_gap]

    expect tab.is_visible("Pay $54.00 more than agreed?")
    expect tab.has_text(
      css("dialog"),
      "Invoice A will be paid $486.00 for 216 units, after its credits.",
    )
    expect stats(tab)
      == ["Payments held $486.00 1 invoice", "Billed above agreed prices $54.00 1 invoice"]
    expect tab.texts(css(".gap h2.row")) == ["Gloves Credited"]
    expect tab.texts(css(".comparison > div"))[1..] == [
      "After credits $486.00 for 216 units billed as 10 packs of 24 at $54.00",
      "Price gap $54.00 more on a total of $486.00",
    ]
    tab.click("Accept this price")
    expect team.invoice(id).stages == [:ready]
  })
}

test "a credited invoice's page shows what was billed, the net, and how that matches" {
  play(() => {
    (team, dozens) = (hired(), line(10, 12, 10.00))
    id = team.invoice_a(delivered: 119, billed: dozens, ordered: dozens)
    team.credit(id, "CN-1", 1, 0.82)
    tab = team.clerk.open_tab("/invoices/1001/0")
    expect stats(tab)[..4] == [
      "Net total $99.18 Due Mar 31, 2027",
      "Net units 119",
      "Total billed $100.00",
      "Units billed 120 10 packs of 12 at $10.00",
    ]
    expect checks(tab) == [
      "Price gap $99.18 for 119 units after credits, but ordered at $0.8333 a unit. That's $0.02 more in all. For a buyer to settle",
      "Within the order The order has room for its 119 units.",
      "Goods received Deliveries cover 119 of its 119 units.",
    ]

    team.credit(id, "CN-2", 0, 0.01)
    team.release(id)
    team.credit(id, "CN-3", 0, 9.00)
    tab.reload()
    expect stats(tab)[0] == "Net total $90.17 Due Mar 31, 2027"
    expect checks(tab)[0]
      == "Price matches $99.17 for 119 units after credits, at $0.8333 a unit as ordered."
  })
}

test "the warehouse sees no credit, only the shortage that's left" {
  play(() => {
    team = hired()
    team.credit(team.invoice_a(delivered: 235), "CN-1", 2, 4.00)
    tab = team.warehouse.open_tab("/receiving")
    expect stats(tab)[..2] == [
      "Orders still to come 1 5 units missing",
      "Holding up invoices 1 3 units billed but not here",
    ]
    for address in ["/receiving", "/orders", "/orders/1001", "/invoices/1001/0"] {
      tab.visit(address)
      expect not ["CN-1", "$", "redit"].any(secret => tab.screen().contains(secret))
    }
  })
}

test "an invoice's page lists each credit, and a clerk voids one that isn't final" {
  play(() => {
    (team, (di, _)) = (hired(), invited("Di", [:clerk]))
    id = team.invoice_a(delivered: 238)
    team.credit(id, "CN-0", 20, 40.00)
    expect rows(team.buyer.open_tab("/invoices/1001/0"), "Credit notes")
      == ["CN-0 Cal Applied 20 $40.00"]

    tab = di.open_tab("/invoices/1001/0")
    tab.click("Void credit note CN-0")
    tab.type("Reason", "An extra zero")
    tab.click("Void credit note")
    expect stats(tab)[0] == "Invoice total $480.00 Due Mar 31, 2027"
      and not tab.is_visible("Credited")

    team.credit(id, "CN-1", 2, 4.00)
    team.release(id)
    team.credit(id, "CN-2", 0, 6.00)
    tab.reload()
    expect rows(tab, "Credit notes") == [
      "CN-0 Cal Voided by Di An extra zero 20 $40.00",
      "CN-1 Cal Final 2 $4.00",
      "CN-2 Cal After release 0 $6.00 Void",
    ]
    expect tab.is_visible(
      "It was matched and released at $476.00, and has been credited $6.00 since."
    )

    tab.click("Void credit note CN-2")
    tab.type("Reason", "Withdrawn")
    tab.click("Void credit note")
    expect stats(tab)[0] == "Net total $476.00 Due Mar 31, 2027"
  })
}

// ## The form

fn type_credit(tab: BrowserTab, units: Str, amount: Str) {
  tab.type("Single units taken off", units)
  tab.type("Amount ($)", amount)
}

fn previewed(tab: BrowserTab) -> List<Text> { tab.texts(css("dialog .checks > li")) }

test "a clerk sees how an invoice will match, without its acceptance, and enters the credit" {
  play(() => {
    team = hired()
    id = team.invoice_a(delivered: 210, billed: line(10, 24, 54.00))
    team.accept(id)
    expect not team.buyer.open_tab("/invoices/1001/0").is_visible("Enter credit note")

    tab = team.clerk.open_tab("/invoices/1001/0")
    tab.click("Enter credit note")
    type_credit(tab, "240", "54.00")
    expect tab.texts(css("dialog .alert"))
      == ["A credit has to leave at least one unit, and this invoice has 240."]

    type_credit(tab, "24", "54.00")
    expected: List<Text> = [
      "Price gap $486.00 for 216 units after credits, but ordered at $2.00 a unit. That's $54.00 more in all. For a buyer to settle",
      "Within the order The order has room for its 216 units.",
      "Goods missing Deliveries cover 210 of its 216 units. That's 6 short. For the warehouse to settle",
    ]
    expect previewed(tab) == expected and team.invoice(id).total == 540.00

    tab.type("Credit note number", "\u{200b}")
    tab.click("Save credit note")
    expect tab.texts(css(".field-error")) == ["Enter its number, in up to 40 characters."]
    tab.type("Credit note number", "CN-1")
    tab.click("Save credit note")
    expect checks(tab) == expected
      and rows(tab, "Credit notes") == ["CN-1 Cal Applied 24 $54.00 Void"]

    team.clerk.send(Server.payables.void(id, "Typo"))
    tab.reload()
    expect not tab.is_visible("Enter credit note")
      and rows(tab, "Credit notes") == ["CN-1 Cal Final 24 $54.00"]
  })
}

test "a clerk enters the credit for a short delivery, and releases the invoice from the same page" {
  play(() => {
    team = hired()
    id = team.invoice_a(delivered: 238)
    tab = team.clerk.open_tab("/invoices/1001/0")
    tab.click("Enter credit note")
    tab.type("Credit note number", "CN-1")
    type_credit(tab, "2", "4.00")
    tab.click("Save credit note")
    tab.click("Release A")
    expect tab.is_visible("Release $476.00 to Acme?")
    tab.click("Release for payment")
    expect team.invoice(id).stages == [:released] and not tab.is_visible("Void credit note CN-1")
  })
}

test "the largest credit is shown exactly" {
  play(() => {
    team = hired()
    _ = team.invoice_a(
      delivered: 1,
      billed: line(1_000_000, 10_000, 1_000_000),
      ordered: line(1_000_000, 10_000, 0.01),
    )
    tab = team.clerk.open_tab("/invoices/1001/0")
    expect tab.has_text(css(".suggestion"), "9,999,999,999 units and $1,000,000,000,000.00.")
    tab.click("Enter credit note")
    type_credit(tab, "9999999999", "0.01")
    expect previewed(tab)[0].contains("$999,999,999,999.99 for 1 unit after credits")
      and previewed(tab)[0].contains("That's $999,999,999,999.99 more")
  })
}

test "the form for a released invoice asks only for money, and saves once whatever the network does" {
  play(() => {
    team = hired()
    team.release(team.invoice_a())
    tab = team.clerk.open_tab("/invoices/1001/0")
    tab.click("Enter credit note")
    expect not tab.is_visible("Single units taken off")
    tab.type("Credit note number", "CN-2")
    tab.type("Amount ($)", "480.01")
    tab.click("Save credit note")
    expect tab.texts(css(".field-error")) == ["That's more than the invoice's net total."]

    tab.type("Amount ($)", "48")
    tab.set_network(each(:ok, :lost_request(1), :lost_reply(1), :repeat(5s)))
    tab.click("Save credit note")
    scenarios.wait(45s)
    expect rows(tab, "Credit notes") == ["CN-2 Cal After release 0 $48.00 Void"]
    expect not tab.is_visible("Save credit note")
  })
}

test "units that were typed aren't dropped if the invoice is released meanwhile" {
  play(() => {
    team = hired()
    id = team.invoice_a()
    tab = team.clerk.open_tab("/invoices/1001/0")
    tab.click("Enter credit note")
    tab.type("Credit note number", "CN-1")
    type_credit(tab, "2", "4.00")
    team.release(id)
    scenarios.wait(15s)
    tab.click("Save credit note")
    expect tab.texts(css(".field-error"))
      == ["This invoice has been released, so a credit on it is for money alone."]
  })
}

test "a held invoice's page says which credit to ask for, and that credit makes it ready" {
  play(() => {
    (team, gloves, dozens) = (hired(), line(10, 24, 48.00), line(10, 12, 10.00))
    (delivered, billed, ordered, asked) = each(
      (238, gloves, gloves, "2 units and $4.00"),
      (240, line(10, 24, 54.00), gloves, "0 units and $60.00"),
      (119, dozens, dozens, "1 unit and $0.83"),
      (230, line(11, 24, 54.00), gloves, "34 units and $134.00"),
    )
    id = team.invoice_a(delivered: delivered, billed: billed, ordered: ordered)
    tab = team.clerk.open_tab("/invoices/1001/0")
    expect tab.texts(css(".suggestion"))
      == ["To settle this at the order's price, ask Acme for a credit of {asked}."]

    credit = team.clerk.send(Server.invoices.one(id)).suggestion else panic("it's shown")
    team.credit(id, "CN-1", credit.units, credit.amount)
    tab.reload()
    expect tab.is_visible("Release A") and tab.count(css(".suggestion")) == 0
  })
}
