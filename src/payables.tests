import test_tabs { css }
import server/scenarios
import ../share/packs { line, Price }
import ./account { signed_in }
import ./deliveries { Count }
import ./gaps { Gap }
import ./invoices
import ./main { play }
import ./people { invited }
import ./team { checks, hired, receipt, rows, stats, Team, terms, type_line }

with scenarios

test "a clerk finds the order, sees how the invoice will match, and enters it" with test_tabs {
  play(() => {
    team = hired()
    team.deliver(team.order(), "DN-1", 100)
    _ = team.bill(1001, "A-1", line(40, 1, 2.00))
    _ = team.bill(team.order(terms("Tape", "Birch")), "B-1", line(10, 24, 48.00))

    tab = team.clerk.open_tab("/payables/new")
    expect tab.texts(css("[role=option]")) == [
      "PO-1001 · Acme · Gloves Ordered as 10 packs of 24 at $48.00, with 200 units not yet billed",
      "PO-1002 · Birch · Tape Ordered as 10 packs of 24 at $48.00, with 0 units not yet billed",
    ]
    tab.type("Find the order", "acme glo")
    expect tab.count(css("[role=option]")) == 1
    tab.press("enter")

    tab.type("Invoice number", "A-1")
    tab.type("Payment due", "2027-02-01")
    type_line(tab, "8", "10", "19.50")
    expected: List<Text> = [
      "Price gap $1.95 a unit, but ordered at $2.00. That's $4.00 less in all. For a buyer to settle",
      "Within the order The order has room for its 80 units.",
      "Goods missing Deliveries cover 60 of its 80 units. That's 20 short. For the warehouse to settle",
    ]
    expect checks(tab) == expected
    tab.click("Save invoice")
    expect tab.texts(css(".field-error"))
      == ["That invoice from Acme has already been entered, on PO-1001."]

    tab.type("Invoice number", "A-2")
    tab.click("Save invoice")
    expect tab.address() == "/invoices/1001/1" and checks(tab) == expected
    expect stats(tab)[0] == "Invoice total $156.00 Was due Feb 1, 2027"
  })
}

test "typing an order's number picks that order, and not one with the number in its item"
    with test_tabs {
  play(() => {
    team = hired()
    _ = (team.order(), team.order(terms("Bolt 1001")))
    tab = team.clerk.open_tab("/payables/new")
    tab.type("Find the order", "1001")
    tab.press("enter")
    expect tab.address() == "/payables/new/1001"
  })
}

// There are more orders than the picker offers.
type Place = Int where 0 <= it < 12

test "an order's number never leads to another order, whatever else matches or however slow the server is" (
  wanted: Place,
  are_billed: [Bool; 12],
  has_prefix: Bool,
) with test_tabs {
  set_time_limit(5m)
  play(() => {
    (team, number) = (hired(), 1001 + wanted)
    for is_billed in are_billed {
      order = team.order(terms("Spares for {order_name(number)}"))
      if is_billed { _ = team.bill(order, "A-{order}", terms().line) }
    }

    tab = team.clerk.open_tab("/payables/new")
    tab.set_network(:offline)  // A test's typing would wait for an answer that's only late.
    tab.type("Find the order", if has_prefix { order_name(number) } else { "{number}" })
    expect tab.texts(css("[role=option]")).first()?.starts_with(order_name(number)) != false

    tab.set_network(:ok)
    scenarios.wait(5s)
    expect tab.count(css("[role=option]")) == most_suggestions
    tab.press("enter")
    expect tab.address() == "/payables/new/{number}"
  })
}

test "the picker offers the newest ten that aren't fully billed, and any by its number"
    with test_tabs {
  play(() => {
    team = hired()
    for _ in 0..12 { _ = team.order() }
    _ = team.bill(1012, "A", terms().line)

    tab = team.clerk.open_tab("/payables/new")
    (search, offered) =
      each(("acme gloves", List.filled_by(10, at => 1011 - at)), ("1001", [1001]), ("1012", [1012]))
    tab.type("Find the order", search)
    expect tab.texts(css("[role=option]")).map(it => Text(it.cut(' ').0)) == offered.map(order_name)
  })
}

test "a search that was pasted with a no-break space finds its order" with test_tabs {
  play(() => {
    team = hired()
    _ = team.order()
    tab = team.clerk.open_tab("/payables/new")
    tab.type("Find the order", "acme\u{a0}gloves")
    expect tab.count(css("[role=option]")) == 1
  })
}

test "a supplier's invoice can't be entered twice, even on another order" {
  play(() => {
    team = hired()
    _ = team.bill(team.order(), "A-1", line(1, 1, 2.00))
    expect team.bill(
      each(1001, team.order(terms(supplier: "ACME"))),
      "a-1 ",
      line(2, 1, 2.00),
    ) fails e and e.message.ends_with("has already been entered, on PO-1001.")
    _ = team.bill_anyway(team.order(terms(supplier: "Birch")), "A-1", line(1, 1, 2.00))
  })
}

test "an invoice that was typed in can't be entered again by pasting its number" {
  play(() => {
    team = hired()
    _ = team.bill(team.order(), "A-1", line(1, 1, 2.00))
    expect team.bill(1001, "A\u{2011}1", line(1, 1, 2.00)) fails e
      and e.message.ends_with("has already been entered, on PO-1001.")
  })
}

test "an invoice with the longest names and the largest figures is shown exactly" with test_tabs {
  play(() => {
    team = hired()
    number = team.order(terms(supplier: "𝔸".repeat(100), ordered: line(1_000_000, 1, 1_000_000)))
    (price, gap) = each(
      (Price(0), "$10,000,000,000,000,000.00"),
      (Price(1_000_000), "$9,999,000,000,000,000.00"),
    )
    _ = team.bill(number, "𝔹".repeat(40), line(1_000_000, 10_000, price), due_in: 2_000_000)
    expect checks(team.clerk.open_tab("/invoices/1001/0"))[0].contains("That's {gap} less")
  })
}

test "a search can spell out the longest names in full" {
  play(() => {
    (team, name, stem) = (hired(), "𝔸".repeat(99), "𝔹".repeat(39))
    order = team.order(terms("{name}𝕏", "{name}𝕐"))
    for last in ["𝟙", "𝟚"] { _ = team.bill(order, "{stem}{last}", line(1, 1, 2.00)) }

    search = "PO-1001 {name}𝕏 {name}𝕐 {stem}𝟚"
    expect team.clerk.send(Server.invoices.list(Query { search })).rows.map(it => it.id.position)
      == [1]
  })
}

test "acting on an invoice or a delivery that doesn't exist is refused" {
  play(() => {
    team = hired()
    id = InvoiceId { order: team.order(), position: each(-1, 0, Int.max_value()) }
    net = line(1, 1, 2.00).uncredited()
    seen = Seen.of(Standing { id, net, found: Match {} })
    counted = Seen.of(Count { order: id.order, position: id.position, units: 1 })
    for (caller, call) in [
      (copy team.clerk, Server.payables.release(seen)),
      (copy team.clerk, Server.payables.void(id, "No")),
      (copy team.buyer, Server.gaps.accept(Seen.of(Gap { id, net }), "Fine")),
      (copy team.buyer, Server.gaps.reject(seen, "No")),
      (copy team.warehouse, Server.deliveries.correct(counted, 0, "Lost")),
    ] {
      expect caller.send(call) fails e and e.kind is :not_found
    }
  })
}

test "a clerk voids a mistyped invoice, and enters it again at the back of the queue"
    with test_tabs {
  play(() => {
    team = hired()
    team.deliver(team.order(), "DN-1", 30)
    (mistyped, next) =
      (team.bill(1001, "A-1", line(200, 1, 2.00)), team.bill(1001, "A-2", line(25, 1, 2.00)))
    expect not team.buyer.open_tab("/invoices/1001/0").is_visible("Void A-1")
    expect team.buyer.send(Server.payables.void(mistyped, "No")) fails e and e.kind is :forbidden

    tab = team.clerk.open_tab("/invoices/1001/0")
    tab.click("Void A-1")
    tab.type("Reason", "An extra zero")
    tab.click("Void invoice")
    expect tab.is_visible("Voided") and checks(tab).is_empty()
    expect team.invoice(team.bill(1001, "A-1", line(20, 1, 2.00))).found.short_units == 15

    team.release(next)
    expect team.clerk.send(Server.payables.void(next, "Oops")) fails e
      and e.message == "Cal has already released invoice A-2."
  })
}

// ## Releasing

test "a clerk releases a matched invoice, once" with test_tabs {
  play(() => {
    team = hired()
    team.deliver(team.order(), "DN-1", 60)
    id = team.bill(1001, "A-1", line(5, 12, 24.00))
    expect not team.buyer.open_tab("/invoices/1001/0").is_visible("Release A-1")
    expect team.buyer.send(Server.payables.release(team.seen(id))) fails e
      and e.message.starts_with("Only a clerk")

    tab = team.clerk.open_tab("/invoices/1001/0")
    tab.click("Release A-1")
    expect tab.is_visible("Release $120.00 to Acme?")
    tab.click("Release for payment")
    expect tab.is_visible("Released") and not tab.is_visible("Release A-1")
    expect team.release(id) fails e and e.message == "Cal has already released invoice A-1."
  })
}

test "an invoice that doesn't match can't be released" with test_tabs {
  play(() => {
    team = hired()
    (delivered, billed, why) = each(
      (240, line(1, 1, 2.01), "accept this invoice's price gap"),
      (300, line(241, 1, 2.00), "more than is left of its order"),
      (59, line(5, 12, 24.00), "It's 1 short."),
    )
    team.deliver(team.order(), "DN-1", delivered)
    expect team.release(team.bill(1001, "A-1", billed)) fails e and e.message.contains(why)
    expect not team.clerk.open_tab("/invoices/1001/0").is_visible("Release A-1")
  })
}

test "a small invoice doesn't overtake a larger one that's still waiting" {
  play(() => {
    team = hired()
    team.deliver(team.order(), "DN-1", 50)
    _ = team.bill(1001, "A-1", line(100, 1, 2.00))
    small = team.bill(1001, "A-2", line(10, 1, 2.00))
    expect team.release(small) fails e and e.message.contains("It's 10 short.")
    team.deliver(1001, "DN-2", 60)
    team.release(small)
  })
}

test "whoever recorded a delivery can't release what relies on it, even after changing jobs"
    with test_tabs {
  play(() => {
    (team, (mo, mo_id)) = (hired(), invited("Mo", [:warehouse, :clerk]))
    team.deliver(team.order(), "DN-1", 19)
    mo.send(Server.deliveries.record(team.label(1001), receipt("DN-2", 1)))
    (first, second) =
      (team.bill(1001, "A-1", line(10, 1, 2.00)), team.bill(1001, "A-2", line(10, 1, 2.00)))
    signed_in("admin").send(Server.people.set_job(mo_id, :warehouse, each(true, false)))

    tab = mo.open_tab("/invoices/1001/1")
    expect tab.has_text(css(".alert"), "another clerk has to release it")
      and not tab.is_visible("Release A-2")
    expect mo.send(Server.payables.release(team.seen(second))) fails e
      and e.message.starts_with("You recorded delivery DN-2")
    mo.send(Server.payables.release(team.seen(first)))
    team.release(second)
  })
}

test "whoever accepted a gap can't release that invoice, even after changing jobs" {
  play(() => {
    (team, (jo, jo_id)) = (hired(), invited("Jo", [:buyer, :clerk]))
    team.deliver(team.order(), "DN-1", 30)
    own = team.bill(1001, "A-1", line(10, 1, 2_000.00))
    (exact, settled) =
      (team.bill(1001, "A-2", line(10, 1, 2.00)), team.bill(1001, "A-3", line(10, 1, 3.00)))
    Team { ..team, buyer: jo }.accept(own)
    team.accept(settled)
    signed_in("admin").send(Server.people.set_job(jo_id, :buyer, each(true, false)))

    expect jo.send(Server.payables.release(team.seen(own))) fails e
      and e.message == "You accepted this invoice's price gap, so another clerk has to release it."
    for id in [exact, settled] { jo.send(Server.payables.release(team.seen(id))) }
    team.release(own)
  })
}

// ## The desk

test "the desk adds up open invoices by who has them, most urgent first" with test_tabs {
  play(() => {
    team = hired()
    tab = team.clerk.open_tab("/payables")
    expect tab.is_visible("Nothing is ready to release.") and tab.is_visible("Nothing is held up.")

    team.deliver(team.order(), "DN-1", 40)
    team.release(team.bill(1001, "A-1", line(1, 1, 2.00), due_in: -9))
    _ = team.bill(1001, "A-2", line(2, 1, 2.00), due_in: 0)
    _ = team.bill(1001, "A-3", line(4, 1, 2.00), due_in: -1)
    _ = team.bill(1001, "A-4", line(8, 1, 3.00), due_in: -2)
    _ = team.bill(1001, "A-5", line(32, 1, 2.00))
    _ = team.bill(1001, "A-6", line(200, 1, 2.00))
    tab.reload()
    expect stats(tab) == [
      "Ready to release $12.00 2 invoices",
      "With buyers $424.00 2 invoices",
      "With the warehouse $464.00 2 invoices",
      "Past due $32.00 2 invoices",
    ]
    expect rows(tab, "Ready to release") == [
      "A-3 Acme Gloves PO-1001 Feb 28, 2027 1 day late $8.00 Release",
      "A-2 Acme Gloves PO-1001 Mar 1, 2027 $4.00 Release",
    ]
    expect rows(tab, "Held up") == [
      "A-4 Acme Gloves PO-1001 Price gap 8 of 8 Feb 27, 2027 2 days late $24.00",
      "A-5 Acme Gloves PO-1001 Goods missing 25 of 32 Mar 31, 2027 $64.00",
      "A-6 Acme Gloves PO-1001 Over the order Goods missing 0 of 200 Mar 31, 2027 $400.00",
    ]
  })
}

test "releasing a selection leaves out what relies on the clerk's own delivery" with test_tabs {
  play(() => {
    (team, (mo, _)) = (hired(), invited("Mo", [:warehouse, :clerk]))
    team.deliver(team.order(), "DN-1", 30)
    mo.send(Server.deliveries.record(team.label(1001), receipt("DN-2", 30)))
    for number in 1..=3 {
      _ = team.bill(1001, "A-{number}", line(number * 10, 1, 2.00))
    }

    tab = mo.open_tab("/payables")
    tab.click(css("thead input"))
    tab.click("Release selected")
    expect tab.is_visible("Release 2 invoices for $60.00?")
    tab.click("Release for payment")
    expect tab.is_visible("2 invoices released")
    expect rows(tab, "Ready to release")
      == ["A-3 Acme Gloves PO-1001 Mar 31, 2027 $60.00 For another clerk You received it"]
  })
}

test "whoever accepted a gap is told that another clerk has to release it" with test_tabs {
  play(() => {
    (team, (jo, _)) = (hired(), invited("Jo", [:buyer, :clerk]))
    team.deliver(team.order(), "DN-1", 20)
    Team { ..team, buyer: jo }.accept(team.bill(1001, "A-1", line(10, 1, 3.00)))
    team.accept(team.bill(1001, "A-2", line(10, 1, 4.00)))

    tab = jo.open_tab("/invoices/1001/0")
    expect tab.texts(css(".alert"))
      == ["You accepted this invoice's price gap, so another clerk has to release it."]
    expect not tab.is_visible("Release A-1")

    tab.visit("/payables")
    expect tab.texts(css(".shell > header nav a")).has("Payables 1")
    expect rows(tab, "Ready to release") == [
      "A-1 Acme Gloves PO-1001 Mar 31, 2027 $30.00 For another clerk You accepted its gap",
      "A-2 Acme Gloves PO-1001 Mar 31, 2027 $40.00 Release",
    ]
    tab.click(css("thead input"))
    tab.click("Release selected")
    expect tab.is_visible("Release 1 invoice for $40.00?")
    expect team.clerk.open_tab("/payables").is_visible("Release A-1")
  })
}

test "a ticked invoice that someone else releases leaves the selection" with test_tabs {
  play(() => {
    team = hired()
    team.deliver(team.order(), "DN-1", 30)
    first = team.bill(1001, "A-1", line(10, 1, 2.00))
    _ = team.bill(1001, "A-2", line(20, 1, 2.00))
    tab = team.clerk.open_tab("/payables")
    tab.click(css("thead input"))
    team.release(first)
    scenarios.wait(15s)
    tab.click("Release selected")
    expect tab.is_visible("Release 1 invoice for $40.00?")
  })
}
