import test_tabs { css }
import server/scenarios { wait }
import ../share/packs { line }
import ./main { play }
import ./team { day, hired, receipt, rows, stats, terms, type_delivery }
import ./orders

with scenarios

test "deliveries in other pack sizes add up in single units" with test_tabs {
  play(() => {
    team = hired()
    tab = team.warehouse.open_tab("/orders/{team.order()}")
    expect tab.is_visible("Nothing has arrived yet.")
    tab.click("Record delivery")
    type_delivery(tab, "DN-1", "15", "10")
    expect tab.texts(css("output > *")) == ["150 units", "90 units will still be missing"]
    tab.click("Save delivery")
    expect tab.is_visible("Part delivered")
    expect stats(tab)
      == ["Units ordered 240 10 packs of 24", "Delivered 150", "Still missing 90 Due Mar 8, 2027"]

    tab.click("Record delivery")
    expect tab.is_visible("90 units still to come.")
    type_delivery(tab, "DN-2", "95", "1")
    expect tab.texts(css("output > *")) == ["95 units", "5 units more than the order needs"]
    tab.click("Save delivery")
    expect tab.texts(css("hgroup .badge")) == ["Delivered"]
    expect stats(tab)[1..]
      == ["Delivered 245 5 more than ordered", "Still missing 0 Due Mar 8, 2027"]
    expect rows(tab, "Deliveries") == [
      "DN-1 Mar 1, 2027 Wes 15 packs of 10 150 0 Fix count",
      "DN-2 Mar 1, 2027 Wes 95 singles 95 0 Fix count",
    ]
  })
}

test "a delivery can't be recorded twice, or before it has come" with test_tabs {
  play(() => {
    team = hired()
    team.deliver(team.order(), "DN-1", 100)
    tab = team.warehouse.open_tab("/orders/1001")
    tab.click("Record delivery")
    type_delivery(tab, " dn-1", "10", "10")
    tab.click("Save delivery")
    expect tab.texts(css(".field-error"))
      == ["Wes has already recorded that delivery note on this order."]

    tab.type("Delivery note number", "DN-2")
    tab.type("Arrived on", "2027-03-02")
    tab.click("Save delivery")
    expect tab.has_text(css(".field-error"), "That day hasn't come yet.")
    tab.type("Arrived on", "2027-02-20")
    tab.click("Save delivery")
    expect rows(tab, "Deliveries").size == 2
  })
}

test "a delivery may be dated tomorrow once that day has begun somewhere, at 10:00 UTC" {
  play(() => {
    team = hired()
    order = team.label(team.order())
    [tomorrow, day_after] = [1, 2].map(offset => {
      Server.deliveries.record(order, Receipt { ..receipt("DN-1", 1), arrived_on: day(offset) })
    }) else panic("there are two")

    too_soon = "That day hasn't come yet. Record the delivery when it arrives."
    wait(58m)
    expect team.warehouse.send(tomorrow) fails e and e.message == too_soon
    wait(3m)
    expect team.warehouse.send(day_after) fails e and e.message == too_soon
    team.warehouse.send(tomorrow)
    saved = team.warehouse.send(Server.orders.one(1001)).deliveries
    expect saved.map(it => "{it.receipt.arrived_on} {"{it.recorded_at}"[..16]}")
      == ["2027-03-02 2027-03-01T10:01"]
  })
}

test "only the warehouse is offered a delivery to record, or can record one" with test_tabs {
  play(() => {
    team = hired()
    recording = Server.deliveries.record(team.label(team.order()), receipt("DN-1", 5))
    for other in [copy team.buyer, copy team.clerk] {
      expect not other.open_tab("/orders/1001").is_visible("Record delivery")
      expect other.send(recording) fails e and e.message.starts_with("Only warehouse staff")
    }
  })
}

test "the warehouse sees what's missing, with billed shortages first" with test_tabs {
  play(() => {
    team = hired()
    tab = team.warehouse.open_tab("/receiving")
    expect tab.is_visible("Everything that was ordered has arrived.")

    _ = team.order(terms("Tape", due_in: 0))
    team.deliver(team.order(terms("Bolts", due_in: -2)), "DN-1", 200)
    team.deliver(team.order(), "DN-2", 100)
    team.deliver(team.order(terms("Rope")), "DN-3", 240)
    id = team.bill(1003, "A-1", line(13, 10, 20.00))
    tab.reload()
    expect stats(tab) == [
      "Orders still to come 3 420 units missing",
      "Holding up invoices 1 30 units billed but not here",
      "Late 1 40 units overdue",
    ]
    expect rows(tab, "Still to come") == [
      "PO-1003 Gloves Acme Mar 8, 2027 100 of 240 140 30 already billed Record",
      "PO-1002 Bolts Acme Feb 27, 2027 2 days late 200 of 240 40 Record",
      "PO-1001 Tape Acme Mar 1, 2027 0 of 240 240 Record",
    ]
    expect tab.attribute(css("tbody tr:first-child .track > span"), "style")?.contains("41%")
      == true

    tab.click("Record a delivery on PO-1003")
    type_delivery(tab, "DN-4", "5", "6")
    tab.click("Save delivery")
    expect rows(tab, "Still to come")[2] == "PO-1003 Gloves Acme Mar 8, 2027 130 of 240 110 Record"
    expect team.invoice(id).stages == [:ready]

    tab.hide()
    wait(24h)
    tab.show()
    expect stats(tab)[2] == "Late 2 280 units overdue"
  })
}

test "a count can be lowered as far as what's been paid, and open invoices then go short"
    with test_tabs {
  play(() => {
    team = hired()
    team.deliver(team.order(), "DN-1", 100)
    team.release(team.bill(1001, "A-1", line(50, 1, 2.00)))
    second = team.bill(1001, "A-2", line(50, 1, 2.00))

    tab = team.warehouse.open_tab("/orders/1001")
    tab.click("Fix count of DN-1")
    tab.type("Reason", "Water damage")
    for (units, problem) in [
      ("100", "Enter fewer than 100."),
      ("49", "Released invoices have used 50"),
    ] {
      tab.type("Good units received", units)
      tab.click("Save correction")
      expect tab.has_text(css(".field-error"), problem)
    }

    tab.type("Good units received", "50")
    tab.click("Save correction")
    expect rows(tab, "Deliveries")
      == ["DN-1 Mar 1, 2027 Wes 100 singles Corrected from 100: Water damage 50 50"]
    expect team.invoice(second).found.short_units == 50
  })
}

test "a delivery that was recorded by mistake is corrected to 0, by the warehouse alone"
    with test_tabs {
  play(() => {
    team = hired()
    team.deliver(team.order(), "DN-1", 100)
    seen = Seen.of(Count { order: 1001, position: 0, units: 100 })
    expect not team.clerk.open_tab("/orders/1001").is_visible("Fix count of DN-1")
    expect team.clerk.send(Server.deliveries.correct(seen, 0, "Typo")) fails e
      and e.kind is :forbidden
    team.warehouse.send(Server.deliveries.correct(seen, 0, "Typo"))
    expect team.warehouse.send(Server.deliveries.correct(seen, 90, "Late")) fails e
      and e.code == "changed_elsewhere"
    team.deliver(1001, "DN-1", 10)
    expect team.buyer.send(Server.orders.one(1001)).summary.delivered_units == 10
  })
}
