import test_tabs { css }
import server/scenarios
import ../share/packs { line, Money, PackSize, Price }
import ./main { play }
import ./team { checks, hired, stats, terms }

with scenarios

test "a buyer sees each gap by the unit, accepts one, and it can then be released" with test_tabs {
  play(() => {
    team = hired()
    team.deliver(team.order(), "DN-1", 100)
    dearer = team.bill(1001, "A-1", line(5, 12, 25.20))
    _ = team.bill(1001, "A-2", line(10, 1, 1.90))
    _ = team.bill(1001, "A-3", line(100, 1, 2.00))
    _ = team.bill(team.order(terms("Tape")), "A-4", line(25, 10, 20.00))

    tab = team.buyer.open_tab("/gaps")
    expect stats(tab)
      == ["Payments held $645.00 3 invoices", "Billed above agreed prices $6.00 1 invoice"]
    ordered = "Ordered $2.00 a unit 10 packs of 24 at $48.00"
    expect tab.texts(css(".comparison")) == [
      "{ordered} Billed $2.10 a unit 5 packs of 12 at $25.20 Price gap $6.00 more on a total of $126.00",
      "{ordered} Billed $1.90 a unit 10 singles at $1.90 Price gap $1.00 less on a total of $19.00",
      "{ordered} Billed $2.00 a unit 25 packs of 10 at $20.00 Price gap None on a total of $500.00",
    ]
    expect tab.has_text(css(".alert"), "It bills 10 units more")
      and not tab.is_visible("Accept the price of A-4")

    tab.click("Accept the price of A-1")
    expect tab.is_visible("Pay $6.00 more than agreed?")
    tab.type("Reason", "New price list")
    tab.click("Accept this price")
    expect stats(tab)[0] == "Payments held $519.00 2 invoices"
    team.release(dearer)
    tab.visit("/invoices/1001/0")
    expect checks(tab)[0].starts_with("Price gap accepted $2.10 a unit")
  })
}

test "a gap from a supplier's rounding shows in the two unit prices" with test_tabs {
  play(() => {
    team = hired()
    _ = team.bill(team.order(terms(ordered: line(1_000, 12, 10.00))), "A-1", line(100, 100, 83.33))
    expect checks(team.buyer.open_tab("/invoices/1001/0"))[0]
      .starts_with("Price gap $0.83330 a unit, but ordered at $0.83333. That's $0.34 less")
  })
}

type Shown = Decimal(10)

// The amounts of money in some text, in order.
fn amounts_in(texts: [Text]) -> List<Shown> {
  texts.join(" ").words().list().filter_map(word => {
    digits = (try word.strip_prefix("$")).replace(",", "")
    Shown.read(digits.strip_suffix(".") else digits)
  })
}

// Bills at the nearest price below the order's that another pack size can have.
fn check_prices_shown(price: Price, size: PackSize, billed_size: PackSize) {
  play(() => {
    (team, ordered) = (hired(), line(1_000_000, size, price))
    billed = line(1, billed_size, min(Money.units(price.units * billed_size / size), 1_000_000))
    id = team.bill(team.order(terms(ordered: ordered)), "A-1", billed)
    if not team.invoice(id).found.has_price_gap { return }

    tab = team.buyer.open_tab("/invoices/1001/0")
    on_sheet = amounts_in(checks(tab))
    expect on_sheet[0] < on_sheet[1]

    tab.visit("/gaps")
    on_card = amounts_in(tab.texts(css(".comparison dt + dd")))
    expect (on_card[1], on_card[0]) == (on_sheet[0], on_sheet[1])

    tab.click("Accept the price of A-1")
    expect amounts_in(tab.texts(css("dialog hgroup p"))) == on_sheet[..2]
  })
}

// In packs this large, a cent's rounding is in the fifth place of a unit's price or beyond.
type LargeSize = PackSize where it >= 1_000

test "wherever two unit prices are compared, the lower reads lower" (
  price: Price,
  size: LargeSize,
  billed_size: LargeSize,
) with test_tabs {
  set_time_limit(5m)
  check_prices_shown(price, size, billed_size)
}

test "the closest unit prices that differ, and the dearest, can be told apart" with test_tabs {
  (price, size, billed_size) = each((Price(99.99), 10_000, 9_999), (Price(1_000_000), 1, 2))
  check_prices_shown(price, size, billed_size)
}

test "a rejected invoice passes its units on, and its number can be used again" with test_tabs {
  play(() => {
    team = hired()
    team.deliver(team.order(), "DN-1", 60)
    (wrong, next) =
      (team.bill(1001, "A-1", line(5, 12, 30.00)), team.bill(1001, "A-2", line(50, 1, 2.00)))
    tab = team.buyer.open_tab(each("/gaps", "/invoices/1001/0"))
    tab.click("Reject A-1")
    tab.type("Reason", "Not what we agreed")
    tab.click("Reject invoice")
    expect team.invoice(wrong).stages == [:rejected] and team.invoice(next).stages == [:ready]
    expect team.invoice(team.bill(1001, "A-1", line(5, 12, 24.00))).found.short_units == 50
    expect team.accept(wrong) fails e and e.message == "Bea has already rejected invoice A-1."
  })
}

test "only a buyer is offered a gap to settle, or can settle one" with test_tabs {
  play(() => {
    team = hired()
    id = team.bill(team.order(), "A-1", line(1, 1, 3.00))
    tab = team.clerk.open_tab("/invoices/1001/0")
    expect not tab.is_visible("Accept the price of A-1") and not tab.is_visible("Reject A-1")
    for other in [copy team.clerk, copy team.warehouse] {
      for call in [
        Server.gaps.accept(team.gap(id), "Fine"),
        Server.gaps.reject(team.seen(id), "No"),
      ] {
        expect other.send(call) fails e and e.message.starts_with("Only a buyer can accept")
      }
    }
  })
}

test "a gap is settled once, and only for that invoice" {
  play(() => {
    team = hired()
    (id, later) =
      (team.bill(team.order(), "A-1", line(1, 1, 3.00)), team.bill(1001, "A-2", line(1, 1, 3.00)))
    rejecting = Server.gaps.reject(team.seen(id), "No")
    team.accept(id)
    expect team.accept(id, "Again") fails e and e.message == "Bea has already accepted this price."
    expect team.buyer.send(rejecting) fails e and e.message.contains("isn't waiting for a buyer")
    expect team.invoice(later).found.has_price_gap

    exact = team.bill(1001, "A-3", line(1, 1, 2.00))
    expect team.accept(exact) fails e and e.message.contains("no gap to accept")
  })
}

test "an acceptance goes by the net figures that were shown, and not by the deliveries" {
  play(() => {
    team = hired()
    id = team.bill(team.order(), "A-1", line(10, 1, 3.00))
    seen = team.gap(id)
    team.deliver(1001, "DN-1", 10)
    other = Seen.of(Gap { id, net: each(line(10, 1, 2.50), line(5, 1, 6.00)).uncredited() })
    expect team.buyer.send(Server.gaps.accept(other, "Fine")) fails e
      and e.code == "changed_elsewhere"
    team.buyer.send(Server.gaps.accept(seen, "Fine"))
  })
}
