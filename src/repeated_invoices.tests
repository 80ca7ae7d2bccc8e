// An invoice that may have been entered before is saved only with a reason.
import tasks
import test_tabs { BrowserTab, css }
import server/scenarios { kill, start, wait }
import ../share/packs { line }
import ./billing { InvoiceId }
import ./gaps
import ./main { play }
import ./payables
import ./people { invited }
import ./team { bill, hired, rows, Team, terms, type_line }

with scenarios

test "a paid invoice isn't taken again, with no warning, under other punctuation" {
  play(() => {
    team = hired()
    team.deliver(team.order(), "DN-1", 100)
    team.release(team.bill(1001, "INV-7", line(10, 1, 2.00)))
    for number in ["INV 7", "INV7", "#INV.7"] {
      expect team.bill(1001, number, line(10, 1, 2.00)) fails e and e.code == "possible_repeat"
    }
  })
}

test "another supplier's invoice needs a reason only for the same total, even after a restart" {
  play(() => {
    team = hired()
    _ = team.bill(team.order(), "INV-7", line(10, 1, 2.00))
    other = team.order(terms(supplier: "Acme Ltd"))
    kill()
    start([])
    expect team.bill(other, "INV7", line(4, 12, 5.00)) fails e and e.code == "possible_repeat"
    _ = team.bill(other, "INV7", line(1, 1, 20.01))
    for number in ["INV-007", "INV-70"] { _ = team.bill(1001, number, line(10, 1, 2.00)) }
  })
}

test "a voided or rejected invoice brings no warning" {
  play(() => {
    team = hired()
    id = team.bill(team.order(), "INV-7", line(10, 1, 3.00))
    if each(true, false) {
      team.clerk.send(Server.payables.void(id, "Typo"))
    } else {
      team.buyer.send(Server.gaps.reject(team.seen(id), "Too dear"))
    }

    _ = team.bill(1001, "INV 7", line(10, 1, 3.00))
  })
}

test "of two clerks who send alike invoices at once, one is warned" {
  play(() => {
    team = hired()
    pair = [copy team.clerk, invited("Di", [:clerk]).0]
    _ = (team.order(), team.order())
    entries = [
      Server.payables.enter(team.label(1001), bill("B-1", line(1, 1, 2.00))),
      Server.payables.enter(team.label(each(1001, 1002)), bill("B 1", line(2, 1, 2.00))),
    ]
    simulate(only: [], () => {
      replies = tasks.map_index(2, at => pair[at].post_call(entries[at]))
      expect replies.map(it => it.status()).sorted() == [200, 400]
      expect replies.count(it => it.contains("possible_repeat")) == 1
    })

    expect team.clerk.send(Server.payables.open_invoices()).size == 1
  })
}

test "a reason covers the invoices that were warned of, and not one that has taken their place" {
  play(() => {
    team = hired()
    (first, typed) =
      (team.bill(team.order(), "B-1", line(1, 1, 2.00)), bill("B 1", line(1, 1, 2.00)))
    expect team.clerk.send(Server.payables.enter(team.label(1001), typed, "Unasked")) fails e
      and e.code == "possible_repeat"

    team.clerk.send(Server.payables.void(first, "Typo"))
    second = team.bill(1001, "B-1", line(1, 1, 2.00))
    expect team.clerk.send(Server.payables.enter(team.label(1001), typed, "Late", [first])) fails e
      and e.code == "possible_repeat"
    _ = team.clerk.send(Server.payables.enter(team.label(1001), typed, "Checked", [first, second]))
  })
}

// These say by hand which spellings are the same, and which are alike.
table Number | text: Str | same: Int | alike: Int {
  dashed     | "INV-7"   | 1         | 1
  lower      | "inv-7"   | 1         | 1
  spaced     | "INV 7"   | 2         | 1
  marked     | "#INV.7"  | 3         | 1
  padded     | "INV-007" | 4         | 2
}

table Supplier | text: Str  | same: Int {
  acme         | "Acme"     | 1
  capitals     | "ACME"     | 1
  limited      | "Acme Ltd" | 2
}

data Paper { number: Number, supplier: Supplier, is_dearer: Bool, is_voided: Bool }

test "just the possible repeats are stopped, whatever came before" (papers: [Paper; 8]) {
  set_time_limit(5m)
  play(() => {
    team = hired()
    orders = Supplier.all.map(it => team.order(terms(supplier: it.text)))
    var standing = List<(Paper, InvoiceId)>()
    for paper in papers {
      (order, number) = (orders[Int(paper.supplier)], paper.number.text)
      billed = line(1, 1, if paper.is_dearer { 20.01 } else { 20.00 })
      repeats = standing.filter(((it, _)) => {
        it.number.alike == paper.number.alike
          and (it.supplier.same == paper.supplier.same or it.is_dearer == paper.is_dearer)
      })

      if repeats.any(
        ((it, _)) => it.number.same == paper.number.same and it.supplier.same == paper.supplier.same
      ) {
        expect team.bill_anyway(order, number, billed) fails e
          and e.message.contains("already been entered")
        continue
      }

      warning = team.clerk.send(Server.payables.possible_repeats(order, bill(number, billed)))
      expect warning.newest.map(it => it.id) == repeats.map(it => it.1).reversed()

      id = if repeats.is_empty() {
        team.bill(order, number, billed)
      } else {
        expect team.bill(order, number, billed) fails e and e.code == "possible_repeat"
        team.bill_anyway(order, number, billed)
      }

      if paper.is_voided {
        team.clerk.send(Server.payables.void(id, "Typo"))
      } else {
        standing.push((paper, id))
      }
    }
  })
}

// ## On the page

const why = "Why is this a different invoice?"

fn try_to_enter(team: Team, order: Int, number: Str) -> BrowserTab {
  tab = team.clerk.open_tab("/payables/new/{order}")
  tab.type("Invoice number", number)
  tab.type("Payment due", "2027-04-01")
  type_line(tab, "7", "1", "5.00")
  tab.click("Save invoice")
  tab
}

test "a clerk is shown the earlier invoice, keeps their typing, and has to give a reason"
    with test_tabs {
  play(() => {
    team = hired()
    team.deliver(team.order(), "DN-1", 10)
    team.release(team.bill(1001, "INV-7", line(10, 1, 2.00)))
    tab = try_to_enter(team, team.order(), "INV 7")
    expect rows(tab, "Earlier invoices") == ["INV-7 Acme PO-1001 $20.00"]
    expect tab.is_visible(
      "This invoice hasn't been saved, since it may repeat one that's listed below."
    )

    for blank in ["", " ", " \u{200b} "] {
      tab.type(why, blank)
      tab.click("Save invoice")
      expect tab.texts(css(".field-error")) == ["Give a reason, in up to 500 characters."]
    }

    tab.type(why, "Second shipment")
    tab.type("Invoice number", "inv-7")
    tab.click("Save invoice")
    expect tab.texts(css(".field-error"))
      == ["That invoice from Acme has already been entered, on PO-1001."]
    expect team.clerk.send(Server.payables.open_invoices()).is_empty()

    tab.type("Invoice number", "INV 7")
    tab.click("Save invoice")
    expect tab.address() == "/invoices/1002/0"
    expect team.invoice(InvoiceId { order: 1002, position: 0 }).bill
      == bill("INV 7", line(7, 1, 5.00), due_in: 31)
  })
}

test "a clerk is warned again of an invoice that came while they wrote their reason"
    with test_tabs {
  play(() => {
    team = hired()
    other = Team { ..team, clerk: invited("Di", [:clerk]).0 }
    _ = other.bill(team.order(), "B-1", line(1, 1, 2.00))
    tab = try_to_enter(team, 1001, "B 1")
    tab.type(why, "Another truck")
    _ = other.bill_anyway(1001, "B.1", line(2, 1, 2.00))
    wait(15s)

    tab.click("Save invoice")
    expect tab.is_visible("This list has changed. Check it again before you save.")
      and tab.value(why) == "Another truck"
    expect rows(tab, "Earlier invoices") == ["B.1 Acme PO-1001 $4.00", "B-1 Acme PO-1001 $2.00"]
    tab.click("Save invoice")
    expect tab.address() == "/invoices/1001/2"
  })
}

test "of many earlier invoices, the newest ten are shown, and a reason covers them all"
    with test_tabs {
  play(() => {
    team = hired()
    for units in 1..=12 {
      _ = team.bill_anyway(team.order(), "7{".".repeat(units)}", line(units, 1, 1.00))
    }

    tab = try_to_enter(team, 1001, "7")
    shown = rows(tab, "Earlier invoices")
    expect shown.size == 10
      and shown[9] == "7... Acme PO-1003 $3.00"
      and tab.is_visible("And 2 more.")
    tab.type(why, "They number every invoice 7")
    tab.click("Save invoice")
    expect tab.address() == "/invoices/1001/1"
  })
}

test "the invoice's page and each way to release it give the reason, and who gave it"
    with test_tabs {
  play(() => {
    team = hired()
    team.deliver(team.order(), "DN-1", 100)
    _ = (
      team.bill(1001, "INV-7", line(10, 1, 2.00)),
      team.bill_anyway(1001, "INV 7", line(5, 1, 2.00)),
    )

    told =
      "Invoice INV 7 was a possible repeat. Cal gave this reason for entering it: “Second shipment”"
    tab = invited("Di", [:clerk]).0.open_tab("/invoices/1001/1")
    expect tab.texts(css(".alert")) == [told]
    if each(true, false) {
      tab.click("Release INV 7")
    } else {
      tab.visit("/payables")
      tab.click(css("thead input"))
      tab.click("Release selected")
    }

    expect tab.has_text(css("dialog"), told) and not tab.has_text(css("dialog"), "INV-7")
    tab.click("Release for payment")
    expect team.invoice(InvoiceId { order: 1001, position: 1 }).stages == [:released]
  })
}

test "a clerk who mends the number needs no reason, and none is kept" with test_tabs {
  play(() => {
    team = hired()
    _ = team.bill(team.order(), "INV-7", line(10, 1, 2.00))
    tab = try_to_enter(team, 1001, "INV 7")
    tab.type(why, each("", "Second shipment"))
    tab.type("Invoice number", "INV 8")
    tab.click("Save invoice")
    expect tab.address() == "/invoices/1001/1" and tab.count(css(".alert")) == 0
  })
}
