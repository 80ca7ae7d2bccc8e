import test_tabs
import server/scenarios
import ../share/packs { line }
import ./credits { CreditId }
import ./main { play }
import ./people { invited }
import ./team { hired, terms }

test "the register has just the released invoices, in the order of release"
    with scenarios, test_tabs {
  play(() => {
    team = hired()
    team.deliver(team.order(), "DN-1", 50)
    team.deliver(1001, "DN-2", 50)
    team.deliver(team.order(terms("=Tape", "Birch")), "DN-3", 5)
    first = team.bill(1001, "A-1", line(5, 12, 24.00))
    _ = team.bill(1001, "A-2", line(1, 1, 2.00))
    team.release(team.bill(1002, "B-1", line(5, 1, 2.00)))
    team.release(first)

    tab = team.clerk.open_tab("/invoices")
    tab.click("Download released")

    // The writer may quote any cell. Its apostrophes keep a spreadsheet from changing or running
    // one.
    text = tab.downloads()[0].text().replace("\"", "")
    expect text.lines().map(row => Text(row.cut(',').1 else "")) == [
      "Released by,Supplier,Invoice,Order,Item,Units,Total (USD),Due,Deliveries,Credit notes",
      "Cal,Birch,'B-1,PO-1002,'=Tape,5,10.00,2027-03-31,5 from DN-3,",
      "Cal,Acme,'A-1,PO-1001,Gloves,60,120.00,2027-03-31,50 from DN-1 and 10 from DN-2,",
    ]
  })
}

test "a release's row has its net figures, and the credits that it was released with"
    with scenarios {
  play(() => {
    team = hired()
    id = team.invoice_a(delivered: 238)
    team.credit(id, "CN-0", 9, 9.00)
    team.void_credit(id, 0)
    is_split = each(false, true)
    team.credit(id, "CN-1", 2, if is_split { 3.00 } else { 4.00 })
    if is_split { team.credit(id, "007", 0, 1.00) }
    expect team.downloaded().is_empty()

    team.release(id)
    numbers = if is_split { "'CN-1 and 007" } else { "'CN-1" }
    expect team.downloaded().map(it => it.after_time)
      == ["Cal,Acme,A,PO-1001,Gloves,238,476.00,2027-03-31,238 from DN-1,{numbers}"]
  })
}

test "a credit after release adds a row, and voiding it adds the opposite one" with scenarios {
  play(() => {
    (team, (di, _)) = (hired(), invited("Di", [:clerk]))
    id = team.invoice_a()
    team.release(id)
    released = team.downloaded()
    scenarios.wait(1h)
    team.credit(id, "CN-2", 0, 48.00)
    credited = team.downloaded()

    scenarios.wait(1h)
    team.deliver(team.order(terms("Tape", "Birch")), "DN-2", 5)
    team.release(team.bill(1002, "B", line(5, 1, 2.00)))
    scenarios.wait(1h)
    di.send(Server.credits.void(CreditId { invoice: id, position: 0 }, "Typo"))

    rows = team.downloaded()
    expect rows[..1] == released and rows[..2] == credited
    expect rows.map(it => "{it.time[..13]} {it.after_time}") == [
      "2027-03-01T09 Cal,Acme,A,PO-1001,Gloves,240,480.00,2027-03-31,240 from DN-1,",
      "2027-03-01T10 Cal,Acme,A,PO-1001,Gloves,0,-48.00,,,'CN-2",
      "2027-03-01T11 Cal,Birch,B,PO-1002,Tape,5,10.00,2027-03-31,5 from DN-2,",
      "2027-03-01T12 Di,Acme,A,PO-1001,Gloves,0,48.00,,,'CN-2",
    ]
  })
}
