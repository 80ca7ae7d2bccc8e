import test_tabs
import server/scenarios
import ../share/packs { line }
import ./main { play }
import ./team { hired, terms }

test "the register has just the released invoices, in the order of release"
    with scenarios, test_tabs {
  play(() => {
    team = hired()
    team.deliver(team.order(), "DN-1", 50)
    team.deliver(1001, "DN-2", 50)
    team.deliver(team.order(terms("=Tape", "Birch")), "DN-3", 5)
    first = team.bill(1001, "A-1", line(5, 12, 24.00))
    _ = team.bill(1001, "A-2", line(1, 1, 2.00))
    team.release(team.bill(1002, "B-1", line(5, 1, 2.00)))
    team.release(first)

    tab = team.clerk.open_tab("/invoices")
    tab.click("Download released")

    // The writer may quote any cell. Its apostrophes keep a spreadsheet from changing or running
    // one.
    text = tab.downloads()[0].text().replace("\"", "")
    expect text.lines().map(row => Text(row.cut(',').1 else "")) == [
      "Released by,Supplier,Invoice,Order,Item,Units,Total (USD),Due,Deliveries",
      "Cal,Birch,'B-1,PO-1002,'=Tape,5,10.00,2027-03-31,5 from DN-3",
      "Cal,Acme,'A-1,PO-1001,Gloves,60,120.00,2027-03-31,50 from DN-1 and 10 from DN-2",
    ]
  })
}
