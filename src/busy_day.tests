// A company in the middle of its work, for tests and for taking screenshots with `stet eval`.
import calls { Seen }
import test_tabs
import server/scenarios
import ../share/packs { line, Packs }
import ./deliveries { Count }
import ./desks { Workload }
import ./main { play }
import ./people { invited }
import ./records { Receipt }
import ./team { checks, day, stats, Team, terms }

pub fn busy_team() -> Team {
  team = Team {
    buyer: invited("Beatriz", [:buyer]).0,
    warehouse: invited("Wesley", [:warehouse]).0,
    clerk: invited("Camille", [:warehouse, :clerk]).0,
  }

  gloves =
    team.order(terms("Nitrile gloves, size L", "Harlow Safety Supply", line(50, 100, 8.50), -3))
  arrive(team, gloves, "DN-44810", Packs { count: 2, size: 1_000 }, days_ago: 9)
  arrive(team, gloves, "DN-44972", Packs { count: 15, size: 100 }, days_ago: 2)
  team.release(team.bill(gloves, "HS-20417", line(12, 100, 8.50), 10))
  _ = team.bill(gloves, "HS-20455", line(8, 200, 18.20), 14)
  _ = team.bill(gloves, "HS-20502", line(2, 1_000, 85.00), 25)

  boxes =
    team.order(terms("Double-wall cartons, 40 × 30 × 30 cm", "Nordpack", line(120, 25, 31.25), -6))
  arrive(team, boxes, "7781-A", Packs { count: 6, size: 500 }, days_ago: 6)
  counted = Seen.of(Count { order: boxes, position: 0, units: 3_000 })
  team.warehouse.send(Server.deliveries.correct(counted, 2_900, "Four bundles were soaked"))
  _ = team.bill(boxes, "2027-0311", line(4, 500, 625.00), -2)

  bearings = team.order(terms("Ball bearing 6204-2RS", "Kessler & Sohn", line(40, 10, 42.00), 2))
  arrive(team, bearings, "LS-90233", Packs { count: 9, size: 50 }, days_ago: 1)
  _ = team.bill(bearings, "R-558120", line(9, 50, 210.00), 28)

  film = team.order(terms("Stretch film, 500 mm roll", "Nordpack", line(30, 6, 77.40), 0))
  arrive(team, film, "7802", Packs { count: 30, size: 6 }, days_ago: 3)
  dearer = team.bill(film, "2027-0342", line(180, 1, 13.15), 19)
  team.accept(dearer, "Resin surcharge, agreed by phone")

  toner = team.order(terms("Toner cartridge, black", "Oakline Office", line(6, 4, 236.00), 1))
  arrive(
    Team { ..team, warehouse: team.clerk },
    toner,
    "55019",
    Packs { count: 12, size: 2 },
    days_ago: 0,
  )
  _ = team.bill(toner, "OO-7731", line(24, 1, 59.00), 30)

  _ = team.order(terms("Hex bolts M8 × 40, zinc", "Kessler & Sohn", line(60, 200, 23.80), 9))
  team
}

fn arrive(team: Team, order: Int, note_number: Str, packs: Packs, days_ago: Int) {
  receipt = Receipt { note_number, packs, arrived_on: day(-days_ago) }
  team.warehouse.send(Server.deliveries.record(team.label(order), receipt))
}

test "the three desks agree about a busy day" with scenarios, test_tabs {
  play(() => {
    team = busy_team()
    expect stats(team.clerk.open_tab("/")) == [
      "Ready to release $6,283.00 3 invoices",
      "With buyers $2,035.60 2 invoices",
      "With the warehouse $170.00 1 invoice",
      "Past due $2,500.00 1 invoice",
    ]
    expect stats(team.buyer.open_tab("/"))
      == ["Payments held $2,035.60 2 invoices", "Billed above agreed prices $9.60 1 invoice"]
    expect stats(team.warehouse.open_tab("/"))[1]
      == "Holding up invoices 1 1,300 units billed but not here"
    expect checks(team.clerk.open_tab("/invoices/1001/1"))[0]
      .contains("$0.091 a unit, but ordered at $0.085.")

    // The clerk recorded the toner's delivery, so that invoice isn't theirs to release.
    expect team.clerk.send(Server.desks.workload()) == Workload { to_release: 2, shortages: 1 }
  })
}
