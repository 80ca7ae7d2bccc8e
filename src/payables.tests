import server/scenarios
import ../share/packs { line }
import ./main { play }
import ./team { hired, terms }

with scenarios

test "a supplier's invoice can't be entered twice, even on another order" {
  play(() => {
    team = hired()
    _ = team.bill(team.order(), "A-1", line(1, 1, 2.00))
    expect team.bill(
      each(1001, team.order(terms(supplier: "ACME"))),
      "a-1 ",
      line(2, 1, 2.00),
    ) fails e and e.message.ends_with("has already been entered, on PO-1001.")
    _ = team.bill(team.order(terms(supplier: "Birch")), "A-1", line(1, 1, 2.00))
  })
}

test "an invoice with the longest names and the largest figures can be entered" {
  play(() => {
    team = hired()
    number = team.order(terms(supplier: "𝔸".repeat(100), ordered: line(1_000_000, 1, 1_000_000)))
    _ = team.bill(number, "𝔹".repeat(40), line(1_000_000, 10_000, each(0, 1_000_000)))
  })
}
