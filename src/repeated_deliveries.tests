// A delivery that may have been recorded before is saved only with a reason.
import server/scenarios
import ./main { play }
import ./team { hired, terms }

with scenarios

test "a truckload isn't counted again, with no warning, on its own order or on another" {
  play(() => {
    team = hired()
    team.deliver(team.order(), "DN-5", 240)
    for (order, note) in [(1001, "DN 5"), (team.order(terms("gloves", "ACME")), "DN-5")] {
      expect team.deliver(order, note, 240) fails e and e.code == "possible_repeat"
    }

    team.deliver(team.order(terms("Tape")), "DN-5", 240)
  })
}
