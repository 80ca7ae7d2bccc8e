// An invoice that may have been entered before is saved only with a reason.
import server/scenarios
import ../share/packs { line }
import ./main { play }
import ./team { hired }

with scenarios

test "a paid invoice isn't taken again, with no warning, under other punctuation" {
  play(() => {
    team = hired()
    team.deliver(team.order(), "DN-1", 100)
    team.release(team.bill(1001, "INV-7", line(10, 1, 2.00)))
    for number in ["INV 7", "INV7", "#INV.7"] {
      expect team.bill(1001, number, line(10, 1, 2.00)) fails e and e.code == "possible_repeat"
    }
  })
}
