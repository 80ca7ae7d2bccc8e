// A delivery that may have been recorded before is saved only with a reason.
import calls { Seen }
import tasks
import test_tabs { BrowserTab }
import server/scenarios { wait }
import ./deliveries { Count }
import ./main { play }
import ./people { invited }
import ./team { hired, receipt, rows, Team, terms, type_delivery }

with scenarios

test "a truckload isn't counted again, with no warning, on its own order or on another" {
  play(() => {
    team = hired()
    team.deliver(team.order(), "DN-5", 240)
    for (order, note) in [(1001, "DN 5"), (team.order(terms("gloves", "ACME")), "DN-5")] {
      expect team.deliver(order, note, 240) fails e and e.code == "possible_repeat"
    }

    team.deliver(team.order(terms("Tape")), "DN-5", 240)
  })
}

test "of two people who record alike notes at once, one is warned" {
  play(() => {
    team = hired()
    pair = [copy team.warehouse, invited("Di", [:warehouse]).0]
    _ = (team.order(), team.order())
    recordings = [
      Server.deliveries.record(team.label(1001), receipt("DN-5", 1)),
      Server.deliveries.record(team.label(each(1001, 1002)), receipt("DN 5", 1)),
    ]
    simulate(only: [], () => {
      replies = tasks.map_index(2, at => pair[at].post_call(recordings[at]))
      expect replies.map(it => it.status()).sorted() == [200, 400]
      expect replies.count(it => it.contains("possible_repeat")) == 1
    })
  })
}

// These say by hand which spellings are the same, and which are alike.
table Note | text: Str | same: Int | alike: Int {
  dashed   | "DN-5"    | 1         | 1
  lower    | "dn-5"    | 1         | 1
  spaced   | "DN 5"    | 2         | 1
  joined   | "DN5"     | 3         | 1
  padded   | "DN-05"   | 4         | 2
}

table Goods | supplier: Str | item: Str | same: Int {
  gloves    | "Acme"        | "Gloves"  | 1
  respelled | "ACME"        | "gloves"  | 1
  tape      | "Acme"        | "Tape"    | 2
  rival     | "Birch"       | "Gloves"  | 3
}

// Each is recorded as 2 units, and then corrected by those that were lost.
type Lost = Int where 0 <= it <= 2
data Truck { note: Note, goods: Goods, lost: Lost }

test "just the possible repeats of a delivery are stopped, whatever came before" (
  trucks: [Truck; 8],
) {
  set_time_limit(5m)
  play(() => {
    team = hired()
    orders = Goods.all.map(it => team.order(terms(it.item, it.supplier)))
    var recorded = List<Truck>()
    for truck in trucks {
      (order, note) = (orders[Int(truck.goods)], truck.note.text)
      repeats = recorded.filter(
        it => it.lost < 2
          and it.note.alike == truck.note.alike
          and it.goods.same == truck.goods.same
      )
      if repeats.any(it => it.note.same == truck.note.same and it.goods == truck.goods) {
        expect team.deliver_anyway(order, note, 2) fails e
          and e.message.contains("already recorded")
        continue
      }

      warning = team.warehouse.send(Server.deliveries.possible_repeats(order, receipt(note, 2)))
      expect warning.newest.map(it => (it.id.order, it.note_number, it.units)).reversed()
        == repeats.map(it => (orders[Int(it.goods)], Text(it.note.text), 2 - it.lost))

      if repeats.is_empty() {
        team.deliver(order, note, 2)
      } else {
        expect team.deliver(order, note, 2) fails e and e.code == "possible_repeat"
        team.deliver_anyway(order, note, 2)
      }

      if truck.lost > 0 {
        counted = Count { order, position: recorded.count(it => it.goods == truck.goods), units: 2 }
        team.warehouse.send(Server.deliveries.correct(Seen.of(counted), 2 - truck.lost, "Lost"))
      }

      recorded.push(truck)
    }
  })
}

// ## On the page

const why = "Why is this a different delivery?"

fn try_to_record(team: Team, order: Int, note_number: Str) -> BrowserTab {
  tab = team.warehouse.open_tab("/receiving")
  tab.click("Record a delivery on PO-{order}")
  type_delivery(tab, note_number, "3", "10")
  tab.click("Save delivery")
  tab
}

test "the warehouse is shown the earlier note, and the order's page gives their reason"
    with test_tabs {
  play(() => {
    team = hired()
    Team { ..team, warehouse: invited("Di", [:warehouse]).0 }.deliver(team.order(), "DN-5", 1_200)
    tab = try_to_record(team, team.order(terms("gloves", "ACME")), "DN 5")
    expect rows(tab, "Earlier deliveries") == ["DN-5 PO-1001 Di 1,200"]
    tab.click("Save delivery")
    expect tab.is_visible("Give a reason, in up to 500 characters.")

    tab.type(why, "One truck for both orders")
    tab.click("Save delivery")
    for person in [copy team.warehouse, copy team.clerk] {
      shown = rows(person.open_tab("/orders/1002"), "Deliveries")
      expect shown.size == 1
        and shown[0].starts_with(
          "DN 5 Possible repeat: One truck for both orders Mar 1, 2027 Wes 3 packs of 10 30"
        )
    }
  })
}

test "the warehouse is warned again of a note that came while they wrote their reason"
    with test_tabs {
  play(() => {
    team = hired()
    for units in 1..=10 { team.deliver_anyway(team.order(), "DN-5", units) }

    tab = try_to_record(team, 1001, "DN 5")
    expect rows(tab, "Earlier deliveries").size == 10 and not tab.screen().contains(" more.")
    tab.type(why, "Another truck")
    team.deliver_anyway(1001, "DN.5", 11)
    wait(15s)

    tab.click("Save delivery")
    shown = rows(tab, "Earlier deliveries")
    expect shown.size == 10 and shown[0] == "DN.5 PO-1001 Wes 11" and tab.is_visible("And 1 more.")
    expect tab.is_visible("This list has changed. Check it again before you save.")
    tab.click("Save delivery")
    expect tab.is_visible("Delivery recorded on PO-1001")
  })
}

test "someone who mends the note's number needs no reason, and it isn't marked" with test_tabs {
  play(() => {
    team = hired()
    team.deliver(team.order(), "DN-5", 120)
    tab = team.warehouse.open_tab("/receiving")
    tab.click("Record a delivery on PO-1001")
    type_delivery(tab, "DN 5", "5", "24")
    tab.click("Save delivery")
    expect rows(tab, "Earlier deliveries") == ["DN-5 PO-1001 Wes 120"]

    tab.type("Delivery note number", "DN-6")
    tab.click("Save delivery")
    tab.visit("/orders/1001")
    expect rows(tab, "Deliveries")[1].starts_with("DN-6 Mar 1, 2027 Wes 5 packs of 24 120")
    expect not tab.screen().contains("Possible repeat")
  })
}
