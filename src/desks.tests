import calls { Seen }
import test_tabs { css }
import server/scenarios { kill, start, wait }
import ../share/packs { line }
import ./account { joined }
import ./deliveries { Count }
import ./gaps
import ./main { play }
import ./payables
import ./team { hired, Team, terms }

with scenarios

test "each person lands on their desk, whose count follows what the others do" with test_tabs {
  play(() => {
    team = hired()
    (clerk, buyer, warehouse) =
      (team.clerk.open_tab("/"), team.buyer.open_tab("/"), team.warehouse.open_tab("/"))
    expect [clerk, buyer, warehouse].map(tab => tab.address())
      == ["/payables", "/gaps", "/receiving"]

    team.deliver(team.order(), "DN-1", 3)
    _ = team.order()
    for number in 1..=3 { _ = team.bill(1001, "A-{number}", line(1, 1, 2.00)) }
    for number in 4..=5 { _ = team.bill(1001, "A-{number}", line(1, 1, 3.00)) }
    wait(15s)
    expect clerk.texts(css(".shell > header nav a")) == ["Payables 3", "Orders", "Invoices"]
    expect buyer.texts(css(".shell > header nav a")) == ["Price gaps 2", "Orders", "Invoices"]
    expect warehouse.texts(css(".shell > header nav a")) == ["Receiving 1", "Orders"]
  })
}

// How many invoices the clerks and the buyers have, and how many units the warehouse is waiting
// for.
fn on_desks(team: Team) -> (Int, Int, Int) {
  (
    team.clerk.send(Server.payables.open_invoices()).size,
    team.buyer.send(Server.gaps.waiting()).size,
    team.warehouse.send(Server.deliveries.awaited()).sum(order => order.missing_units),
  )
}

test "a finished order comes back to the desks when there's more to do, even after a restart" {
  play(() => {
    team = hired()
    team.deliver(team.order(), "DN-1", 240)
    team.release(team.bill(1001, "A-1", line(200, 1, 2.00)))
    expect on_desks(team) == (0, 0, 0)

    dearer = team.bill(1001, "A-2", line(1, 1, 3.00))
    kill()
    start([])
    expect on_desks(team) == (1, 1, 0)
    team.clerk.send(Server.payables.void(dearer, "Typo"))
    expect on_desks(team) == (0, 0, 0)

    counted = Seen.of(Count { order: 1001, position: 0, units: 240 })
    team.warehouse.send(Server.deliveries.correct(counted, 239, "Torn"))
    expect on_desks(team) == (0, 0, 1)
    team.deliver(1001, "DN-2", 1)
    expect on_desks(team) == (0, 0, 0)

    raised = terms(ordered: line(11, 24, 48.00))
    team.amend(1001, terms(), raised)
    expect on_desks(team) == (0, 0, 24)
  })
}

test "someone with no job is told to ask for one, wherever they go" with test_tabs {
  play(() => {
    tab = joined("ann").open_tab(each("/", "/orders", "/invoices/1001/0"))
    expect tab.is_visible("You don't have a job here yet. Ask an admin to give you one.")
  })
}
