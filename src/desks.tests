import test_tabs { css }
import server/scenarios { wait }
import ../share/packs { line }
import ./account { joined }
import ./main { play }
import ./team { hired }

with scenarios

test "each person lands on their desk, whose count follows what the others do" with test_tabs {
  play(() => {
    team = hired()
    (clerk, buyer, warehouse) =
      (team.clerk.open_tab("/"), team.buyer.open_tab("/"), team.warehouse.open_tab("/"))
    expect [clerk, buyer, warehouse].map(tab => tab.address())
      == ["/payables", "/gaps", "/receiving"]

    team.deliver(team.order(), "DN-1", 3)
    _ = team.order()
    for number in 1..=3 { _ = team.bill(1001, "A-{number}", line(1, 1, 2.00)) }
    for number in 4..=5 { _ = team.bill(1001, "A-{number}", line(1, 1, 3.00)) }
    wait(15s)
    expect clerk.texts(css(".shell > header nav a")) == ["Payables 3", "Orders", "Invoices"]
    expect buyer.texts(css(".shell > header nav a")) == ["Price gaps 2", "Orders", "Invoices"]
    expect warehouse.texts(css(".shell > header nav a")) == ["Receiving 1", "Orders"]
  })
}

test "someone with no job is told to ask for one, wherever they go" with test_tabs {
  play(() => {
    tab = joined("ann").open_tab(each("/", "/orders", "/invoices/1001/0"))
    expect tab.is_visible("You don't have a job here yet. Ask an admin to give you one.")
  })
}
