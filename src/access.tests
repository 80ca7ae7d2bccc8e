import calls { Edit, Seen }
import extra/data_table { Query }
import server/access_test { Customer }
import server/scenarios { anonymous }
import server/two_worlds
import ../share/job { Job }
import ../share/packs { line }
import ./account { joined, signed_in }
import ./credits
import ./deliveries { Count }
import ./main { play }
import ./orders
import ./payables
import ./people { invited }
import ./records { Bill, CreditNote }
import ./team { day, hired, receipt, Team, terms }

// This finds each export by itself, including any that's added later, and fails if someone can use
// one that isn't for their job. Everyone works on the same orders, so all routes are shared.
test "each route refuses those whose job it isn't" with scenarios {
  set_time_limit(5m)
  access_test.run(play, set_up_users, [:shared("/*")])
}

// Each of these plays a scene twice, changing only a secret, and fails if any route then sends an
// outsider something different.
test "only an admin can tell what a member's email address is" with scenarios {
  set_time_limit(5m)
  two_worlds.run(play, worlds => {
    (admin, (bo, _)) = (signed_in("admin"), invited("bo"))
    _ = worlds.secretly_either(
      owner: admin,
      outsiders: [bo, anonymous()],
      () => admin.post_call(Server.people.invite("Ann", "ann@example.com", [])),
      () => admin.post_call(Server.people.invite("Ann", "amy@example.com", [])),
    )
  })
}

test "the warehouse can't tell an order's price" with scenarios {
  set_time_limit(5m)
  two_worlds.run(play, worlds => {
    team = hired()
    _ = team.order()
    _ = worlds.secretly_either(
      owner: team.buyer,
      outsiders: [team.warehouse],
      () => team.buyer.post_call(Server.orders.place(terms(ordered: line(10, 24, 24.00)))),
      () => team.buyer.post_call(Server.orders.place(terms(ordered: line(10, 24, 96.00)))),
    )
    _ = team.bill(1002, "A-1", line(5, 1, 1.00))

    // The order of a list could give the price away too.
    _ = team.warehouse.send(Server.orders.list(Query { sort: "total" }))

    // So could an edit that guesses at it.
    guess = terms(ordered: line(10, 24, 24.00))
    _ = team.warehouse.post_call(Server.orders.amend(1002, Edit.of(guess, guess)))

    // Their own mutations are handed the whole order, so try those, and their refusals.
    recording = Server.deliveries.record(team.label(1002), receipt("DN-1", 9))
    for status in [200, 400] {
      expect team.warehouse.post_call(recording).status() == status
    }

    _ = team.warehouse.send(Server.deliveries.possible_repeats(1001, receipt("DN 1", 9)))
    counted = Seen.of(Count { order: 1002, position: 0, units: 9 })
    for (units, status) in [(10, 400), (8, 200)] {
      expect team.warehouse.post_call(Server.deliveries.correct(counted, units, "Torn")).status()
        == status
    }
  })
}

test "the warehouse can't tell an invoice's number, price or date" with scenarios {
  set_time_limit(5m)
  two_worlds.run(play, worlds => {
    team = hired()
    order = team.label(team.order())
    exact = Bill { number: "A-1", line: line(5, 2, 4.00), due_on: day(1) }
    dearer = Bill { number: "B-2", line: line(10, 1, 3.00), due_on: day(2) }
    _ = worlds.secretly_either(
      owner: team.clerk,
      outsiders: [team.warehouse],
      () => team.clerk.post_call(Server.payables.enter(order, exact)),
      () => team.clerk.post_call(Server.payables.enter(order, dearer)),
    )
  })
}

test "the warehouse can't tell a credit's number or amount" with scenarios {
  set_time_limit(5m)
  two_worlds.run(play, worlds => {
    team = hired()
    id = team.invoice_a(delivered: 237)
    releasing = Server.payables.release(team.seen(id))
    restoring = Server.payables.restore(team.voided(id), "Oops")
    exact = CreditNote { number: "CN-1", units: 2, amount: 4.00 }
    other = CreditNote { number: "X-2", units: 2, amount: 9.00 }
    _ = worlds.secretly_either(
      owner: team.clerk,
      outsiders: [team.warehouse],
      () => team.clerk.post_call(Server.credits.enter(id, exact)),
      () => team.clerk.post_call(Server.credits.enter(id, other)),
    )
    _ = team.warehouse.post_call(releasing)
    _ = team.warehouse.post_call(restoring)
  })
}

// Each job is refused everything but what's listed for it, so a new route is tested too.
const own_account = "/_calls/account/* /_calls/reset/* /_calls/session /_calls/sign_out /_calls/changes /_calls/desks/workload"

const see_goods = "/_calls/orders/list /_calls/orders/one"

const see_money = "/_calls/invoices/* /_calls/register/*"

fn all_but(routes: [Str]) -> Text { "/_calls/* except {own_account} {routes.join(" ")}" }

// This is called for each of two names, on one server. If the test can't make an export work, it
// prints a line to add here.
fn set_up_users(name: Str) -> Customer {
  team = Team {
    buyer: invited("buyer-{name}", [:buyer]).0,
    warehouse: invited("warehouse-{name}", [:warehouse]).0,
    clerk: invited("clerk-{name}", [:clerk]).0,
  }

  (admin, jobless, signed_out) = (signed_in("admin"), joined(name), joined("old-{name}"))
  expect signed_out.post("/_calls/sign_out", "").status() == 204
  (leaver, leaver_id) = invited("left-{name}", Job.all)
  admin.send(Server.people.set_disabled(leaver_id, true))
  do_some_work(team, name)

  Customer {
    people: [copy team.buyer, copy team.clerk, copy team.warehouse],
    staff: [copy admin],
    staff_only: ["/_calls/people/*"],
    refused: [
      (copy team.buyer, all_but([see_goods, see_money, "/_calls/orders/* /_calls/gaps/*"])),
      (copy team.clerk, all_but([see_goods, see_money, "/_calls/payables/* /_calls/credits/*"])),
      (copy team.warehouse, all_but([see_goods, "/_calls/deliveries/*"])),
      (admin, all_but(["/_calls/people/*"])),
      (jobless, all_but([])),
      (leaver, all_but([])),
      (signed_out, "/_calls/account/profile"),
    ],
  }
}

fn do_some_work(team: Team, name: Str) {
  number = team.order(terms(supplier: name))
  team.deliver(number, name, 100)
  team.release(team.bill(number, "{name}-1", line(10, 1, 2.00)))
  _ = team.bill(number, "{name}-2", line(10, 1, 2.00))
  team.void(team.bill(number, "{name}-4", line(10, 1, 2.00)))
  team.credit(team.bill(number, "{name}-3", line(10, 1, 3.00)), name, 1, 3.00)
}
