// How much is waiting on each of a person's desks, for the badges in the navigation.
import server/backend { User }
import ./access
import ./billing
import ./indexes
import ./state { State }

// A desk that isn't theirs has 0.
pub data Workload { to_release: Int = 0, to_settle: Int = 0, shortages: Int = 0 }

export query workload(user: User, db: State) -> Workload {
  may = access.allowed(db, user)
  if may.is_empty() { return Workload {} }

  viewer = access.viewer(db, user)
  open = if viewer.sees_money { billing.open_invoices(db, viewer) } else { [] }
  var waiting = Workload {}
  if may.has(:handle_invoices) {
    waiting.to_release = open.count(it => not it.found.is_held() and it.own_part is none)
  }

  if may.has(:settle_gaps) { waiting.to_settle = open.count(it => it.found.needs_buyer()) }

  if may.has(:receive_goods) {
    waiting.shortages =
      viewer.summaries(db, indexes.active_orders(db)).count(order => order.short_units > 0)
  }

  waiting
}
