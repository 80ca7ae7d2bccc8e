// Lists the rules about orders that every save is checked against, under the names that the log
// gives them. `State.rules` and `State.invariants` call these.
import server/private_rows { Reader }
import server/saved_state { Checks, Tx }
import ./cross_order_rules
import ./order_rules { Actor }
import ./order_rules_spec { follows_rules, is_newly_placed }
import ./records { Order }
import ./state { State }

// ## Proved, and checked too

// Each of these is also in `follows_rules`, which is what's proved of every mutation.
pub fn guard_proved_rules(edit tx: Tx, before: State, after: State, reader: Reader, actor: Actor) {
  by_buyer = after.orders.all_changes(before.orders, (_, was, now) => {
    now?.read(reader) is some(order)
      and order_rules.only_buyers_order(was?.read(reader), order, actor)
  })

  tx.guard_rule("only a buyer places or changes an order, and nobody removes one", by_buyer)
  each_order_change(before, after, reader, (was, now) => {
    guard_who_does_what(edit tx, was, now, actor)
    guard_credits(edit tx, was, now)
    guard_releasing(edit tx, was, now, actor)
    guard_the_record(edit tx, was, now)
  })
}

fn guard_who_does_what(edit tx: Tx, was: Order, now: Order, actor: Actor) {
  tx.guard_rule(
    "only a buyer accepts a price gap or rejects an invoice",
    order_rules.only_buyers_settle_gaps(was, now, actor),
  )
  tx.guard_rule(
    "only the warehouse records or corrects a delivery",
    order_rules.only_the_warehouse_counts(was, now, actor),
  )
  tx.guard_rule(
    "only a clerk enters, voids, restores or releases an invoice",
    order_rules.only_clerks_handle_invoices(was, now, actor),
  )
  tx.guard_rule(
    "only a clerk enters or voids a credit",
    order_rules.only_clerks_handle_credits(was, now, actor),
  )
}

fn guard_credits(edit tx: Tx, was: Order, now: Order) {
  tx.guard_rule(
    "a credit takes something off, and after release only money",
    order_rules.credits_take_something_off(was, now),
  )
  tx.guard_rule(
    "a credit leaves an open invoice open, with no acceptance",
    order_rules.credits_end_acceptances(was, now),
  )
}

fn guard_releasing(edit tx: Tx, was: Order, now: Order, actor: Actor) {
  tx.guard_rule(
    "whoever recorded a delivery can't release an invoice that relies on it",
    order_rules.recorder_does_not_release(was, now, actor),
  )
  tx.guard_rule(
    "whoever accepted an invoice's price gap can't release it",
    order_rules.acceptor_does_not_release(was, now, actor),
  )
  tx.guard_rule(
    "units go to invoices in the order those were entered",
    order_rules.nobody_jumps_the_queue(was, now),
  )
  tx.guard_rule(
    "deliveries are used in the order they were recorded",
    order_rules.no_delivery_is_skipped(was, now),
  )
}

fn guard_the_record(edit tx: Tx, was: Order, now: Order) {
  tx.guard_rule("a delivery note counts once on an order", order_rules.notes_count_once(was, now))
  tx.guard_rule(
    "a closed order takes no deliveries",
    order_rules.closed_takes_no_deliveries(was, now),
  )
  tx.guard_rule(
    "an order in use keeps its supplier, item, pack size and price",
    order_rules.locks_terms_in_use(was, now),
  )
  tx.guard_rule(
    "an invoice is restored only on the deal that it was voided on",
    order_rules.restoring_keeps_the_deal(was, now),
  )
  tx.guard_rule("nothing is erased", order_rules.nothing_is_erased(was, now))
}

// Each walks the orders by itself, so that a start which fails can name the order that broke it.
pub fn guard_invariants(edit checks: Checks, before: State, after: State, reader: Reader) {
  // A desk's buttons go by the number inside an order, so they'd act on another if that differed.
  is_in_place =
    after.orders.all_changes(before.orders, (number, _, now) => now?.read(reader)?.number == number)
  checks.guard_rule("an order is saved under its own number", is_in_place)
  checks.guard_rule(
    "we pay only for what we ordered",
    all_changed_orders(before, after, reader, order_rules.pays_only_for_ordered),
  )
  checks.guard_rule(
    "we pay only for what we received",
    all_changed_orders(before, after, reader, order_rules.pays_only_for_received),
  )
  checks.guard_rule(
    "no unit pays for two invoices",
    all_changed_orders(before, after, reader, order_rules.no_unit_pays_twice),
  )
  checks.guard_rule(
    "we pay only a price that a buyer agreed to",
    all_changed_orders(before, after, reader, order_rules.pays_only_agreed_prices),
  )
}

pub spec fn orders_follow_rules(before: State, after: State, reader: Reader, actor: Actor) -> Bool {
  every number: Int {
    (old_row, new_row) = (before.orders.row(number), after.orders.row(number))
    identical(old_row, new_row)
      or (new_row is some(saved)
        and saved.read(reader) is some(now)
        and if old_row is some(stored) {
          stored.read(reader) is some(was) and follows_rules(was, now, actor)
        } else {
          now.number == number and is_newly_placed(now, actor)
        })
  }
}

// ## Checked, but only tested

pub fn guard_tested_rules(edit tx: Tx, before: State, after: State, reader: Reader) {
  each_order_change(before, after, reader, (was, now) => {
    guard_across_orders(edit tx, after, reader, was, now)
  })

  is_filled_in = after.orders.all_changes(before.orders, (_, was, now) => {
    now?.read(reader) is some(order) and order_rules.new_text_is_visible(was?.read(reader), order)
  })

  tx.guard_rule("no name, number or reason is left blank", is_filled_in)
}

fn guard_across_orders(edit tx: Tx, db: State, reader: Reader, was: Order, now: Order) {
  tx.guard_rule(
    "an invoice counts once on an order",
    cross_order_rules.invoices_count_once(was, now),
  )
  tx.guard_rule(
    "a supplier's invoice is on one order only",
    cross_order_rules.invoices_are_on_one_order(db, was, now),
  )
  tx.guard_rule(
    "a supplier's credit counts once",
    cross_order_rules.credits_count_once(db, was, now),
  )
  tx.guard_rule(
    "a possible repeat of an invoice has a reason",
    cross_order_rules.repeated_invoices_have_reasons(db, reader, was, now),
  )
  tx.guard_rule(
    "restoring doesn't override a later rejection",
    cross_order_rules.restorings_respect_rejections(db, reader, was, now),
  )
  tx.guard_rule(
    "a possible repeat of a delivery has a reason",
    cross_order_rules.repeated_deliveries_have_reasons(db, was, now),
  )
}

// ## Walking a change

// Calls `visit` with each order that changed, as it was and as it is. A new order is compared with
// an empty one, so that it can't arrive with deliveries or invoices that skip the rules. One that
// was removed, or can't be read, has already broken the first of the proved rules.
fn each_order_change(before: State, after: State, reader: Reader, visit: fn(Order, Order)) {
  _ = after.orders.all_changes(before.orders, (_, old_row, new_row) => {
    now = new_row?.read(reader) else return true
    if old_row?.read(reader) is some(was) {
      visit(was, now)
    } else {
      visit(Order { number: now.number, terms: now.terms, placed: now.placed }, now)
    }

    true
  })
}

fn all_changed_orders(
  before: State,
  after: State,
  reader: Reader,
  rule: fn(Order) -> Bool,
) -> Bool {
  after.orders.all_changes(
    before.orders,
    (_, _, now) => now?.read(reader) is some(order) and rule(order),
  )
}
