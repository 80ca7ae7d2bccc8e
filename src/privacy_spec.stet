// What the warehouse may know, which privacy.stet proves is all that they're told. None of this is
// built or run.
import ../share/packs { Line }
import ./desks_spec { is_summary_of, needs_work }
import ./goods { OrderSummary }
import ./matching_spec {
  all_units_short, all_unpaid_units, left_on_order, net_units, units_ahead, units_delivered,
  units_paid, units_released, unpaid_units,
}
import ./records { Order, Terms }
import ./state { is_ascending, only_deliveries_changed, State }

// This lists what isn't secret, so a field that's added later is secret unless it's put here. The
// two may differ in any price, and in their invoices, apart from how many units those have used or
// are waiting for.
pub spec fn look_alike(one: Order, other: Order) -> Bool {
  one.number == other.number
    and one.terms.supplier == other.terms.supplier
    and one.terms.item == other.terms.item
    and one.terms.line.packs == other.terms.line.packs
    and one.terms.due_on == other.terms.due_on
    and one.is_closed == other.is_closed
    and have_same_deliveries(one, other)
    and every at: Int { units_paid(one, at) == units_paid(other, at) }
    and all_units_short(one) == all_units_short(other)
}

// Their turns may differ, since those count the changes to invoices too.
pub spec fn have_same_deliveries(one: Order, other: Order) -> Bool {
  claim if result { units_delivered(one) == units_delivered(other) }

  one.deliveries.size == other.deliveries.size and every at, delivery in one.deliveries {
    twin = other.deliveries[at]
    delivery.receipt == twin.receipt
      and delivery.recorded.user_id == twin.recorded.user_id
      and delivery.recorded.at == twin.recorded.at
      and delivery.repeat_reason == twin.repeat_reason
      and delivery.units() == twin.units()
      and delivery.corrections.last()?.decision.reason == twin.corrections.last()?.decision.reason
  }
}

// The proofs would pass with nothing kept secret if `look_alike` asked for too much. So this shows
// that it allows any price on the order, and any bills and credits that leave as many units.
pub proof fn prices_and_bills_are_secret(one: Order, other: Order) {
  require identical(other, Order {
    ..one,
    terms: other.terms,
    amendments: other.amendments,
    invoices: other.invoices,
  })

  require other.terms
    == Terms { ..one.terms, line: Line { ..one.terms.line, price: other.terms.line.price } }
  require other.invoices.size == one.invoices.size
  require every at, invoice in one.invoices {
    net_units(other.invoices[at]) == net_units(invoice)
      and identical(other.invoices[at].status, invoice.status)
  }

  claim look_alike(one, other)

  prove every at: Int { units_paid(one, at) == units_paid(other, at) }
  prove is_billed_alike(one, other)
  prove every at in 0..one.deliveries.size { unpaid_units(one, at) == unpaid_units(other, at) }
}

// Each order is under its own number, as `State.invariants` makes sure.
pub spec fn differ_only_in_secrets(db: State, other: State) -> Bool {
  identical(db.names, other.names) and identical(db.jobs, other.jobs) and every number: Int {
    (db.orders.row(number) is none and other.orders.row(number) is none)
      or (db.order(number) is some(order)
        and other.order(number) is some(twin)
        and order.number == number
        and look_alike(order, twin))
  }
}

// This doesn't call `access.may_see_money`, or a slip there would change the rule along with the
// code.
pub spec fn is_kept_from(user_id: Str, db: State, other: State) -> Bool {
  not db.has_job(user_id, :buyer)
    and not db.has_job(user_id, :clerk)
    and differ_only_in_secrets(db, other)
}

// A mutation mustn't copy a secret to where a later call would show it. Lowering a count does show
// how many units had been billed, since those go short, so the two stores have to agree on that.
pub spec fn stays_secret(was: State, twin_was: State, now: State, twin_now: State) -> Bool {
  if bill_as_many_units(was, twin_was) {
    differ_only_in_secrets(now, twin_now) and bill_as_many_units(now, twin_now)
  }
}

spec fn bill_as_many_units(db: State, other: State) -> Bool {
  every number: Int {
    if db.order(number) is some(order) and other.order(number) is some(twin) {
      is_billed_alike(order, twin)
    }
  }
}

spec fn is_billed_alike(order: Order, twin: Order) -> Bool {
  units_ahead(order, order.invoices.size) == units_ahead(twin, twin.invoices.size)
    and units_released(order) == units_released(twin)
}

// ## Lemmas
// A proof doesn't know that walks of two tables go in step. These show it from the order of the
// keys.

pub proof fn same_numbers(one: [Int], other: [Int]) {
  require is_ascending(one) and is_ascending(other)
  require every number: Int { one.has(number) == other.has(number) }

  claim identical(one, other)
}

pub spec fn is_by_number(rows: [OrderSummary]) -> Bool {
  every later, row in rows {
    every earlier in 0..later { rows[earlier].label.number < row.label.number }
  }
}

pub spec fn are_among(
  rows: [OrderSummary],
  others: [OrderSummary],
  is_shown: fn(OrderSummary) -> Bool,
) -> Bool {
  every row in rows {
    if is_shown(row) {
      any twin in others { identical(row, twin) }
    }
  }
}

pub proof fn same_rows_shown(
  one: [OrderSummary],
  other: [OrderSummary],
  is_shown: fn(OrderSummary) -> Bool,
) {
  require is_by_number(one) and is_by_number(other)
  require are_among(one, other, is_shown) and are_among(other, one, is_shown)

  claim identical(one.filter(is_shown), other.filter(is_shown))

  same_members_sorted(
    one.filter(is_shown),
    other.filter(is_shown),
    (a, b) => a.label.number < b.label.number,
  )
}

pub spec fn are_active_rows(db: State, numbers: [Int], rows: [OrderSummary]) -> Bool {
  is_ascending(numbers)
    and every number: Int {
      numbers.has(number) == (db.order(number) is some(order) and needs_work(order))
    }
    and rows.size == numbers.size
    and every at, row in rows {
      db.order(numbers[at]) is some(order) and is_summary_of(order, row) and row.price is none
    }
}

// Which orders are active depends on their invoices, but which of those lack units doesn't.
pub proof fn same_lacking_rows(
  db: State,
  numbers: [Int],
  rows: [OrderSummary],
  other: State,
  twin_numbers: [Int],
  twin_rows: [OrderSummary],
) {
  require differ_only_in_secrets(db, other)
  require are_active_rows(db, numbers, rows) and are_active_rows(other, twin_numbers, twin_rows)

  claim is_by_number(rows)
    and are_among(rows, twin_rows, row => row.missing_units > 0 or row.short_units > 0)

  prove every at, row in rows {
    if row.missing_units > 0 or row.short_units > 0 { twin_numbers.has(numbers[at]) }
  }

  prove every at, row in rows {
    every twin_at, twin in twin_rows {
      if numbers[at] == twin_numbers[twin_at] { identical(row, twin) }
    }
  }
}

pub proof fn same_deliveries_keep_secrets(
  was: State,
  twin_was: State,
  now: State,
  twin_now: State,
  number: Int,
) {
  require differ_only_in_secrets(was, twin_was)
  require only_deliveries_changed(was, now, number)
    and only_deliveries_changed(twin_was, twin_now, number)
  require now.order(number) is some(one)
    and twin_now.order(number) is some(other)
    and have_same_deliveries(one, other)

  claim stays_secret(was, twin_was, now, twin_now)

  if bill_as_many_units(was, twin_was)
      and now.order(number) is some(order)
      and twin_now.order(number) is some(twin) {
    prove is_billed_alike(order, twin)
    prove every at in 0..order.deliveries.size { unpaid_units(order, at) == unpaid_units(twin, at) }
    prove all_unpaid_units(order) == all_unpaid_units(twin)
    prove left_on_order(order) == left_on_order(twin)
    prove look_alike(order, twin)
  }
}
