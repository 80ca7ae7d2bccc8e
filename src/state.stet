// What the server saves, and the rules that it follows. Rows are held in memory, and each change is
// synced to a log on disk before the reply is sent.
import server/members
import server/private_rows { Private, Reader }
import server/saved_state
import server/store
import ../share/job { Job }
import ./cross_order_rules
import ./indexes { OrderIndexes }
import ./order_rules { Actor }
import ./order_rules_spec { follows_rules, is_newly_placed }
import ./records { Order, Stamp }
import ./roles { Role }

// A form shows the message that follows each `where`.
pub type UserName = Text
  where not it.is_blank() and it.char_count() <= 100, "Enter a name of up to 100 characters."

pub type State {
  // By user id. Show these to others, and not email addresses.
  pub names: store.Table<Text, UserName> = store.Table(),
  pub jobs: store.Table<Text, List<Job>> = store.Table(),  // by user id

  // By number. An order has prices and invoices, so only access.stet can look inside one.
  pub orders: store.Table<Int, Private<Order>, store.InMemory, OrderIndexes> = store.Table(),

  // The turn of the next change to an order, for its stamps.
  pub readonly next_turn: Turn = 1,
}

// Each comes after the stamps that have no turn, which count as 0.
pub type Turn = Int where it >= 1

// The owner of every order.
pub const company = "company"

pub State is store.Tables

pub fn State.has_job(self, user_id: Str, job: Job) -> Bool {
  // The rules and the code both call this, so only this claim would notice a mistake in it.
  claim result == (@jobs.row(user_id) is some(given) and given.has(job))

  @jobs.get(user_id)?.has(job) else false
}

pub fn State.name_of(self, user_id: Str) -> Text { @names.get(user_id) else "" }

// The order that's saved under this number. Only a claim can call this.
pub spec fn State.order(self, number: Int) -> Order? {
  stored = try @orders.row(number)
  copy stored.read(private_rows.read_as(company))
}

pub fn State.all_orders(self) -> List<Int> {
  claim is_ascending(result)
  claim every number: Int { result.has(number) == (@orders.row(number) is not none) }

  @orders.all().keys()
}

pub spec fn is_ascending(numbers: [Int]) -> Bool {
  every later, number in numbers {
    every earlier in 0..later { numbers[earlier] < number }
  }
}

pub fn State.save_order(edit self, number: Int, take order: Order) {
  @orders.put(number, Private(company, order))
}

pub spec fn only_deliveries_changed(was: State, now: State, number: Int) -> Bool {
  identical(now.names, was.names)
    and identical(now.jobs, was.jobs)
    and now.orders.differs_only_at(was.orders, number)
    and was.order(number) is some(before)
    and now.order(number) is some(after)
    and identical(after, Order { ..before, deliveries: after.deliveries })
}

// `is_expected` is given the order as it was and as it is.
pub spec fn only_order_changed(
  was: State,
  now: State,
  number: Int,
  is_expected: fn(Order, Order) -> Bool,
) -> Bool {
  now.orders.differs_only_at(was.orders, number)
    and was.order(number) is some(before)
    and now.order(number) is some(after)
    and is_expected(before, after)
}

pub const database = saved_state.Database<State>.new()

// Users sign in with an email address that they've shown is theirs. Their session is in a cookie.
pub const store_options: saved_state.Options = saved_state.Options {
  members: members.Options {
    token_transport: :cookie,
    names: :confirmed_emails,
    // So that an admin who leaves can be removed by another. Any admin can then demote or disable
    // the rest, so say that in your README.
    top_role: Role.admin.rank(),
  },
}

pub State is saved_state.Stored {
  keeps_members = true
  keeps_jobs = true
  staff_role = Role.admin.rank()  // The lowest rank for an export that takes `Staff`.

  // This is part of every change, so no mutation can leave its turn for another to share.
  fn add_to_change(before: State, edit after: State, edit _tx: saved_state.Tx) {
    if not after.orders.all_changes(before.orders, (_, _, _) => false) { after.next_turn += 1 }
  }

  // This runs after every change, whichever mutation made it. If a rule is broken, nothing is
  // saved.
  fn rules(before: State, after: State, edit tx: saved_state.Tx) {
    State { names, jobs, orders, next_turn: _ } = after
    is_admin = roles.is_admin(tx.role)

    only_own_name = names.all_changes(before.names, (member_id, _, _) => member_id == tx.user_id)
    tx.guard_rule("only an admin can set someone else's name", only_own_name or is_admin)

    same_jobs = jobs.all_changes(before.jobs, (_, _, _) => false)
    kept_jobs = tx.keeps_rule("only an admin gives out jobs", same_jobs or is_admin)
    proved require kept_jobs

    (reader, actor) = (private_rows.read_as(company), before.actor(tx))

    by_buyer = orders.all_changes(before.orders, (_, was, now) => {
      now?.read(reader) is some(order)
        and order_rules.only_buyers_order(was?.read(reader), order, actor)
    })

    tx.guard_rule("only a buyer places or changes an order, and nobody removes one", by_buyer)

    gaps_by_buyer = all_order_changes(
      before,
      after,
      reader,
      (was, now) => order_rules.only_buyers_settle_gaps(was, now, actor),
    )
    tx.guard_rule("only a buyer accepts a price gap or rejects an invoice", gaps_by_buyer)

    by_warehouse = all_order_changes(
      before,
      after,
      reader,
      (was, now) => order_rules.only_the_warehouse_counts(was, now, actor),
    )
    tx.guard_rule("only the warehouse records or corrects a delivery", by_warehouse)

    by_clerk = all_order_changes(
      before,
      after,
      reader,
      (was, now) => order_rules.only_clerks_handle_invoices(was, now, actor),
    )
    tx.guard_rule("only a clerk enters, voids, restores or releases an invoice", by_clerk)

    credits_by_clerk = all_order_changes(
      before,
      after,
      reader,
      (was, now) => order_rules.only_clerks_handle_credits(was, now, actor),
    )
    tx.guard_rule("only a clerk enters or voids a credit", credits_by_clerk)

    take_something =
      all_order_changes(before, after, reader, order_rules.credits_take_something_off)
    tx.guard_rule("a credit takes something off, and after release only money", take_something)

    end_acceptances = all_order_changes(before, after, reader, order_rules.credits_end_acceptances)
    tx.guard_rule("a credit leaves an open invoice open, with no acceptance", end_acceptances)

    by_another = all_order_changes(
      before,
      after,
      reader,
      (was, now) => order_rules.recorder_does_not_release(was, now, actor),
    )
    tx.guard_rule(
      "whoever recorded a delivery can't release an invoice that relies on it",
      by_another,
    )

    by_two_people = all_order_changes(
      before,
      after,
      reader,
      (was, now) => order_rules.acceptor_does_not_release(was, now, actor),
    )
    tx.guard_rule("whoever accepted an invoice's price gap can't release it", by_two_people)

    in_turn = all_order_changes(before, after, reader, order_rules.nobody_jumps_the_queue)
    tx.guard_rule("units go to invoices in the order those were entered", in_turn)

    none_skipped = all_order_changes(before, after, reader, order_rules.no_delivery_is_skipped)
    tx.guard_rule("deliveries are used in the order they were recorded", none_skipped)

    notes_are_new = all_order_changes(before, after, reader, order_rules.notes_count_once)
    tx.guard_rule("a delivery note counts once on an order", notes_are_new)

    stays_closed = all_order_changes(before, after, reader, order_rules.closed_takes_no_deliveries)
    tx.guard_rule("a closed order takes no deliveries", stays_closed)

    is_locked = all_order_changes(before, after, reader, order_rules.locks_terms_in_use)
    tx.guard_rule("an order in use keeps its supplier, item, pack size and price", is_locked)

    same_deal = all_order_changes(before, after, reader, order_rules.restoring_keeps_the_deal)
    tx.guard_rule("an invoice is restored only on the deal that it was voided on", same_deal)

    is_intact = all_order_changes(before, after, reader, order_rules.nothing_is_erased)
    tx.guard_rule("nothing is erased", is_intact)

    // No mutation breaks one of those rules about orders, or one of the invariants below.
    // `stet prove` shows that, for any that's added later too.
    if not tx.skips_proof {
      proved require orders_follow_rules(before, after, reader, actor)
      proved require uses_up_its_turn(before, after)
    }

    // That proof leaves these out.
    are_new = all_order_changes(before, after, reader, cross_order_rules.invoices_count_once)
    tx.guard_rule("an invoice counts once on an order", are_new)

    are_on_one_order = all_order_changes(
      before,
      after,
      reader,
      (was, now) => cross_order_rules.invoices_are_on_one_order(after, was, now),
    )
    tx.guard_rule("a supplier's invoice is on one order only", are_on_one_order)

    credits_are_new = all_order_changes(
      before,
      after,
      reader,
      (was, now) => cross_order_rules.credits_count_once(after, was, now),
    )
    tx.guard_rule("a supplier's credit counts once", credits_are_new)

    invoices_explained = all_order_changes(
      before,
      after,
      reader,
      (was, now) => cross_order_rules.repeated_invoices_have_reasons(after, reader, was, now),
    )
    tx.guard_rule("a possible repeat of an invoice has a reason", invoices_explained)

    respects_buyers = all_order_changes(
      before,
      after,
      reader,
      (was, now) => cross_order_rules.restorings_respect_rejections(after, reader, was, now),
    )
    tx.guard_rule("restoring doesn't override a later rejection", respects_buyers)

    deliveries_explained = all_order_changes(
      before,
      after,
      reader,
      (was, now) => cross_order_rules.repeated_deliveries_have_reasons(after, was, now),
    )
    tx.guard_rule("a possible repeat of a delivery has a reason", deliveries_explained)

    is_filled_in = orders.all_changes(before.orders, (_, was, now) => {
      now?.read(reader) is some(order) and order_rules.new_text_is_visible(was?.read(reader), order)
    })

    tx.guard_rule("no name, number or reason is left blank", is_filled_in)
  }

  // These run after every change too, and on all the saved orders when a new release starts.
  fn invariants(before: State, after: State, edit checks: saved_state.Checks) {
    reader = private_rows.read_as(company)

    // A desk's buttons go by the number inside an order, so they'd act on another if that differed.
    is_in_place = after.orders.all_changes(
      before.orders,
      (number, _, now) => now?.read(reader)?.number == number,
    )
    checks.guard_rule("an order is saved under its own number", is_in_place)

    is_ordered =
      all_order_changes(before, after, reader, (_, now) => order_rules.pays_only_for_ordered(now))
    checks.guard_rule("we pay only for what we ordered", is_ordered)

    is_received =
      all_order_changes(before, after, reader, (_, now) => order_rules.pays_only_for_received(now))
    checks.guard_rule("we pay only for what we received", is_received)

    pays_once =
      all_order_changes(before, after, reader, (_, now) => order_rules.no_unit_pays_twice(now))
    checks.guard_rule("no unit pays for two invoices", pays_once)

    is_agreed =
      all_order_changes(before, after, reader, (_, now) => order_rules.pays_only_agreed_prices(now))
    checks.guard_rule("we pay only a price that a buyer agreed to", is_agreed)
  }
}

// What this change signs its work with.
pub fn State.stamp(self, tx: saved_state.Tx) -> Stamp {
  claim result.user_id == tx.user_id and result.at == tx.now and result.turn == @next_turn

  // It comes after whatever was saved before it, with a turn or without, at any time at all.
  claim every earlier: Stamp {
    if earlier.turn == 0 or earlier.turn < @next_turn {
      result.is_since(earlier) and not earlier.is_since(result)
    }
  }

  Stamp { user_id: tx.user_id, at: tx.now, turn: @next_turn }
}

pub fn State.actor(self, tx: saved_state.Tx) -> Actor {
  // The rules and the code share this too. It's the caller, with just the jobs that they were
  // given.
  claim result.stamp == @stamp(tx)
  spec given = @jobs.row(tx.user_id) else []
  claim result.is_buyer == given.has(:buyer)
  claim result.is_warehouse == given.has(:warehouse)
  claim result.is_clerk == given.has(:clerk)

  id = tx.user_id
  Actor {
    stamp: @stamp(tx),
    is_buyer: @has_job(id, :buyer),
    is_warehouse: @has_job(id, :warehouse),
    is_clerk: @has_job(id, :clerk),
  }
}

// Tests `rule` on each order that changed, as it was and as it is. A new order is compared with an
// empty one, so that it can't arrive with deliveries or invoices that skip the rules.
fn all_order_changes(
  before: State,
  after: State,
  reader: Reader,
  rule: fn(Order, Order) -> Bool,
) -> Bool {
  after.orders.all_changes(before.orders, (_, old_row, new_row) => {
    now = new_row?.read(reader) else return false
    was = old_row?.read(reader)
      else return rule(Order { number: now.number, terms: now.terms, placed: now.placed }, now)
    rule(was, now)
  })
}

spec fn orders_follow_rules(before: State, after: State, reader: Reader, actor: Actor) -> Bool {
  every number: Int {
    (old_row, new_row) = (before.orders.row(number), after.orders.row(number))
    identical(old_row, new_row)
      or (new_row is some(saved)
        and saved.read(reader) is some(now)
        and if old_row is some(stored) {
          stored.read(reader) is some(was) and follows_rules(was, now, actor)
        } else {
          now.number == number and is_newly_placed(now, actor)
        })
  }
}

// So whatever a later change stamps comes after all that this one did.
spec fn uses_up_its_turn(before: State, after: State) -> Bool {
  after.next_turn >= before.next_turn and every number: Int {
    identical(before.orders.row(number), after.orders.row(number))
      or after.next_turn > before.next_turn
  }
}
