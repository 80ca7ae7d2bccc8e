// What the server saves. Rows are held in memory, and each change is checked against the rules and
// synced to a log on disk before the reply is sent.
import server/members
import server/private_rows { Private }
import server/saved_state
import server/store
import ../share/job { Job }
import ./indexes { OrderIndexes }
import ./order_rules { Actor }
import ./records { Order, Stamp }
import ./roles { Role }
import ./store_rules

// A form shows the message that follows each `where`.
pub type UserName = Text
  where not it.is_blank() and it.char_count() <= 100, "Enter a name of up to 100 characters."

pub type State {
  // By user id. Show these to others, and not email addresses.
  pub names: store.Table<Text, UserName> = store.Table(),
  pub jobs: store.Table<Text, List<Job>> = store.Table(),  // by user id

  // By number. An order has prices and invoices, so only access.stet can look inside one.
  pub orders: store.Table<Int, Private<Order>, store.InMemory, OrderIndexes> = store.Table(),

  // The turn of the next change to an order, for its stamps.
  pub readonly next_turn: Turn = 1,
}

// Each comes after the stamps that have no turn, which count as 0.
pub type Turn = Int where it >= 1

// The owner of every order.
pub const company = "company"

pub State is store.Tables

pub fn State.has_job(self, user_id: Str, job: Job) -> Bool {
  // The rules and the code both call this, so only this claim would notice a mistake in it.
  claim result == (@jobs.row(user_id) is some(given) and given.has(job))

  @jobs.get(user_id)?.has(job) else false
}

pub fn State.name_of(self, user_id: Str) -> Text { @names.get(user_id) else "" }

// The order that's saved under this number. Only a claim can call this.
pub spec fn State.order(self, number: Int) -> Order? {
  stored = try @orders.row(number)
  copy stored.read(private_rows.read_as(company))
}

pub fn State.all_orders(self) -> List<Int> {
  claim is_ascending(result)
  claim every number: Int { result.has(number) == (@orders.row(number) is not none) }

  @orders.all().keys()
}

pub spec fn is_ascending(numbers: [Int]) -> Bool {
  every later, number in numbers {
    every earlier in 0..later { numbers[earlier] < number }
  }
}

pub fn State.save_order(edit self, number: Int, take order: Order) {
  @orders.put(number, Private(company, order))
}

pub spec fn only_deliveries_changed(was: State, now: State, number: Int) -> Bool {
  identical(now.names, was.names)
    and identical(now.jobs, was.jobs)
    and now.orders.differs_only_at(was.orders, number)
    and was.order(number) is some(before)
    and now.order(number) is some(after)
    and identical(after, Order { ..before, deliveries: after.deliveries })
}

// `is_expected` is given the order as it was and as it is.
pub spec fn only_order_changed(
  was: State,
  now: State,
  number: Int,
  is_expected: fn(Order, Order) -> Bool,
) -> Bool {
  now.orders.differs_only_at(was.orders, number)
    and was.order(number) is some(before)
    and now.order(number) is some(after)
    and is_expected(before, after)
}

pub const database = saved_state.Database<State>.new()

// Users sign in with an email address that they've shown is theirs. Their session is in a cookie.
pub const store_options: saved_state.Options = saved_state.Options {
  members: members.Options {
    token_transport: :cookie,
    names: :confirmed_emails,
    // So that an admin who leaves can be removed by another. Any admin can then demote or disable
    // the rest, so say that in your README.
    top_role: Role.admin.rank(),
  },
}

pub State is saved_state.Stored {
  keeps_members = true
  keeps_jobs = true
  staff_role = Role.admin.rank()  // The lowest rank for an export that takes `Staff`.

  // This is part of every change, so no mutation can leave its turn for another to share.
  fn add_to_change(before: State, edit after: State, edit _tx: saved_state.Tx) {
    if not is_unchanged(after.orders, before.orders) { after.next_turn += 1 }
  }

  // This runs after every change, whichever mutation made it. If a rule is broken, nothing is
  // saved.
  fn rules(before: State, after: State, edit tx: saved_state.Tx) {
    State { names, jobs, orders: _, next_turn: _ } = after
    is_admin = roles.is_admin(tx.role)

    only_own_name = names.all_changes(before.names, (member_id, _, _) => member_id == tx.user_id)
    tx.guard_rule("only an admin can set someone else's name", only_own_name or is_admin)

    same_jobs = is_unchanged(jobs, before.jobs)
    kept_jobs = tx.keeps_rule("only an admin gives out jobs", same_jobs or is_admin)
    proved require kept_jobs

    (reader, actor) = (private_rows.read_as(company), before.actor(tx))
    store_rules.guard_proved_rules(edit tx, before, after, reader, actor)
    store_rules.guard_tested_rules(edit tx, before, after, reader)

    // No mutation breaks one of the proved rules, or one of the invariants. `stet prove` shows
    // that, for any that's added later too.
    if not tx.skips_proof {
      proved require store_rules.orders_follow_rules(before, after, reader, actor)
      proved require uses_up_its_turn(before, after)
    }
  }

  // These run after every change too, and on all the saved orders when a new release starts.
  fn invariants(before: State, after: State, edit checks: saved_state.Checks) {
    store_rules.guard_invariants(edit checks, before, after, private_rows.read_as(company))
  }
}

fn is_unchanged<K: store.SavedKey, V: Copy + Owned + Equal, By: store.Indexes<K, V>>(
  now: store.Table<K, V, store.InMemory, By>,
  was: store.Table<K, V, store.InMemory, By>,
) -> Bool {
  // This is false at the first row that was added, edited or removed.
  now.all_changes(was, (_, _, _) => false)
}

// So whatever a later change stamps comes after all that this one did.
spec fn uses_up_its_turn(before: State, after: State) -> Bool {
  after.next_turn >= before.next_turn and every number: Int {
    identical(before.orders.row(number), after.orders.row(number))
      or after.next_turn > before.next_turn
  }
}

// What this change signs its work with.
pub fn State.stamp(self, tx: saved_state.Tx) -> Stamp {
  claim result.user_id == tx.user_id and result.at == tx.now and result.turn == @next_turn

  // It comes after whatever was saved before it, with a turn or without, at any time at all.
  claim every earlier: Stamp {
    if earlier.turn == 0 or earlier.turn < @next_turn {
      result.is_since(earlier) and not earlier.is_since(result)
    }
  }

  Stamp { user_id: tx.user_id, at: tx.now, turn: @next_turn }
}

pub fn State.actor(self, tx: saved_state.Tx) -> Actor {
  // The rules and the code share this too. It's the caller, with just the jobs that they were
  // given.
  claim result.stamp == @stamp(tx)
  spec given = @jobs.row(tx.user_id) else []
  claim result.is_buyer == given.has(:buyer)
  claim result.is_warehouse == given.has(:warehouse)
  claim result.is_clerk == given.has(:clerk)

  id = tx.user_id
  Actor {
    stamp: @stamp(tx),
    is_buyer: @has_job(id, :buyer),
    is_warehouse: @has_job(id, :warehouse),
    is_clerk: @has_job(id, :clerk),
  }
}
