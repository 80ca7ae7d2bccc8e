// Proves that no reply to someone who is neither a buyer nor a clerk depends on a price, or on
// anything else that privacy_spec.stet keeps secret. Each function makes the same call on two
// stores that differ only in secrets, and claims that it ends the same way. Nothing calls these.
import calls { Edit, Seen }
import extra/data_table { Query }
import server/backend { Tx, User }
import ../share/packs { Amount, Line, Units }
import ./access { Viewer }
import ./account
import ./billing { InvoiceId, Standing }
import ./credits { CreditId }
import ./deliveries { Count }
import ./desks
import ./gaps { Gap }
import ./goods { OrderLabel }
import ./indexes
import ./invoices
import ./orders { Balance }
import ./payables { Voided }
import ./privacy_spec {
  differ_only_in_secrets, is_kept_from, same_deliveries_keep_secrets, same_lacking_rows,
  same_numbers, same_rows_shown, stays_secret,
}
import ./records { Bill, CreditNote, Reason, Receipt, Terms }
import ./register
import ./repeats { DeliveryId }
import ./state { State }

// A refusal could give a secret away too.
type Outcome<T, E> = replied(T) | refused(E)

fn outcome<T, E>(call: fn() -> T fails E) -> Outcome<T, E> {
  :replied(call() catch refusal { return :refused(refusal) })
}

// ## Queries

inline fn agree<T, E>(db: State, other: State, ask: fn(State) -> T fails E) -> ProofOnly<Bool> {
  reply = outcome(() => ask(db))
  twin = outcome(() => ask(other))
  proof_only(identical(reply, twin))
}

pub fn order_tells_nothing(user: User, db: State, other: State, number: Int) -> ProofOnly<Bool>
    fails nothing {
  proved require is_kept_from(user.id, db, other)
  claim result

  reply = outcome(() => orders.one(user, db, number))
  twin = outcome(() => orders.one(user, other, number))
  prove if reply is :replied(a) and twin is :replied(b) { identical(a.summary, b.summary) }
  prove if reply is :replied(a) and twin is :replied(b) {
    a.deliveries.size == b.deliveries.size
      and every i in 0..a.deliveries.size { identical(a.deliveries[i], b.deliveries[i]) }
  }

  proof_only(identical(reply, twin))
}

pub fn list_tells_nothing(user: User, db: State, other: State, query: Query) -> ProofOnly<Bool>
    fails nothing {
  proved require is_kept_from(user.id, db, other)
  claim result

  // These steps show that both runs have the same rows to search and sort.
  if outcome(() => access.viewer(db, user)) is :replied(viewer) {
    (numbers, twin_numbers) = (db.all_orders(), other.all_orders())
    proof same_numbers(numbers, twin_numbers)
    rows = outcome(() => viewer.summaries(db, numbers))
    twin_rows = outcome(() => viewer.summaries(other, twin_numbers))
    prove rows is :replied(a)
      and twin_rows is :replied(b)
      and a.size == b.size
      and every i in 0..a.size { identical(a[i], b[i]) }
  }

  reply = outcome(() => orders.list(user, db, query))
  twin = outcome(() => orders.list(user, other, query))
  proof_only(identical(reply, twin))
}

pub fn desk_tells_nothing(user: User, db: State, other: State) -> ProofOnly<Bool> fails nothing {
  proved require is_kept_from(user.id, db, other)
  claim result

  // These steps show that both runs keep the same rows, though they may start from others.
  if outcome(() => access.viewer(db, user)) is :replied(viewer) {
    (numbers, twin_numbers) = (indexes.active_orders(db), indexes.active_orders(other))
    rows = viewer.summaries(db, numbers) catch _ { return proof_only(false) }
    twin_rows = viewer.summaries(other, twin_numbers) catch _ { return proof_only(false) }
    proof same_lacking_rows(db, numbers, rows, other, twin_numbers, twin_rows)
    proof same_lacking_rows(other, twin_numbers, twin_rows, db, numbers, rows)
    proof same_rows_shown(rows, twin_rows, order => order.missing_units > 0)
    proof same_rows_shown(rows, twin_rows, order => order.short_units > 0)
    prove rows.count(order => order.short_units > 0)
      == twin_rows.count(order => order.short_units > 0)
  }

  desk = agree(db, other, it => deliveries.awaited(user, it))
  badges = agree(db, other, it => desks.workload(user, it))
  prove desk
  proof_only(desk and badges)
}

// Which notes a new one may repeat depends on no secret. Two proofs below start from this.
fn find_same_repeats(
  db: State,
  other: State,
  viewer: Viewer,
  label: OrderLabel,
  note: Str,
) -> ProofOnly<Bool> fails nothing {
  proved require differ_only_in_secrets(db, other)
  claim result

  numbers = indexes.orders_with_alike_note(db, label.supplier, label.item, note)
  twin_numbers = indexes.orders_with_alike_note(other, label.supplier, label.item, note)
  proof same_numbers(numbers, twin_numbers)
  rows = viewer.deliveries_of(db, numbers) catch _ { return proof_only(false) }
  twin_rows = viewer.deliveries_of(other, twin_numbers) catch _ { return proof_only(false) }
  prove every at in 0..rows.size {
    rows[at].size == twin_rows[at].size
      and every i in 0..rows[at].size { identical(rows[at][i], twin_rows[at][i]) }
  }

  prove every at in 0..rows.size { identical(rows[at], twin_rows[at]) }
  prove identical(rows, twin_rows)
  agree(db, other, it => repeats.earlier_deliveries(it, viewer, label, note))
}

pub fn warning_tells_nothing(
  user: User,
  db: State,
  other: State,
  order: Int,
  receipt: Receipt,
) -> ProofOnly<Bool> fails nothing {
  proved require is_kept_from(user.id, db, other)
  claim result

  if outcome(() => access.viewer(db, user)) is :replied(viewer)
      and outcome(() => viewer.summary(db, order)) is :replied(summary) {
    are_same = find_same_repeats(db, other, viewer, summary.label, receipt.note_number)
    prove are_same
  }

  agree(db, other, it => deliveries.possible_repeats(user, it, order, receipt))
}

// Every other query that takes the store. Add a case for each new one.
pub type OtherQuery =
  | profile
  | suppliers(typed: Text)
  | waiting_gaps
  | invoice_list(Query)
  | invoice(InvoiceId)
  | open_invoices
  | find_orders(search: Text)
  | order_to_bill(number: Int)
  | preview(number: Int, line: Line)
  | repeated_invoices(order: Int, bill: Bill)
  | restored_repeats(InvoiceId)
  | register
  | credit_preview(InvoiceId, Units, Amount)

pub fn other_queries_tell_nothing(
  user: User,
  db: State,
  other: State,
  asked: OtherQuery,
) -> ProofOnly<Bool> fails nothing {
  proved require is_kept_from(user.id, db, other)
  claim result

  match asked {
    :profile => agree(db, other, it => account.profile(user, it))
    :suppliers(typed) => agree(db, other, it => orders.suppliers(user, it, typed))
    :waiting_gaps => agree(db, other, it => gaps.waiting(user, it))
    :invoice_list(query) => agree(db, other, it => invoices.list(user, it, query))
    :invoice(id) => agree(db, other, it => invoices.one(user, it, id))
    :open_invoices => agree(db, other, it => payables.open_invoices(user, it))
    :find_orders(search) => agree(db, other, it => payables.find_orders(user, it, search))
    :order_to_bill(number) => agree(db, other, it => payables.order_to_bill(user, it, number))
    :preview(number, line) => agree(db, other, it => payables.preview(user, it, number, line))
    :repeated_invoices(order, bill) =>
      agree(db, other, it => payables.possible_repeats(user, it, order, bill))
    :restored_repeats(id) => agree(db, other, it => payables.repeats_on_restoring(user, it, id))
    :register => agree(db, other, it => register.as_csv(user, it))
    :credit_preview(id, units, amount) =>
      agree(db, other, it => credits.preview(user, it, id, units, amount))
  }
}

// ## Mutations

pub fn recording_tells_nothing(
  user: User,
  edit db: State,
  edit other: State,
  edit tx: Tx,
  seen: Seen<OrderLabel>,
  receipt: Receipt,
  reason: Reason?,
  warned_of: List<DeliveryId>,
) -> ProofOnly<Bool> fails nothing {
  proved require is_kept_from(tx.user_id, db, other)
  claim result

  if outcome(() => access.viewer(db, user)) is :replied(viewer) {
    are_same = find_same_repeats(db, other, viewer, seen.value, receipt.note_number)
    prove are_same
  }

  reply = outcome(() => deliveries.record(user, edit db, edit tx, seen, receipt, reason, warned_of))
  twin =
    outcome(() => deliveries.record(user, edit other, edit tx, seen, receipt, reason, warned_of))
  prove identical(reply, twin)
  if reply is :replied(_) {
    proof same_deliveries_keep_secrets(old db, old other, db, other, seen.value.number)
  }

  proof_only(identical(reply, twin) and stays_secret(old db, old other, db, other))
}

pub fn correcting_tells_nothing(
  edit db: State,
  edit other: State,
  edit tx: Tx,
  seen: Seen<Count>,
  units: Units,
  reason: Reason,
) -> ProofOnly<Bool> fails nothing {
  proved require is_kept_from(tx.user_id, db, other)
  claim result

  reply = outcome(() => deliveries.correct(edit db, edit tx, seen, units, reason))
  twin = outcome(() => deliveries.correct(edit other, edit tx, seen, units, reason))
  prove identical(reply, twin)
  if reply is :replied(_) {
    proof same_deliveries_keep_secrets(old db, old other, db, other, seen.value.order)
  }

  proof_only(identical(reply, twin) and stays_secret(old db, old other, db, other))
}

// Every other mutation that changes an order. Add a case for each new one.
pub type OtherMutation =
  | place(Terms)
  | amend(number: Int, change: Edit<Terms>)
  | set_closed(Seen<Balance>, Bool)
  | accept(Seen<Gap>, Reason)
  | reject(Seen<Standing>, Reason)
  | enter(User, Seen<OrderLabel>, Bill, Reason?, List<InvoiceId>)
  | void(InvoiceId, Reason)
  | restore(User, Seen<Voided>, Reason, Reason?, List<InvoiceId>)
  | release(Seen<Standing>, Int)
  | enter_credit(InvoiceId, CreditNote)
  | void_credit(CreditId, Reason)

fn make(edit db: State, edit tx: Tx, asked: OtherMutation) {
  match asked {
    :place(terms) => _ = orders.place(edit db, edit tx, terms)
    :amend(number, change) => _ = orders.amend(edit db, edit tx, number, change)
    :set_closed(seen, is_closed) => orders.set_closed(edit db, edit tx, seen, is_closed)
    :accept(seen, reason) => gaps.accept(edit db, edit tx, seen, reason)
    :reject(seen, reason) => gaps.reject(edit db, edit tx, seen, reason)
    :enter(user, seen, bill, reason, warned_of) =>
      _ = payables.enter(user, edit db, edit tx, seen, bill, reason, warned_of)
    :void(id, reason) => payables.void(edit db, edit tx, id, reason)
    :restore(user, seen, reason, repeat_reason, warned_of) =>
      payables.restore(user, edit db, edit tx, seen, reason, repeat_reason, warned_of)
    :release(seen, reasons_shown) => payables.release(edit db, edit tx, seen, reasons_shown)
    :enter_credit(id, note) => credits.enter(edit db, edit tx, id, note)
    :void_credit(id, reason) => credits.void(edit db, edit tx, id, reason)
  }
}

pub fn other_mutations_tell_nothing(
  edit db: State,
  edit other: State,
  edit tx: Tx,
  asked: OtherMutation,
) -> ProofOnly<Bool> fails nothing {
  proved require is_kept_from(tx.user_id, db, other)
  claim result

  reply = outcome(() => make(edit db, edit tx, asked))
  twin = outcome(() => make(edit other, edit tx, asked))
  proof_only(reply is :refused(_) and identical(reply, twin))
}
