// These tests break each rule in `State.rules` on purpose. The mutations never do, so nothing else
// would notice if a rule were weakened or removed. The same works for a rule that you add.
import ./records {
  Amendment, Correction, Credit, Decision, Delivery, Invoice, Reason, Restoring, Status, credit_of,
  decision, delivery_of, invoice_of, order_of, released_by, stamp,
}

// Returns whether the rules let `user_id` make this edit to an empty State.
fn is_allowed(user_id: Str, role: Int = 0, make_edit: fn(edit State)) -> Bool {
  before = State {}
  var after = copy before, tx = saved_state.fake_tx(user_id, Moment.epoch(), role)
  make_edit(edit after)
  saved_state.run_rules(before, after, edit tx)
  tx.broken_rule is none  // It's an Error, whose text() is the rule's message, or else its name.
}

test "only an admin can set someone else's name" {
  expect is_allowed("ann", current => current.names.put("ann", "Ann"))
  expect not is_allowed("bo", current => current.names.put("ann", "Ann"))
  expect is_allowed("bo", Role.admin.rank(), current => current.names.put("ann", "Ann"))
}

test "only an admin gives out jobs" {
  expect not is_allowed("ann", current => current.jobs.put("ann", [:buyer]))
  expect is_allowed("bo", Role.admin.rank(), current => current.jobs.put("ann", [:buyer]))
}

// ## Orders

// Bea is a buyer, Wes is in the warehouse, Cal is a clerk, and Max has both of those last jobs. Of
// 30 units ordered, Wes and then Max have each recorded 10, and two invoices each ask for 10.
fn sample_order() -> Order {
  var order = order_of(30)
  order.deliveries = [delivery_of(10, "wes", "DN-É1"), delivery_of(10, "max", "DN-2")]
  order.invoices = [invoice_of(10, number: "A-1"), invoice_of(10, number: "A-2")]
  order
}

// Returns the name of the rule that `user_id` would break by this edit, or "" if there's none.
fn broken_by(user_id: Str, was: Order? = sample_order(), make_edit: fn(edit Order)) -> Text {
  var before = State {}, order = was else order_of(30)
  before.jobs.put("bea", [:buyer])
  before.jobs.put("wes", [:warehouse])
  before.jobs.put("cal", [:clerk])
  before.jobs.put("max", [:warehouse, :clerk])
  if was is not none { before.orders.put(1, Private(company, order)) }

  var after = copy before, tx = saved_state.fake_tx(user_id, Moment.epoch())
  make_edit(edit order)
  after.orders.put(1, Private(company, order))
  saved_state.run_rules(before, after, edit tx)
  if tx.broken_rule is some(broken) { "{broken.text()}" } else { "" }
}

fn releasing(user_id: Str, at: Int, draws: [(Int, Int)], was: Order = sample_order()) -> Text {
  broken_by(user_id, was, order => { order.invoices[at].status = released_by(user_id, draws) })
}

test "only a buyer places or changes an order, in their own name" {
  rule = "only a buyer places or changes an order, and nobody removes one"
  expect broken_by("bea", none, _ => {}) == ""
  expect broken_by("cal", none, order => { order.placed = stamp(each("cal", "bea")) }) == rule
  expect broken_by("bea", order => { order.is_closed = true }) == rule
  for (user_id, signer, broken) in [
    ("bea", "bea", ""),
    ("bea", "cal", rule),
    ("cal", "cal", rule),
  ] {
    expect broken_by(user_id, order => order.amendments.push(Amendment {
      stamp: stamp(signer),
      change: :closed,
    })) == broken
  }
}

test "only a buyer accepts a gap or rejects an invoice, in their own name" {
  rule = "only a buyer accepts a price gap or rejects an invoice"
  for (user_id, signer, broken) in [
    ("bea", "bea", ""),
    ("bea", "cal", rule),
    ("max", "max", rule),
    ("cal", "bea", rule),
  ] {
    expect broken_by(user_id, order => { order.invoices[0].accepted_gap = decision(signer) })
      == broken
    expect broken_by(user_id, order => { order.invoices[0].status = :rejected(decision(signer)) })
      == broken
  }

  var accepted = invoice_of(1, price: 2.00)
  accepted.accepted_gap = decision("cal")
  expect broken_by("cal", order => order.invoices.push(accepted)) == rule
}

test "only the warehouse records or corrects a delivery, in their own name" {
  rule = "only the warehouse records or corrects a delivery"
  for (user_id, signer, broken) in [
    ("wes", "wes", ""),
    ("max", "wes", rule),
    ("cal", "cal", rule),
  ] {
    correction = Correction { units: 9, decision: decision(signer) }
    expect broken_by(user_id, order => order.deliveries.push(delivery_of(1, signer))) == broken
    expect broken_by(user_id, order => order.deliveries[0].corrections.push(correction)) == broken
  }
}

test "only a clerk enters, voids, restores or releases an invoice, in their own name" {
  rule = "only a clerk enters, voids, restores or releases an invoice"
  for (user_id, signer, broken) in [
    ("cal", "cal", ""),
    ("max", "cal", rule),
    ("bea", "bea", rule),
  ] {
    expect broken_by(user_id, order => order.invoices.push(invoice_of(1, clerk: signer))) == broken
    status = each(released_by(signer, [(0, 10)]), :voided(decision(signer)))
    expect broken_by(user_id, order => { order.invoices[0].status = status }) == broken
  }
}

test "whoever recorded a delivery can't release an invoice that relies on any of it" {
  expect releasing("max", 0, [(0, 10)]) == ""
  expect releasing("max", 0, [(0, 9), (1, 1)]).starts_with("whoever recorded a delivery")
}

test "whoever accepted an invoice's gap can't release it, though what they once released stays so" {
  var order = sample_order()
  order.invoices[0] = Invoice { ..invoice_of(10, price: 2.00), accepted_gap: decision("cal") }
  expect releasing("cal", 0, [(0, 10)], order)
    == "whoever accepted an invoice's price gap can't release it"
  expect releasing("max", 0, [(0, 10)], order) == ""

  order.invoices[0].status = released_by("cal", [(0, 10)])
  expect releasing("cal", 1, [(1, 10)], order) == ""
}

test "an invoice can't be released with units that an earlier one is waiting for" {
  expect releasing("cal", 1, [(1, 10)]) == ""
  var short = sample_order()
  short.deliveries[0] = delivery_of(9)
  expect releasing("cal", 1, [(1, 10)], short).starts_with("units go to invoices in the order")
}

test "a release can't pick other deliveries than those that come next" {
  rule = "deliveries are used in the order they were recorded"
  expect releasing("cal", 0, [(1, 10)]) == rule
  expect releasing("cal", 0, [(0, 9), (1, 1)]) == rule
  expect releasing("cal", 1, [(0, 1), (1, 9)]) == rule

  // The second invoice relies on Max's delivery, and he can't swap that for Wes's.
  expect releasing("max", 1, [(0, 10)]) == rule

  // Once the first is voided, the second moves up to Wes's.
  var order = sample_order()
  order.invoices[0].status = :voided(decision("cal"))
  expect releasing("max", 1, [(0, 10)], order) == ""
  expect releasing("cal", 1, [(1, 10)], order) == rule
}

test "there's just one way to split an invoice between two deliveries" {
  var order = sample_order()
  order.invoices[0] = invoice_of(4)
  for first in 0..=10 {
    expect (releasing("cal", 1, [(0, first), (1, 10 - first)], order) == "") == (first == 6)
  }
}

test "no unit pays for two invoices" {
  var paid = sample_order()
  paid.invoices[0].status = released_by("cal", [(0, 10)])
  expect releasing("cal", 1, [(1, 10)], paid) == ""
  expect releasing("cal", 1, [(0, 1), (1, 9)], paid) == "no unit pays for two invoices"

  correction = Correction { units: 9, decision: decision("wes") }
  expect broken_by("wes", paid, order => order.deliveries[0].corrections.push(correction))
    == "no unit pays for two invoices"
}

test "we pay only for what we ordered and received, at an agreed price" {
  expect releasing("cal", 0, [each((0, 9), (2, 10))]) == "we pay only for what we received"

  var order = sample_order()
  order.invoices[1] = invoice_of(10, price: each(0.99, 1.01))
  expect releasing("cal", 1, [(1, 10)], order) == "we pay only a price that a buyer agreed to"
  order.invoices[1].accepted_gap = decision("bea")
  expect releasing("cal", 1, [(1, 10)], order) == ""

  order.invoices[0].status = released_by("cal", [(0, 10)])
  expect broken_by("bea", order, changed => {
    changed.terms.line.packs.count = 9
    changed.amendments.push(Amendment {
      stamp: stamp("bea"),
      change: :edited(order.terms, changed.terms),
    })
  }) == "we pay only for what we ordered"
}

test "a delivery note counts once on an order, however it's typed" {
  rule = "a delivery note counts once on an order"
  again = delivery_of(5, "wes", each("DN-É1", "dn-é1", " DN-E\u{301}1 "))
  expect broken_by("wes", order => order.deliveries.push(again)) == rule

  fresh = delivery_of(5, "wes", "DN-3")
  expect broken_by("wes", order => order.deliveries.push(fresh)) == ""
  expect broken_by("wes", order => order.deliveries.extend([fresh, fresh])) == rule

  var corrected = sample_order()
  for (units, broken) in [(1, rule), (0, "")] {
    corrected.deliveries[0].corrections.push(Correction { units, decision: decision("wes") })
    expect broken_by("wes", corrected, order => order.deliveries.push(again)) == broken
  }
}

test "a possible repeat of a delivery on its own order has a reason, which is kept" {
  rule = "a possible repeat of a delivery has a reason"
  again = delivery_of(5, "wes", "DN 2")
  expect broken_by("wes", order => order.deliveries.push(again)) == rule
  for (reason, broken) in [
    ("Second truck", ""),
    (unseen, "no name, number or reason is left blank"),
  ] {
    explained = Delivery { ..again, repeat_reason: Reason(reason) }
    expect broken_by("wes", order => order.deliveries.push(explained)) == broken
  }

  var was = sample_order()
  was.deliveries[1].corrections.push(Correction { units: 0, decision: decision("wes") })
  expect broken_by("wes", was, order => order.deliveries.push(again)) == ""

  was.deliveries[0].repeat_reason = "Second truck"
  expect broken_by("max", was, order => { order.deliveries[0].repeat_reason = none })
    == "nothing is erased"
}

test "a possible repeat of a delivery on another order has a reason" {
  var before = State {}, order = Order { ..order_of(30), number: 2 }
  before.jobs.put("wes", [:warehouse])
  before.save_order(1, sample_order())
  before.save_order(2, order)

  var after = copy before, tx = saved_state.fake_tx("wes", Moment.epoch())
  order.deliveries.push(delivery_of(5, "wes", "DN-2"))
  after.save_order(2, order)
  saved_state.run_rules(before, after, edit tx)
  expect tx.broken_rule is some(broken)
    and "{broken.text()}" == "a possible repeat of a delivery has a reason"
}

test "an invoice counts once on an order, unless it was rejected or voided" {
  rule = "an invoice counts once on an order"
  var was = sample_order()
  for (status, broken) in [
    (Status.open, rule),
    (released_by("cal", [(0, 10)]), rule),
    (:rejected(decision("bea")), ""),
    (:voided(decision("cal")), ""),
  ] {
    was.invoices[0].status = status
    expect broken_by("cal", was, order => order.invoices.push(invoice_of(1, number: "a-1 ")))
      == broken
  }

  expect broken_by("cal", order => order.invoices.extend([invoice_of(1), invoice_of(1)])) == rule
}

// Returns the rule that a clerk would break by entering this invoice on a new order, when two
// others already have Acme's A-1, as an earlier release may have let them.
fn entering(supplier: Str, number: Str, units: Int = 1, reason: Reason? = none) -> Text {
  var before = State {}, order = Order { ..order_of(30), number: 3 }
  before.jobs.put("cal", [:clerk])
  before.save_order(1, sample_order())
  before.save_order(2, Order { ..sample_order(), number: 2 })
  order.terms.supplier = supplier
  before.save_order(3, order)

  var after = copy before, tx = saved_state.fake_tx("cal", Moment.epoch())
  order.invoices.push(Invoice { ..invoice_of(units, number: number), repeat_reason: reason })
  after.save_order(3, order)
  saved_state.run_rules(before, after, edit tx)
  if tx.broken_rule is some(broken) { "{broken.text()}" } else { "" }
}

test "a supplier's invoice is on one order only" {
  expect entering("ACME", each("A-1", "a\u{2011}1")) == "a supplier's invoice is on one order only"
  expect entering("Acme", "A-3") == "" and entering("Birch", "A-1") == ""
}

test "a possible repeat of an invoice has a reason, which is kept" {
  rule = "a possible repeat of an invoice has a reason"
  expect entering("ACME", "A 1") == rule and entering("Birch", "A-1", units: 10) == rule
  expect entering("Acme", "A 1", reason: "Second shipment") == ""
  expect entering("Acme", "A 1", reason: unseen) == "no name, number or reason is left blank"

  again = invoice_of(1, number: "A1")
  expect broken_by("cal", order => order.invoices.push(again)) == rule
  pair = [invoice_of(1, number: "B-1"), invoice_of(2, number: "B1")]
  expect broken_by("cal", order => order.invoices.extend(pair)) == rule

  var was = sample_order()
  was.invoices[0].status = each(Status.voided(decision("cal")), :rejected(decision("bea")))
  expect broken_by("cal", was, order => order.invoices.push(again)) == ""

  was.invoices[1].repeat_reason = "Second shipment"
  expect broken_by("max", was, order => { order.invoices[1].repeat_reason = "Other" })
    == "nothing is erased"
}

test "a closed order takes no deliveries, but a count can still be corrected" {
  closed = Order { ..sample_order(), is_closed: true }
  expect broken_by("wes", closed, order => order.deliveries.push(delivery_of(1)))
    == "a closed order takes no deliveries"

  correction = Correction { units: 9, decision: decision("wes") }
  expect broken_by("wes", closed, order => order.deliveries[0].corrections.push(correction)) == ""
}

type Term = supplier | item | pack_size | price | pack_count | due_date

fn amend(edit order: Order, term: Term) {
  was = copy order.terms
  match term {
    :supplier => order.terms.supplier = "Other"
    :item => order.terms.item = "Nuts"
    :pack_size => order.terms.line.packs.size = 2
    :price => order.terms.line.price = 2.00
    :pack_count => order.terms.line.packs.count = 40
    :due_date => order.terms.due_on = order.terms.due_on.plus_days(1) else panic("that's a date")
  }

  order.amendments.push(Amendment { stamp: stamp("bea"), change: :edited(was, order.terms) })
}

fn amending(was: Order, term: Term) -> Text {
  broken_by("bea", was, order => amend(edit order, term))
}

test "one delivery, or one invoice that isn't voided, locks an order's terms" {
  rule = "an order in use keeps its supplier, item, pack size and price"
  term = each(Term.supplier, Term.item, Term.pack_size, Term.price)
  var order = order_of(30)
  expect amending(order, term) == ""

  order.deliveries.push(delivery_of(1))
  expect amending(order, term) == rule
  order.deliveries[0].corrections.push(Correction { units: 0, decision: decision("wes") })
  expect amending(order, term) == ""

  order.invoices.push(invoice_of(1))
  expect amending(order, term) == rule
  order.invoices[0].status = :rejected(decision("bea"))
  expect amending(order, term) == rule
  order.invoices[0].status = :voided(decision("cal"))
  expect amending(order, term) == ""
}

test "an order in use can still change its number of packs and its due date" {
  expect amending(sample_order(), each(:pack_count, :due_date)) == ""
}

const unseen = "\u{200b}"

fn unexplained(user_id: Str) -> Decision { Decision { stamp: stamp(user_id), reason: unseen } }

test "no name, number or reason is left blank" {
  rule = "no name, number or reason is left blank"
  expect broken_by("bea", none, order => { order.terms.supplier = unseen }) == rule
  expect broken_by("bea", none, order => { order.terms.item = unseen }) == rule
  expect broken_by("wes", order => order.deliveries.push(delivery_of(1, "wes", unseen))) == rule
  expect broken_by("cal", order => order.invoices.push(invoice_of(1, number: unseen))) == rule

  correction = Correction { units: 9, decision: unexplained("wes") }
  expect broken_by("wes", order => order.deliveries[0].corrections.push(correction)) == rule
  expect broken_by("bea", order => { order.invoices[0].accepted_gap = unexplained("bea") }) == rule
  expect broken_by("bea", order => { order.invoices[0].status = :rejected(unexplained("bea")) })
    == rule
  expect broken_by("cal", order => { order.invoices[0].status = :voided(unexplained("cal")) })
    == rule
}

test "an order that was saved with blank text can still be worked on" {
  var was = sample_order()
  was.terms.supplier = unseen
  was.invoices[0].bill.number = unseen
  expect releasing("cal", 0, [(0, 10)], was) == "" and amending(was, :pack_count) == ""
}

test "nothing is erased" {
  rule = "nothing is erased"
  expect broken_by("cal", order => order.invoices.truncate(1)) == rule
  expect broken_by("wes", order => order.deliveries.truncate(1)) == rule
  expect broken_by("cal", order => { order.invoices[0].bill.line.price = 2.00 }) == rule
  expect broken_by("max", order => { order.deliveries[1].recorded = stamp("wes") }) == rule

  raised = Correction { units: 11, decision: decision("max") }
  expect broken_by("max", order => order.deliveries[0].corrections.push(raised)) == rule

  var paid = sample_order()
  paid.invoices[0].status = released_by("cal", [(0, 10)])
  status = each(released_by("cal", [(1, 10)]), :open)
  expect broken_by("cal", paid, order => { order.invoices[0].status = status }) == rule
}

test "an order is saved under its own number" {
  rule = "an order is saved under its own number"
  expect broken_by("bea", each(none, some(sample_order())), order => { order.number = 2 }) == rule
}

// ## Credits

// A-1 was released with CN-1 and then given CN-2. A-2 is open with CN-3, and Bea accepted its gap.
fn credited_order() -> Order {
  var order = sample_order()
  order.invoices[0].credits.push(credit_of(1, 1.00, number: "CN-1"))
  order.invoices[0].status = released_by("cal", [(0, 9)])
  order.invoices[0].later_credits.push(credit_of(0, 1.00, number: "CN-2"))
  order.invoices[1].credits.push(credit_of(2, 1.00, number: "CN-3"))
  order.invoices[1].accepted_gap = decision("bea")
  order
}

fn end_acceptance(edit invoice: Invoice) {
  if invoice.accepted_gap.take() is some(ended) { invoice.ended_acceptances.push(ended) }
}

fn crediting(user_id: Str, at: Int, credit: Credit, was: Order = credited_order()) -> Text {
  broken_by(user_id, was, order => {
    if order.invoices[at].status is :released(_) {
      return order.invoices[at].later_credits.push(credit)
    }

    order.invoices[at].credits.push(credit)
    end_acceptance(edit order.invoices[at])
  })
}

fn voiding_credit(user_id: Str, at: Int, voiding: Decision, was: Order = credited_order()) -> Text {
  broken_by(user_id, was, order => {
    if order.invoices[at].status is :released(_) {
      order.invoices[at].later_credits[0].voided = voiding
    } else {
      order.invoices[at].credits[0].voided = voiding
      end_acceptance(edit order.invoices[at])
    }
  })
}

test "only a clerk enters or voids a credit, in their own name" {
  rule = "only a clerk enters or voids a credit"
  at = each(0, 1)
  for (user_id, signer, broken) in [
    ("cal", "cal", ""),
    ("max", "cal", rule),
    ("bea", "bea", rule),
  ] {
    expect crediting(user_id, at, credit_of(0, 1.00, signer)) == broken
    expect voiding_credit(user_id, at, decision(signer)) == broken
  }
}

test "a credit takes something off, and after release only money" {
  rule = "a credit takes something off, and after release only money"
  expect crediting("cal", each(0, 1), credit_of(0, 0)) == rule
  expect crediting("cal", 0, credit_of(1, 1.00)) == rule
  expect crediting("cal", 1, credit_of(1, 0)) == ""
}

test "a credit's number, and the reason for voiding it, aren't left blank" {
  (rule, at) = ("no name, number or reason is left blank", each(0, 1))
  expect crediting("cal", at, credit_of(0, 1.00, number: unseen)) == rule
  expect voiding_credit("cal", at, unexplained("cal")) == rule
}

test "a credit ends an acceptance, which is kept, and nothing else does" {
  rule = "a credit leaves an open invoice open, with no acceptance"
  (was, credit) = (credited_order(), credit_of(0, 1.00))
  expect broken_by("cal", was, order => order.invoices[1].credits.push(credit)) == rule
  expect broken_by("cal", was, order => { order.invoices[1].credits[0].voided = decision("cal") })
    == rule
  expect broken_by("cal", was, order => end_acceptance(edit order.invoices[1]))
    == "nothing is erased"
  expect broken_by("cal", was, order => {
    order.invoices[1].credits.push(credit)
    order.invoices[1].accepted_gap = none
  }) == "nothing is erased"
}

test "an ended acceptance pays for no gap, and still bars whoever gave it" {
  var order = credited_order()
  order.invoices[1].accepted_gap = decision("cal")
  end_acceptance(edit order.invoices[1])
  draws = [(0, 1), (1, 7)]
  expect releasing("cal", 1, draws, order)
    == "whoever accepted an invoice's price gap can't release it"

  order.invoices[1].ended_acceptances = [decision("bea")]
  expect releasing("cal", 1, draws, order) == "we pay only a price that a buyer agreed to"
  order.invoices[1].credits.push(credit_of(0, 1.00))
  expect releasing("cal", 1, draws, order) == ""
  expect releasing("cal", 1, [(0, 1), (1, 9)], order) == "we pay only for what we received"
}

test "no credit is erased, and one is final once its invoice has ended with it" {
  rule = "nothing is erased"
  var was = credited_order()
  expect broken_by("cal", was, order => { order.invoices[0].credits[0].voided = decision("cal") })
    == rule
  expect broken_by("cal", was, order => order.invoices[0].credits.push(credit_of(1, 1.00))) == rule
  expect broken_by("cal", was, order => order.invoices[0].later_credits.clear()) == rule

  was.invoices[1].accepted_gap = none
  expect broken_by("cal", was, order => { order.invoices[1].credits[0].note.amount = 2.00 }) == rule

  was.invoices[0].later_credits[0].voided = decision("cal")
  expect broken_by("cal", was, order => { order.invoices[0].later_credits[0].voided = none })
    == rule

  was.invoices[1].status = each(Status.voided(decision("cal")), :rejected(decision("bea")))
  expect crediting("cal", 1, credit_of(0, 1.00), was) == rule
  expect voiding_credit("cal", 1, decision("cal"), was) == rule
}

test "a supplier's credit counts once, unless it or its invoice no longer does" {
  rule = "a supplier's credit counts once"
  expect crediting(
    "cal",
    each(0, 1),
    credit_of(0, 1.00, number: each("cn-1", "CN\u{2011}2", "CN-3")),
  ) == rule

  var was = credited_order()
  was.invoices[0].later_credits[0].voided = decision("cal")
  was.invoices[1].status = :rejected(decision("bea"))
  expect crediting("cal", 0, credit_of(0, 1.00, number: each("CN-2", "CN-3", "CN 1", "A-1")), was)
    == ""
}

test "a supplier's credit is on one order only" {
  var before = State {}, order = Order { ..sample_order(), number: 2 }
  before.jobs.put("cal", [:clerk])
  before.save_order(1, credited_order())
  before.save_order(2, order)

  var after = copy before, tx = saved_state.fake_tx("cal", Moment.epoch())
  order.invoices[0].credits.push(credit_of(0, 1.00, number: each("cn-1", "cn-2", "cn-3")))
  after.save_order(2, order)
  saved_state.run_rules(before, after, edit tx)
  expect tx.broken_rule is some(broken) and "{broken.text()}" == "a supplier's credit counts once"
}

// ## Restoring

fn restore(
  edit invoice: Invoice,
  restoring: Decision = decision("cal"),
  repeat_reason: Reason? = none,
) {
  :voided(voiding) = invoice.status else panic("it's voided")
  invoice.restorings.push(Restoring { voiding, decision: restoring, repeat_reason })
  invoice.status = :open
}

// A-2 has been voided twice, and restored in between.
fn voided_order() -> Order {
  var order = credited_order()
  order.invoices[1].status = :voided(decision("cal"))
  restore(edit order.invoices[1])
  order.invoices[1].status = :voided(decision("max"))
  order
}

test "only a clerk restores an invoice, in their own name and with a reason" {
  rule = "only a clerk enters, voids, restores or releases an invoice"
  for (user_id, restoring, broken) in [
    ("cal", decision("cal"), ""),
    ("max", decision("cal"), rule),
    ("bea", decision("bea"), rule),
    ("cal", unexplained("cal"), "no name, number or reason is left blank"),
  ] {
    expect broken_by(user_id, voided_order(), order => restore(edit order.invoices[1], restoring))
      == broken
  }
}

test "an invoice that an earlier release voided with a blank reason can be restored" {
  var was = voided_order()
  was.invoices[1].status = :voided(unexplained("cal"))
  expect broken_by("cal", was, order => restore(edit order.invoices[1])) == ""
}

type Slip = no_record | other_voiding | earlier_voiding | acceptance | credit | still_voided

test "an invoice is restored as it was, and each voiding stays on record" {
  slip = each(Slip.all)
  expect broken_by("cal", voided_order(), order => {
    edit invoice = order.invoices[1]
    restore(edit invoice)
    match slip {
      :no_record => invoice.restorings.truncate(1)
      :other_voiding => invoice.restorings[1].voiding = decision("cal")
      :earlier_voiding => invoice.restorings[0].voiding = decision("max")
      :acceptance => invoice.accepted_gap = none
      :credit => invoice.credits[0].voided = decision("cal")
      :still_voided => invoice.status = :voided(decision("max"))
    }
  }) == "nothing is erased"
}

test "only a voided invoice is restored" {
  var was = sample_order()
  was.invoices[0].status =
    each(Status.open, released_by("cal", [(0, 10)]), :rejected(decision("cal")))
  expect broken_by("cal", was, order => {
    order.invoices[0].status = :voided(decision("cal"))
    restore(edit order.invoices[0])
  }) == "nothing is erased"
}

// Returns the rule that a clerk would break by restoring A-2, now that `since` has been entered on
// its own order, which is 1, or on order 2.
fn restoring_beside(since: Invoice, number: Int, reason: Reason? = none) -> Text {
  var before = State {}, orders = [voided_order(), Order { ..order_of(30), number: 2 }]
  orders[number - 1].invoices.push(since)
  before.jobs.put("cal", [:clerk])
  for order in orders { before.save_order(order.number, order) }

  var after = copy before, tx = saved_state.fake_tx("cal", Moment.epoch())
  restore(edit orders[0].invoices[1], repeat_reason: reason)
  after.save_order(1, orders[0])
  saved_state.run_rules(before, after, edit tx)
  if tx.broken_rule is some(broken) { "{broken.text()}" } else { "" }
}

test "an invoice isn't restored while its number, or a credit's, is in use" {
  again = invoice_of(1, number: "a-2")
  expect restoring_beside(again, 1) == "an invoice counts once on an order"
  expect restoring_beside(again, 2) == "a supplier's invoice is on one order only"

  number = each(1, 2)
  credited = Invoice { ..invoice_of(1), credits: [credit_of(0, 1.00, number: "cn-3")] }
  expect restoring_beside(credited, number) == "a supplier's credit counts once"
  for ended in [again, credited] {
    expect restoring_beside(Invoice { ..ended, status: :voided(decision("cal")) }, number) == ""
  }
}

test "an invoice is restored only on the deal that it was voided on" {
  var was = order_of(30)
  was.invoices = [Invoice { ..invoice_of(1), status: :voided(decision("cal")) }]
  term = each(Term.all)
  amend(edit was, term)
  expect broken_by("cal", was, order => restore(edit order.invoices[0]))
    == if term is :pack_count | :due_date {
      ""
    } else {
      "an invoice is restored only on the deal that it was voided on"
    }
}

test "an invoice is restored as a possible repeat only with a reason" {
  rule = "a possible repeat of an invoice has a reason"
  (number, earlier_turn) = (each(1, 2), Stamp { user_id: "cal", at: Moment.epoch() + 1h })
  var alike = invoice_of(1, number: "A 2")
  expect restoring_beside(alike, number) == rule
  expect restoring_beside(alike, number, reason: "Second shipment") == ""
  expect restoring_beside(alike, number, reason: unseen)
    == "no name, number or reason is left blank"

  alike.entered = earlier_turn
  expect restoring_beside(alike, number) == ""
  alike.status = :voided(decision("cal"))
  restore(edit alike)
  expect restoring_beside(alike, number) == rule
}

test "an invoice isn't restored once one with its number, or an alike one, has been rejected" {
  (number, rejection) = (each(1, 2), decision("bea"))
  rejected = Invoice { ..invoice_of(1, number: each("A-2", "A 2")), status: :rejected(rejection) }
  expect restoring_beside(rejected, number, reason: "Second shipment")
    == "restoring doesn't override a later rejection"

  earlier = Decision { ..rejection, stamp: Stamp { user_id: "bea", at: Moment.epoch() + 1h } }
  expect restoring_beside(Invoice { ..rejected, status: :rejected(earlier) }, number) == ""
  expect restoring_beside(Invoice { ..invoice_of(1), status: rejected.status }, number) == ""
}
