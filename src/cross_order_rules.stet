// The rules that compare an order's papers with all the others, on that order and on the rest.
// `was` and `now` are the order before and after a change, and `db` is the store after it. Nothing
// here calls repeats.stet or restoring.stet, so that a mistake there can't excuse itself.
import server/private_rows { Reader }
import ./indexes { paper_key }
import ./order_rules { is_restored }
import ./records { Invoice, numbers_of, Order, Stamp }
import ./spelling { alike_key, key_of }
import ./state { State }

// Only these need testing, since an invoice that stands keeps its number and its supplier.
fn entered_or_restored(was: Order, now: Order) -> List<Int> {
  var found = List<Int>()
  for at in 0..now.invoices.size {
    if at >= was.invoices.size or is_restored(was, now, at) { found.push(at) }
  }

  found
}

// ## Numbers that count once
// An index counts orders, and misses a repeat on the same order. So that's tested as well.

pub fn invoices_count_once(was: Order, now: Order) -> Bool {
  entered_or_restored(was, now).all(at => {
    number = key_of(now.invoices[at].bill.number)
    every other, invoice in now.invoices {
      other == at or not invoice.stands() or key_of(invoice.bill.number) != number
    }
  })
}

pub fn invoices_are_on_one_order(db: State, was: Order, now: Order) -> Bool {
  entered_or_restored(was, now).all(at => {
    paper = paper_key(now.terms.supplier, now.invoices[at].bill.number)
    db.orders.count_by(it => it.invoice, paper) <= 1
  })
}

pub fn credits_count_once(db: State, was: Order, now: Order) -> Bool {
  numbers = new_credit_numbers(was, now)
  if numbers.is_empty() { return true }

  counts = count_credits(now)
  numbers.all(number => {
    paper = paper_key(now.terms.supplier, number)
    (counts.get(paper.1) else 0) <= 1 and db.orders.count_by(it => it.credit, paper) <= 1
  })
}

// The credits that have come to count, by being entered or by their invoice being restored.
fn new_credit_numbers(was: Order, now: Order) -> List<Text> {
  var numbers = List<Text>()
  for at, invoice in now.invoices {
    if is_restored(was, now, at) { numbers.append(numbers_of(invoice.credits)) }
    earlier = was.invoices.get(at)?.all_credits().size else 0
    for position, credit in invoice.all_credits() {
      if position >= earlier { numbers.push(credit.note.number) }
    }
  }

  numbers
}

// How many of an order's credits count under each number's key.
fn count_credits(order: Order) -> Map<Text, Int> {
  var counts = Map<Text, Int>()
  for invoice in order.invoices {
    if not invoice.stands() { continue }
    for number in numbers_of(invoice.all_credits()) { counts.get_or_insert(key_of(number), 0) += 1 }
  }

  counts
}

// ## Numbers that are alike

pub fn repeated_deliveries_have_reasons(db: State, was: Order, now: Order) -> Bool {
  every at in was.deliveries.size..now.deliveries.size {
    now.deliveries[at].repeat_reason is not none or not may_repeat_a_delivery(db, now, at)
  }
}

fn may_repeat_a_delivery(db: State, order: Order, at: Int) -> Bool {
  note = order.deliveries[at].receipt.note_number
  found_on = indexes.orders_with_alike_note(db, order.terms.supplier, order.terms.item, note)
  if found_on.any(number => number != order.number) { return true }

  key = alike_key(note)
  order.deliveries[..at].any(it => it.units() > 0 and alike_key(it.receipt.note_number) == key)
}

pub fn repeated_invoices_have_reasons(db: State, reader: Reader, was: Order, now: Order) -> Bool {
  entered_or_restored(was, now).all(at => {
    invoice = now.invoices[at]
    if at >= was.invoices.size {
      return invoice.repeat_reason is not none or not may_repeat_an_invoice(db, reader, now, at)
    }

    restoring = invoice.restorings.last() else return false
    restoring.repeat_reason is not none
      or not may_repeat_an_invoice(db, reader, now, at, since: restoring.voiding.stamp)
  })
}

// A new invoice is compared with all that came before it. For a restored one, `since` is the stamp
// of its voiding, and it's compared with those that were opened after that.
fn may_repeat_an_invoice(
  db: State,
  reader: Reader,
  order: Order,
  at: Int,
  since: Stamp? = none,
) -> Bool {
  bill = order.invoices[at].bill
  any_order_with_alike_invoice(db, reader, bill.number, other => {
    is_elsewhere = other.number != order.number
    var compared = List<read Invoice>()
    for position, it in other.invoices {
      is_compared = match since {
        none => is_elsewhere or position < at
        some(voiding) => (is_elsewhere or position != at) and it.opened().is_since(voiding)
      }

      if is_compared and it.stands() { compared.push(it) }
    }

    // Keying a long name is slow, so that waits until there's something to compare.
    if compared.is_empty() { return false }

    number = alike_key(bill.number)
    is_same_supplier = key_of(other.terms.supplier) == key_of(order.terms.supplier)
    compared.any(it => {
      (is_same_supplier or it.bill.line.total() == bill.line.total())
        and alike_key(it.bill.number) == number
    })
  })
}

pub fn restorings_respect_rejections(db: State, reader: Reader, was: Order, now: Order) -> Bool {
  for at, invoice in now.invoices {
    if not is_restored(was, now, at) { continue }
    voiding = invoice.restorings.last()?.voiding.stamp else return false
    if has_rejection_since(db, reader, now.terms.supplier, invoice.bill.number, voiding) {
      return false
    }
  }

  true
}

fn has_rejection_since(
  db: State,
  reader: Reader,
  supplier: Str,
  number: Str,
  voiding: Stamp,
) -> Bool {
  any_order_with_alike_invoice(db, reader, number, other => {
    other.invoices.any(it => {
      it.status is :rejected(rejection)
        and rejection.stamp.is_since(voiding)
        and key_of(other.terms.supplier) == key_of(supplier)
        and alike_key(it.bill.number) == alike_key(number)
    })
  })
}

// An order that can't be read counts too, so that the change is refused.
fn any_order_with_alike_invoice(
  db: State,
  reader: Reader,
  number: Str,
  is_wanted: fn(Order) -> Bool,
) -> Bool {
  indexes.orders_with_alike_unvoided_invoice(db, number).any(found_on => {
    other = db.orders.get(found_on)?.read(reader) else return true
    is_wanted(other)
  })
}
