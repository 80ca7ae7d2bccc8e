// Invoices as buyers and clerks see them.
import calls
import fields
import ../share/packs { Line, Money, Net, price_gap }
import ./access { OwnPart, Viewer }
import ./desks_spec { is_row_of, lists_open_invoices, lists_open_of, shows_holds }
import ./goods { OrderLabel }
import ./indexes
import ./matching { Match }
import ./records { Bill, Invoice, numbers_of, Order }
import ./spelling
import ./state { State }

pub data InvoiceId { order: Int, position: Int }

// What an invoice bills never changes, so these are all the figures that a decision depends on.
pub data Standing { id: InvoiceId, net: Net, found: Match }

pub type Stage = ready | price_gap | over_order | short | released | rejected | voided

// Why a possible repeat was taken for a different invoice.
pub data RepeatReason { given_by: Text, reason: Text }

pub data InvoiceRow {
  id: InvoiceId,
  link_text: Text,  // Its number, unless that was saved with nothing visible in it.
  label: OrderLabel,
  bill: Bill,
  total: Money,                // net of all its credits
  matched: Net,                // This leaves out the credits that came after its release.
  credit_numbers: List<Text>,  // of those that haven't been voided
  ordered: Line,
  gap: Money,
  found: Match,
  entered_at: Moment,
  is_open: Bool,
  stands: Bool,
  own_part: OwnPart?,
  repeat: RepeatReason?,
  // one for each time that it was restored as a possible repeat
  restored_repeats: List<RepeatReason>,
  stages: List<Stage>,  // There are several if it's held up for several reasons.
}

pub InvoiceRow is fields.Fields

pub fn invoice_at(order: Order, position: Int) -> Invoice {
  order.invoices.get(position) else fail calls.not_found("There's no such invoice.")
}

// Who ended an invoice and how, in the words of a refusal.
pub data Ending { who: Text, done: Text }

// Returns none if it's open.
pub fn ending_of(db: State, invoice: Invoice) -> Ending? {
  (done, stamp) = match invoice.status {
    :open => return none
    :released(release) => ("released", release.stamp)
    :rejected(decision) => ("rejected", decision.stamp)
    :voided(decision) => ("voided", decision.stamp)
  }

  Ending { who: db.name_of(stamp.user_id), done }
}

pub fn check_open(db: State, order: Order, position: Int) {
  invoice = invoice_at(order, position)
  if ending_of(db, invoice) is some(ending) { fail too_late(invoice, ending) }
}

// Refuses if the invoice has been rejected or voided.
pub fn check_stands(db: State, order: Order, position: Int) {
  invoice = invoice_at(order, position)
  if not invoice.stands() and ending_of(db, invoice) is some(ending) {
    fail too_late(invoice, ending)
  }
}

fn too_late(invoice: Invoice, ending: Ending) -> calls.CallError {
  calls.invalid("{ending.who} has already {ending.done} invoice {invoice.bill.number}.")
}

// The most urgent come first.
pub fn open_invoices(db: State, viewer: Viewer) -> List<InvoiceRow> {
  claim succeeds or not viewer.sees_money
  claim if succeeds {
    lists_open_invoices(db, result) and every row in result { row.is_open }
  }

  var open = List<InvoiceRow>()
  active = indexes.active_orders(db)
  for done, number in active {
    invariant every row in open { row.is_open }
    invariant every earlier in active[..done] {
      if db.order(earlier) is some(order) { lists_open_of(order, open) }
    }

    open.append(open_rows(db, viewer.order(db, number), viewer.id))
  }

  open.sorted_by(row => row.bill.due_on)
}

fn open_rows(db: State, order: Order, viewer_id: Str) -> List<InvoiceRow> {
  claim lists_open_of(order, result) and every row in result { row.is_open }

  invoice_rows(db, order, viewer_id).filter(row => row.is_open)
}

pub fn invoice_rows(db: State, order: Order, viewer_id: Str) -> List<InvoiceRow> {
  claim result.size == order.invoices.size
  claim every position, row in result { is_row_of(order, position, row) }

  matches = matching.match_invoices(order)
  List.filled_by(order.invoices.size, position => {
    (invoice, found) = (order.invoices[position], matches[position])
    InvoiceRow {
      id: InvoiceId { order: order.number, position },
      link_text: if spelling.is_visible(invoice.bill.number) {
        invoice.bill.number
      } else {
        "(no number)"
      },
      label: goods.label_of(order),
      bill: invoice.bill,
      total: invoice.net_total(),
      matched: invoice.matched(),
      credit_numbers: numbers_of(invoice.all_credits()),
      ordered: order.terms.line,
      gap: price_gap(order.terms.line, invoice.matched()),
      entered_at: invoice.entered.at,
      is_open: invoice.status is :open,
      stands: invoice.stands(),
      own_part: access.own_part(order, invoice, found.draws, viewer_id),
      repeat: invoice.repeat_reason.map(reason => RepeatReason {
        given_by: db.name_of(invoice.entered.user_id),
        reason,
      }),
      restored_repeats: invoice.restorings.filter_map(restoring => RepeatReason {
        given_by: db.name_of(restoring.decision.stamp.user_id),
        reason: try restoring.repeat_reason,
      }),
      stages: stages_of(invoice, found),
      found,
    }
  })
}

fn stages_of(invoice: Invoice, found: Match) -> List<Stage> {
  claim if invoice.status is :open { shows_holds(result, found) } else { not result.has(:ready) }

  match invoice.status {
    :released(_) => [:released]
    :rejected(_) => [:rejected]
    :voided(_) => [:voided]
    :open if not found.is_held() => [:ready]
    :open => {
      var holds = List<Stage>()
      if found.has_price_gap { holds.push(:price_gap) }
      if found.unordered_units > 0 { holds.push(:over_order) }
      if found.short_units > 0 { holds.push(:short) }
      holds
    }
  }
}
