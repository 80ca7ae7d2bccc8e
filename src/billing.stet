// Invoices as buyers and clerks see them.
import calls
import fields
import ../share/packs { Line, Money, price_gap }
import ./goods { OrderLabel }
import ./matching { Match }
import ./records { Bill, Invoice, Order }

pub data InvoiceId { order: Int, position: Int }

pub type Stage = ready | price_gap | over_order | short | released | rejected | voided

pub data InvoiceRow {
  id: InvoiceId,
  label: OrderLabel,
  bill: Bill,
  total: Money,
  ordered: Line,
  gap: Money,
  found: Match,
  is_open: Bool,
  stages: List<Stage>,  // There are several if it's held up for several reasons.
}

pub InvoiceRow is fields.Fields

pub fn invoice_at(order: Order, position: Int) -> Invoice {
  order.invoices.get(position) else fail calls.not_found("There's no such invoice.")
}

pub fn invoice_rows(order: Order) -> List<InvoiceRow> {
  matches = matching.match_invoices(order)
  List.filled_by(order.invoices.size, position => {
    (invoice, found) = (order.invoices[position], matches[position])
    InvoiceRow {
      id: InvoiceId { order: order.number, position },
      label: goods.label_of(order),
      bill: invoice.bill,
      total: invoice.bill.line.total(),
      ordered: order.terms.line,
      gap: price_gap(order.terms.line, invoice.bill.line),
      is_open: invoice.status is :open,
      stages: stages_of(invoice, found),
      found,
    }
  })
}

fn stages_of(invoice: Invoice, found: Match) -> List<Stage> {
  match invoice.status {
    :released(_) => [:released]
    :rejected(_) => [:rejected]
    :voided(_) => [:voided]
    :open if not found.is_held() => [:ready]
    :open => {
      var holds = List<Stage>()
      if found.has_price_gap { holds.push(:price_gap) }
      if found.unordered_units > 0 { holds.push(:over_order) }
      if found.short_units > 0 { holds.push(:short) }
      holds
    }
  }
}
