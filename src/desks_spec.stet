// The definitions that the claims about the three desks are written in. None of this is built or
// run.
import ../share/packs { price_gap }
import ./billing { InvoiceRow, Stage }
import ./goods { DeliveryRow, OrderSummary, Progress }
import ./matching { Match }
import ./matching_spec {
  all_units_short, has_agreed_price, is_exact_match, left_on_order, units_ahead, units_delivered,
  units_short, unpaid_adds_up, unpaid_units,
}
import ./order_rules_spec { is_backed_by_deliveries, spends_units_once }
import ./records { Order }
import ./state { State }

pub spec fn units_missing(order: Order) -> Int {
  if order.is_closed { 0 } else { max(0, order.terms.line.units() - units_delivered(order)) }
}

pub spec fn needs_work(order: Order) -> Bool {
  units_missing(order) > 0 or any invoice in order.invoices { invoice.status is :open }
}

// An open invoice waits for a buyer if it has a gap, or it and those ahead of it are over the
// order.
pub spec fn waits_for_buyer(order: Order, position: Int) -> Bool {
  invoice = order.invoices[position]
  invoice.status is :open
    and (not has_agreed_price(order, invoice)
      or units_ahead(order, position) + invoice.units() > left_on_order(order))
}

pub spec fn is_row_of(order: Order, position: Int, row: InvoiceRow) -> Bool {
  opaque

  require 0 <= position < order.invoices.size
  claim if result { row.is_open == (order.invoices[position].status is :open) }

  invoice = order.invoices[position]
  row.id.order == order.number
    and row.id.position == position
    and row.label.supplier == order.terms.supplier
    and row.bill == invoice.bill
    and row.repeat?.reason == invoice.repeat_reason
    and row.total == invoice.net_total()
    and row.matched == invoice.matched()
    and row.ordered == order.terms.line
    and row.gap == price_gap(order.terms.line, invoice.matched())
    and row.is_open == (invoice.status is :open)
    and is_exact_match(order, position, row.found)
    and if row.is_open { shows_holds(row.stages, row.found) }
}

// The clerks' desk goes by an invoice's stages to say that it's ready, or who has it.
pub spec fn shows_holds(stages: [Stage], found: Match) -> Bool {
  stages.has(:ready) != found.is_held()
    and stages.has(:price_gap) == found.has_price_gap
    and stages.has(:over_order) == (found.unordered_units > 0)
    and stages.has(:short) == (found.short_units > 0)
}

pub spec fn is_listed(order: Order, position: Int, rows: [InvoiceRow]) -> Bool {
  any row in rows { is_row_of(order, position, row) }
}

pub spec fn lists_open_of(order: Order, rows: [InvoiceRow]) -> Bool {
  every position, invoice in order.invoices {
    if invoice.status is :open { is_listed(order, position, rows) }
  }
}

pub spec fn lists_open_invoices(db: State, rows: [InvoiceRow]) -> Bool {
  every number: Int {
    if db.order(number) is some(order) { lists_open_of(order, rows) }
  }
}

// This fixes every field but the price.
pub spec fn is_summary_of(order: Order, summary: OrderSummary) -> Bool {
  summary.name == "PO-{order.number}"
    and summary.label.number == order.number
    and summary.label.supplier == order.terms.supplier
    and summary.label.item == order.terms.item
    and summary.packs == order.terms.line.packs
    and summary.due_on == order.terms.due_on
    and summary.progress == progress(order)
    and summary.delivered_units == units_delivered(order)
    and summary.missing_units == units_missing(order)
    and summary.short_units == all_units_short(order)
}

spec fn progress(order: Order) -> Progress {
  if order.is_closed { return :closed }
  if units_missing(order) == 0 { return :complete }
  if units_delivered(order) > 0 { :partial } else { :awaited }
}

pub spec fn are_delivery_rows(db: State, order: Order, rows: [DeliveryRow]) -> Bool {
  rows.size == order.deliveries.size and every at, row in rows {
    delivery = order.deliveries[at]
    row.position == at
      and row.receipt == delivery.receipt
      and row.recorded_by == (db.names.row(delivery.recorded.user_id) else "")
      and row.recorded_at == delivery.recorded.at
      and row.units == delivery.units()
      and row.paid_units == delivery.units() - unpaid_units(order, at)
      and row.correction == delivery.corrections.last()?.decision.reason
      and row.repeat_reason == delivery.repeat_reason
  }
}

pub spec fn lists_missing_goods(db: State, rows: [OrderSummary]) -> Bool {
  every number: Int {
    if db.order(number) is some(order) and units_missing(order) > 0 {
      any row in rows { is_summary_of(order, row) }
    }
  }
}

// The warehouse's desk goes by what's missing, and an invoice is held for what it's short. So an
// invoice would wait unseen if it could be short of more than its order is missing.
pub proof fn shortages_are_awaited(order: Order, position: Size) {
  require position < order.invoices.size
  require is_backed_by_deliveries(order) and spends_units_once(order)

  claim units_short(order, position) <= units_missing(order)

  unpaid_adds_up(order, order.deliveries.size)
}
