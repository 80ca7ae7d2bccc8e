// The side of an order that everyone with a job may see, including the warehouse.
import fields
import text_search
import time
import ../share/names { order_name }
import ../share/packs { Packs, Price }
import ./desks_spec { are_delivery_rows, is_summary_of }
import ./matching
import ./records { Order, Receipt }
import ./state { State }

// What someone goes by when they pick an order for a delivery or an invoice.
pub data OrderLabel { number: Int, supplier: Text, item: Text }

pub fn label_of(order: Order) -> OrderLabel {
  OrderLabel { number: order.number, supplier: order.terms.supplier, item: order.terms.item }
}

// Whether each word of a search is in this label, or in `also`.
pub fn OrderLabel.has_words(self, words: [Text], also: Str = "") -> Bool {
  words.all(word => text_search.contains("{order_name(@number)} {@supplier} {@item} {also}", word))
}

pub type Progress = awaited | partial | complete | closed

pub data OrderSummary {
  name: Text,
  label: OrderLabel,
  packs: Packs,
  price: Price?,
  due_on: time.Date,
  progress: Progress,
  delivered_units: Int,
  missing_units: Int,
  short_units: Int,  // the missing ones that invoices are waiting for
}

pub OrderSummary is fields.Fields

pub fn summarize(order: Order, with_price: Bool) -> OrderSummary {
  claim is_summary_of(order, result)

  OrderSummary {
    name: order_name(order.number),
    label: label_of(order),
    packs: order.terms.line.packs,
    price: if with_price { order.terms.line.price } else { none },
    due_on: order.terms.due_on,
    progress: progress_of(order.is_closed, order.delivered_units(), order.missing_units()),
    delivered_units: order.delivered_units(),
    missing_units: order.missing_units(),
    short_units: matching.match_invoices(order).sum(found => found.short_units),
  }
}

table progress_of(is_closed: Bool, delivered: Int, missing: Int) -> Progress {
  true | _ | _ => :closed
  _    | 0 | _ => :awaited
  _    | _ | 0 => :complete
  _    | _ | _ => :partial
}

pub data DeliveryRow {
  key position: Int,
  receipt: Receipt,
  recorded_by: Text,
  recorded_at: Moment,
  units: Int,
  paid_units: Int,
  correction: Text?,
  repeat_reason: Text?,
}

pub DeliveryRow is fields.Fields

pub fn delivery_rows(db: State, order: Order) -> List<DeliveryRow> {
  claim are_delivery_rows(db, order, result)

  List.filled_by(order.deliveries.size, position => {
    delivery = order.deliveries[position]
    DeliveryRow {
      position,
      receipt: delivery.receipt,
      recorded_by: db.name_of(delivery.recorded.user_id),
      recorded_at: delivery.recorded.at,
      units: delivery.units(),
      paid_units: matching.paid_from(order, position),
      correction: delivery.corrections.last()?.decision.reason,
      repeat_reason: delivery.repeat_reason,
    }
  })
}
