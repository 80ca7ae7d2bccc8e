// Looking invoices up, which buyers and clerks both do.
import fields
import server/backend { User }
import ./access
import ./billing { InvoiceId, InvoiceRow }
import ./goods { DeliveryRow }
import ./state { State }

// A delivery behind an invoice, and how many of its units the invoice has.
pub data Source { delivery: DeliveryRow, units: Int }

pub Source is fields.Fields

pub data InvoiceSheet { invoice: InvoiceRow, sources: List<Source> }

export query one(user: User, db: State, id: InvoiceId) -> InvoiceSheet {
  order = access.money_viewer(db, user).order(db, id.order)
  _ = billing.invoice_at(order, id.position)
  (rows, deliveries) = (billing.invoice_rows(order, user.id), goods.delivery_rows(db, order))
  invoice = rows[id.position]
  InvoiceSheet {
    invoice,
    sources: invoice.found.draws.map(draw => Source {
      delivery: deliveries[draw.delivery],
      units: draw.units,
    }),
  }
}
