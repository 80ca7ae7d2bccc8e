// Looking invoices up, which buyers and clerks both do.
import fields
import extra/data_table { Query, ServerPage }
import extra/text_order
import server/backend { User }
import ./access
import ./billing { InvoiceId, InvoiceRow }
import ./credits { Suggestion }
import ./desks_spec { is_row_of }
import ./goods { DeliveryRow }
import ./history { Event }
import ./records { CreditNote, Draw, Invoice, Order }
import ./searches
import ./state { State }

export query list(user: User, db: State, query: Query) -> ServerPage<InvoiceRow> {
  viewer = access.money_viewer(db, user)
  asked = searches.shortened(query)
  (words, wanted) = (asked.search_words(), asked.filter_values("stages"))
  var found = db.orders.all()
    .keys()
    .flat_map(number => billing.invoice_rows(db, viewer.order(db, number), user.id))
  found.retain(row => row.label.has_words(words, also: row.bill.number))
  found.retain(row => wanted.is_empty() or row.stages.any(stage => wanted.has(stage.name)))

  sort = asked.order("-entered_at")
  match sort.field {
    "bill.number" => text_order.sort_by(edit found, row => row.bill.number)
    "label.item" => text_order.sort_by(edit found, row => row.label.item)
    "bill.due_on" => found.sort_by(row => row.bill.due_on)
    "total" => found.sort_by(row => row.total)
    else => found.sort_by(row => row.entered_at)
  }

  if sort.is_descending { found.reverse() }
  query.page_of(found)
}

// A delivery behind an invoice, and how many of its units the invoice has.
pub data Source { delivery: DeliveryRow, units: Int }

pub Source is fields.Fields

pub data Voiding { by: Text, reason: Text }

pub data CreditRow {
  position: Int,
  note: CreditNote,
  entered_by: Text,
  is_after_release: Bool,
  voided: Voiding?,
  may_be_voided: Bool,
}

pub CreditRow is fields.Fields

fn credit_rows(db: State, invoice: Invoice) -> List<CreditRow> {
  all = invoice.all_credits()
  List.filled_by(all.size, position => {
    (credit, is_after_release) = (all[position], position >= invoice.credits.size)
    CreditRow {
      position,
      note: credit.note,
      entered_by: db.name_of(credit.entered.user_id),
      is_after_release,
      voided: credit.voided.map(it => Voiding {
        by: db.name_of(it.stamp.user_id),
        reason: it.reason,
      }),
      may_be_voided: credit.voided is none and (invoice.status is :open or is_after_release),
    }
  })
}

pub data InvoiceSheet {
  invoice: InvoiceRow,
  credits: List<CreditRow>,
  suggestion: Suggestion?,
  sources: List<Source>,
  events: List<Event>,
  times_restored: Int,
}

export query one(user: User, db: State, id: InvoiceId) -> InvoiceSheet {
  // The deliveries that are shown behind an invoice are just those that it has units from.
  claim if succeeds and db.order(id.order) is some(saved) {
    0 <= id.position < saved.invoices.size
      and is_row_of(saved, id.position, result.invoice)
      and are_sources(saved, result.invoice.found.draws, result.sources)
  }

  order = access.money_viewer(db, user).order(db, id.order)
  events = history.of_invoice(db, billing.invoice_at(order, id.position))
  (rows, deliveries) = (billing.invoice_rows(db, order, user.id), goods.delivery_rows(db, order))
  invoice = rows[id.position]
  InvoiceSheet {
    invoice,
    credits: credit_rows(db, order.invoices[id.position]),
    suggestion: credits.suggest(invoice.ordered, invoice.matched, invoice.found),
    sources: invoice.found.draws.map(draw => Source {
      delivery: deliveries[draw.delivery],
      units: draw.units,
    }),
    events,
    times_restored: order.invoices[id.position].restorings.size,
  }
}

spec fn are_sources(order: Order, draws: [Draw], sources: [Source]) -> Bool {
  sources.size == draws.size and every at, draw in draws {
    sources[at].units == draw.units
      and sources[at].delivery.position == draw.delivery
      and order.deliveries.get(draw.delivery)?.receipt == sources[at].delivery.receipt
  }
}
