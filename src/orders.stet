// Finding orders, and what buyers do to them.
import unicode
import extra/data_table { Query, ServerPage }
import extra/text_order
import server/backend { Tx, User }
import server/private_rows { Private }
import ./access
import ./billing { InvoiceRow }
import ./goods { OrderSummary }
import ./records { Order, Terms }
import ./state { company, stamp_of, State }

const first_number = 1001

export query one(user: User, db: State, number: Int) -> OrderSummary {
  access.viewer(db, user).summary(db, number)
}

pub data OrderBooks { invoices: List<InvoiceRow> }

// This is none for the warehouse, whose screen for an order leaves it out.
export query books(user: User, db: State, number: Int) -> OrderBooks? {
  viewer = access.viewer(db, user)
  if not viewer.sees_money { return none }
  order = viewer.order(db, number)
  OrderBooks { invoices: billing.invoice_rows(order, user.id) }
}

export query list(user: User, db: State, query: Query) -> ServerPage<OrderSummary> {
  viewer = access.viewer(db, user)
  (words, wanted) = (query.search_words(), query.filter_values("progress"))
  var found = db.orders.all().keys().map(number => viewer.summary(db, number))
  found.retain(
    order => order.label.has_words(words) and (wanted.is_empty() or wanted.has(order.progress.name))
  )

  sort = query.order("-number")
  match sort.field {
    "item" => text_order.sort_by(edit found, order => order.label.item)
    "due_on" => found.sort_by(order => order.due_on)
    "progress" => found.sort_by(order => Int(order.progress))
    "total" => found.sort_by(order => (order.price else 0) * order.packs.count)
    else => {}
  }

  if sort.is_descending { found.reverse() }
  query.page_of(found)
}

// Returns the new order's number.
export mutation place(edit db: State, edit tx: Tx, terms: Terms) -> Int {
  access.permit(db, tx, :manage_orders)
  number = first_number + db.orders.size()
  db.orders.insert(number, Private(company, Order {
    number,
    terms: trimmed(terms),
    placed: stamp_of(tx),
  }))

  number
}

fn trimmed(terms: Terms) -> Terms {
  Terms { ..terms, supplier: unicode.trim(terms.supplier), item: unicode.trim(terms.item) }
}
