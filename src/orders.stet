// Finding orders, and what buyers do to them.
import calls { Edit, Seen }
import text_search
import unicode
import extra/data_table { Query, ServerPage }
import extra/text_order
import server/backend { Tx, User }
import server/private_rows { Private }
import ./access
import ./billing { InvoiceRow }
import ./goods { DeliveryRow, OrderSummary }
import ./history { Event }
import ./records { Amendment, Order, Terms }
import ./state { company, stamp_of, State }

const first_number = 1001
const most_suggestions = 8

// The side of an order that only buyers and clerks see.
pub data OrderBooks {
  terms: Terms,
  is_in_use: Bool,
  balance: Balance,
  invoices: List<InvoiceRow>,
  events: List<Event>,
}

pub data OrderSheet { summary: OrderSummary, deliveries: List<DeliveryRow>, books: OrderBooks? }

export query one(user: User, db: State, number: Int) -> OrderSheet {
  viewer = access.viewer(db, user)
  OrderSheet {
    summary: viewer.summary(db, number),
    deliveries: viewer.deliveries(db, number),
    books: if viewer.sees_money { books_of(db, viewer.order(db, number), user.id) } else { none },
  }
}

fn books_of(db: State, order: Order, viewer_id: Str) -> OrderBooks {
  OrderBooks {
    terms: order.terms,
    is_in_use: is_in_use(order),
    balance: balance_of(order),
    invoices: billing.invoice_rows(order, viewer_id),
    events: history.of_order(db, order),
  }
}

export query list(user: User, db: State, query: Query) -> ServerPage<OrderSummary> {
  viewer = access.viewer(db, user)
  (words, wanted) = (query.search_words(), query.filter_values("progress"))
  var found = db.orders.all().keys().map(number => viewer.summary(db, number))
  found.retain(
    order => order.label.has_words(words) and (wanted.is_empty() or wanted.has(order.progress.name))
  )

  sort = query.order("-number")
  match sort.field {
    "item" => text_order.sort_by(edit found, order => order.label.item)
    "due_on" => found.sort_by(order => order.due_on)
    "progress" => found.sort_by(order => Int(order.progress))
    "total" => found.sort_by(order => (order.price else 0) * order.packs.count)
    else => {}
  }

  if sort.is_descending { found.reverse() }
  query.page_of(found)
}

// Earlier orders' suppliers. A duplicate invoice is only caught if the name is spelled the same
// way.
export query suppliers(user: User, db: State, typed: Text) -> List<Text> {
  viewer = access.viewer_for(db, user, :manage_orders)
  var found = Map<Text, Text>()
  for number in db.orders.all().reversed().keys() {
    name = copy viewer.order(db, number).terms.supplier
    if text_search.contains(name, typed) { _ = found.get_or_insert(unicode.name_key(name), name) }
    if found.size == most_suggestions { break }
  }

  found.values()
}

// ## Changing orders

// Returns the new order's number.
export mutation place(edit db: State, edit tx: Tx, terms: Terms) -> Int {
  access.permit(db, tx, :manage_orders)
  number = first_number + db.orders.size()
  db.orders.insert(number, Private(company, Order {
    number,
    terms: trimmed(terms),
    placed: stamp_of(tx),
  }))

  number
}

fn trimmed(terms: Terms) -> Terms {
  Terms { ..terms, supplier: unicode.trim(terms.supplier), item: unicode.trim(terms.item) }
}

export mutation amend(edit db: State, edit tx: Tx, number: Int, change: Edit<Terms>) -> Terms {
  var order = access.order_to_change(db, tx, :manage_orders, number)
  terms = trimmed(change.over(order.terms))
  if terms == order.terms { return terms }

  check_new_terms(order, terms)
  order.amendments.push(Amendment { stamp: stamp_of(tx), change: :edited(order.terms, terms) })
  order.terms = terms
  db.save_order(number, order)
  terms
}

fn check_new_terms(order: Order, terms: Terms) {
  is_same_deal = terms.supplier == order.terms.supplier
    and terms.item == order.terms.item
    and terms.line.packs.size == order.terms.line.packs.size
    and terms.line.price == order.terms.line.price
  if is_in_use(order) and not is_same_deal {
    fail calls.invalid(
      "This order has a delivery or an invoice, so only its number of packs and its due date can change."
    )
  }

  released = order.released_units()
  if terms.line.units() < released {
    fail calls.invalid(
      "Invoices for {released.with_commas()} of its units have been released, so it can't be for fewer."
    )
  }
}

fn is_in_use(order: Order) -> Bool {
  order.delivered_units() > 0 or order.invoices.any(invoice => invoice.status is not :voided(_))
}

// What a buyer goes by when they close or reopen an order. `revision` keeps a late Close from
// undoing a newer Reopen.
pub data Balance { number: Int, revision: Int, is_closed: Bool, missing_units: Int }

fn balance_of(order: Order) -> Balance {
  Balance {
    number: order.number,
    revision: order.amendments.size,
    is_closed: order.is_closed,
    missing_units: order.missing_units(),
  }
}

export mutation set_closed(edit db: State, edit tx: Tx, seen: Seen<Balance>, is_closed: Bool) {
  var order = access.order_to_change(db, tx, :manage_orders, seen.value.number)
  seen.check_unchanged(balance_of(order))
  if is_closed == order.is_closed { return }
  if is_closed and order.missing_units() == 0 {
    fail calls.invalid("Everything has arrived, so there's nothing to close.")
  }

  order.is_closed = is_closed
  order.amendments.push(Amendment {
    stamp: stamp_of(tx),
    change: if is_closed { :closed } else { :reopened },
  })

  db.save_order(seen.value.number, order)
}
