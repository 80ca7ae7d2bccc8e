// Finding orders, and what buyers do to them.
import calls { Edit, Seen }
import text_search
import unicode
import extra/data_table { Query, ServerPage }
import extra/text_order
import server/backend { Tx, User }
import server/private_rows { Private }
import ./access
import ./billing { InvoiceRow }
import ./blanks
import ./goods { DeliveryRow, OrderSummary }
import ./history { Event }
import ./order_changes
import ./records { Order, Terms }
import ./searches
import ./spelling
import ./state { company, State }

const first_number = 1001
const most_suggestions = 8

// The side of an order that only buyers and clerks see.
pub data OrderBooks {
  terms: Terms,
  is_in_use: Bool,
  balance: Balance,
  invoices: List<InvoiceRow>,
  events: List<Event>,
}

pub data OrderSheet { summary: OrderSummary, deliveries: List<DeliveryRow>, books: OrderBooks? }

export query one(user: User, db: State, number: Int) -> OrderSheet {
  viewer = access.viewer(db, user)
  OrderSheet {
    summary: viewer.summary(db, number),
    deliveries: viewer.deliveries(db, number),
    books: if viewer.sees_money { books_of(db, viewer.order(db, number), user.id) } else { none },
  }
}

fn books_of(db: State, order: Order, viewer_id: Str) -> OrderBooks {
  OrderBooks {
    terms: order.terms,
    is_in_use: order.is_in_use(),
    balance: balance_of(order),
    invoices: billing.invoice_rows(db, order, viewer_id),
    events: history.of_order(db, order),
  }
}

export query list(user: User, db: State, query: Query) -> ServerPage<OrderSummary> {
  page_of(access.viewer(db, user).summaries(db, db.all_orders()), query)
}

// This isn't given the store, so it can't search or sort by anything that the viewer may not see.
fn page_of(take found: List<OrderSummary>, query: Query) -> ServerPage<OrderSummary> {
  asked = searches.shortened(query)
  (words, wanted) = (asked.search_words(), asked.filter_values("progress"))
  found.retain(
    order => order.label.has_words(words) and (wanted.is_empty() or wanted.has(order.progress.name))
  )

  sort = asked.order("-number")
  match sort.field {
    "item" => text_order.sort_by(edit found, order => order.label.item)
    "due_on" => found.sort_by(order => order.due_on)
    "progress" => found.sort_by(order => Int(order.progress))
    "total" => found.sort_by(order => (order.price else 0) * order.packs.count)
    else => {}
  }

  if sort.is_descending { found.reverse() }
  query.page_of(found)
}

// Earlier orders' suppliers. A repeated paper is likelier to be caught if the name is spelled the
// same way.
export query suppliers(user: User, db: State, typed: Text) -> List<Text> {
  viewer = access.viewer_for(db, user, :manage_orders)
  wanted = searches.start_of(typed)
  var found = Map<Text, Text>()
  for number in db.orders.all().reversed().keys() {
    name = copy viewer.order(db, number).terms.supplier
    if text_search.contains(name, wanted) { _ = found.get_or_insert(spelling.key_of(name), name) }
    if found.size == most_suggestions { break }
  }

  found.values()
}

// ## Changing orders

// Returns the new order's number.
export mutation place(edit db: State, edit tx: Tx, terms: Terms) -> Int {
  access.permit(db, tx, :manage_orders)
  check_names(terms)
  number = first_number + db.orders.size()
  order = order_changes.place(db.actor(tx), number, trimmed(terms))
  db.orders.insert(number, Private(company, order))
  number
}

// A name that's already saved may stay, since an order in use couldn't be amended otherwise.
fn check_names(terms: Terms, was: Terms? = none) {
  if was?.supplier != terms.supplier { blanks.check_name(terms.supplier, "supplier") }
  if was?.item != terms.item { blanks.check_name(terms.item, "item") }
}

fn trimmed(terms: Terms) -> Terms {
  Terms { ..terms, supplier: unicode.trim(terms.supplier), item: unicode.trim(terms.item) }
}

export mutation amend(edit db: State, edit tx: Tx, number: Int, change: Edit<Terms>) -> Terms {
  var order = access.order_to_change(db, tx, :manage_orders, number)
  terms = trimmed(change.over(order.terms))
  if terms == order.terms { return terms }

  check_names(terms, was: order.terms)
  order_changes.amend(edit order, db.actor(tx), terms)
  db.save_order(number, order)
  terms
}

// What a buyer goes by when they close or reopen an order. `revision` keeps a late Close from
// undoing a newer Reopen.
pub data Balance { number: Int, revision: Int, is_closed: Bool, missing_units: Int }

fn balance_of(order: Order) -> Balance {
  Balance {
    number: order.number,
    revision: order.amendments.size,
    is_closed: order.is_closed,
    missing_units: order.missing_units(),
  }
}

export mutation set_closed(edit db: State, edit tx: Tx, seen: Seen<Balance>, is_closed: Bool) {
  var order = access.order_to_change(db, tx, :manage_orders, seen.value.number)
  seen.check_unchanged(balance_of(order))
  if is_closed == order.is_closed { return }
  order_changes.set_closed(edit order, db.actor(tx), is_closed)
  db.save_order(seen.value.number, order)
}
