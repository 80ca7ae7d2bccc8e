// Who may see and do what. Orders are private, so queries and mutations get them from these
// functions, and don't test the user themselves.
import calls
import server/backend { Tx, User }
import server/private_rows { Reader }
import ../share/job { Job }
import ./desks_spec { are_delivery_rows, is_summary_of }
import ./goods { DeliveryRow, OrderSummary }
import ./records { Draw, Invoice, Order }
import ./state { company, State }

pub table Action  | job: Job   | refusal: Str {
  manage_orders   | :buyer     | "Only a buyer can place or change an order."
  settle_gaps     | :buyer     | "Only a buyer can accept a price gap or reject an invoice."
  receive_goods   | :warehouse | "Only warehouse staff can record or correct a delivery."
  handle_invoices | :clerk     | "Only a clerk can enter, void, restore or release an invoice."
  handle_credits  | :clerk     | "Only a clerk can enter or void a credit note."
}

pub fn jobs_of(db: State, user_id: Str) -> List<Job> {
  Job.all.filter(job => db.has_job(user_id, job))
}

pub fn allowed(db: State, user: User) -> List<Action> {
  Action.all.filter(action => db.has_job(user.id, action.job))
}

// ## Reading

// Prices and invoices are kept from the warehouse, who count what arrives and not what was billed.
pub fn may_see_money(db: State, user: User) -> Bool {
  db.has_job(user.id, :buyer) or db.has_job(user.id, :clerk)
}

// Someone who has a job here. Only this module can make one, or use its Reader.
pub check Viewer { reader: Reader, pub readonly id: Text, pub readonly sees_money: Bool }

pub fn viewer(db: State, user: User) -> Viewer {
  claim succeeds == (any job: Job { db.has_job(user.id, job) })
  claim if succeeds and result.sees_money {
    db.has_job(user.id, :buyer) or db.has_job(user.id, :clerk)
  }

  sees_money = may_see_money(db, user)
  if not sees_money and not db.has_job(user.id, :warehouse) {
    fail calls.forbidden("You don't have a job here yet. Ask an admin to give you one.")
  }

  Viewer { reader: private_rows.read_as(company), id: user.id, sees_money }
}

// For the screens that are only of use to one job.
pub fn viewer_for(db: State, user: User, action: Action) -> Viewer {
  if not db.has_job(user.id, action.job) { fail calls.forbidden(action.refusal) }
  viewer(db, user)
}

pub fn money_viewer(db: State, user: User) -> Viewer {
  asker = viewer(db, user)
  asker.check_sees_money()
  asker
}

fn Viewer.check_sees_money(self) {
  if not @sees_money {
    fail calls.forbidden("Only buyers and clerks can see invoices and prices.")
  }
}

pub fn Viewer.order(self, db: State, number: Int) -> Order {
  claim if succeeds { @sees_money }
  claim if succeeds { db.order(number) is some(order) and identical(result, order) }
  claim if fails { not @sees_money or db.orders.row(number) is none }

  @check_sees_money()
  open_order(db, @reader, number)
}

pub fn Viewer.summary(self, db: State, number: Int) -> OrderSummary {
  claim if succeeds and not @sees_money { result.price is none }
  claim if succeeds and db.order(number) is some(order) { is_summary_of(order, result) }
  claim if fails { db.orders.row(number) is none }

  goods.summarize(open_order(db, @reader, number), with_price: @sees_money)
}

pub fn Viewer.summaries(self, db: State, numbers: [Int]) -> List<OrderSummary> {
  proved require every number in numbers { db.orders.row(number) is not none }
  claim succeeds and result.size == numbers.size
  claim succeeds and every at, summary in result {
    (@sees_money or summary.price is none)
      and if db.order(numbers[at]) is some(order) { is_summary_of(order, summary) }
  }

  numbers.map(number => @summary(db, number))
}

pub fn Viewer.deliveries(self, db: State, number: Int) -> List<DeliveryRow> {
  claim if succeeds {
    db.order(number) is some(order) and are_delivery_rows(db, order, result)
  }

  claim fails == (db.orders.row(number) is none)

  goods.delivery_rows(db, open_order(db, @reader, number))
}

pub fn Viewer.deliveries_of(self, db: State, numbers: [Int]) -> List<List<DeliveryRow>> {
  proved require every number in numbers { db.orders.row(number) is not none }
  claim succeeds and result.size == numbers.size
  claim succeeds and every at, rows in result {
    db.order(numbers[at]) is some(order) and are_delivery_rows(db, order, rows)
  }

  numbers.map(number => @deliveries(db, number))
}

fn open_order(db: State, reader: Reader, number: Int) -> Order {
  stored = db.orders.get(number) else fail calls.not_found("There's no such order.")
  if stored.owner != company { panic("the company owns every order") }
  stored.read(reader) else panic("every reader is the company's")
}

// ## Changing

pub fn permit(db: State, tx: Tx, action: Action) {
  if not db.has_job(tx.user_id, action.job) { fail calls.forbidden(action.refusal) }
}

// This takes a Tx so that no query can call it, since it gives the warehouse a whole order too.
pub fn order_to_change(db: State, tx: Tx, action: Action, number: Int) -> Order {
  claim if succeeds { db.has_job(tx.user_id, action.job) }

  permit(db, tx, action)
  open_order(db, private_rows.read_as(company), number)
}

// What someone did that leaves an invoice for another clerk to release.
pub type OwnPart = recorded_delivery(note_number: Text) | accepted_gap

pub fn own_part(order: Order, invoice: Invoice, draws: [Draw], user_id: Str) -> OwnPart? {
  claim (result is not none)
    == (invoice.was_accepted_by(user_id) or any draw in draws {
      order.deliveries.get(draw.delivery)?.recorded.user_id == user_id
    })

  if draws.first_where(it => order.deliveries[it.delivery].recorded.user_id == user_id)
      is some(draw) {
    return :recorded_delivery(order.deliveries[draw.delivery].receipt.note_number)
  }

  if invoice.was_accepted_by(user_id) { :accepted_gap } else { none }
}

pub fn check_may_release(order: Order, invoice: Invoice, draws: [Draw], user_id: Str) {
  part = own_part(order, invoice, draws, user_id) else return
  fail calls.forbidden(match part {
    :recorded_delivery(note_number) =>
      "You recorded delivery {note_number}, so another clerk has to release this invoice."
    :accepted_gap => "You accepted this invoice's price gap, so another clerk has to release it."
  })
}
