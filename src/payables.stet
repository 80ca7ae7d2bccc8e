// What clerks do.
import calls { Seen }
import server/backend { Tx, User }
import ../share/names { order_name }
import ./access
import ./billing { InvoiceId }
import ./goods { OrderLabel }
import ./records { Bill, Invoice }
import ./state { invoice_key, stamp_of, State }

export mutation enter(
  edit db: State,
  edit tx: Tx,
  seen: Seen<OrderLabel>,
  bill: Bill,
) -> InvoiceId {
  var order = access.order_to_change(db, tx, :handle_invoices, seen.value.number)
  seen.check_unchanged(goods.label_of(order))
  check_not_entered(db, order.terms.supplier, bill)
  id = InvoiceId { order: seen.value.number, position: order.invoices.size }
  order.invoices.push(Invoice { bill, entered: stamp_of(tx) })
  db.save_order(id.order, order)
  id
}

fn check_not_entered(db: State, supplier: Str, bill: Bill) {
  (number, _) = db.orders.find(it => it.invoice, invoice_key(supplier, bill.number)) else return
  fail calls.invalid(
    "That invoice from {supplier} has already been entered, on {order_name(number)}.",
    field: "number",
  )
}
