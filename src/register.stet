// The released invoices as a spreadsheet, for whoever makes the payments or audits them.
import csv
import server/backend { User }
import ../share/names { order_name }
import ../share/packs { currency }
import ./access
import ./records { Invoice, Order, Release }
import ./state { State }

const headings: List<Text> = [
  "Released at",
  "Released by",
  "Supplier",
  "Invoice",
  "Order",
  "Item",
  "Units",
  "Total ({currency})",
  "Due",
  "Deliveries",
]

// They're in the order of release, so what's new since the last download is at the end.
export query as_csv(user: User, db: State) -> Text {
  viewer = access.money_viewer(db, user)
  var rows = List<(Moment, List<Text>)>()
  for number in db.orders.all().keys() {
    order = viewer.order(db, number)
    for invoice in order.invoices {
      if invoice.status is :released(release) {
        rows.push((release.stamp.at, cells(db, order, invoice, release)))
      }
    }
  }

  var sheet = csv.Writer.for_people(',', [:general, :words, :words, :codes, :words, :words])
  sheet.write_row(headings)
  for (_, row) in rows.sorted_by(it => it.0) { sheet.write_row(row) }

  // Without this mark, Excel garbles accented letters.
  "\u{feff}{sheet.take_text()}"
}

fn cells(db: State, order: Order, invoice: Invoice, release: Release) -> List<Text> {
  sources = release.draws.map(
    draw => "{draw.units} from {order.deliveries[draw.delivery].receipt.note_number}"
  )
  [
    "{release.stamp.at}",
    db.name_of(release.stamp.user_id),
    order.terms.supplier,
    invoice.bill.number,
    order_name(order.number),
    order.terms.item,
    "{invoice.units()}",
    "{invoice.bill.line.total()}",
    "{invoice.bill.due_on}",
    sources.join(" and "),
  ]
}
