// The released invoices and their later credits as a spreadsheet, for whoever makes the payments or
// audits them.
import csv
import server/backend { User }
import ../share/names { order_name }
import ../share/packs { currency, Money }
import ./access
import ./records { Invoice, numbers_of, Order, Release, Stamp }
import ./state { State }

const headings: List<Text> = [
  "Released at",
  "Released by",
  "Supplier",
  "Invoice",
  "Order",
  "Item",
  "Units",
  "Total ({currency})",
  "Due",
  "Deliveries",
  "Credit notes",
]

// What a row says about its invoice.
data Entry {
  stamp: Stamp,
  units: Int = 0,
  total: Money,
  due: Text = "",
  deliveries: Text = "",
  credit_notes: Text,
}

// They're in the order saved, so what's new since the last download is at the end.
export query as_csv(user: User, db: State) -> Text {
  viewer = access.money_viewer(db, user)
  var rows = List<(Stamp, List<Text>)>()
  for number in db.orders.all().keys() {
    order = viewer.order(db, number)
    for invoice in order.invoices {
      :released(release) = invoice.status else continue
      for entry in entries(order, invoice, release) {
        rows.push((entry.stamp, cells(db, order, invoice, entry)))
      }
    }
  }

  var sheet = csv.Writer.for_people(',', [
    :general, :words, :words, :codes, :words, :words, :general, :general, :general, :general,
    :codes,
  ])
  sheet.write_row(headings)
  for (_, row) in rows.sorted_by(it => it.0.place()) { sheet.write_row(row) }

  // Without this mark, Excel garbles accented letters.
  "\u{feff}{sheet.take_text()}"
}

// The release's figures leave out later credits, which get entries of their own. So no row changes.
fn entries(order: Order, invoice: Invoice, release: Release) -> List<Entry> {
  sources = release.draws.map(
    draw => "{draw.units} from {order.deliveries[draw.delivery].receipt.note_number}"
  )
  var found: List<Entry> = [
    Entry {
      stamp: release.stamp,
      units: invoice.units(),
      total: invoice.matched().total,
      due: "{invoice.bill.due_on}",
      deliveries: sources.join(" and "),
      credit_notes: numbers_of(invoice.credits).join(" and "),
    },
  ]
  for credit in invoice.later_credits {
    (number, amount) = (credit.note.number, Money(credit.note.amount))
    found.push(Entry { stamp: credit.entered, total: -amount, credit_notes: number })
    if credit.voided is some(voiding) {
      found.push(Entry { stamp: voiding.stamp, total: amount, credit_notes: number })
    }
  }

  found
}

fn cells(db: State, order: Order, invoice: Invoice, entry: Entry) -> List<Text> {
  [
    "{entry.stamp.at}",
    db.name_of(entry.stamp.user_id),
    order.terms.supplier,
    invoice.bill.number,
    order_name(order.number),
    order.terms.item,
    "{entry.units}",
    "{entry.total}",
    entry.due,
    entry.deliveries,
    entry.credit_notes,
  ]
}
