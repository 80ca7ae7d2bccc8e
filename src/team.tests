// The people and the paperwork that scenes are made from.
import calls { Edit, Seen }
import test_tabs { BrowserTab, css }
import time
import server/scenarios { TestClient }
import ../share/packs { Amount, line, Line, Packs, Units }
import ./billing { InvoiceId, InvoiceRow, Standing }
import ./credits { CreditId }
import ./deliveries
import ./gaps { Gap }
import ./goods { OrderLabel }
import ./invoices
import ./orders
import ./payables { Voided }
import ./people { invited }
import ./records { Bill, CreditNote, Reason, Receipt, Terms }
import ./register

pub data Team { buyer: TestClient, warehouse: TestClient, clerk: TestClient }

pub fn hired() -> Team {
  Team {
    buyer: invited("Bea", [:buyer]).0,
    warehouse: invited("Wes", [:warehouse]).0,
    clerk: invited("Cal", [:clerk]).0,
  }
}

// A scene starts on March 1, 2027, which is day 0.
pub fn day(offset: Int) -> time.Date {
  time.Date.of(2027, 3, 1)?.plus_days(offset) else panic("that's a date")
}

// Unless it's told otherwise, this is for 240 gloves at $2 each.
pub fn terms(
  item: Str = "Gloves",
  supplier: Str = "Acme",
  ordered: Line = line(10, 24, 48.00),
  due_in: Int = 7,
) -> Terms {
  Terms { supplier, item, line: ordered, due_on: day(due_in) }
}

pub fn Team.order(self, ordered: Terms = terms()) -> Int {
  @buyer.send(Server.orders.place(ordered))
}

pub fn Team.amend(self, number: Int, was: Terms, now: Terms) {
  _ = @buyer.send(Server.orders.amend(number, Edit.of(was, now)))
}

pub fn Team.label(self, number: Int) -> Seen<OrderLabel> {
  Seen.of(@buyer.send(Server.orders.one(number)).summary.label)
}

pub fn receipt(note_number: Str, units: Int) -> Receipt {
  Receipt { note_number, packs: Packs { count: units, size: 1 }, arrived_on: day(0) }
}

pub fn Team.deliver(self, number: Int, note_number: Str, units: Int) {
  @warehouse.send(Server.deliveries.record(@label(number), receipt(note_number, units)))
}

// Reads the warning, and answers it with a reason.
pub fn Team.deliver_anyway(
  self,
  number: Int,
  note_number: Str,
  units: Int,
  reason: Str = "Second truck",
) {
  typed = receipt(note_number, units)
  warning = @warehouse.send(Server.deliveries.possible_repeats(number, typed))
  @warehouse.send(Server.deliveries.record(@label(number), typed, Reason(reason), warning.all))
}

pub fn bill(number: Str, billed: Line, due_in: Int = 30) -> Bill {
  Bill { number, line: billed, due_on: day(due_in) }
}

pub fn Team.bill(self, order: Int, number: Str, billed: Line, due_in: Int = 30) -> InvoiceId {
  @clerk.send(Server.payables.enter(@label(order), bill(number, billed, due_in)))
}

// Reads the warning, and answers it with a reason.
pub fn Team.bill_anyway(
  self,
  order: Int,
  number: Str,
  billed: Line,
  reason: Str = "Second shipment",
) -> InvoiceId {
  typed = bill(number, billed)
  warning = @clerk.send(Server.payables.possible_repeats(order, typed))
  @clerk.send(Server.payables.enter(@label(order), typed, Reason(reason), warning.all))
}

pub fn Team.invoice(self, id: InvoiceId) -> InvoiceRow {
  @clerk.send(Server.invoices.one(id)).invoice
}

pub fn Team.seen(self, id: InvoiceId) -> Seen<Standing> {
  invoice = @invoice(id)
  Seen.of(Standing { id, net: invoice.matched, found: invoice.found })
}

pub fn Team.gap(self, id: InvoiceId) -> Seen<Gap> { Seen.of(Gap { id, net: @invoice(id).matched }) }

pub fn Team.accept(self, id: InvoiceId, reason: Str = "Fine") {
  @buyer.send(Server.gaps.accept(@gap(id), reason))
}

pub fn Team.reject(self, id: InvoiceId) { @buyer.send(Server.gaps.reject(@seen(id), "Too dear")) }

// How many possible-repeat reasons a confirmation of this row gives.
pub fn reasons_of(invoice: InvoiceRow) -> Int {
  invoice.restored_repeats.size + if invoice.repeat is none { 0 } else { 1 }
}

pub fn Team.release(self, id: InvoiceId) {
  @clerk.send(Server.payables.release(@seen(id), reasons_of(@invoice(id))))
}

pub fn Team.void(self, id: InvoiceId, reason: Str = "Wrong one") {
  @clerk.send(Server.payables.void(id, reason))
}

pub fn Team.voided(self, id: InvoiceId) -> Seen<Voided> {
  Seen.of(Voided { id, times_restored: @clerk.send(Server.invoices.one(id)).times_restored })
}

pub fn Team.restore(self, id: InvoiceId, reason: Str = "Voided by mistake") {
  @clerk.send(Server.payables.restore(@voided(id), reason))
}

// Reads the warning, and answers it with a reason.
pub fn Team.restore_anyway(self, id: InvoiceId, reason: Str = "Two trucks") {
  warning = @clerk.send(Server.payables.repeats_on_restoring(id))
  @clerk.send(Server.payables.restore(@voided(id), "Oops", Reason(reason), warning.all))
}

// Places an order, records its one delivery and enters invoice A.
pub fn Team.invoice_a(
  self,
  delivered: Int = 240,
  billed: Line = line(10, 24, 48.00),
  ordered: Line = line(10, 24, 48.00),
) -> InvoiceId {
  order = @order(terms(ordered: ordered))
  @deliver(order, "DN-1", delivered)
  @bill(order, "A", billed)
}

pub fn Team.credit(self, id: InvoiceId, number: Str, units: Units, amount: Amount) {
  @clerk.send(Server.credits.enter(id, CreditNote { number, units, amount }))
}

pub fn Team.void_credit(self, invoice: InvoiceId, position: Int, reason: Str = "Typo") {
  @clerk.send(Server.credits.void(CreditId { invoice, position }, reason))
}

// ## The download

// `after_time` is all of the row but its first cell.
pub data DownloadRow { time: Text, invoice: Text, units: Text, total: Text, after_time: Text }

// The writer may quote any cell, and no test puts a comma or a quote in one.
pub fn download_rows(sheet: Str) -> List<DownloadRow> {
  unquoted = sheet.replace("\"", "")
  unquoted.lines()[1..].map(row => {
    cells = row.split(',').list()
    DownloadRow {
      time: cells[0],
      invoice: cells[3],
      units: cells[6],
      total: cells[7],
      after_time: cells[1..].join(","),
    }
  })
}

pub fn Team.downloaded(self) -> List<DownloadRow> {
  download_rows(@clerk.send(Server.register.as_csv()))
}

// ## On the page

pub fn type_delivery(tab: BrowserTab, note_number: Str, packs: Str, size: Str) {
  tab.type("Delivery note number", note_number)
  tab.type("Packs", packs)
  tab.type("Units per pack", size)
}

pub fn type_line(tab: BrowserTab, packs: Str, size: Str, price: Str) {
  tab.type("Packs", packs)
  tab.type("Units per pack", size)
  tab.type("Price per pack ($)", price)
}

// The text of each row of the table that has this label.
pub fn rows(tab: BrowserTab, label: Str) -> List<Text> {
  tab.texts(css("table[aria-label='{label}'] tbody tr"))
}

pub fn stats(tab: BrowserTab) -> List<Text> { tab.texts(css(".stats > div")) }
pub fn checks(tab: BrowserTab) -> List<Text> { tab.texts(css(".checks > li")) }
