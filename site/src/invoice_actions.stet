// The buttons that move an invoice on.
import calls { Seen }
import widgets/dialog
import widgets/toasts
import ../../src/billing { InvoiceRow, Standing }
import ../../src/gaps { Gap }
import ../../src/payables
import ./forms { ReasonDialog }
import ./words

// A decision passes the invoice as the person saw it, and is refused if their screen was out of
// date.
fn standing_of(invoice: InvoiceRow) -> Standing {
  Standing { id: invoice.id, net: invoice.matched, found: invoice.found }
}

// The last step before any release, which names any credits, and gives the reason for each possible
// repeat.
pub fn confirm_release(invoices: List<InvoiceRow>, question: Text, outcome: Text) -> Bool {
  var paragraphs = invoices.flat_map(words.possible_repeats)
  paragraphs.append(invoices.filter_map(words.credited))
  paragraphs.push(outcome)
  await dialog.confirm(question, detail: paragraphs.join("\n\n"), accept: "Release for payment")
}

// Pass this the very row that `confirm_release` was given, and not a newer one. The server then
// refuses it if the invoice has other figures or more reasons by now.
pub fn release_as_confirmed(invoice: InvoiceRow) {
  // allow(unchecked-edit): it's as the confirmation gave it, and no refresh changes that.
  seen = Seen.of(standing_of(invoice))
  await Server.payables.release(seen, reasons_shown: words.possible_repeats(invoice).size)
}

fn release_one(invoice: InvoiceRow) {
  question = "Release {words.money(invoice.total)} to {invoice.label.supplier}?"
  outcome = "Invoice {invoice.bill.number} will be passed for payment. This can't be undone."
  if await confirm_release([invoice], question, outcome) {
    await release_as_confirmed(invoice)
    toasts.show("Invoice {invoice.bill.number} released", kind: :success)
  }
}

pub view ReleaseButton(invoice: InvoiceRow, ...button) {
  <button aria-label="Release {invoice.bill.number}" on.click={await release_one(invoice)} ...>
    "Release"
  </button>
}

pub view AcceptButton(invoice: InvoiceRow, ...button) {
  live decision = calls.deciding_on(Gap { id: invoice.id, net: invoice.matched })
  live billed = if invoice.matched.is_credited {
    "{words.net(invoice.matched)}, after its credits"
  } else {
    "at {words.unit_price_beside(invoice.bill.line, invoice.ordered)} a unit"
  }
  live agreed = words.unit_price_beside(invoice.ordered, invoice.bill.line)
  var is_asking = false

  <button aria-label="Accept the price of {invoice.bill.number}" on.click={@is_asking = true} ...>
    "Accept the price"
  </button>
  if @is_asking {
    <ReasonDialog
      title="Pay {words.gap(invoice.gap)} than agreed?"
      about="Invoice {invoice.bill.number} will be paid {@billed}. Other invoices are still held to {@agreed}."
      submit="Accept this price"
      on.decide={
        await Server.gaps.accept(@decision.seen, value)
        toasts.show("Price accepted on invoice {invoice.bill.number}", kind: :success)
      }
      on.close={@is_asking = false}
    />
  }
}

pub view RejectButton(invoice: InvoiceRow) {
  live decision = calls.deciding_on(standing_of(invoice))
  var is_asking = false

  <button aria-label="Reject {invoice.bill.number}" on.click={@is_asking = true}>"Reject"</button>
  if @is_asking {
    <ReasonDialog
      title="Reject invoice {invoice.bill.number}?"
      about="It will never be paid, and its units go to the next invoice in line. Ask {invoice.label.supplier} for a corrected one."
      submit="Reject invoice"
      is_destructive={true}
      on.decide={
        await Server.gaps.reject(@decision.seen, value)
        toasts.show("Invoice {invoice.bill.number} rejected")
      }
      on.close={@is_asking = false}
    />
  }
}

pub view VoidButton(invoice: InvoiceRow) {
  var is_asking = false

  <button aria-label="Void {invoice.bill.number}" on.click={@is_asking = true}>"Void"</button>
  if @is_asking {
    <ReasonDialog
      title="Void invoice {invoice.bill.number}?"
      about="Its units go to the next invoice in line. If you enter it again, it joins the back of the queue."
      submit="Void invoice"
      is_destructive={true}
      on.decide={await Server.payables.void(invoice.id, value)}
      on.close={@is_asking = false}
    />
  }
}
