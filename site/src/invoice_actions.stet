// The buttons that move an invoice on. Each passes the invoice as the person saw it, so a decision
// made on a screen that's out of date is refused.
import calls
import widgets/dialog
import widgets/toasts
import ../../src/billing { InvoiceRow, Standing }
import ../../src/payables
import ./words

pub fn standing_of(invoice: InvoiceRow) -> Standing {
  Standing { id: invoice.id, found: invoice.found }
}

pub view ReleaseButton(invoice: InvoiceRow, ...button) {
  live decision = calls.deciding_on(standing_of(invoice))

  <button
    aria-label="Release {invoice.bill.number}"
    on.click={
      question = "Release {words.money(invoice.total)} to {invoice.label.supplier}?"
      if await dialog.confirm(
        question,
        detail: "Invoice {invoice.bill.number} will be passed for payment. This can't be undone.",
        accept: "Release for payment",
      ) {
        await Server.payables.release(@decision.seen)
        toasts.show("Invoice {invoice.bill.number} released", kind: :success)
      }
    }
    ...
  >
    "Release"
  </button>
}
