// A clerk undoes an invoice's voiding.
import calls { Seen }
import widgets/toasts
import ../../src/billing { InvoiceId, InvoiceRow }
import ../../src/payables { Voided }
import ../../src/records { Reason }
import ../../src/repeats { EarlierInvoice }
import ./forms { FormDialog, FormFooter, ReasonField }
import ./repeat_warning { EarlierInvoices, pass_on_unless_repeat, RepeatWarning, Warned }

// The form stays if another clerk gets there first, so that this one is told.
pub view RestoreButton(invoice: InvoiceRow, times_restored: Int) {
  var asked: Voided? = none

  if invoice.stages.has(:voided) {
    <button
      aria-label="Restore {invoice.bill.number}"
      on.click={@asked = Voided { id: invoice.id, times_restored }}
    >
      "Restore"
    </button>
  }
  if @asked is some(voided) {
    <RestoreDialog number={invoice.bill.number} voided={voided} on.close={@asked = none}/>
  }
}

view RestoreDialog(number: Str, voided: Voided, on.close) {
  var warned = Warned<InvoiceId, EarlierInvoice> {}

  fn restore(reason: Reason, repeat_reason: Reason? = none) {
    // allow(unchecked-edit): it's as it was when they pressed Restore, and no refresh changes it.
    seen = Seen.of(voided)
    await Server.payables.restore(
      seen,
      reason,
      repeat_reason: repeat_reason,
      warned_of: @warned.ids(),
    ) catch refusal {
      pass_on_unless_repeat(refusal)
      @warned.show(await Server.payables.repeats_on_restoring(voided.id), refusal)
      return
    }

    toasts.show("Invoice {number} restored", kind: :success)
    await on.close()
  }

  <FormDialog
    title="Restore invoice {number}?"
    about="It goes back to its old place in the queue, with its credits and any accepted gap. Open invoices behind it may go short."
    on.close={on.close()}
  >
    // allow(unchecked-edit): both reasons start blank, and replace nothing.
    <form on.submit={await restore(form)}>
      <ReasonField/>
      <RepeatWarning
        warned={@warned}
        paper="invoice"
        done="restored"
        field="repeat_reason"
        list={EarlierInvoices}
      />
      <FormFooter submit="Restore invoice" on.close={on.close()}/>
    </form>
  </FormDialog>
}
