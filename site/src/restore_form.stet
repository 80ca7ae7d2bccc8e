// A clerk undoes an invoice's voiding.
import calls { Seen }
import widgets/toasts
import ../../share/refusals { possible_repeat }
import ../../src/billing { InvoiceId, InvoiceRow }
import ../../src/payables { Voided }
import ../../src/records { Reason }
import ../../src/repeats { EarlierInvoice, Warning }
import ./forms { FormDialog, FormFooter, ReasonField }
import ./repeat_warning { EarlierInvoices, RepeatWarning }

// The form stays if another clerk gets there first, so that this one is told.
pub view RestoreButton(invoice: InvoiceRow, times_restored: Int) {
  var asked: Voided? = none

  if invoice.stages.has(:voided) {
    <button
      aria-label="Restore {invoice.bill.number}"
      on.click={@asked = Voided { id: invoice.id, times_restored }}
    >
      "Restore"
    </button>
  }
  if @asked is some(voided) {
    <RestoreDialog number={invoice.bill.number} voided={voided} on.close={@asked = none}/>
  }
}

view RestoreDialog(number: Str, voided: Voided, on.close) {
  // This doesn't follow the server, or a reason would cover an invoice that came while it was
  // typed.
  var warning: Warning<InvoiceId, EarlierInvoice>? = none
  var is_warned_again = false

  fn restore(reason: Reason, repeat_reason: Reason? = none) {
    // allow(unchecked-edit): it's as it was when they pressed Restore, and no refresh changes it.
    seen = Seen.of(voided)
    await Server.payables.restore(
      seen,
      reason,
      repeat_reason: repeat_reason,
      warned_of: @warning?.all else [],
    ) catch refusal {
      if refusal.code != possible_repeat { fail refusal }
      found = await Server.payables.repeats_on_restoring(voided.id)
      if found.all.is_empty() { fail refusal }
      @is_warned_again = @warning is not none
      @warning = found
      return
    }

    toasts.show("Invoice {number} restored", kind: :success)
    await on.close()
  }

  <FormDialog
    title="Restore invoice {number}?"
    about="It goes back to its old place in the queue, with its credits and any accepted gap. Open invoices behind it may go short."
    on.close={on.close()}
  >
    // allow(unchecked-edit): both reasons start blank, and replace nothing.
    <form on.submit={await restore(form)}>
      <ReasonField/>
      if @warning is some(warning) {
        <RepeatWarning
          paper="invoice"
          more={warning.all.size - warning.newest.size}
          is_renewed={@is_warned_again}
          done="restored"
          field="repeat_reason"
        >
          <EarlierInvoices invoices={warning.newest}/>
        </RepeatWarning>
      }
      <FormFooter submit="Restore invoice" on.close={on.close()}/>
    </form>
  </FormDialog>
}
