// A clerk types a supplier's credit note in, and sees what it leaves before saving it.
import editing { Draft }
import widgets/toasts
import ../../share/packs { Amount, Units }
import ../../src/billing { InvoiceRow }
import ../../src/credits
import ../../src/records { CreditNote }
import ./forms { Field, FormDialog, FormFooter }
import ./match_checks { MatchChecks }
import ./words

pub view CreditButton(invoice: InvoiceRow) {
  var is_entering = false

  <button on.click={@is_entering = true}>"Enter credit note"</button>
  if @is_entering {
    <CreditDialog invoice={invoice} on.close={@is_entering = false}/>
  }
}

view CreditDialog(invoice: InvoiceRow, on.close) {
  // This doesn't follow the invoice, or a release would hide units that were already typed.
  var is_for_money_alone = not invoice.is_open

  // Nothing is copied from the suggestion, or a credit would match without anyone having read it.
  var draft =
    Draft<CreditNote>.blank().preset((edit new) => if not invoice.is_open { new.units.set(0) })

  <FormDialog
    title="Enter a credit note"
    about="Invoice {invoice.bill.number} from {invoice.label.supplier} stands at {words.money(invoice.total)} for {words.units(invoice.matched.units)}."
    on.close={on.close()}
  >
    <form
      edits={edit @draft}
      key={invoice.id}
      on.submit={
        await Server.credits.enter(invoice.id, form)
        toasts.show("Credit note entered on invoice {invoice.bill.number}", kind: :success)
        await on.close()
      }
    >
      <Field label="Credit note number" value={edit @draft.number} required autocomplete="off"/>
      <div class="side-by-side">
        if not @is_for_money_alone {
          <Field
            label="Single units taken off"
            inputmode="numeric"
            value={edit @draft.units}
            required
          />
        }
        <Field label="Amount ($)" inputmode="decimal" value={edit @draft.amount} required/>
      </div>
      if @is_for_money_alone {
        <p class="muted">
          "The invoice has been released, so this is for money alone. It adds a row to the download."
        </p>
      } else if @draft.units.value() is some(units) and @draft.amount.value() is some(amount) {
        <Preview invoice={invoice} units={units} amount={amount}/>
      } else {
        <p class="muted">
          "Fill in both figures to see how the invoice will match. One of them may be 0."
        </p>
      }
      <FormFooter submit="Save credit note" on.close={on.close()}/>
    </form>
  </FormDialog>
}

view Preview(invoice: InvoiceRow, units: Units, amount: Amount) {
  live preview = Server.credits.preview(invoice.id, units, amount)

  match @preview {
    some(:matched(net, found)) => <div role="group" aria-label="How it will match">
      <MatchChecks ordered={invoice.ordered} billed={invoice.bill.line} net={net} found={found}/>
    </div>
    some(:refused(why)) => <p class="alert warning">{why}</p>
    none => {}
  }
}
