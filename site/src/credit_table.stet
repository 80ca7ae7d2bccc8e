// An invoice's credit notes, with who entered or voided each.
import extra/data_table { column }
import ../../src/billing { InvoiceRow }
import ../../src/credits { CreditId }
import ../../src/invoices { CreditRow }
import ./forms { ReasonDialog }
import ./words

pub view CreditTable(invoice: InvoiceRow, credits: List<CreditRow>, is_clerk: Bool) {
  live columns = [
    column("note.number", "Credit note", cell_class: "wrap"),
    column("entered_by", "Entered by"),
    column("status", "Status", cell_class: "wrap", has_data: false),
    column("note.units", "Units"),
    column("note.amount", "Amount"),
    data_table.actions_column("Actions", width: 90),
  ].filter(it => is_clerk or it.field != "actions")
  live table = data_table.table(credits, credit => "{credit.position}", @columns)

  <data_table.Table table={@table} label="Credit notes">
    view cell(credit, field) {
      match field {
        "status" => <CreditStatus credit={credit}/>
        "note.units" => <Figure text={credit.note.units.with_commas()} credit={credit}/>
        "note.amount" => <Figure text={words.money(credit.note.amount)} credit={credit}/>
        "actions" => if credit.may_be_voided {
          <VoidCreditButton invoice={invoice} credit={credit}/>
        }
        else => "{@table.cell_text(credit, field)}"
      }
    }
  </data_table.Table>
  if @table.page_count > 1 {
    <data_table.Footer table={@table} label="Pages of credit notes"/>
  }
}

view CreditStatus(credit: CreditRow) {
  if credit.voided is some(voiding) {
    <span class="two-lines">
      "Voided by {voiding.by}"<small class="reason">{voiding.reason}</small>
    </span>
  } else if credit.is_after_release {
    "After release"
  } else if credit.may_be_voided {
    "Applied"
  } else {
    "Final"
  }
}

view Figure(text: Str, credit: CreditRow) {
  if credit.voided is none { "{text}" } else { <del class="muted">{text}</del> }
}

view VoidCreditButton(invoice: InvoiceRow, credit: CreditRow) {
  var is_asking = false

  <button
    class="small"
    aria-label="Void credit note {credit.note.number}"
    on.click={@is_asking = true}
  >
    "Void"
  </button>
  if @is_asking {
    <ReasonDialog
      title="Void credit note {credit.note.number}?"
      about={
        if credit.is_after_release {
          "It will count for nothing, and the download gains a row that reverses it."
        } else {
          "It will count for nothing, and the invoice is matched again. Any price gap goes back to the buyers."
        }
      }
      submit="Void credit note"
      is_destructive={true}
      on.decide={
        await Server.credits.void(
          CreditId { invoice: invoice.id, position: credit.position },
          value,
        )
      }
      on.close={@is_asking = false}
    />
  }
}
