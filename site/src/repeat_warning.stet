// What a form shows when its paper may have been entered before.
import calls { CallError }
import extra/data_table { column }
import ../../share/names { order_name }
import ../../share/refusals { possible_repeat }
import ../../src/repeats { EarlierInvoice, Warning }
import ./invoice_parts { invoice_address }
import ./words

// What a form has warned of so far. This doesn't follow the server, or a reason would cover a paper
// that came while it was typed.
pub data Warned<Id, Paper> { warning: Warning<Id, Paper>? = none, is_renewed: Bool = false }

// The papers that the form's reason covers.
pub fn Warned.ids<Id: Copy, Paper>(self) -> List<Id> { @warning?.all else [] }

// A form calls this when its save is refused. If it returns, the form asks the server what its
// paper may repeat, and gives that to `show`.
pub fn pass_on_unless_repeat(refusal: CallError) {
  if refusal.code != possible_repeat { fail refusal }
}

// The earlier papers may all have gone since the refusal, which is then passed on instead.
pub fn Warned.show<Id, Paper>(edit self, take found: Warning<Id, Paper>, refusal: CallError) {
  if found.all.is_empty() { fail refusal }
  @is_renewed = @warning is not none
  @warning = found
}

// Shows nothing until there's a warning. `list` draws the newest of the earlier papers.
pub view RepeatWarning<Id, Paper>(
  warned: Warned<Id, Paper>,
  paper: Str,
  done: Str = "saved",
  field: HtmlName = "reason",
  list: view(List<Paper>),
) {
  if warned.warning is some(warning) {
    more = warning.all.size - warning.newest.size
    <div class="stack">
      <p class="alert warning" role="alert">
        "This {paper} hasn't been {done}, since it may repeat one that's listed below."
      </p>
      list(warning.newest)
      if more > 0 { <p class="muted">"And {more.with_commas()} more."</p> }

      // This is by the button, since a long list pushes its own top out of sight.
      if warned.is_renewed {
        <p class="alert danger" role="alert">
          "This list has changed. Check it again before you save."
        </p>
      }

      // This isn't `required`, since they may mend a mistyped number instead.
      <div>
        <label>
          "Why is this a different {paper}?" <textarea name={field} autofocus></textarea>
        </label>
      </div>
    </div>
  }
}

pub view EarlierInvoices(invoices: List<EarlierInvoice>) {
  live columns = [
    column("number", "Invoice", sortable: false, cell_class: "wrap"),
    column("supplier", "Supplier", sortable: false, cell_class: "wrap"),
    column("order", "Order", has_data: false),
    column("total", "Total", sortable: false, numeric: true),
  ]
  live table = data_table.table(invoices, it => "{it.id.order}/{it.id.position}", @columns)

  <data_table.Table table={@table} label="Earlier invoices">
    view cell(invoice, field) {
      match field {
        "number" => <a class="row-link" href={invoice_address(invoice.id)} target="_blank">
          {invoice.number}
        </a>
        "supplier" => "{invoice.supplier}"
        "order" => "{order_name(invoice.id.order)}"
        else => "{words.money(invoice.total)}"
      }
    }
  </data_table.Table>
}
