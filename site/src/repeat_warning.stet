// What a form shows when its paper may have been entered before.
import extra/data_table { column }
import ../../share/names { order_name }
import ../../src/repeats { EarlierInvoice }
import ./invoice_parts { invoice_address }
import ./words

// `children` lists the newest of the earlier papers, and `more` counts the rest.
pub view RepeatWarning(
  paper: Str,
  more: Int,
  is_renewed: Bool,
  done: Str = "saved",
  field: HtmlName = "reason",
  children: view(),
) {
  <div class="stack">
    <p class="alert warning" role="alert">
      "This {paper} hasn't been {done}, since it may repeat one that's listed below."
    </p>
    children()
    if more > 0 { <p class="muted">"And {more.with_commas()} more."</p> }

    // This is by the button, since a long list pushes its own top out of sight.
    if is_renewed {
      <p class="alert danger" role="alert">
        "This list has changed. Check it again before you save."
      </p>
    }

    // This isn't `required`, since they may mend a mistyped number instead.
    <div>
      <label>
        "Why is this a different {paper}?" <textarea name={field} autofocus></textarea>
      </label>
    </div>
  </div>
}

pub view EarlierInvoices(invoices: List<EarlierInvoice>) {
  live columns = [
    column("number", "Invoice", sortable: false, cell_class: "wrap"),
    column("supplier", "Supplier", sortable: false, cell_class: "wrap"),
    column("order", "Order", has_data: false),
    column("total", "Total", sortable: false, numeric: true),
  ]
  live table = data_table.table(invoices, it => "{it.id.order}/{it.id.position}", @columns)

  <data_table.Table table={@table} label="Earlier invoices">
    view cell(invoice, field) {
      match field {
        "number" => <a class="row-link" href={invoice_address(invoice.id)} target="_blank">
          {invoice.number}
        </a>
        "supplier" => "{invoice.supplier}"
        "order" => "{order_name(invoice.id.order)}"
        else => "{words.money(invoice.total)}"
      }
    }
  </data_table.Table>
}
