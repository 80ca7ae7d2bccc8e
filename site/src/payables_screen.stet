// The clerks' desk: what can be released now, and who has the rest.
import icons { Icon }
import extra/data_table
import widgets/toasts
import ../../src/access { OwnPart }
import ../../src/billing { InvoiceRow }
import ../../src/payables
import ./invoice_actions { confirm_release, release_as_confirmed, ReleaseButton }
import ./invoice_parts { is_with_buyer }
import ./invoice_table { invoice_columns, InvoiceCell, InvoiceTable, row_id }
import ./layout { Shell }
import ./order_parts { Stat }
import ./today { days_late }
import ./words

view PayablesScreen() at "/payables" in Shell {
  live open = await Server.payables.open_invoices()
  live ready = @open.filter(invoice => invoice.stages.has(:ready))

  <title>"Payables"</title>
  <header>
    <hgroup>
      <h1>"Payables"</h1>
      <p>"Release what matches. The rest is already with someone who can settle it."</p>
    </hgroup>
    <a class="button primary" href="/payables/new"><Icon name={icons.plus}/>"Enter invoice"</a>
  </header>
  <dl class="stats">
    <Subtotal label="Ready to release" invoices={@ready}/>
    <Subtotal label="With buyers" invoices={@open.filter(is_with_buyer)}/>
    <Subtotal
      label="With the warehouse"
      invoices={@open.filter(invoice => invoice.stages.has(:short))}
    />
    <Subtotal
      label="Past due"
      invoices={@open.filter(invoice => days_late(invoice.bill.due_on) > 0)}
    />
  </dl>
  <ReadySection invoices={@ready}/>
  <section>
    <h2>"Held up"</h2>
    <InvoiceTable
      invoices={@open.filter(invoice => not invoice.stages.has(:ready))}
      fields={["bill.number", "label.item", "stages", "found", "bill.due_on", "total"]}
      label="Held up"
      empty="Nothing is held up."
    />
  </section>
}

view Subtotal(label: Str, invoices: [InvoiceRow]) {
  <Stat
    label={label}
    figure={total_of(invoices)}
    note={invoices.size.with_noun("invoice", "invoices")}
  />
}

fn total_of(invoices: [InvoiceRow]) -> Text { words.money(invoices.sum(invoice => invoice.total)) }

view ReadySection(invoices: List<InvoiceRow>) {
  live columns = invoice_columns(["bill.number", "label.item", "bill.due_on", "total", "actions"])
  live table = data_table.table(invoices, row_id, @columns, selectable: true)
  live chosen = @table.selected_rows().filter(invoice => invoice.own_part is none)

  <section>
    <header>
      <h2>"Ready to release"</h2>
      if not invoices.is_empty() {
        <button
          disabled={@chosen.is_empty()}
          on.click={if await release_all(@chosen) { @table.clear_selection() }}
        >
          "Release selected"
        </button>
      }
    </header>
    <data_table.Table table={@table} label="Ready to release" empty="Nothing is ready to release.">
      view cell(invoice, field) {
        if field != "actions" {
          <InvoiceCell invoice={invoice} field={field}/>
        } else if invoice.own_part is some(part) {
          <span class="two-lines muted">
            "For another clerk"<small>{own_part_label(part)}</small>
          </span>
        } else {
          <ReleaseButton invoice={invoice} class="small"/>
        }
      }
    </data_table.Table>
    if @table.page_count > 1 {
      <data_table.Footer table={@table} label="Pages of ready invoices"/>
    }
  </section>
}

table own_part_label(part: OwnPart) -> Str {
  :recorded_delivery(_) => "You received it"
  :accepted_gap         => "You accepted its gap"
}

// Each is released by itself, so one that has changed doesn't stop the rest. Returns false if the
// person backs out.
fn release_all(invoices: List<InvoiceRow>) -> Bool {
  question = "Release {invoices.size.with_noun("invoice", "invoices")} for {total_of(invoices)}?"
  if not await confirm_release(invoices, question, "This can't be undone.") { return false }

  var released = 0
  for invoice in invoices {
    await release_as_confirmed(invoice) catch refusal {
      toasts.show("{invoice.bill.number}: {refusal.message}", kind: :error, duration: 0s)
      if refusal.kind is :unreachable | :uncertain | :signed_out { break }
      continue
    }

    released += 1
  }

  if released > 0 {
    toasts.show("{released.with_noun("invoice", "invoices")} released", kind: :success)
  }

  true
}
