// One invoice: how it compares with its order, and the deliveries behind it.
import locale
import extra/data_table { column }
import ../../share/names { order_name }
import ../../src/account
import ../../src/billing { InvoiceId, InvoiceRow }
import ../../src/invoices { Source }
import ./credit_form { CreditButton }
import ./credit_table { CreditTable }
import ./invoice_actions { AcceptButton, RejectButton, ReleaseButton, VoidButton }
import ./invoice_parts { CreditedBadge, is_with_buyer, StageBadges }
import ./layout { Shell }
import ./match_checks { MatchChecks }
import ./order_parts { Stat }
import ./restore_form { RestoreButton }
import ./timeline { Timeline }
import ./today { days_late }
import ./words

view InvoiceScreen(order: Int, position: Int) at "/invoices/{order}/{position}" in Shell {
  live profile = await Server.account.profile()
  live sheet = await Server.invoices.one(InvoiceId { order, position })
  live invoice = @sheet.invoice
  live is_for_clerk = @profile.may.has(:handle_invoices) and @invoice.stages.has(:ready)

  <title>"Invoice {@invoice.bill.number}"</title>
  <header>
    <hgroup>
      <h1>"Invoice {@invoice.bill.number}"</h1>
      <p class="row">
        <a href="/orders/{order}">{words.order_title(@invoice.label)}</a>
        <StageBadges stages={@invoice.stages}/>
        <CreditedBadge invoice={@invoice}/>
      </p>
    </hgroup>
    <div class="row">
      if @profile.may.has(:handle_invoices) and @invoice.is_open {
        <VoidButton invoice={@invoice}/>
      }
      if @profile.may.has(:handle_invoices) {
        <RestoreButton invoice={@invoice} times_restored={@sheet.times_restored}/>
      }
      if @profile.may.has(:handle_credits) and @invoice.stands {
        <CreditButton invoice={@invoice}/>
      }
      if @profile.may.has(:settle_gaps) and is_with_buyer(@invoice) {
        <RejectButton invoice={@invoice}/>
        if @invoice.found.has_price_gap { <AcceptButton invoice={@invoice} class="primary"/> }
      }
      if @is_for_clerk and @invoice.own_part is none {
        <ReleaseButton invoice={@invoice} class="primary"/>
      }
    </div>
  </header>
  if @is_for_clerk and @invoice.own_part is some(part) {
    <p class="alert warning">
      match part {
        :recorded_delivery(
          _
        ) => "You recorded a delivery behind this invoice, so another clerk has to release it."
        :accepted_gap => "You accepted this invoice's price gap, so another clerk has to release it."
      }
    </p>
  }
  for at, sentence in words.possible_repeats(@invoice) key at {
    <p class="alert warning">{sentence}</p>
  }
  <InvoiceStats invoice={@invoice}/>
  if @invoice.stands {
    <MatchChecks
      ordered={@invoice.ordered}
      billed={@invoice.bill.line}
      net={@invoice.matched}
      found={@invoice.found}
    />
  }
  if @sheet.suggestion is some(credit) {
    <p class="alert suggestion">
      "To settle this at the order's price, ask {@invoice.label.supplier} for a credit of {words.units(credit.units)} and {words.money(credit.amount)}."
    </p>
  }
  if not @sheet.credits.is_empty() {
    <section>
      <h2>"Credit notes"</h2>
      if @invoice.total != @invoice.matched.total {
        <p>
          "It was matched and released at {words.money(@invoice.matched.total)}, and has been credited {words.money(@invoice.matched.total - @invoice.total)} since."
        </p>
      }
      <CreditTable
        invoice={@invoice}
        credits={@sheet.credits}
        is_clerk={@profile.may.has(:handle_credits)}
      />
    </section>
  }
  if @invoice.stands {
    <section>
      <h2>"Deliveries behind this invoice"</h2>
      <SourceTable sources={@sheet.sources}/>
    </section>
  }
  <Timeline events={@sheet.events}/>
}

view InvoiceStats(invoice: InvoiceRow) {
  live is_late = invoice.is_open and days_late(invoice.bill.due_on) > 0
  live is_credited = not invoice.credit_numbers.is_empty()

  <dl class="stats">
    <Stat
      label={if @is_credited { "Net total" } else { "Invoice total" }}
      figure={words.money(invoice.total)}
      note={words.due(invoice.bill.due_on, @is_late)}
      is_alarming={@is_late}
    />
    if @is_credited {
      <Stat label="Net units" figure={invoice.matched.units.with_commas()}/>
      <Stat label="Total billed" figure={words.money(invoice.bill.line.total())}/>
    }
    <Stat
      label="Units billed"
      figure={invoice.bill.line.units().with_commas()}
      note={words.priced_packs(invoice.bill.line)}
    />
    <Stat
      label="Units on {order_name(invoice.id.order)}"
      figure={invoice.ordered.units().with_commas()}
      note={words.priced_packs(invoice.ordered)}
    />
  </dl>
}

view SourceTable(sources: List<Source>) {
  live columns = [
    column("delivery.receipt.note_number", "Delivery note"),
    column("delivery.receipt.arrived_on", "Arrived"),
    column("delivery.recorded_by", "Recorded by"),
    column("packs", "Packed as", has_data: false),
    column("units", "Units for this invoice"),
  ]
  live table = data_table.table(sources, source => "{source.delivery.position}", @columns)

  <data_table.Table
    table={@table}
    label="Deliveries"
    empty="No delivered units have reached this invoice yet."
  >
    view cell(source, field) {
      match field {
        "delivery.receipt.arrived_on" => "{locale.date(source.delivery.receipt.arrived_on)}"
        "packs" => "{words.in_packs(source.delivery.receipt.packs)}"
        "units" => <span>
          <strong>{source.units.with_commas()}</strong>
          <span class="muted">" of {source.delivery.units.with_commas()}"</span>
        </span>
        else => "{@table.cell_text(source, field)}"
      }
    }
  </data_table.Table>
  if @table.page_count > 1 { <data_table.Footer table={@table}/> }
}
