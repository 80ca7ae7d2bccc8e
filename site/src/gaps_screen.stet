// The buyers' desk: each invoice that differs from its order, with the two side by side.
import ../../share/names { order_name }
import ../../share/packs { Line }
import ../../src/billing { InvoiceRow }
import ../../src/gaps
import ./invoice_actions { AcceptButton, RejectButton }
import ./invoice_parts { CreditedBadge, invoice_address, StageBadges }
import ./invoice_table { row_id }
import ./layout { Shell }
import ./order_forms { NewOrderButton }
import ./order_parts { Stat }
import ./today { days_late }
import ./words

view GapsScreen() at "/gaps" in Shell {
  live waiting = await Server.gaps.waiting()
  live dearer = @waiting.filter(invoice => invoice.found.has_price_gap and invoice.gap > 0)

  <title>"Price gaps"</title>
  <header>
    <hgroup>
      <h1>"Price gaps"</h1>
      <p>"These invoices differ from their orders, and can't be paid until a buyer decides."</p>
    </hgroup>
    <NewOrderButton/>
  </header>
  if @waiting.is_empty() {
    <p class="empty">"There's nothing to settle."</p>
  } else {
    <dl class="stats">
      <Stat
        label="Payments held"
        figure={words.money(@waiting.sum(invoice => invoice.total))}
        note={@waiting.size.with_noun("invoice", "invoices")}
      />
      <Stat
        label="Billed above agreed prices"
        figure={words.money(@dearer.sum(invoice => invoice.gap))}
        note={@dearer.size.with_noun("invoice", "invoices")}
      />
    </dl>
  }
  <div class="stack" tabindex="-1">
    for invoice in @waiting key row_id(invoice) { <GapCard invoice={invoice}/> }
  </div>
}

view GapCard(invoice: InvoiceRow) {
  live bill = invoice.bill
  live is_late = days_late(@bill.due_on) > 0

  <article class="card gap">
    <header>
      <div>
        <h2 class="row">{invoice.label.item}<CreditedBadge invoice={invoice}/></h2>
        <p class="muted">
          "{invoice.label.supplier} · "
          <a href={invoice_address(invoice.id)}>"Invoice {@bill.number}"</a>" · "
          <a href="/orders/{invoice.id.order}">{order_name(invoice.id.order)}</a>" · "
          <span class.danger={@is_late}>{words.due(@bill.due_on, @is_late)}</span>
        </p>
      </div>
      <div class="row">
        <RejectButton invoice={invoice}/>
        if invoice.found.has_price_gap { <AcceptButton invoice={invoice}/> }
      </div>
    </header>
    <dl class="comparison">
      <UnitPrice label="Ordered" line={invoice.ordered} other={@bill.line}/>
      if invoice.matched.is_credited {
        <div>
          <dt>"After credits"</dt>
          <dd>{words.net(invoice.matched)}</dd>
          <dd>"billed as {words.priced_packs(@bill.line)}"</dd>
        </div>
      } else {
        <UnitPrice label="Billed" line={@bill.line} other={invoice.ordered}/>
      }
      <Difference invoice={invoice}/>
    </dl>
    if invoice.found.unordered_units > 0 {
      <p class="alert warning">
        <span>
          "It bills {words.units(invoice.found.unordered_units)} more than the order has left. To pay for them, "
          <a href="/orders/{invoice.id.order}">"raise or reopen the order"</a>"."
        </span>
      </p>
    }
  </article>
}

view UnitPrice(label: Str, line: Line, other: Line) {
  <div>
    <dt>{label}</dt>
    <dd>"{words.unit_price_beside(line, other)} a unit"</dd>
    <dd>{words.priced_packs(line)}</dd>
  </div>
}

view Difference(invoice: InvoiceRow) {
  live is_unsettled = invoice.found.has_price_gap

  <div
    class.dearer={@is_unsettled and invoice.gap > 0}
    class.cheaper={@is_unsettled and invoice.gap < 0}
  >
    <dt>
      if @is_unsettled or invoice.gap == 0 { "Price gap" } else { "Price gap, accepted" }
    </dt>
    <dd>
      if invoice.gap == 0 { "None" } else { "{words.gap(invoice.gap)}" }
    </dd>
    <dd>"on a total of {words.money(invoice.total)}"</dd>
  </div>
}
