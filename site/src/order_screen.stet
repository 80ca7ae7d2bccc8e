// One order, with everything that has been recorded against it.
import icons { Icon }
import ../../share/names { order_name }
import ../../share/packs { Line }
import ../../src/account
import ../../src/goods { OrderSummary }
import ../../src/orders
import ./delivery_forms { RecordDeliveryDialog }
import ./delivery_table { DeliveryTable }
import ./invoice_table { InvoiceTable }
import ./layout { Shell }
import ./order_forms { CloseOrderButton, EditOrderButton }
import ./order_parts { ProgressBadge, Stat }
import ./timeline { Timeline }
import ./today { days_late }
import ./unit_flow { UnitFlow }
import ./words

view OrderScreen(number: Int) at "/orders/{number}" in Shell {
  live profile = await Server.account.profile()
  live sheet = await Server.orders.one(number)
  live order = @sheet.summary
  var is_recording = false

  <title>{order_name(number)}</title>
  <header>
    <hgroup>
      <h1>{@order.label.item}</h1>
      <p class="row">
        "{order_name(number)} from {@order.label.supplier}"
        <ProgressBadge progress={@order.progress}/>
      </p>
    </hgroup>
    <div class="row">
      if @profile.may.has(:manage_orders) and @sheet.books is some(books) {
        <CloseOrderButton balance={books.balance}/>
        <EditOrderButton books={books}/>
      }
      if @profile.may.has(:receive_goods) and @order.progress is not :closed {
        <button class="primary" on.click={@is_recording = true}>
          <Icon name={icons.package_plus}/>"Record delivery"
        </button>
      }
    </div>
  </header>
  <dl class="stats"><GoodsStats order={@order}/></dl>
  if @sheet.books is some(books) and books.invoices.any(invoice => invoice.stands) {
    <section>
      <h2>"Where the units go"</h2>
      <UnitFlow
        deliveries={@sheet.deliveries}
        invoices={books.invoices}
        missing_units={@order.missing_units}
      />
    </section>
  }
  <section>
    <h2>"Deliveries"</h2>
    <DeliveryTable
      order={number}
      deliveries={@sheet.deliveries}
      may_correct={@profile.may.has(:receive_goods)}
    />
  </section>
  if @sheet.books is some(books) {
    <section>
      <header>
        <h2>"Invoices, in the order entered"</h2>
        if @profile.may.has(:handle_invoices) {
          <a class="button" href="/payables/new/{number}">
            <Icon name={icons.plus}/>"Enter invoice"
          </a>
        }
      </header>
      <InvoiceTable
        invoices={books.invoices}
        fields={["bill.number", "bill.line", "stages", "found", "total"]}
        label="Invoices"
        empty="Nothing has been billed yet."
      />
    </section>
    <Timeline events={books.events}/>
  }
  if @is_recording {
    <RecordDeliveryDialog order={@order} on.close={@is_recording = false}/>
  }
}

view GoodsStats(order: OrderSummary) {
  live surplus = order.delivered_units - order.packs.units()
  live is_late = order.missing_units > 0 and days_late(order.due_on) > 0

  <Stat
    label="Units ordered"
    figure={order.packs.units().with_commas()}
    note={words.in_packs(order.packs)}
  />
  <Stat
    label="Delivered"
    figure={order.delivered_units.with_commas()}
    note={if @surplus > 0 { "{@surplus.with_commas()} more than ordered" } else { "" }}
    is_alarming={true}
  />
  <Stat
    label="Still missing"
    figure={order.missing_units.with_commas()}
    note={words.due(order.due_on, @is_late)}
    is_alarming={@is_late}
  />
  if order.price is some(price) {
    line = Line { packs: order.packs, price }
    <Stat
      label="Order value"
      figure={words.money(line.total())}
      note="{words.unit_price(line)} a unit"
    />
  }
}
