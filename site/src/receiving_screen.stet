// The warehouse's desk: what's still missing, starting with what invoices are waiting for.
import icons { Icon }
import extra/data_table { column }
import ../../src/deliveries
import ../../src/goods { OrderSummary }
import ./delivery_forms { RecordDeliveryDialog }
import ./layout { Shell }
import ./order_parts { Stat, TwoLines, UnitsBar }
import ./today { days_late, DueDate }
import ./words

view ReceivingScreen() at "/receiving" in Shell {
  live awaited = await Server.deliveries.awaited()
  live columns = [
    column("name", "Order"),
    column("label.item", "Goods", cell_class: "wrap", also_shows: ["label.supplier"]),
    column("due_on", "Due"),
    column("delivered_units", "Units delivered", searchable: false),
    column("missing_units", "Missing", searchable: false),
    data_table.actions_column("Actions", width: 130),
  ]
  live table = data_table.table(@awaited, order => order.name, @columns)

  // This is a copy, so that the form stays open if someone else's delivery completes the order.
  var recording: OrderSummary? = none

  <title>"Receiving"</title>
  <header>
    <hgroup>
      <h1>"Receiving"</h1>
      <p>"What's still to come. Shortages that hold up an invoice are at the top."</p>
    </hgroup>
  </header>
  <dl class="stats">
    <Tally
      label="Orders still to come"
      units={@awaited.map(order => order.missing_units)}
      state="missing"
    />
    <Tally
      label="Holding up invoices"
      units={@awaited.map(order => order.short_units).filter(units => units > 0)}
      state="billed but not here"
    />
    <Tally
      label="Late"
      units={@awaited
        .filter(order => days_late(order.due_on) > 0)
        .map(order => order.missing_units)}
      state="overdue"
    />
  </dl>
  <data_table.DataTable
    table={@table}
    label="Still to come"
    empty="Everything that was ordered has arrived."
  >
    view cell(order, field) {
      if field == "actions" {
        <button
          class="small"
          aria-label="Record a delivery on {order.name}"
          on.click={@recording = order}
        >
          <Icon name={icons.package_plus}/>"Record"
        </button>
      } else {
        <AwaitedCell order={order} field={field}/>
      }
    }
  </data_table.DataTable>
  if @recording is some(opened) {
    <RecordDeliveryDialog
      order={@awaited.first_where(order => order.name == opened.name)
        else OrderSummary { ..opened, missing_units: 0 }}
      on.close={@recording = none}
    />
  }
}

// `units` has an item for each order that counts.
view Tally(label: Str, units: [Int], state: Str) {
  <Stat label={label} figure={units.size.with_commas()} note="{words.units(units.sum())} {state}"/>
}

view AwaitedCell(order: OrderSummary, field: Str) {
  match field {
    "name" => <a class="row-link" href="/orders/{order.label.number}">{order.name}</a>
    "label.item" => <TwoLines main={order.label.item} detail={order.label.supplier}/>
    "due_on" => <DueDate due_on={order.due_on} is_outstanding={true}/>
    "delivered_units" => <UnitsBar have={order.delivered_units} of={order.packs.units()}/>
    else => <span class="two-lines">
      <strong>{order.missing_units.with_commas()}</strong>
      if order.short_units > 0 {
        <small class="waited-for">"{order.short_units.with_commas()} already billed"</small>
      }
    </span>
  }
}
