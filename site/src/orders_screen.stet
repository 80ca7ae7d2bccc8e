// Every order, a page at a time. The search, the filter and the sort are kept in the address.
import extra/data_table { column, FilterOption, Query }
import ../../src/account
import ../../src/goods { OrderSummary, Progress }
import ../../src/orders
import ./layout { Shell }
import ./order_forms { NewOrderButton }
import ./order_parts { progress_label, ProgressBadge, TwoLines, UnitsBar }
import ./today { DueDate }
import ./words

view OrdersScreen(
  edit search: Text = "",
  edit filter: Text = "",
  edit sort: Text = "",
  edit page: Int = 1,
  edit page_size: Int = 25,
) at "/orders" in Shell {
  live profile = await Server.account.profile()
  live found = await Server.orders.list(Query {
    search: @search,
    filter: @filter,
    sort: @sort,
    page: @page,
    page_size: @page_size,
  })

  live query = Query {
    search: @search,
    filter: @filter,
    sort: @sort,
    page: @page,
    page_size: @page_size,
  }

  live table = data_table.table(
    @found.rows,
    order => order.name,
    columns(@profile.sees_money),
    @query,
    default_sort: "-number",
    server_total: @found.total,
    is_loading: @found.query != @query,
    on.query: (@search, @filter, @sort, @page, @page_size) = value.parts(),
  )

  <title>"Orders"</title>
  <header>
    <hgroup>
      <h1>"Orders"</h1><p>"Everything that was ordered, and how much of it has arrived."</p>
    </hgroup>
    if @profile.may.has(:manage_orders) { <NewOrderButton/> }
  </header>
  <data_table.DataTable
    table={@table}
    label="Orders"
    empty="No orders have been placed yet."
    cell={OrderCell}
  />
}

fn columns(sees_money: Bool) -> List<data_table.Column> {
  statuses = Progress.all.map(it => FilterOption { value: it.name, label: progress_label(it) })
  [
    column("number", "Order"),
    column("item", "Goods", cell_class: "wrap"),
    column("progress", "Status", options: statuses),
    column("delivered", "Units delivered", sortable: false),
    column("due_on", "Due"),
    column("total", "Value", numeric: true),
  ].filter(it => sees_money or it.field != "total")
}

view OrderCell(order: OrderSummary, field: Text) {
  match field {
    "number" => <a class="row-link" href="/orders/{order.label.number}">{order.name}</a>
    "item" => <TwoLines main={order.label.item} detail={order.label.supplier}/>
    "progress" => <ProgressBadge progress={order.progress}/>
    "delivered" => <UnitsBar have={order.delivered_units} of={order.packs.units()}/>
    "due_on" => <DueDate due_on={order.due_on} is_outstanding={order.missing_units > 0}/>
    else => if order.price is some(price) { {words.money(price * order.packs.count)} }
  }
}
