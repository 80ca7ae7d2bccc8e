// Every invoice, a page at a time. The search, the filter and the sort are kept in the address.
import browser
import icons { Icon }
import extra/data_table { Query }
import ../../src/account
import ../../src/invoices
import ../../src/register
import ./invoice_table { invoice_columns, InvoiceCell, row_id }
import ./layout { Shell }

view InvoicesScreen(
  edit search: Text = "",
  edit filter: Text = "",
  edit sort: Text = "",
  edit page: Int = 1,
  edit page_size: Int = 25,
) at "/invoices" in Shell {
  live profile = await Server.account.profile()
  live found = await Server.invoices.list(Query {
    search: @search,
    filter: @filter,
    sort: @sort,
    page: @page,
    page_size: @page_size,
  })

  live query = Query {
    search: @search,
    filter: @filter,
    sort: @sort,
    page: @page,
    page_size: @page_size,
  }

  live columns =
    invoice_columns(["bill.number", "label.item", "stages", "entered_at", "bill.due_on", "total"])
  live table = data_table.table(
    @found.rows,
    row_id,
    @columns,
    @query,
    default_sort: "-entered_at",
    server_total: @found.total,
    is_loading: @found.query != @query,
    on.query: (@search, @filter, @sort, @page, @page_size) = value.parts(),
  )

  <title>"Invoices"</title>
  <header>
    <hgroup>
      <h1>"Invoices"</h1><p>"Everything that suppliers have billed, and where it stands."</p>
    </hgroup>
    <div class="row">
      <button on.click={await download_register()}>
        <Icon name={icons.download}/>"Download released"
      </button>
      if @profile.may.has(:handle_invoices) {
        <a class="button primary" href="/payables/new"><Icon name={icons.plus}/>"Enter invoice"</a>
      }
    </div>
  </header>
  <data_table.DataTable
    table={@table}
    label="Invoices"
    empty="No invoices have been entered yet."
    cell={InvoiceCell}
  />
}

fn download_register() {
  text = await Server.register.as_csv()
  Files.download(File([text], "released-invoices.csv"))
}
