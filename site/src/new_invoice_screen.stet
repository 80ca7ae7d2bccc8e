// A clerk picks the order and types the invoice in, and sees how it will match before saving it.
import calls
import editing { Draft }
import router
import text_search
import extra/data_table { Query }
import widgets/combobox { Combobox }
import ../../share/names { named_order }
import ../../share/packs { Line }
import ../../src/billing { InvoiceId }
import ../../src/payables { BillableOrder }
import ../../src/records { Bill }
import ../../src/repeats { EarlierInvoice }
import ./forms { Field, FormFooter }
import ./invoice_parts { invoice_address }
import ./layout { Shell }
import ./line_fields { LineFields }
import ./match_checks { MatchChecks }
import ./order_parts { TwoLines }
import ./repeat_warning { EarlierInvoices, pass_on_unless_repeat, RepeatWarning, Warned }
import ./words

view PickOrderScreen(edit search: Text = "") at "/payables/new" in Shell {
  live found = await Server.payables.find_orders(@search)

  // A quick typist can press Enter before the server answers, and mustn't get an earlier search's
  // order.
  live is_answered = @found.search == @search
  live offered = @found.orders.filter(order => @is_answered or surely_fits(order, @search))

  <title>"Enter an invoice"</title>
  <header><hgroup><h1>"Enter an invoice"</h1><p>"Which order is it for?"</p></hgroup></header>
  <div class="stack order-picker">
    <Combobox
      aria-label="Find the order"
      placeholder="Order number, supplier or item"
      autofocus
      mode={:always_open}
      text={@search}
      options={@offered}
      no_options={if @is_answered { "No order matches that." } else { "Searching…" }}
      on.input={@search = value}
      on.pick={router.push("/payables/new/{value.label.number}")}
    >
      view row(order) {
        <TwoLines main={words.order_title(order.label)} detail={about(order)}/>
      }
    </Combobox>
    if @found.orders.is_empty() and @found.search.is_empty() {
      <p class="empty">"There are no orders yet. A buyer has to place one first."</p>
    }
  </div>
}

// A number may be that of an order which the page hasn't been sent yet.
fn surely_fits(order: BillableOrder, search: Str) -> Bool {
  Query { search }.search_words().all(word => {
    number =
      named_order(word) else return text_search.contains(words.order_title(order.label), word)
    number == order.label.number
  })
}

fn about(order: BillableOrder) -> Text {
  "Ordered as {words.priced_packs(order.line)}, with {words.units(order.unbilled_units)} not yet billed"
}

view NewInvoiceScreen(number: Int) at "/payables/new/{number}" in Shell {
  live order = await Server.payables.order_to_bill(number)
  live decision = calls.deciding_on(@order.label)

  // Nothing is copied from the order, or an invoice would match without anyone having read it.
  var draft = Draft<Bill>.blank()

  var warned = Warned<InvoiceId, EarlierInvoice> {}

  <title>"Enter an invoice"</title>
  <header>
    <hgroup>
      <h1>"Enter an invoice"</h1><p>"Type it as the supplier wrote it, in their pack size."</p>
    </hgroup>
  </header>
  <div class="invoice-entry">
    <form
      class="card"
      edits={edit @draft}
      key={number}
      on.submit={
        id = await Server.payables.enter(
          @decision.seen,
          form,
          warned_of: @warned.ids(),
        ) catch refusal {
          pass_on_unless_repeat(refusal)
          @warned.show(await Server.payables.possible_repeats(number, form), refusal)
          return
        }

        router.push(invoice_address(id))
      }
    >
      <div class="chosen-order">
        <TwoLines main={words.order_title(@order.label)} detail={about(@order)}/>
        <a href="/payables/new">"Change"</a>
      </div>
      <div class="side-by-side">
        <Field
          label="Invoice number"
          value={edit @draft.number}
          required
          autofocus
          autocomplete="off"
        />
        <Field label="Payment due" type="date" value={edit @draft.due_on} required/>
      </div>
      <LineFields line={edit @draft.line}/>
      <RepeatWarning warned={@warned} paper="invoice" list={EarlierInvoices}/>
      <FormFooter submit="Save invoice" on.close={router.push("/payables")}/>
    </form>
    <aside class="stack" aria-label="How it will match">
      <h2>"How it will match"</h2>
      if @draft.line.value() is some(billed) {
        <Preview order={@order} billed={billed}/>
      } else {
        <p class="empty">"Fill in the packs and the price to see."</p>
      }
    </aside>
  </div>
}

view Preview(order: BillableOrder, billed: Line) {
  live found = Server.payables.preview(order.label.number, billed)

  if @found is some(found) {
    <MatchChecks ordered={order.line} billed={billed} net={billed.uncredited()} found={found}/>
  }
}
