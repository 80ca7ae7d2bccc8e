// A buyer's forms for an order.
import calls
import editing { Draft }
import icons { Icon }
import router
import widgets/combobox { Combobox }
import widgets/dialog
import ../../share/names { order_name }
import ../../src/orders { Balance, OrderBooks }
import ../../src/records { Name, Terms }
import ./forms { Field, FormDialog, FormFooter }
import ./line_fields { LineFields }
import ./words

pub view NewOrderButton() {
  var is_open = false

  <button class="primary" on.click={@is_open = true}><Icon name={icons.plus}/>"New order"</button>
  if @is_open { <NewOrderDialog on.close={@is_open = false}/> }
}

view NewOrderDialog(on.close) {
  var draft = Draft<Terms>.blank()

  <FormDialog
    title="New order"
    about="One item from one supplier, at the price you agreed."
    on.close={on.close()}
  >
    <form
      edits={edit @draft}
      key={1}
      on.submit={
        number = await Server.orders.place(form)
        router.push("/orders/{number}")
      }
    >
      <TermsFields terms={edit @draft}/>
      <FormFooter submit="Place order" on.close={on.close()}/>
    </form>
  </FormDialog>
}

pub view EditOrderButton(books: OrderBooks) {
  var is_open = false

  <button on.click={@is_open = true}><Icon name={icons.pencil}/>"Edit order"</button>
  if @is_open {
    <EditOrderDialog books={books} on.close={@is_open = false}/>
  }
}

view EditOrderDialog(books: OrderBooks, on.close) {
  live number = books.balance.number
  live about = if books.is_in_use {
    "It has a delivery or an invoice, so only the packs and the date can change."
  } else {
    "Nothing has been delivered or billed, so you can change any of it."
  }

  var draft = Draft.of(books.terms)

  <FormDialog title="Edit {order_name(@number)}" about={@about} on.close={on.close()}>
    <form
      edits={edit @draft}
      key={@number}
      on.submit={
        await Server.orders.amend(@number, form)
        await on.close()
      }
    >
      <TermsFields terms={edit @draft} is_locked={books.is_in_use}/>
      <FormFooter submit="Save order" on.close={on.close()}/>
    </form>
  </FormDialog>
}

view TermsFields(edit terms: Draft<Terms>, is_locked: Bool = false) {
  if is_locked {
    <Field label="Supplier" value={edit @terms.supplier} disabled/>
  } else {
    <SupplierField supplier={edit @terms.supplier}/>
  }
  <Field label="Item" value={edit @terms.item} required disabled={is_locked}/>
  <LineFields line={edit @terms.line} is_locked={is_locked}/>
  <Field label="Delivery due" type="date" value={edit @terms.due_on} required/>
}

view SupplierField(edit supplier: Draft<Name>) {
  live known = Server.orders.suppliers(@supplier.text())

  <div>
    <label>
      "Supplier"
      <Combobox
        text={@supplier.text()}
        options={@known else []}
        no_options=""
        form-part={edit @supplier}
        on.input={editing.enter(edit @supplier, value)}
        on.pick={editing.enter(edit @supplier, value)}
      >
        view row(name) { {name} }
      </Combobox>
    </label>
  </div>
}

pub view CloseOrderButton(balance: Balance) {
  live decision = calls.deciding_on(balance)

  fn close() {
    detail = "The warehouse will stop expecting the missing {words.units(balance.missing_units)}, and no invoice will be paid for them."
    if await dialog.confirm(
      "Close {order_name(balance.number)}?",
      detail: detail,
      accept: "Close it",
    ) {
      await Server.orders.set_closed(@decision.seen, true)
    }
  }

  if balance.is_closed {
    <button on.click={await Server.orders.set_closed(@decision.seen, false)}>"Reopen order"</button>
  } else if balance.missing_units > 0 {
    <button on.click={await close()}>"Close order"</button>
  }
}
