// A buyer's forms for an order.
import editing { Draft }
import icons { Icon }
import router
import ../../src/orders
import ../../src/records { Terms }
import ./forms { Field, FormDialog, FormFooter }
import ./line_fields { LineFields }

pub view NewOrderButton() {
  var is_open = false

  <button class="primary" on.click={@is_open = true}><Icon name={icons.plus}/>"New order"</button>
  if @is_open { <NewOrderDialog on.close={@is_open = false}/> }
}

view NewOrderDialog(on.close) {
  var draft = Draft<Terms>.blank()

  <FormDialog
    title="New order"
    about="One item from one supplier, at the price you agreed."
    on.close={on.close()}
  >
    <form
      edits={edit @draft}
      key={1}
      on.submit={
        number = await Server.orders.place(form)
        router.push("/orders/{number}")
      }
    >
      <TermsFields terms={edit @draft}/>
      <FormFooter submit="Place order" on.close={on.close()}/>
    </form>
  </FormDialog>
}

view TermsFields(edit terms: Draft<Terms>) {
  <Field label="Supplier" value={edit @terms.supplier} required/>
  <Field label="Item" value={edit @terms.item} required/>
  <LineFields line={edit @terms.line}/>
  <Field label="Delivery due" type="date" value={edit @terms.due_on} required/>
}
