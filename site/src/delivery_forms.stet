// The warehouse's forms.
import calls
import editing { Draft }
import extra/data_table { column }
import widgets/toasts
import ../../share/names { order_name }
import ../../src/deliveries { Count }
import ../../src/goods { DeliveryRow, OrderSummary }
import ../../src/records { Receipt }
import ../../src/repeats { DeliveryId, EarlierDelivery }
import ./forms { Field, FormDialog, FormFooter, ReasonField }
import ./line_fields { PackInputs }
import ./repeat_warning { pass_on_unless_repeat, RepeatWarning, Warned }
import ./today
import ./words

pub view RecordDeliveryDialog(order: OrderSummary, on.close) {
  live decision = calls.deciding_on(order.label)

  // The packs start out blank, so that people enter what they counted and not what was expected.
  var draft = Draft<Receipt>.blank()
    .preset((edit new) => if today.today is some(day) { new.arrived_on.set(day) })

  var warned = Warned<DeliveryId, EarlierDelivery> {}

  <FormDialog
    title="Record a delivery"
    about={words.order_title(order.label)}
    on.close={on.close()}
  >
    <form
      edits={edit @draft}
      key={order.label.number}
      on.submit={
        await Server.deliveries.record(
          @decision.seen,
          form,
          warned_of: @warned.ids(),
        ) catch refusal {
          pass_on_unless_repeat(refusal)
          @warned.show(await Server.deliveries.possible_repeats(order.label.number, form), refusal)
          return
        }

        toasts.show("Delivery recorded on {order_name(order.label.number)}", kind: :success)
        await on.close()
      }
    >
      <div class="side-by-side">
        <Field
          label="Delivery note number"
          value={edit @draft.note_number}
          required
          autocomplete="off"
        />
        <Field label="Arrived on" type="date" value={edit @draft.arrived_on} required/>
      </div>
      <div class="side-by-side"><PackInputs packs={edit @draft.packs}/></div>
      <output class="conversion">
        if @draft.packs.value() is some(packs) {
          <strong>{words.units(packs.units())}</strong>
          <span>{outcome(order.missing_units - packs.units())}</span>
        } else {
          <span class="muted">"{words.units(order.missing_units)} still to come."</span>
        }
      </output>
      <RepeatWarning warned={@warned} paper="delivery" list={EarlierDeliveries}/>
      <FormFooter submit="Save delivery" on.close={on.close()}/>
    </form>
  </FormDialog>
}

view EarlierDeliveries(deliveries: List<EarlierDelivery>) {
  live columns = [
    column("note_number", "Delivery note", sortable: false, cell_class: "wrap"),
    column("order", "Order", has_data: false),
    column("recorded_by", "Recorded by", sortable: false, cell_class: "wrap"),
    column("units", "Units", sortable: false),
  ]
  live table = data_table.table(deliveries, it => "{it.id.order}/{it.id.position}", @columns)

  <data_table.Table table={@table} label="Earlier deliveries">
    view cell(delivery, field) {
      match field {
        "order" => "{order_name(delivery.id.order)}"
        "units" => "{delivery.units.with_commas()}"
        else => "{@table.cell_text(delivery, field)}"
      }
    }
  </data_table.Table>
}

fn outcome(left: Int) -> Text {
  if left > 0 { return "{words.units(left)} will still be missing" }
  if left < 0 {
    "{words.units(-left)} more than the order needs"
  } else {
    "This completes the order"
  }
}

pub view CorrectionDialog(order: Int, delivery: DeliveryRow, on.close) {
  live decision =
    calls.deciding_on(Count { order, position: delivery.position, units: delivery.units })

  <FormDialog
    title="Correct delivery {delivery.receipt.note_number}"
    about="It counts as {words.units(delivery.units)}. Lower that if goods were miscounted, damaged or sent back, or enter 0 if it was recorded by mistake."
    on.close={on.close()}
  >
    <form
      on.submit={
        await Server.deliveries.correct(@decision.seen, form)
        await on.close()
      }
    >
      <Field label="Good units received" name="units" inputmode="numeric" required/>
      <ReasonField/>
      <FormFooter submit="Save correction" on.close={on.close()}/>
    </form>
  </FormDialog>
}
