// An order's deliveries, in the order that invoices take their units.
import locale
import extra/data_table { column }
import ../../src/goods { DeliveryRow }
import ./delivery_forms { CorrectionDialog }
import ./words

pub view DeliveryTable(order: Int, deliveries: List<DeliveryRow>, may_correct: Bool) {
  live columns = [
    column("receipt.note_number", "Delivery note", cell_class: "wrap"),
    column("receipt.arrived_on", "Arrived"),
    column("recorded_by", "Recorded by"),
    column("packs", "Packed as", cell_class: "wrap", has_data: false),
    column("units", "Units"),
    column("paid_units", "Paid for"),
    data_table.actions_column("Actions", width: 100),
  ].filter(it => may_correct or not it.is_actions)
  live table = data_table.table(deliveries, delivery => "{delivery.position}", @columns)
  var correcting: Int? = none

  <data_table.Table table={@table} label="Deliveries" empty="Nothing has arrived yet.">
    view cell(delivery, field) {
      match field {
        "receipt.note_number" => <span class="two-lines">
          {delivery.receipt.note_number}
          if delivery.repeat_reason is some(reason) {
            <small class="reason">"Possible repeat: {reason}"</small>
          }
        </span>
        "receipt.arrived_on" => "{locale.date(delivery.receipt.arrived_on)}"
        "packs" => <span class="two-lines">
          {words.in_packs(delivery.receipt.packs)}
          if delivery.correction is some(reason) {
            <small>"Corrected from {delivery.receipt.packs.units().with_commas()}: {reason}"</small>
          }
        </span>
        "units" => "{delivery.units.with_commas()}"
        "paid_units" => "{delivery.paid_units.with_commas()}"
        "actions" => if delivery.units > delivery.paid_units {
          <button
            class="small"
            aria-label="Fix count of {delivery.receipt.note_number}"
            on.click={@correcting = delivery.position}
          >
            "Fix count"
          </button>
        }
        else => "{@table.cell_text(delivery, field)}"
      }
    }
  </data_table.Table>
  if @correcting is some(position) and deliveries.get(position) is some(delivery) {
    <CorrectionDialog order={order} delivery={delivery} on.close={@correcting = none}/>
  }
  if @table.page_count > 1 {
    <data_table.Footer table={@table} label="Pages of deliveries"/>
  }
}
