// An order's deliveries, in the order that invoices take their units.
import locale
import extra/data_table { column }
import ../../src/goods { DeliveryRow }
import ./words

pub view DeliveryTable(deliveries: List<DeliveryRow>) {
  live columns = [
    column("receipt.note_number", "Delivery note"),
    column("receipt.arrived_on", "Arrived"),
    column("recorded_by", "Recorded by"),
    column("packs", "Packed as", has_data: false),
    column("units", "Units"),
  ]
  live table = data_table.table(deliveries, delivery => "{delivery.position}", @columns)

  <data_table.Table table={@table} label="Deliveries" empty="Nothing has arrived yet.">
    view cell(delivery, field) {
      match field {
        "receipt.arrived_on" => "{locale.date(delivery.receipt.arrived_on)}"
        "packs" => "{words.in_packs(delivery.receipt.packs)}"
        "units" => "{delivery.units.with_commas()}"
        else => "{@table.cell_text(delivery, field)}"
      }
    }
  </data_table.Table>
  if @table.page_count > 1 {
    <data_table.Footer table={@table} label="Pages of deliveries"/>
  }
}
