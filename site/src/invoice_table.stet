// The columns and cells that every table of invoices is made from.
import locale
import extra/data_table { column, Column, FilterOption }
import ../../share/names { order_name }
import ../../src/billing { InvoiceRow, Stage }
import ./invoice_parts { CreditedBadge, invoice_address, stage_label, StageBadges }
import ./order_parts { TwoLines, UnitsBar }
import ./today { DueDate }
import ./words

pub fn row_id(invoice: InvoiceRow) -> Text { "{invoice.id.order}/{invoice.id.position}" }

// Returns the columns for these fields.
pub fn invoice_columns(fields: [Str]) -> List<Column> {
  stages = Stage.all.map(stage => FilterOption { value: stage.name, label: stage_label(stage) })
  [
    column("bill.number", "Invoice", cell_class: "wrap"),
    column("label.item", "Goods", cell_class: "wrap"),
    column("bill.line", "Billed as", has_data: false),
    column("stages", "Status", sortable: false, options: stages),
    column("found", "Units covered", has_data: false),
    column("entered_at", "Entered"),
    column("bill.due_on", "Due"),
    column("total", "Total", numeric: true),
    data_table.actions_column("Actions", width: 150),
  ].filter(it => fields.has(it.field))
}

pub view InvoiceCell(invoice: InvoiceRow, field: Text) {
  match field {
    "bill.number" => <span class="two-lines">
      <a class="row-link" href={invoice_address(invoice.id)}>{invoice.link_text}</a>
      <small>{invoice.label.supplier}</small>
    </span>
    "label.item" => <TwoLines main={invoice.label.item} detail={order_name(invoice.id.order)}/>
    "bill.line" => "{words.priced_packs(invoice.bill.line)}"
    "stages" => <StageBadges stages={invoice.stages}/>
    "found" => if invoice.stands {
      <UnitsBar have={invoice.found.draws.sum(draw => Int(draw.units))} of={invoice.matched.units}/>
    }
    "entered_at" => "{locale.moment_date(invoice.entered_at)}"
    "bill.due_on" => <DueDate due_on={invoice.bill.due_on} is_outstanding={invoice.is_open}/>
    else => <span class="two-lines">
      {words.money(invoice.total)}<span><CreditedBadge invoice={invoice}/></span>
    </span>
  }
}

pub view InvoiceTable(invoices: List<InvoiceRow>, fields: [Str], label: Str, empty: Str) {
  live table = data_table.table(invoices, row_id, invoice_columns(fields))

  <data_table.Table table={@table} label={label} empty={empty} cell={InvoiceCell}/>
  if @table.page_count > 1 {
    <data_table.Footer table={@table} label="Pages of {label}"/>
  }
}
