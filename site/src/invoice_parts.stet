// The small views of an invoice that several screens show.
import ../../src/billing { InvoiceId, InvoiceRow, Stage }

pub fn invoice_address(id: InvoiceId) -> Href { "/invoices/{id.order}/{id.position}" }

pub fn is_with_buyer(invoice: InvoiceRow) -> Bool {
  invoice.stages.any(stage => stage is :price_gap | :over_order)
}

pub table stage_label(stage: Stage) -> Str {
  :ready      => "Ready to release"
  :price_gap  => "Price gap"
  :over_order => "Over the order"
  :short      => "Goods missing"
  :released   => "Released"
  :rejected   => "Rejected"
  :voided     => "Voided"
}

table stage_tone(stage: Stage) -> Literal {
  :ready                    => "primary"
  :price_gap or :over_order => "danger"
  :short                    => "warning"
  :released                 => "success"
  :rejected or :voided      => "muted"
}

pub view StageBadges(stages: [Stage]) {
  <span class="badges">
    for stage in stages key stage {
      <span class="badge {stage_tone(stage)}">{stage_label(stage)}</span>
    }
  </span>
}

pub view CreditedBadge(invoice: InvoiceRow) {
  if not invoice.credit_numbers.is_empty() { <span class="badge">"Credited"</span> }
}
