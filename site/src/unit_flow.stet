// A picture of where an order's units go. Deliveries lie end to end along the top, and invoices
// along the bottom, each as wide as its units. A ribbon joins the units that pay for an invoice.
// A part that's too narrow for its caption has that beside its lane instead.
import ../../src/billing { InvoiceRow }
import ../../src/goods { DeliveryRow }
import ./invoice_parts { invoice_address }
import ./words

// `from` and `to` are where it starts along each lane, in units.
data Ribbon { from: Int, to: Int, units: Int, is_paid: Bool, label: Text }

fn ribbons(deliveries: [DeliveryRow], invoices: [InvoiceRow]) -> List<Ribbon> {
  var next_unit = List.filled_by(deliveries.size, at => deliveries[..at].sum(it => it.units))
  var drawn = List<Ribbon>(), invoice_start = 0
  for invoice in invoices {
    var to = invoice_start
    for draw in invoice.found.draws {
      drawn.push(Ribbon {
        from: next_unit[draw.delivery],
        to,
        units: draw.units,
        is_paid: not invoice.is_open,
        label: "{words.units(draw.units)} from {deliveries[draw.delivery].receipt.note_number} to {invoice.bill.number}",
      })

      next_unit[draw.delivery] += draw.units
      to += draw.units
    }

    invoice_start += invoice.matched.units
  }

  drawn
}

// A block of a lane. `look` is its class.
data Part { name: Text, units: Int, look: Literal }

fn delivered_parts(deliveries: [DeliveryRow], missing_units: Int) -> List<Part> {
  var parts =
    deliveries.map(it => Part { name: it.receipt.note_number, units: it.units, look: "delivery" })
  parts.push(Part { name: "Missing", units: missing_units, look: "missing" })
  parts.filter(part => part.units > 0)
}

fn billed_part(invoice: InvoiceRow) -> Part {
  look: Literal = if invoice.is_open { "invoice" } else { "invoice paid" }
  Part { name: invoice.bill.number, units: invoice.matched.units, look }
}

// Both lists have to come from one query, so that each draw's delivery is there.
pub view UnitFlow(deliveries: [DeliveryRow], invoices: [InvoiceRow], missing_units: Int) {
  live billed = invoices.filter(invoice => invoice.stands)
  live delivered = delivered_parts(deliveries, missing_units)
  live whole = max(
    1,
    max(deliveries.sum(it => it.units) + missing_units, @billed.sum(it => Int(it.matched.units))),
  )

  <figure class="unit-flow">
    <Callouts parts={@delivered} whole={@whole}/>
    <span class="lane-name">"Delivered"</span>
    <div class="lane">
      for position, part in @delivered key position {
        <span class="block {part.look}" style.width="{percent(part.units, @whole)}%">
          <Caption part={part} whole={@whole}/>
        </span>
      }
    </div>
    <Ribbons drawn={ribbons(deliveries, @billed)} whole={@whole}/>
    <span class="lane-name">"Billed"</span>
    <div class="lane">
      for invoice in @billed key invoice.id.position {
        part = billed_part(invoice)
        <a
          class="block {part.look}"
          href={invoice_address(invoice.id)}
          style.width="{percent(part.units, @whole)}%"
        >
          <Caption part={part} whole={@whole}/>
        </a>
      }
    </div>
    <Callouts parts={@billed.map(billed_part)} whole={@whole}/>
    <figcaption class="row">
      <span class="status success">"Released"</span>
      <span class="status primary">"Set aside for an open invoice"</span>
    </figcaption>
  </figure>
}

view Ribbons(drawn: [Ribbon], whole: Int) {
  <div class="ribbons" aria-hidden="true">
    <svg viewBox="0 0 100 10" preserveAspectRatio="none">
      for position, ribbon in drawn key position {
        <path d={outline(ribbon, whole)} class.paid={ribbon.is_paid} data-tip={ribbon.label}/>
      }
    </svg>
    // A ribbon that's narrow, or that crosses others, has only its tooltip.
    for position, ribbon in drawn key position {
      if ribbon.from == ribbon.to and ribbon.units * 8 >= whole {
        <small
          style.left="{percent(ribbon.from, whole)}%"
          style.width="{percent(ribbon.units, whole)}%"
          style.--share="{percent(ribbon.units, whole)}"
          style.--letters="{ribbon.units.with_commas().size}"
        >
          "↓ {ribbon.units.with_commas()}"
        </small>
      }
    }
  </div>
}

view Caption(part: Part, whole: Int) {
  <span
    class="caption"
    data-tip="{part.name}: {words.units(part.units)}"
    style.--share="{percent(part.units, whole)}"
    style.--letters="{letters(part)}"
  >
    <strong>{part.name}</strong>" "<small>{part.units.with_commas()}</small>
  </span>
}

// Every part is here, since only the style sheet knows which are narrow on this screen.
view Callouts(parts: [Part], whole: Int) {
  <div class="callouts" aria-hidden="true">
    for position, part in parts key position {
      <span
        class="callout"
        style.--share="{percent(part.units, whole)}"
        style.--letters="{letters(part)}"
      >
        <span class="swatch {part.look}"></span>
        <strong>{part.name}</strong>" "<span>{part.units.with_commas()}</span>
      </span>
    }
    <span style.flex-grow="{percent(whole - parts.sum(part => part.units), whole)}"></span>
  </div>
}

// How many characters wide a part's caption is.
fn letters(part: Part) -> Int { max(part.name.char_count(), part.units.with_commas().size) }

fn percent(units: Int, whole: Int) -> F64 { F64(units) * 100.0 / F64(whole) }

fn outline(ribbon: Ribbon, whole: Int) -> Text {
  (top, bottom) = (percent(ribbon.from, whole), percent(ribbon.to, whole))
  (top_end, bottom_end) =
    (percent(ribbon.from + ribbon.units, whole), percent(ribbon.to + ribbon.units, whole))
  "M{top} 0 C{top} 5 {bottom} 5 {bottom} 10 H{bottom_end} C{bottom_end} 5 {top_end} 5 {top_end} 0 Z"
}
