// The three tests that an invoice has to pass, each with its working and whose move it is.
import icons { Icon }
import ../../share/packs { Line, Net, price_gap }
import ../../src/matching { Match }
import ./words { unit_price, unit_price_beside, units }

pub view MatchChecks(ordered: Line, billed: Line, net: Net, found: Match) {
  live gap = price_gap(ordered, net)
  live on_order = net.units - found.unordered_units
  live which_units = if found.unordered_units == 0 {
    "its {units(@on_order)}"
  } else {
    "the {units(@on_order)} on order"
  }

  <ul class="checks">
    <Check
      passes={not found.has_price_gap}
      title={
        if found.has_price_gap {
          "Price gap"
        } else if @gap == 0 {
          "Price matches"
        } else {
          "Price gap accepted"
        }
      }
      waits_for="a buyer"
    >
      if net.is_credited and @gap == 0 {
        "{words.net(net)} after credits, at {unit_price(ordered)} a unit as ordered."
      } else if net.is_credited {
        "{words.net(net)} after credits, but ordered at {unit_price(ordered)} a unit. That's {words.gap(@gap)} in all."
      } else if @gap == 0 {
        "{unit_price(billed)} a unit, as ordered."
      } else {
        "{unit_price_beside(billed, ordered)} a unit, but ordered at {unit_price_beside(ordered, billed)}. That's {words.gap(@gap)} in all."
      }
    </Check>
    <Check
      passes={found.unordered_units == 0}
      title={if found.unordered_units == 0 { "Within the order" } else { "Over the order" }}
      waits_for="a buyer"
    >
      if found.unordered_units == 0 {
        "The order has room for its {units(net.units)}."
      } else {
        "It bills {units(net.units)}{if net.is_credited { " after credits" } else { "" }}, and the order has {@on_order.with_commas()} left. That's {found.unordered_units.with_commas()} too many."
      }
    </Check>
    // If none of its units are on order, there's nothing to say about their delivery.
    if @on_order > 0 {
      <Check
        passes={found.short_units == 0}
        title={if found.short_units == 0 { "Goods received" } else { "Goods missing" }}
        waits_for="the warehouse"
      >
        "Deliveries cover {(@on_order - found.short_units).with_commas()} of {@which_units}."
        if found.short_units > 0 { " That's {found.short_units.with_commas()} short." }
      </Check>
    }
  </ul>
}

view Check(passes: Bool, title: Str, waits_for: Str, children: view()) {
  <li class.failed={not passes}>
    <Icon name={if passes { icons.circle_check } else { icons.circle_alert }}/>
    <strong>{title}</strong>
    <p>children()</p>
    if not passes { <small>"For {waits_for} to settle"</small> }
  </li>
}
