// Text with nothing visible in it is blank, wherever it's typed.
import calls { CallError, Edit, Seen }
import test_tabs { css }
import unicode
import server/scenarios
import ../share/packs { line }
import ./deliveries { Count }
import ./gaps
import ./main { play }
import ./payables
import ./team { hired, Team, terms, type_line }

with scenarios

test "a zero-width space is refused as an invoice's number, just as a space is" with test_tabs {
  play(() => {
    team = hired()
    tab = team.clerk.open_tab("/payables/new/{team.order()}")
    tab.type("Invoice number", each(" ", "\u{200b}", " \u{200b} "))
    tab.type("Payment due", "2027-04-01")
    type_line(tab, "1", "1", "2.00")
    tab.click("Save invoice")
    expect tab.texts(css(".field-error")) == ["Enter its number, in up to 40 characters."]
  })
}

test "a buyer is shown which field is blank" with test_tabs {
  play(() => {
    team = hired()
    _ = team.bill(team.order(), "A-1", line(1, 1, 3.00))
    tab = team.buyer.open_tab("/gaps")
    tab.click("Accept the price of A-1")
    tab.type("Reason", "\u{200b}")
    tab.click("Accept this price")
    expect tab.texts(css(".field-error")) == ["Give a reason, in up to 500 characters."]

    tab.visit("/orders/{team.order()}")
    tab.click("Edit order")
    field = each("Supplier", "Item")
    tab.type(field, " \u{200b} ")
    tab.click("Save order")
    expect tab.texts(css(".field-error")) == ["Enter a name of up to 100 characters."]
    expect tab.is_focused(field)
  })
}

const unseen: [Str] = [
  "", " ", "\u{a0}", "\u{feff}", "\u{1}", "\u{ad}", "\u{34f}", "\u{200b}", "\u{200d}", "\u{202e}",
  "\u{2060}", "\u{2800}", "\u{3164}", "\u{fe0f}", "\u{fff9}", "\u{1d159}", "\u{e0041}",
]

type Unseen = Int where 0 <= it < unseen.size

// Sends `text` in each field of each mutation, and returns what was refused.
fn refusals(team: Team, text: Str) -> List<Text> {
  team.deliver(team.order(), "DN-1", 10)
  ids = [1, 2, 3, 4, 5].map(number => team.bill(1001, "A-{number}", line(1, 1, 3.00)))
  team.credit(ids[3], "CN-1", 0, 0.01)
  team.void(ids[4])
  counted = Seen.of(Count { order: 1001, position: 0, units: 10 })
  [
    refusal(() => { _ = team.order(terms(supplier: text)) }),
    refusal(() => team.amend(team.order(), terms(), terms(supplier: text))),
    refusal(() => { _ = team.order(terms(item: text)) }),
    refusal(() => team.amend(team.order(), terms(), terms(item: text))),
    refusal(() => team.deliver(1001, text, 1)),
    refusal(() => { _ = team.bill(1001, text, line(1, 1, 2.00)) }),
    refusal(() => team.credit(ids[3], text, 0, 0.01)),
    refusal(() => team.warehouse.send(Server.deliveries.correct(counted, 9, text))),
    refusal(() => team.accept(ids[0], text)),
    refusal(() => team.buyer.send(Server.gaps.reject(team.seen(ids[1]), text))),
    refusal(() => team.clerk.send(Server.payables.void(ids[2], text))),
    refusal(() => { _ = team.bill_anyway(1001, "A 1", line(1, 1, 2.00), text) }),
    refusal(() => team.deliver_anyway(1001, "DN 1", 1, text)),
    refusal(() => team.void_credit(ids[3], 0, text)),
    refusal(() => team.restore(ids[4], text)),
  ].filter_map(it => it)
}

fn refusal(call: fn() fails CallError) -> Text? {
  call() catch e { return "{e.field else "no field"}: {e.message}" }
  none
}

test "no supplier, item, number or reason is saved with nothing visible in it" (
  parts: [Unseen; 3],
) {
  set_time_limit(5m)
  text = parts.map(at => Text(unseen[at])).join("")
  if unicode.trim(text).is_empty() { return }  // The types refuse this, so it can't be sent.

  play(() => {
    name = "Enter a name of up to 100 characters."
    number = "Enter its number, in up to 40 characters."
    expect refusals(hired(), text)
      == [
        "supplier: {name}", "supplier: {name}", "item: {name}", "item: {name}",
        "note_number: {number}", "number: {number}", "number: {number}",
      ] + List.filled(8, Text("reason: Give a reason, in up to 500 characters."))
  })
}

test "one visible character is enough" {
  play(() => {
    expect refusals(hired(), each("\u{200b}7", "#\u{200b}", "甲")).is_empty()
  })
}
