// Text with nothing visible in it is blank, wherever it's typed.
import test_tabs { css }
import server/scenarios
import ./main { play }
import ./team { hired, type_line }

with scenarios

test "a zero-width space is refused as an invoice's number, just as a space is" with test_tabs {
  play(() => {
    team = hired()
    tab = team.clerk.open_tab("/payables/new/{team.order()}")
    tab.type("Invoice number", each(" ", "\u{200b}", " \u{200b} "))
    tab.type("Payment due", "2027-04-01")
    type_line(tab, "1", "1", "2.00")
    tab.click("Save invoice")
    expect tab.texts(css(".field-error")) == ["Enter its number, in up to 40 characters."]
  })
}
