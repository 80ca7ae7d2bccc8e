// Follows the example in README.md, press for press, and looks for the words that it quotes.
import test_tabs { BrowserTab, css, open_tab }
import server/scenarios { Checkpoint, checkpoint }
import ./account { mailed_code, sign_in_by_form }
import ./main { play }
import ./team { rows, type_delivery, type_line }

fn invite(tab: BrowserTab, name: Str, job: Str) {
  tab.click("Invite someone")
  tab.type("Their name", name)
  tab.type("Their email", "{name.lower_ascii()}@example.com")
  tab.click("Invite as {job}")
  tab.click("Invite")
}

fn become(tab: BrowserTab, name: Str, invited_since: Checkpoint) {
  tab.visit("/reset#{mailed_code(name, invited_since)}")
  tab.type("Password", "a-long-password")
  tab.click("Set password")
  tab.click("Sign in with it")
  sign_in_by_form(tab, name.lower_ascii(), "a-long-password")
}

test "a newcomer can pay their first invoice" with scenarios, test_tabs {
  play(() => {
    (tab, since) = (open_tab("/"), checkpoint())
    sign_in_by_form(tab, "admin", "a-password")
    expect tab.is_visible("Welcome, Admin")
    tab.click("Set up your team")
    for (name, job) in [("Bea", "buyer"), ("Wes", "warehouse"), ("Cal", "clerk")] {
      invite(tab, name, job)
    }

    become(tab, "Bea", since)
    tab.click("New order")
    tab.type("Supplier", "Acme")
    tab.type("Item", "Gloves")
    type_line(tab, "10", "24", "48.00")
    tab.type("Delivery due", "2027-03-08")
    expect tab.is_visible("240 units at $2.00 each")
    tab.click("Place order")
    expect tab.screen().contains("PO-1001 from Acme")

    become(tab, "Wes", since)
    tab.click(css("button", text: "Record"))
    type_delivery(tab, "DN-1", "4", "60")
    expect tab.is_visible("This completes the order")
    tab.click("Save delivery")

    become(tab, "Cal", since)
    tab.click("Enter invoice")
    tab.click(css("[role=option]"))
    tab.type("Invoice number", "INV-1")
    tab.type("Payment due", "2027-03-31")
    type_line(tab, "20", "12", "24.00")
    tab.click("Save invoice")
    expect tab.is_visible("Ready to release")
    expect rows(tab, "Deliveries") == ["DN-1 Mar 1, 2027 Wes 4 packs of 60 240 of 240"]

    tab.click(css("button", text: "Release"))
    expect tab.is_visible("Release $480.00 to Acme?")
    tab.click("Release for payment")
    expect tab.is_visible("Released")

    tab.click("Invoices")
    tab.click("Download released")
    sheet = tab.downloads()[0].text()
    expect sheet.lines().map(row => Text(row.cut(',').1 else "")) == [
      "Released by,Supplier,Invoice,Order,Item,Units,Total (USD),Due,Deliveries,Credit notes",
      `"Cal","Acme","'INV-1","PO-1001","Gloves","240","480.00","2027-03-31","240 from DN-1",""`,
    ]
  })
}
