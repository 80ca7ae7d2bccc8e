// What the screens show of restoring. Unless a test says otherwise, Acme's order is for 10 packs of
// 24 at $48, invoice A bills the same, and it has all arrived.
import test_tabs { BrowserTab, css }
import server/scenarios
import ../share/packs { line }
import ./billing { InvoiceId }
import ./main { play }
import ./people { invited }
import ./team { hired, rows, stats, Team }

with scenarios, test_tabs

fn restore(tab: BrowserTab, number: Str = "A", reason: Str = "Voided by mistake") {
  tab.click("Restore {number}")
  tab.type("Reason", reason)
  tab.click("Restore invoice")
}

fn story(tab: BrowserTab) -> List<Text> { tab.texts(css(".timeline p")) }

test "a clerk restores an invoice from its page, sees that in both histories, and releases it" {
  play(() => {
    (team, (di, _)) = (hired(), invited("Di", [:clerk]))
    id = team.invoice_a()
    tab = di.open_tab("/invoices/1001/0")
    expect not tab.is_visible("Restore A")

    team.void(id)
    expect not team.buyer.open_tab("/invoices/1001/0").is_visible("Restore A")
    tab.reload()
    restore(tab, reason: "\u{200b}")
    expect tab.texts(css(".field-error")) == ["Give a reason, in up to 500 characters."]
    tab.type("Reason", "Voided by mistake")
    tab.click("Restore invoice")
    expect tab.is_visible("Ready to release") and not tab.is_visible("Restore A")
    expect story(tab) == [
      "Cal entered invoice A",
      "Cal voided invoice A: Wrong one",
      "Di restored invoice A: Voided by mistake",
    ]
    expect story(di.open_tab("/orders/1001"))[2..] == story(tab)
    expect rows(di.open_tab("/payables"), "Ready to release")
      == ["A Acme Gloves PO-1001 Mar 31, 2027 $480.00 Release"]

    tab.click("Release A")
    tab.click("Release for payment")
    expect team.invoice(id).stages == [:released] and not tab.is_visible("Restore A")
  })
}

test "a restored invoice's credits are applied again, and it can be voided and restored once more" {
  play(() => {
    team = hired()
    id = team.invoice_a(billed: line(10, 24, 54.00))
    team.credit(id, "CN-1", 0, 40.00)
    team.credit(id, "CN-2", 0, 5.00)
    team.void_credit(id, 1)
    team.accept(id)
    tab = team.clerk.open_tab("/invoices/1001/0")
    for round in 1..=2 {
      tab.click("Void A")
      tab.type("Reason", "Slip {round}")
      tab.click("Void invoice")
      restore(tab, reason: "Undo {round}")
    }

    expect tab.is_visible("Ready to release") and stats(tab)[0].starts_with("Net total $500.00")
    expect rows(tab, "Credit notes")
      == ["CN-1 Cal Applied 0 $40.00 Void", "CN-2 Cal Voided by Cal Typo 0 $5.00"]
    expect story(tab)[4..] == [
      "Bea accepted the price of invoice A: Fine",
      "Cal voided invoice A: Slip 1",
      "Cal restored invoice A: Undo 1",
      "Cal voided invoice A: Slip 2",
      "Cal restored invoice A: Undo 2",
    ]
  })
}

test "a clerk whose form is open when another restores the invoice is told that it's open" {
  play(() => {
    team = hired()
    id = team.invoice_a()
    team.void(id)
    tab = invited("Di", [:clerk]).0.open_tab("/invoices/1001/0")
    tab.click("Restore A")
    tab.type("Reason", "Voided by mistake")
    team.restore(id)
    scenarios.wait(each(0s, 15s))
    tab.click("Restore invoice")
    expect tab.has_text(css("dialog"), "Invoice A is already open.")

    // Nor does that form undo a newer voiding.
    team.void(id, "Withdrawn")
    scenarios.wait(15s)
    tab.click("Restore invoice")
    expect team.invoice(id).stages == [:voided]
    expect tab.has_text(css("dialog"), "has been restored and voided again")
    tab.click("Cancel")
    restore(tab)
    expect team.invoice(id).stages == [:ready]
  })
}

test "an invoice is restored once, whatever the network does" {
  play(() => {
    team = hired()
    team.void(team.invoice_a())
    tab = team.clerk.open_tab("/invoices/1001/0")
    tab.set_network(each(:lost_request(1), :lost_reply(1), :repeat(5s)))
    restore(tab)
    scenarios.wait(45s)
    expect story(tab).size == 3 and not tab.is_visible("Restore invoice")
  })
}

test "a clerk is warned of what a restored invoice may repeat, and whoever releases it sees why" {
  play(() => {
    (team, (di, _)) = (hired(), invited("Di", [:clerk]))
    team.deliver(team.order(), "DN-1", 240)
    id = team.bill(1001, "INV-7", line(10, 1, 2.00))
    team.void(id)
    _ = team.bill(1001, "INV 7", line(11, 1, 2.00))
    tab = di.open_tab("/invoices/1001/0")
    restore(tab, "INV-7")
    expect tab.texts(css("dialog .alert"))
      == ["This invoice hasn't been restored, since it may repeat one that's listed below."]
    expect rows(tab, "Earlier invoices") == ["INV 7 Acme PO-1001 $22.00"]

    tab.click("Restore invoice")
    expect tab.texts(css(".field-error")) == ["Give a reason, in up to 500 characters."]
    expect tab.is_focused("Why is this a different invoice?")
    tab.type("Why is this a different invoice?", "Separate trucks")
    _ = team.bill_anyway(1001, "INV7", line(12, 1, 2.00))
    tab.click("Restore invoice")
    expect rows(tab, "Earlier invoices").size == 2 and team.invoice(id).stages == [:voided]

    tab.click("Restore invoice")
    why =
      "Invoice INV-7 was a possible repeat. Di gave this reason for restoring it: “Separate trucks”"
    expect tab.is_visible(why) and story(tab)[2] == "Di restored invoice INV-7: Voided by mistake"

    desk = team.clerk.open_tab("/payables")
    desk.click(css("thead input"))
    desk.click(each("Release INV-7", "Release selected"))
    expect desk.has_text(css("dialog"), why)
  })
}

const why_different = "Why is this a different invoice?"
const one_unit = line(1, 1, 2.00)

fn voided_inv_7(team: Team) -> InvoiceId {
  team.deliver(team.order(), "DN-1", 240)
  id = team.bill(1001, "INV-7", one_unit)
  team.void(id)
  id
}

test "a restoring's warning lists the newest ten, and is given again if another comes" {
  play(() => {
    team = hired()
    id = voided_inv_7(team)
    for dots in 1..=12 {
      _ = team.bill_anyway(1001, "INV{".".repeat(dots)}7", one_unit)
    }

    tab = team.clerk.open_tab("/invoices/1001/0")
    restore(tab, "INV-7")
    has_changed = "This list has changed. Check it again before you save."
    expect rows(tab, "Earlier invoices").size == 10 and tab.is_visible("And 2 more.")
    expect not tab.is_visible(has_changed)

    tab.type(why_different, "Two trucks")
    _ = team.bill_anyway(1001, "INV 7", one_unit)
    tab.click("Restore invoice")
    shown = rows(tab, "Earlier invoices")
    expect shown.size == 10 and shown[0] == "INV 7 Acme PO-1001 $2.00"
    expect tab.is_visible("And 3 more.") and tab.is_visible(has_changed)

    tab.click("Restore invoice")
    expect team.invoice(id).stages == [:ready]
    expect story(tab)[2] == "Cal restored invoice INV-7: Voided by mistake"
    expect tab.is_visible(
      "Invoice INV-7 was a possible repeat. Cal gave this reason for restoring it: “Two trucks”"
    )
  })
}

test "a warning stays when what it lists is voided, but the reason for it isn't kept" {
  play(() => {
    team = hired()
    id = voided_inv_7(team)
    alike = team.bill(1001, "INV 7", one_unit)
    tab = team.clerk.open_tab("/invoices/1001/0")
    restore(tab, "INV-7")
    tab.type(why_different, "Two trucks")
    team.void(alike)
    scenarios.wait(15s)
    expect rows(tab, "Earlier invoices") == ["INV 7 Acme PO-1001 $2.00"]

    tab.click("Restore invoice")
    expect tab.is_visible("Ready to release") and not tab.screen().contains("possible repeat")
    expect team.invoice(id).restored_repeats.is_empty()
  })
}
