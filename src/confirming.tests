// The step that confirms a release. Unless a test says otherwise, Acme's order is for 10 packs of
// 24 at $48, and it has all arrived.
import test_tabs { BrowserTab, css }
import server/scenarios { wait }
import ../share/packs { line }
import ./billing { InvoiceId }
import ./main { play }
import ./people { invited }
import ./team { hired, rows, Team }
import ./payables

with scenarios, test_tabs

fn confirmation(tab: BrowserTab) -> Text { tab.texts(css("dialog")).join(" ") }

test "a selection is confirmed as the desk shows it, and not as it was when it was ticked" {
  play(() => {
    (team, (di, _)) = (hired(), invited("Di", [:clerk]))
    team.deliver(team.order(), "DN-1", 240)
    id = team.bill(1001, "S-1", line(10, 24, 48.00))
    was_credited = each(true, false)
    if was_credited { team.credit(id, "CN-S", 40, 80.00) }
    tab = di.open_tab("/payables")
    tab.click(css("tbody input"))
    if was_credited { team.void_credit(id, 0) } else { team.credit(id, "CN-S", 40, 80.00) }
    wait(30s)

    total = if was_credited { "$480.00" } else { "$400.00" }
    expect rows(tab, "Ready to release")[0].contains(total)
    tab.click("Release selected")
    expect tab.is_visible("Release 1 invoice for {total}?")
    expect confirmation(tab).contains("CN-S") != was_credited
    tab.click("Release for payment")
    expect team.invoice(id).stages == [:released]
    expect team.invoice(id).total == if was_credited { 480.00 } else { 400.00 }
  })
}

test "an invoice that changes while a selection is being confirmed is refused by itself" {
  play(() => {
    team = hired()
    changed = team.invoice_a(billed: line(5, 24, 48.00))
    team.deliver(team.order(), "DN-2", 240)
    other = team.bill(1002, "B", line(5, 24, 48.00))
    tab = team.clerk.open_tab("/payables")
    tab.click(css("thead input"))
    tab.click("Release selected")
    team.credit(changed, "CN-1", 10, 20.00)
    wait(30s)
    expect tab.is_visible("Release 2 invoices for $480.00?")
    tab.click("Release for payment")
    expect tab.has_text(css(".toast[data-kind=error]"), "has changed")
    expect [changed, other].map(id => team.invoice(id).stages[0]) == [:ready, :released]
  })
}

test "a selection has the ticked invoices from every page of the desk" {
  play(() => {
    team = hired()
    team.deliver(team.order(), "DN-1", 240)
    for number in 1..=30 { _ = team.bill(1001, "A-{number}", line(1, 1, 2.00)) }

    tab = team.clerk.open_tab("/payables")
    tab.click("Select A-1")
    tab.click("Next page")
    tab.click("Select A-30")
    tab.click("Release selected")
    expect tab.is_visible("Release 2 invoices for $4.00?")
  })
}

// ## Possible repeats

const two_trucks = "Cal gave this reason for restoring it: “Two trucks”"

fn half_billed(team: Team) -> InvoiceId {
  team.deliver(team.order(), "DN-1", 240)
  team.bill(1001, "INV-7", line(5, 24, 48.00))
}

fn restore_beside_a_paid_twin(team: Team, id: InvoiceId) {
  team.void(id)
  team.release(team.bill(1001, "INV 7", line(5, 24, 48.00)))
  team.restore_anyway(id)
}

test "a selection gives a reason that came while its tab was hidden" {
  play(() => {
    team = hired()
    id = half_billed(team)
    tab = invited("Di", [:clerk]).0.open_tab("/payables")
    tab.click("Select INV-7")
    tab.hide()
    restore_beside_a_paid_twin(team, id)
    tab.show()
    wait(30s)
    tab.click("Release selected")
    expect tab.is_visible("Release 1 invoice for $240.00?")
    expect confirmation(tab).contains(two_trucks)
    tab.click("Release for payment")
    expect team.invoice(id).stages == [:released]
  })
}

test "a reason that comes while a selection is being confirmed stops just its own invoice" {
  play(() => {
    team = hired()
    id = half_billed(team)
    team.deliver(team.order(), "DN-2", 240)
    other = team.bill(1002, "OTHER", line(5, 24, 48.00))
    tab = invited("Di", [:clerk]).0.open_tab("/payables")
    tab.click(css("thead input"))
    tab.click("Release selected")
    restore_beside_a_paid_twin(team, id)
    wait(30s)
    expect not confirmation(tab).contains("Two trucks")
    tab.click("Release for payment")
    expect team.invoice(id).stages == [:ready] and team.invoice(other).stages == [:released]
    expect tab.has_text(css(".toast[data-kind=error]"), "has changed")

    tab.click("Select INV-7")
    tab.click("Release selected")
    expect confirmation(tab).contains(two_trucks)
    tab.click("Release for payment")
    expect team.invoice(id).stages == [:released]
  })
}

test "a reason that came while the tab was offline stops a release, until it has been shown" {
  play(() => {
    team = hired()
    id = half_billed(team)
    tab = invited("Di", [:clerk]).0.open_tab(each("/payables", "/invoices/1001/0"))
    tab.set_network(:offline)
    restore_beside_a_paid_twin(team, id)
    tab.click("Release INV-7")
    tab.set_network(:ok)
    wait(each(0s, 1m))
    expect not confirmation(tab).contains("Two trucks")
    tab.click("Release for payment")
    expect team.invoice(id).stages == [:ready] and tab.has_text(css("body"), "has changed")

    wait(30s)
    tab.click("Release INV-7")
    expect confirmation(tab).contains(two_trucks)
    tab.click("Release for payment")
    expect team.invoice(id).stages == [:released]
  })
}

test "every reason has to have been shown, even one that's the same as the last" {
  play(() => {
    team = hired()
    _ = half_billed(team)
    id = team.bill_anyway(1001, "INV7", line(1, 1, 2.00))
    for twin in ["INV 7", "INV.7"] {
      team.void(id)
      _ = team.bill_anyway(1001, twin, line(1, 1, 2.00))
      team.restore_anyway(id)
    }

    for shown in [-1, 0, 1, 2, 4] {
      expect team.clerk.send(Server.payables.release(team.seen(id), shown)) fails e
        and e.code == "changed_elsewhere"
    }

    team.clerk.send(Server.payables.release(team.seen(id), 3))
  })
}

// ## Whatever happens meanwhile

type Way = selection | row | page
type Happening = credit | void_credit | restoring | restoring_as_repeat

data Round {
  way: Way,
  is_offline: Bool,
  before_pressing: [Happening?; 2],
  before_confirming: Happening?,
}

// What an invoice's confirmation has to give, as the test works it out. It bills $240, and each
// credit takes off $2.
data Facts { credits: List<Int> = [], credits_entered: Int = 0, reasons: Int = 0 }

fn happen(team: Team, id: InvoiceId, edit facts: Facts, happening: Happening?) {
  match (happening else return) {
    :credit => {
      team.credit(id, "CN-{id.order}-{facts.credits_entered}", 1, 2.00)
      facts.credits.push(facts.credits_entered)
      facts.credits_entered += 1
    }
    :void_credit => if facts.credits.pop() is some(latest) { team.void_credit(id, latest) }
    :restoring => {
      team.void(id)
      team.restore(id)
    }
    :restoring_as_repeat => {
      team.void(id)
      facts.reasons += 1
      _ = team.bill_anyway(id.order, "INV{".".repeat(facts.reasons)}{id.order}", line(1, 1, 9.00))
      team.restore_anyway(id)
    }
  }
}

fn play_round(team: Team, tab: BrowserTab, round: Round) {
  order = team.order()
  team.deliver(order, "DN-{order}", 240)
  id = team.bill(order, "INV-{order}", line(5, 24, 48.00))
  if round.way is :page { tab.visit("/invoices/{order}/0") } else { tab.visit("/payables") }
  if round.way is :selection { tab.click("Select INV-{order}") }

  var facts = Facts {}
  if round.is_offline { tab.set_network(:offline) }
  for happening in round.before_pressing { happen(team, id, edit facts, happening) }

  wait(15s)
  tab.click(if round.way is :selection { "Release selected" } else { "Release INV-{order}" })
  tab.set_network(:ok)
  happen(team, id, edit facts, round.before_confirming)

  // A confirmation goes with its button, if the page hears of a voiding.
  wait(15s)
  gave_it_all = tab.count(css("dialog h2"), showing: "${240 - 2 * facts.credits.size}.00") == 1
    and confirmation(tab).split_text(two_trucks).list().size == facts.reasons + 1
  if tab.is_visible("Release for payment") { tab.click("Release for payment") }
  expect team.invoice(id).stages == [if gave_it_all { :released } else { :ready }]
}

test "an invoice is released just if its confirmation gave its present total and every reason" (
  rounds: [Round; 3],
) {
  set_time_limit(10m)
  play(() => {
    team = hired()
    _ = team.invoice_a()  // This keeps the desk's button there while another invoice is voided.
    tab = invited("Di", [:clerk]).0.open_tab("/payables")
    for round in rounds { play_round(team, tab, round) }
  })
}

// ## A long confirmation

// Whether the question, and the first five lines below it, show with nothing over them.
fn shows_its_top(tab: BrowserTab) -> Bool {
  (frame, question) = (tab.bounding_box(css("dialog")), tab.bounding_box(css("dialog h2")))
  (detail, buttons) = (tab.bounding_box(css("dialog p")), tab.bounding_box(css(".confirm-buttons")))
  0.0 <= frame.y <= question.y
    and detail.y + min(detail.height, 110.0) <= min(buttons.y, frame.y + frame.height)
}

test "a long confirmation opens at its total and its possible repeat, on a phone too" {
  set_time_limit(5m)
  play(() => {
    (team, four) = (hired(), line(4, 1, 2.00))
    team.deliver(team.order(), "DN-1", 240)
    team.release(team.bill(1001, "INV-7", four))
    _ = team.bill_anyway(1001, "INV 7", four)
    for number in 1..=20 {
      team.credit(team.bill(1001, "A-{number}", four), "CN-{number}", 1, 2.00)
    }

    tab = team.clerk.open_tab("/payables")
    tab.click(css("thead input"))
    tab.resize(each(1280, 390), 800)
    tab.click("Release selected")
    expect shows_its_top(tab)
    expect confirmation(tab).starts_with(
      "Release 21 invoices for $128.00? Invoice INV 7 was a possible repeat. Cal gave this reason for entering it: “Second shipment” Invoice A-1 billed"
    )
    tab.click("Release for payment")
    expect tab.is_visible("21 invoices released")
  })
}

fn is_in_reach(tab: BrowserTab, button: Str) -> Bool {
  (frame, box) = (tab.bounding_box(css("dialog")), tab.bounding_box(button))
  tab.is_focused(button) and frame.y <= box.y and box.y + box.height <= frame.y + frame.height
}

test "each way to release opens at its top in any window, and can be read to its end and answered" {
  set_time_limit(5m)
  play(() => {
    team = hired()
    id = half_billed(team)
    for dots in 1..=each(1, 6) {
      team.void(id)
      _ = team.bill_anyway(1001, "INV{".".repeat(dots)}7", line(1, 1, 9.00))
      team.restore_anyway(id, "Two trucks came. ".repeat(29))
    }

    for (address, button) in [
      ("/payables", "Release selected"),
      ("/payables", "Release INV-7"),
      ("/invoices/1001/0", "Release INV-7"),
    ] {
      tab = team.clerk.open_tab(address)
      if address == "/payables" { tab.click("Select INV-7") }
      for (width, height) in [(1280, 800), (390, 800), (320, 480), (800, 360)] {
        tab.resize(width, height)
        tab.click(button)
        expect shows_its_top(tab) and is_in_reach(tab, "Cancel")

        tab.scroll_by(css("dialog"), 0.0, 100_000.0)
        detail = tab.bounding_box(css("dialog p"))
        expect detail.y + detail.height <= tab.bounding_box(css(".confirm-buttons")).y
        tab.press("tab")
        expect is_in_reach(tab, "Release for payment")
        tab.press("escape")
      }

      tab.close()
    }
  })
}
