// An invoice that may have been entered before is saved only with a reason.
import tasks
import server/scenarios { kill, start }
import ../share/packs { line }
import ./billing { InvoiceId }
import ./gaps
import ./main { play }
import ./payables
import ./people { invited }
import ./team { bill, hired, terms }

with scenarios

test "a paid invoice isn't taken again, with no warning, under other punctuation" {
  play(() => {
    team = hired()
    team.deliver(team.order(), "DN-1", 100)
    team.release(team.bill(1001, "INV-7", line(10, 1, 2.00)))
    for number in ["INV 7", "INV7", "#INV.7"] {
      expect team.bill(1001, number, line(10, 1, 2.00)) fails e and e.code == "possible_repeat"
    }
  })
}

test "another supplier's invoice needs a reason only for the same total, even after a restart" {
  play(() => {
    team = hired()
    _ = team.bill(team.order(), "INV-7", line(10, 1, 2.00))
    other = team.order(terms(supplier: "Acme Ltd"))
    kill()
    start([])
    expect team.bill(other, "INV7", line(4, 12, 5.00)) fails e and e.code == "possible_repeat"
    _ = team.bill(other, "INV7", line(1, 1, 20.01))
    for number in ["INV-007", "INV-70"] { _ = team.bill(1001, number, line(10, 1, 2.00)) }
  })
}

test "a voided or rejected invoice brings no warning" {
  play(() => {
    team = hired()
    id = team.bill(team.order(), "INV-7", line(10, 1, 3.00))
    if each(true, false) {
      team.clerk.send(Server.payables.void(id, "Typo"))
    } else {
      team.buyer.send(Server.gaps.reject(team.seen(id), "Too dear"))
    }

    _ = team.bill(1001, "INV 7", line(10, 1, 3.00))
  })
}

test "of two clerks who send alike invoices at once, one is warned" {
  play(() => {
    team = hired()
    pair = [copy team.clerk, invited("Di", [:clerk]).0]
    _ = (team.order(), team.order())
    entries = [
      Server.payables.enter(team.label(1001), bill("B-1", line(1, 1, 2.00))),
      Server.payables.enter(team.label(each(1001, 1002)), bill("B 1", line(2, 1, 2.00))),
    ]
    simulate(only: [], () => {
      replies = tasks.map_index(2, at => pair[at].post_call(entries[at]))
      expect replies.map(it => it.status()).sorted() == [200, 400]
      expect replies.count(it => it.contains("possible_repeat")) == 1
    })

    expect team.clerk.send(Server.payables.open_invoices()).size == 1
  })
}

test "a reason covers the invoices that were warned of, and not one that has taken their place" {
  play(() => {
    team = hired()
    (first, typed) =
      (team.bill(team.order(), "B-1", line(1, 1, 2.00)), bill("B 1", line(1, 1, 2.00)))
    expect team.clerk.send(Server.payables.enter(team.label(1001), typed, "Unasked")) fails e
      and e.code == "possible_repeat"

    team.clerk.send(Server.payables.void(first, "Typo"))
    second = team.bill(1001, "B-1", line(1, 1, 2.00))
    expect team.clerk.send(Server.payables.enter(team.label(1001), typed, "Late", [first])) fails e
      and e.code == "possible_repeat"
    _ = team.clerk.send(Server.payables.enter(team.label(1001), typed, "Checked", [first, second]))
  })
}

// These say by hand which spellings are the same, and which are alike.
table Number | text: Str | same: Int | alike: Int {
  dashed     | "INV-7"   | 1         | 1
  lower      | "inv-7"   | 1         | 1
  spaced     | "INV 7"   | 2         | 1
  marked     | "#INV.7"  | 3         | 1
  padded     | "INV-007" | 4         | 2
}

table Supplier | text: Str  | same: Int {
  acme         | "Acme"     | 1
  capitals     | "ACME"     | 1
  limited      | "Acme Ltd" | 2
}

data Paper { number: Number, supplier: Supplier, is_dearer: Bool, is_voided: Bool }

test "just the possible repeats are stopped, whatever came before" (papers: [Paper; 8]) {
  set_time_limit(5m)
  play(() => {
    team = hired()
    orders = Supplier.all.map(it => team.order(terms(supplier: it.text)))
    var standing = List<(Paper, InvoiceId)>()
    for paper in papers {
      (order, number) = (orders[Int(paper.supplier)], paper.number.text)
      billed = line(1, 1, if paper.is_dearer { 20.01 } else { 20.00 })
      repeats = standing.filter(((it, _)) => {
        it.number.alike == paper.number.alike
          and (it.supplier.same == paper.supplier.same or it.is_dearer == paper.is_dearer)
      })

      if repeats.any(
        ((it, _)) => it.number.same == paper.number.same and it.supplier.same == paper.supplier.same
      ) {
        expect team.bill_anyway(order, number, billed) fails e
          and e.message.contains("already been entered")
        continue
      }

      warning = team.clerk.send(Server.payables.possible_repeats(order, bill(number, billed)))
      expect warning.newest.map(it => it.id) == repeats.map(it => it.1).reversed()

      id = if repeats.is_empty() {
        team.bill(order, number, billed)
      } else {
        expect team.bill(order, number, billed) fails e and e.code == "possible_repeat"
        team.bill_anyway(order, number, billed)
      }

      if paper.is_voided {
        team.clerk.send(Server.payables.void(id, "Typo"))
      } else {
        standing.push((paper, id))
      }
    }
  })
}
