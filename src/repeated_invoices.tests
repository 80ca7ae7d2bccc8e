// An invoice that may have been entered before is saved only with a reason.
import server/scenarios
import ../share/packs { line }
import ./billing { InvoiceId }
import ./main { play }
import ./payables
import ./team { hired, terms }

with scenarios

test "a paid invoice isn't taken again, with no warning, under other punctuation" {
  play(() => {
    team = hired()
    team.deliver(team.order(), "DN-1", 100)
    team.release(team.bill(1001, "INV-7", line(10, 1, 2.00)))
    for number in ["INV 7", "INV7", "#INV.7"] {
      expect team.bill(1001, number, line(10, 1, 2.00)) fails e and e.code == "possible_repeat"
    }
  })
}

// These say by hand which spellings are the same, and which are alike.
table Number | text: Str | same: Int | alike: Int {
  dashed     | "INV-7"   | 1         | 1
  lower      | "inv-7"   | 1         | 1
  spaced     | "INV 7"   | 2         | 1
  marked     | "#INV.7"  | 3         | 1
  padded     | "INV-007" | 4         | 2
}

table Supplier | text: Str  | same: Int {
  acme         | "Acme"     | 1
  capitals     | "ACME"     | 1
  limited      | "Acme Ltd" | 2
}

data Paper { number: Number, supplier: Supplier, is_dearer: Bool, is_voided: Bool }

test "just the possible repeats are stopped, whatever came before" (papers: [Paper; 8]) {
  set_time_limit(5m)
  play(() => {
    team = hired()
    orders = Supplier.all.map(it => team.order(terms(supplier: it.text)))
    var standing = List<(Paper, InvoiceId)>()
    for paper in papers {
      (order, number) = (orders[Int(paper.supplier)], paper.number.text)
      billed = line(1, 1, if paper.is_dearer { 20.01 } else { 20.00 })
      repeats = standing.filter(((it, _)) => {
        it.number.alike == paper.number.alike
          and (it.supplier.same == paper.supplier.same or it.is_dearer == paper.is_dearer)
      })

      if repeats.any(
        ((it, _)) => it.number.same == paper.number.same and it.supplier.same == paper.supplier.same
      ) {
        expect team.bill(order, number, billed) fails e
          and e.message.contains("already been entered")
        continue
      }

      if not repeats.is_empty() {
        expect team.bill(order, number, billed) fails e and e.code == "possible_repeat"
        continue
      }

      id = team.bill(order, number, billed)
      if paper.is_voided {
        team.clerk.send(Server.payables.void(id, "Typo"))
      } else {
        standing.push((paper, id))
      }
    }
  })
}
