// Invoices are entered, voided, rejected and restored at random, while the clock jumps about.
// What's expected of each restoring is worked out from the order of the moves, and from no time at
// all.
import calls
import server/scenarios { move_clock }
import ../share/packs { line }
import ./billing { InvoiceId }
import ./main { play }
import ./payables
import ./team { hired, Team, terms }

type Place = Int where 0 <= it <= 2
type Jump = Int where -1 <= it <= 1
type Supplier = acme | birch

// The first three are alike.
table Number | typed: Str {
  dash       | "INV-7"
  space      | "INV 7"
  plain      | "INV7"
  other      | "INV-8"
}

// A place counts back from the newest of the invoices that the move could be made on.
type Move =
  | enter(Supplier, Number)
  | void(Place)
  | reject(Place)
  | restore(Place)
  | switch_deal(Place)

type Fate = open | voided | rejected

// Each invoice has an order to itself, whose deal can change while it's voided.
data Paper {
  id: InvoiceId,
  supplier: Supplier,
  number: Number,
  fate: Fate = :open,
  since: Int,  // the move that gave it that fate
  is_on_another_deal: Bool = false,
}

fn Paper.is_like(self, other: Paper) -> Bool {
  @supplier == other.supplier and (@number is :other) == (other.number is :other)
}

fn is_taken(papers: [Paper], supplier: Supplier, number: Number) -> Bool {
  papers.any(it => it.fate is :open and it.supplier == supplier and it.number == number)
}

fn pick(papers: [Paper], fate: Fate, place: Place) -> Int? {
  found = List.filled_by(papers.size, at => at).filter(at => papers[at].fate == fate).reversed()
  if found.is_empty() { none } else { found[place % found.size] }
}

// Returns whether it was restored.
fn try_restoring(team: Team, papers: [Paper], paper: Paper) -> Bool {
  later = papers.filter(it => it.since > paper.since and it.is_like(paper))
  refusal = if paper.is_on_another_deal {
    "has changed since this invoice was voided"
  } else if later.first_where(it => it.fate is :rejected) is some(rejected) {
    "Bea rejected invoice {rejected.number.typed}, on PO-{rejected.id.order}"
  } else if is_taken(papers, paper.supplier, paper.number) {
    "has been entered again"
  } else {
    ""
  }

  if refusal != "" {
    expect team.restore_anyway(paper.id) fails e and e.message.contains(refusal)
    return false
  }

  repeats = later.filter(it => it.fate is :open)
  warning = team.clerk.send(Server.payables.repeats_on_restoring(paper.id))
  expect warning.all == repeats.map(it => it.id)
  if not repeats.is_empty() {
    expect team.restore(paper.id) fails e and e.code == "possible_repeat"
  }

  team.restore_anyway(paper.id)
  true
}

fn make(team: Team, edit papers: List<Paper>, step: Int, move: Move) {
  match move {
    :enter(supplier, number) => {
      if is_taken(papers, supplier, number) { return }

      // No two suppliers bill the same total, which would make a possible repeat too.
      billed = line(1 + Int(supplier), 1, 3.00)
      id = team.bill_anyway(team.order(terms(supplier: supplier.name)), number.typed, billed)
      papers.push(Paper { id, supplier, number, since: step })
    }
    :void(place) => {
      at = pick(papers, :open, place) else return
      team.void(papers[at].id)
      papers[at] = Paper { ..papers[at], fate: :voided, since: step }
    }
    :reject(place) => {
      at = pick(papers, :open, place) else return
      team.reject(papers[at].id)
      papers[at] = Paper { ..papers[at], fate: :rejected, since: step }
    }
    :restore(place) => {
      at = pick(papers, :voided, place) else return
      if try_restoring(team, papers, papers[at]) {
        papers[at] = Paper { ..papers[at], fate: :open, since: step }
      }
    }
    :switch_deal(place) => {
      edit paper = papers[pick(papers, :voided, place) else return]
      (own, other) = (terms(supplier: paper.supplier.name), terms(supplier: "Cedar"))
      (was, now) = if paper.is_on_another_deal { (other, own) } else { (own, other) }
      team.amend(paper.id.order, was, now)
      paper.is_on_another_deal = not paper.is_on_another_deal
    }
  }
}

test "a restoring goes by what was saved since its voiding, whatever the clock said" (
  moves: [(Jump, Move); 32],
) with scenarios {
  set_time_limit(10m)
  play(() => {
    team = hired()
    var papers = List<Paper>()
    for step, number in [Number.dash, Number.space] {
      make(team, edit papers, step - 2, :enter(:acme, number))
    }

    for step, (jump, move) in moves {
      move_clock(10m * jump)
      make(team, edit papers, step, move)
    }
  })
}
