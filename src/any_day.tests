// Two people who each have every job do things at random, through the real server. A mutation that
// misses a check would be stopped by `State.rules` with a 500, which this notices.
import calls { Edit, Seen }
import server/scenarios { move_clock, Reply, TestClient }
import ../share/job { Job }
import ../share/packs { line, Money }
import ./billing { InvoiceRow, Standing }
import ./credits { CreditId }
import ./deliveries { Count }
import ./gaps { Gap }
import ./invoices
import ./main { play }
import ./orders { OrderBooks, OrderSheet }
import ./payables { Voided }
import ./people { invited }
import ./records { Bill, CreditNote }
import ./register
import ./team { day, download_rows, receipt, terms }

type Few = Int where 1 <= it <= 4
type Cut = Int where 0 <= it <= 2
type Verdict = release | accept | reject | void

type Move =
  | deliver(Few)
  | bill(Few, is_dearer: Bool)
  | decide(Few, Verdict)
  | credit(Few, units: Cut, half_dollars: Cut)
  | void_credit(Few, is_latest: Bool)
  | restore(Few)
  | retype(Few, is_exact: Bool)
  | lose_one(Few)
  | resize(Few)
  | close_or_reopen
  | set_clock_back

test "every move is either made or refused with a reason" (moves: [(Bool, Move); 32])
    with scenarios {
  set_time_limit(10m)
  play_day(moves)
}

// Moves at random seldom get as far as a release, let alone the voiding of a credit after it.
type Pair = Int where 1 <= it <= 2

type LateMove =
  | credit(Pair, units: Cut, half_dollars: Cut)
  | void_credit(Pair, Bool)
  | accept
  | release
  | set_clock_back

test "so is each credit on a day that starts with a released invoice and a held one" (
  late: [(Bool, LateMove); 16],
) with scenarios {
  set_time_limit(10m)
  var moves: List<(Bool, Move)> = [
    (false, :deliver(3)),
    (false, :bill(3, false)),
    (false, :bill(4, true)),
    (true, :decide(1, :release)),
  ]
  for (is_bo, move) in late {
    moves.push(
      (
        is_bo,
        match move {
          :credit(place, units, half_dollars) => :credit(place, units, half_dollars)
          :void_credit(place, is_latest) => :void_credit(place, is_latest)
          :accept => :decide(2, :accept)
          :release => :decide(2, :release)
          :set_clock_back => :set_clock_back
        },
      )
    )
  }

  play_day(moves)
}

// Nor do they often restore an invoice once something has happened behind its back.
type UndoMove = void | restore | release | accept | credit | retype(is_exact: Bool)

test "so is each restoring on a day that starts with a voided invoice and one behind it" (
  undos: [(Bool, Few, UndoMove); 16],
) with scenarios {
  set_time_limit(10m)
  var moves: List<(Bool, Move)> = [
    (false, :deliver(3)),
    (false, :bill(4, false)),
    (false, :bill(3, false)),
    (true, :decide(1, :void)),
  ]
  for (is_bo, place, undo) in undos {
    moves.push(
      (
        is_bo,
        match undo {
          :void => :decide(place, :void)
          :restore => :restore(place)
          :release => :decide(place, :release)
          :accept => :decide(place, :accept)
          :credit => :credit(place, 1, 1)
          :retype(is_exact) => :retype(place, is_exact)
        },
      )
    )
  }

  play_day(moves)
}

fn play_day(moves: [(Bool, Move)]) {
  play(() => {
    pair = ["Ann", "Bo"].map(name => invited(name, Job.all).0)
    number = pair[0].send(Server.orders.place(terms(ordered: line(3, 4, 4.00))))
    var downloaded = "", paid = List<InvoiceRow>()
    for step, (is_bo, move) in moves {
      person = pair[if is_bo { 1 } else { 0 }]
      reply = make(person, move, "N-{step}", person.send(Server.orders.one(number))) else continue
      expect reply.status() == 200
        or reply.contains(`"kind":"invalid"`)
        or reply.contains("You recorded delivery")
        or reply.contains("You accepted this invoice's price gap")

      // The download only grows, and adds up to what the released invoices now stand at.
      sheet = person.send(Server.register.as_csv())
      expect sheet.starts_with(downloaded)
      all = books(pair[0].send(Server.orders.one(number))).invoices
      released = all.filter(it => it.stages == [:released])
      totals = download_rows(sheet).map(it => Money.read(it.total) else panic("that's a number"))
      expect totals.sum() == released.sum(it => it.total)

      // Restoring changes nothing that was paid, and no number ever counts twice.
      if move is :restore(_) { expect sheet == downloaded and released == paid }
      numbers = all.filter(it => it.stands).map(it => it.bill.number)
      expect Set.of(numbers).size == numbers.size
      downloaded = sheet
      paid = released
    }

    // Just what a person's screen offers to release can be released by them.
    for person in pair {
      for invoice in books(person.send(Server.orders.one(number))).invoices {
        releasing = Server.payables.release(Seen.of(Standing {
          id: invoice.id,
          net: invoice.matched,
          found: invoice.found,
        }))

        is_offered = invoice.stages == [:ready] and invoice.own_part is none
        expect (person.post_call(releasing).status() == 200) == is_offered
      }
    }
  })
}

fn books(sheet: OrderSheet) -> OrderBooks { sheet.books else panic("a clerk sees the books") }

// Returns none if the move makes no call, as when it's about a record that isn't there.
fn make(person: TestClient, move: Move, new_number: Str, sheet: OrderSheet) -> Reply? {
  (order, seen) = (Seen.of(sheet.summary.label), books(sheet))
  number = sheet.summary.label.number
  match move {
    :deliver(pairs) =>
      person.post_call(Server.deliveries.record(order, receipt(new_number, pairs * 2)))
    :bill(units, is_dearer) => {
      billed = line(units, 1, if is_dearer { 1.10 } else { 1.00 })
      person.post_call(Server.payables.enter(order, Bill {
        number: new_number,
        line: billed,
        due_on: day(1),
      }))
    }
    :decide(place, verdict) => {
      invoice = try seen.invoices.get(place - 1)
      decide(person, verdict, Standing {
        id: invoice.id,
        net: invoice.matched,
        found: invoice.found,
      })
    }
    :credit(place, units, half_dollars) => {
      note = CreditNote { number: new_number, units, amount: Money.units(half_dollars * 50) }
      person.post_call(Server.credits.enter((try seen.invoices.get(place - 1)).id, note))
    }
    :void_credit(place, is_latest) => {
      invoice = (try seen.invoices.get(place - 1)).id
      latest = (try person.send(Server.invoices.one(invoice)).credits.last()).position
      person.post_call(
        Server.credits.void(
          CreditId { invoice, position: if is_latest { latest } else { 0 } },
          "Typo",
        )
      )
    }
    :restore(place) => {
      id = (try seen.invoices.get(place - 1)).id
      voided = Voided { id, times_restored: person.send(Server.invoices.one(id)).times_restored }
      person.post_call(Server.payables.restore(Seen.of(voided), "Oops"))
    }
    :retype(place, is_exact) => {
      first = (try seen.invoices.get(place - 1)).bill
      again = Bill { ..first, number: if is_exact { first.number } else { "{first.number}." } }
      person.post_call(Server.payables.enter(order, again))
    }
    :lose_one(place) => {
      units = (try sheet.deliveries.get(place - 1)).units
      counted = Seen.of(Count { order: number, position: place - 1, units })
      person.post_call(Server.deliveries.correct(counted, max(0, units - 1), "Lost"))
    }
    :resize(packs) => person.post_call(
      Server.orders.amend(number, Edit.of(seen.terms, terms(ordered: line(packs, 4, 4.00))))
    )
    :close_or_reopen =>
      person.post_call(Server.orders.set_closed(Seen.of(seen.balance), not seen.balance.is_closed))
    :set_clock_back => {
      move_clock(-10m)
      none
    }
  }
}

fn decide(person: TestClient, verdict: Verdict, standing: Standing) -> Reply {
  person.post_call(match verdict {
    :release => Server.payables.release(Seen.of(standing))
    :accept => Server.gaps.accept(Seen.of(Gap { id: standing.id, net: standing.net }), "Fine")
    :reject => Server.gaps.reject(Seen.of(standing), "No")
    :void => Server.payables.void(standing.id, "Typo")
  })
}
