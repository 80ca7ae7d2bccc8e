// What's saved about an order. Its deliveries and invoices are kept with it, in the order they were
// entered, and none is ever removed. So a position in either list is both an id and a place in the
// queue.
//
// The rules and the code that they judge both count with the helpers here, so a slip in one would
// change both sides. Their claims are there to notice that.
import time
import unicode
import ../share/packs { Amount, Line, Money, Net, Packs, Units }
import ./matching_spec { has_credit, net_cents, net_units }
import ./order_rules_spec { terms_just_before }

// A form shows the message that follows each `where`.
pub type Name = Text
  where not unicode.trim(it).is_empty() and it.char_count() <= 100,
    "Enter a name of up to 100 characters."

pub type Reference = Text
  where not unicode.trim(it).is_empty() and it.char_count() <= 40,
    "Enter its number, in up to 40 characters."

pub type Reason = Text
  where not unicode.trim(it).is_empty() and it.char_count() <= 500,
    "Give a reason, in up to 500 characters."

// Who did something, and when. `at` is what the clock said, which may since have been set back, so
// `turn` numbers the changes as they're saved. It's 0 in those from before there were turns.
pub data Stamp { user_id: Text, at: Moment, turn: Int = 0 }

// Sorting by this puts stamps in the order that they were saved.
pub fn Stamp.place(self) -> (Int, Moment) { (@turn, @at) }

// Two old stamps with one time may have been saved in either order, and each counts as the later.
pub fn Stamp.is_since(self, other: Stamp) -> Bool {
  // Between two turns, no clock has a say.
  claim result == if @turn == other.turn { @at >= other.at } else { @turn > other.turn }

  @place() >= other.place()
}

// For a preview, which tries a change on a copy of an order. That copy is never saved and matching
// reads no stamp, so it doesn't matter who or when this says.
pub const trial_stamp = Stamp { user_id: "", at: Moment.epoch() }

pub data Decision { stamp: Stamp, reason: Reason }

// ## Deliveries

// What the warehouse counted when the goods came.
pub data Receipt { note_number: Reference, packs: Packs, arrived_on: time.Date }

// `units` is the delivery's count from then on.
pub data Correction { units: Units, decision: Decision }

pub data Delivery {
  receipt: Receipt,
  recorded: Stamp,
  corrections: List<Correction> = [],

  // If it was a possible repeat, why whoever recorded it took it for a different delivery.
  repeat_reason: Reason? = none,
}

pub fn Delivery.units(self) -> Units {
  // It's what was counted on arrival, until the latest correction replaces that.
  claim if @corrections.is_empty() {
    result == @receipt.packs.count * @receipt.packs.size
  } else {
    result == @corrections[@corrections.size - 1].units
  }

  @corrections.last()?.units else @receipt.packs.units()
}

// ## Invoices

// What the supplier asks to be paid.
pub data Bill { number: Reference, line: Line, due_on: time.Date }

// Some of one delivery's units. `delivery` is its position in the order's list.
pub data Draw { delivery: Size, units: Units }

pub data Release { stamp: Stamp, draws: List<Draw> }

pub type Status = open | released(Release) | rejected(Decision) | voided(Decision)

// What the supplier takes off an invoice.
pub data CreditNote { number: Reference, units: Units, amount: Amount }

pub data Credit { note: CreditNote, entered: Stamp, voided: Decision? = none }

// A voided credit counts for nothing.
pub fn Credit.units(self) -> Int {
  if @voided is none { @note.units } else { 0 }
}

pub fn Credit.cents(self) -> Int {
  if @voided is none { @note.amount.units } else { 0 }
}

// The numbers of those that count.
pub fn numbers_of(credits: [Credit]) -> List<Text> {
  credits.filter_map(it => if it.voided is none { Text(it.note.number) } else { none })
}

// A voiding that was undone, and the decision to undo it.
pub data Restoring {
  voiding: Decision,
  decision: Decision,

  // If it came back as a possible repeat, why whoever restored it took it for a different invoice.
  repeat_reason: Reason? = none,
}

pub data Invoice {
  bill: Bill,
  entered: Stamp,
  accepted_gap: Decision? = none,
  status: Status = :open,

  // If it was a possible repeat, why whoever entered it took it for a different invoice.
  repeat_reason: Reason? = none,

  // Those that were entered while it was open, which it's matched and released with.
  credits: List<Credit> = [],

  // Those that were entered after its release, which are for money alone.
  later_credits: List<Credit> = [],

  // The acceptances that a credit has ended.
  ended_acceptances: List<Decision> = [],

  restorings: List<Restoring> = [],
}
  // Credits never exceed their invoice.
  where credits.sum(it => it.units()) < bill.line.units()
    and credits.sum(it => it.cents()) + later_credits.sum(it => it.cents())
      <= bill.line.total().units
    and (later_credits.is_empty() or status is :released(_))

// Its net units.
pub fn Invoice.units(self) -> Units {
  claim never panics
  claim result > 0 and result == net_units(self)

  @bill.line.units() - @credits.sum(it => it.units())
}

// The net figures that it's matched on, or was when it was released.
pub fn Invoice.matched(self) -> Net {
  claim never panics
  claim result.units == net_units(self) and result.total.units == net_cents(self)
  claim result.is_credited == has_credit(self)

  Net {
    units: @units(),
    total: @bill.line.total() - Money.units(@credits.sum(it => it.cents())),
    is_credited: @credits.any(it => it.voided is none),
  }
}

pub fn Invoice.net_total(self) -> Money {
  claim never panics
  claim result >= 0
    and result.units
      == net_cents(self)
        - @later_credits.sum(it => if it.voided is none { it.note.amount.units } else { 0 })

  @matched().total - Money.units(@later_credits.sum(it => it.cents()))
}

// They're in the order entered, so a position here is a credit's id.
pub fn Invoice.all_credits(self) -> List<Credit> { @credits + @later_credits }

pub fn Invoice.open_units(self) -> Units {
  claim match @status {
    :open => result == @units()
    :released(_) | :rejected(_) | :voided(_) => result == 0
  }

  if @status is :open { @units() } else { 0 }
}

pub fn Invoice.released_units(self) -> Units {
  claim match @status {
    :released(_) => result == @units()
    :open | :rejected(_) | :voided(_) => result == 0
  }

  if @status is :released(_) { @units() } else { 0 }
}

// Whether they've ever accepted a gap on it.
pub fn Invoice.was_accepted_by(self, user_id: Str) -> Bool {
  claim result
    == (@accepted_gap?.stamp.user_id == user_id
      or any ended in @ended_acceptances { ended.stamp.user_id == user_id })

  @accepted_gap?.stamp.user_id == user_id
    or @ended_acceptances.any(it => it.stamp.user_id == user_id)
}

// Whether it has been paid or may yet be.
pub fn Invoice.stands(self) -> Bool {
  // Its units count just once if it stands, and otherwise not at all.
  claim @open_units() + @released_units() == if result { @units() } else { 0 }

  @status is :open | :released(_)
}

// How many reasons it has had for being a possible repeat. None is ever changed or removed, so
// whoever was shown this many was shown them all.
pub fn Invoice.repeat_reason_count(self) -> Int {
  claim result
    == ([@repeat_reason] + @restorings.map(it => it.repeat_reason)).count(it => it is not none)

  on_restoring = @restorings.count(it => it.repeat_reason is not none)
  if @repeat_reason is none { on_restoring } else { on_restoring + 1 }
}

// The stamp of its entering, or of its latest restoring.
pub fn Invoice.opened(self) -> Stamp {
  claim if @restorings.is_empty() {
    result == @entered
  } else {
    result == @restorings[@restorings.size - 1].decision.stamp
  }

  @restorings.last()?.decision.stamp else @entered
}

// ## Orders

pub data Terms { supplier: Name, item: Name, line: Line, due_on: time.Date }

pub type OrderChange = edited(was: Terms, now: Terms) | closed | reopened
pub data Amendment { stamp: Stamp, change: OrderChange }

pub data Order {
  number: Int,
  terms: Terms,
  placed: Stamp,
  is_closed: Bool = false,
  amendments: List<Amendment> = [],
  deliveries: List<Delivery> = [],
  invoices: List<Invoice> = [],
}

pub fn Order.delivered_units(self) -> Int { @deliveries.sum(delivery => Int(delivery.units())) }
pub fn Order.open_units(self) -> Int { @invoices.sum(invoice => Int(invoice.open_units())) }
pub fn Order.released_units(self) -> Int { @invoices.sum(invoice => Int(invoice.released_units())) }

// How many units the company is willing to pay for. Closing an order gives up those that are
// missing.
pub fn Order.wanted_units(self) -> Int {
  if @is_closed { min(@terms.line.units(), @delivered_units()) } else { @terms.line.units() }
}

pub fn Order.unbilled_units(self) -> Int {
  max(0, @wanted_units() - @released_units() - @open_units())
}

pub fn Order.missing_units(self) -> Int { max(0, @wanted_units() - @delivered_units()) }

// Whether anything has been recorded against it, other than by mistake.
pub fn Order.is_in_use(self) -> Bool {
  @delivered_units() > 0 or @invoices.any(invoice => invoice.status is not :voided(_))
}

// Its terms as they were just before the change that has this stamp.
pub fn Order.terms_before(self, stamp: Stamp) -> Terms {
  claim result == terms_just_before(self, stamp)

  for amendment in @amendments {
    if amendment.stamp.is_since(stamp) and amendment.change is :edited(was, _) { return was }
  }

  @terms
}
