// The history of an order or an invoice, in sentences.
import avatar { Avatar }
import locale
import ../../src/history { Deed, Event }
import ../../src/records { Terms }
import ./words

pub view Timeline(events: [Event]) {
  <section>
    <h2>"History"</h2>
    <ol class="timeline">
      for position, entry in events key position {
        <li>
          <Avatar name={entry.who}/>
          <p>
            <strong>{entry.who}</strong>" {describe(entry.deed)}"
            if not entry.reason.is_empty() { ": "<q>{entry.reason}</q> }
          </p>
          <small>{locale.date_time(entry.at)}</small>
        </li>
      }
    </ol>
  </section>
}

fn describe(deed: Deed) -> Text {
  match deed {
    :placed => "placed the order"
    :amended(:closed) => "closed the order"
    :amended(:reopened) => "reopened the order"
    :amended(:edited(was, now)) => "changed {locale.list(differences(was, now))}"
    :recorded(note, units) => "recorded delivery {note} of {words.units(units)}"
    :corrected(note, units) => "corrected delivery {note} to {words.units(units)}"
    :handled(number, :accepted) => "accepted the price of invoice {number}"
    :handled(number, :once_accepted) =>
      "accepted the price of invoice {number}, until a change to its credits"
    :handled(number, step) => "{step.name} invoice {number}"
    :credited(number, note) => "entered credit note {note.number} on invoice {number}, for {words.units(note.units)} and {words.money(note.amount)}"
    :voided_credit(number, credit) => "voided credit note {credit} on invoice {number}"
  }
}

fn differences(was: Terms, now: Terms) -> List<Text> {
  parts: List<(Text, Text, Text)> = [
    ("the supplier", was.supplier, now.supplier),
    ("the item", was.item, now.item),
    ("the order", words.priced_packs(was.line), words.priced_packs(now.line)),
    ("the due date", locale.date(was.due_on), locale.date(now.due_on)),
  ]
  parts
    .filter(((_, from, to)) => from != to)
    .map(((what, from, to)) => "{what} from {from} to {to}")
}
