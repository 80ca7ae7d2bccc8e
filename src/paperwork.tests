// A paper counts once, however its number got into the form: typed, or pasted from a PDF or a mail.
import unicode
import server/scenarios
import ../share/packs { line }
import ./main { play }
import ./orders
import ./team { hired, terms }

with scenarios

type Choice = Int where 0 <= it < 6

// The ways that text can change, and still read the same.
type Disguise =
  | capitals
  | ligature
  | wide_digit
  | space(Choice)
  | dash(Choice)
  | apostrophe(Choice)
  | hidden_mark(Choice, after: Choice)

const spaces: [Str] = ["  ", "\t", "\n", "\u{a0}", "\u{202f}", " \u{200b} "]
const dashes: [Str] = ["\u{2010}", "\u{2011}", "\u{2012}", "\u{2013}", "\u{2014}", "\u{2212}"]
const apostrophes: [Str] = ["`", "\u{b4}", "\u{2bc}", "\u{2018}", "\u{2019}", "\u{2032}"]
const hidden_marks: [Str] = ["\u{1}", "\u{ad}", "\u{200b}", "\u{202a}", "\u{2060}", "\u{feff}"]

fn disguised(plain: Str, disguises: [Disguise]) -> Text {
  var text = Text(plain)
  for disguise in disguises {
    text = match disguise {
      :capitals => unicode.upper(text)
      :ligature => text.replace("ffi", "\u{fb03}")
      :wide_digit => text.replace("7", "\u{ff17}")
      :space(choice) => text.replace(" ", spaces[choice])
      :dash(choice) => text.replace("-", dashes[choice])
      :apostrophe(choice) => text.replace("'", apostrophes[choice])
      :hidden_mark(choice, after) => {
        start = unicode.first_graphemes(text, after)
        "{start}{hidden_marks[choice]}{text[start.size..]}"
      }
    }
  }

  text
}

test "no paper counts twice by way of text that reads the same" (disguises: [Disguise; 3]) {
  set_time_limit(5m)
  play(() => {
    (team, supplier, number) = (hired(), "Işık's Office-Mart", "é 7-1")
    team.deliver(team.order(terms(supplier: supplier)), number, 10)
    _ = team.bill(1001, number, line(1, 1, 2.00))
    _ = team.order(terms(supplier: disguised(supplier, disguises)))
    expect team.buyer.send(Server.orders.suppliers("")).size == 1

    again = disguised(number, disguises)
    expect team.deliver(1001, again, 10) fails e and e.message.contains("has already recorded")
    for order in [1001, 1002] {
      expect team.bill(order, again, line(1, 1, 2.00)) fails e
        and e.message.ends_with("has already been entered, on PO-1001.")
    }
  })
}

test "papers whose numbers read differently all count, once any warning is answered" {
  play(() => {
    team = hired()
    order = team.order()
    for number in [
      "7-11", "71-1", "711", "7 11", "7/11", "0711", "e711", "é711", "甲711", "乙711",
    ] {
      team.deliver_anyway(order, number, 1)
      team.release(team.bill_anyway(order, number, line(1, 1, 2.00)))
    }
  })
}
