// The people and the paperwork that scenes are made from.
import test_tabs { BrowserTab, css }
import time
import server/scenarios { TestClient }
import ../share/packs { line, Line }
import ./orders
import ./people { invited }
import ./records { Terms }

pub data Team { buyer: TestClient, warehouse: TestClient, clerk: TestClient }

pub fn hired() -> Team {
  Team {
    buyer: invited("Bea", [:buyer]).0,
    warehouse: invited("Wes", [:warehouse]).0,
    clerk: invited("Cal", [:clerk]).0,
  }
}

// A scene starts on March 1, 2027, which is day 0.
pub fn day(offset: Int) -> time.Date {
  time.Date.of(2027, 3, 1)?.plus_days(offset) else panic("that's a date")
}

// Unless it's told otherwise, this is for 240 gloves at $2 each.
pub fn terms(
  item: Str = "Gloves",
  supplier: Str = "Acme",
  ordered: Line = line(10, 24, 48.00),
  due_in: Int = 7,
) -> Terms {
  Terms { supplier, item, line: ordered, due_on: day(due_in) }
}

pub fn Team.order(self, ordered: Terms = terms()) -> Int {
  @buyer.send(Server.orders.place(ordered))
}

pub fn type_line(tab: BrowserTab, packs: Str, size: Str, price: Str) {
  tab.type("Packs", packs)
  tab.type("Units per pack", size)
  tab.type("Price per pack ($)", price)
}

// The text of each row of the table that has this label.
pub fn rows(tab: BrowserTab, label: Str) -> List<Text> {
  tab.texts(css("table[aria-label='{label}'] tbody tr"))
}
