// Finds orders by what's on them. The store keeps these indexes up to date as orders are saved.
import server/private_rows { Private }
import server/store
import ./desks_spec { needs_work }
import ./records { Order }
import ./repeats_spec { has_note, has_note_key, has_unvoided_invoice }
import ./spelling
import ./state { is_ascending, State }

// `is_active` lets the desks skip the orders that need nothing more, which in time are nearly all.
// `invoice` isn't unique, or the server wouldn't start once two saved spellings came to count as
// one. No index has a voided invoice, and only `alike_invoice` has rejected ones.
pub data OrderIndexes {
  is_active: store.Index<Bool>,
  invoice: store.Index<(Text, Text)>,
  alike_invoice: store.Index<Text>,
  alike_note: store.Index<(Text, Text, Text)>,
  credit: store.Index<(Text, Text)>,
}

pub OrderIndexes is store.Indexes<Int, Private<Order>> {
  fn add_keys(edit self, _number: Int, stored: Private<Order>) {
    claim every flag: Bool {
      @is_active.has(flag)
        == ((old @is_active).has(flag) or flag == needs_work(stored.read_for_index(old @invoice)))
    }

    claim every key: Text {
      @alike_invoice.has(key)
        == ((old @alike_invoice).has(key)
          or has_unvoided_invoice(stored.read_for_index(old @invoice).invoices, key))
    }

    claim every key: (Text, Text, Text) {
      @alike_note.has(key)
        == ((old @alike_note).has(key) or has_note_key(stored.read_for_index(old @invoice), key))
    }

    order = stored.read_for_index(@invoice)
    @is_active.add(order.missing_units() > 0 or order.open_units() > 0)
    supplier = spelling.key_of(order.terms.supplier)
    item = spelling.key_of(order.terms.item)
    for done, delivery in order.deliveries {
      invariant every key: (Text, Text, Text) {
        @alike_note.has(key)
          == ((old @alike_note).has(key)
            or (key.0 == supplier and key.1 == item and has_note(order.deliveries[..done], key.2)))
      }

      if delivery.units() > 0 {
        @alike_note.add((supplier, item, spelling.alike_key(delivery.receipt.note_number)))
      }
    }

    for done, invoice in order.invoices {
      invariant every key: Text {
        @alike_invoice.has(key)
          == ((old @alike_invoice).has(key) or has_unvoided_invoice(order.invoices[..done], key))
      }

      if invoice.status is not :voided(_) {
        @alike_invoice.add(spelling.alike_key(invoice.bill.number))
      }

      if invoice.stands() {
        @invoice.add((supplier, spelling.key_of(invoice.bill.number)))
        for credit in invoice.all_credits() {
          if credit.voided is none { @credit.add((supplier, spelling.key_of(credit.note.number))) }
        }
      }
    }
  }
}

pub fn paper_key(supplier: Str, number: Str) -> (Text, Text) {
  (spelling.key_of(supplier), spelling.key_of(number))
}

// ## Lookups
// Each gives orders' numbers.

pub fn active_orders(db: State) -> List<Int> {
  claim is_ascending(result)
  claim every number: Int {
    if db.order(number) is some(order) { result.has(number) == needs_work(order) }
  }

  claim every number in result { db.orders.row(number) is not none }

  db.orders.all_with_key(it => it.is_active, true).keys()
}

pub fn order_using_invoice_number(db: State, supplier: Str, number: Str) -> Int? {
  db.orders.all_with_key(it => it.invoice, paper_key(supplier, number)).keys().first()
}

pub fn order_using_credit_number(db: State, supplier: Str, number: Str) -> Int? {
  db.orders.all_with_key(it => it.credit, paper_key(supplier, number)).keys().first()
}

// It may be open, released or rejected.
pub fn orders_with_alike_unvoided_invoice(db: State, number: Str) -> List<Int> {
  claim every at: Int {
    if db.order(at) is some(order) {
      result.has(at) == has_unvoided_invoice(order.invoices, spelling.alike_key(number))
    }
  }

  db.orders.all_with_key(it => it.alike_invoice, spelling.alike_key(number)).keys()
}

pub fn orders_with_alike_note(db: State, supplier: Str, item: Str, note_number: Str) -> List<Int> {
  spec wanted = (spelling.key_of(supplier), spelling.key_of(item), spelling.alike_key(note_number))
  claim is_ascending(result) and every number in result { db.orders.row(number) is not none }
  claim every number: Int {
    if db.order(number) is some(order) { result.has(number) == has_note_key(order, wanted) }
  }

  key = (spelling.key_of(supplier), spelling.key_of(item), spelling.alike_key(note_number))
  db.orders.all_with_key(it => it.alike_note, key).keys()
}
