// Reading a search takes time that grows faster than its length, so only its start is read.
import extra/data_table { Query }

// This is enough for an order's name, its supplier, its item and an invoice's number, all in full.
const most_bytes = 1_000

pub fn start_of(text: Str) -> Text { text.first_bytes(most_bytes) }

pub fn shortened(query: Query) -> Query {
  Query {
    ..query,
    search: start_of(query.search),
    filter: start_of(query.filter),
    sort: start_of(query.sort),
  }
}
