// An order's number as people write it, on the page and in the server's messages.
pub fn order_name(number: Int) -> Text { "PO-{number}" }

// The order that a word of a search would name, as "po-1001" and "1001" both do.
pub fn named_order(word: Str) -> Int? { (word.strip_prefix("po-") else word).parse_digits(10) }
