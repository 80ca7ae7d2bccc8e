// An order's number as people write it, on the page and in the server's messages.
pub fn order_name(number: Int) -> Text { "PO-{number}" }
