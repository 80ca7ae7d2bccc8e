// Refuses text that has nothing visible in it, in the words that records.stet has for a blank. Its
// types can't, since they also have to read what was saved earlier.
import calls
import ./spelling

pub fn check_name(text: Str, field: Str) {
  check_visible(text, field, "Enter a name of up to 100 characters.")
}

pub fn check_number(text: Str, field: Str) {
  check_visible(text, field, "Enter its number, in up to 40 characters.")
}

pub fn check_reason(text: Str, field: Str = "reason") {
  check_visible(text, field, "Give a reason, in up to 500 characters.")
}

fn check_visible(text: Str, field: Str, message: Str) {
  if not spelling.is_visible(text) { fail calls.invalid(message, field: field) }
}
