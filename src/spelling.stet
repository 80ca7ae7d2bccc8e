// Which suppliers' names, and which numbers of invoices and delivery notes, count as the same or
// as alike, and which text counts as blank.
import unicode

// Text that reads the same has the same key. What's pasted from a PDF or a mail often has a
// ligature, an invisible mark, or another kind of space or dash than what's typed.
pub fn key_of(text: Str) -> Text {
  var plain = ""
  for character in unicode.name_key(text).chars {
    if as_typed(character) is some(typed) { plain.push_char(typed) }
  }

  // Turkish pairs I with ı, and İ with i, which `name_key` doesn't.
  lower = unicode.name_key(unicode.nfkc(plain)).replace("ı", "i").replace("i\u{307}", "i")
  unicode.words(lower).join(" ")
}

// Numbers are alike if they're the same in their letters and digits. An accent or a vowel sign is
// part of the letter that it follows.
pub fn alike_key(number: Str) -> Text {
  var kept = "", is_in_letter = false

  // Each save of an order keys all its papers again, and nearly all are ASCII.
  plain = if number.is_ascii() { number.lower_ascii() } else { key_of(number) }
  for character in plain.chars {
    is_mark = unicode.mark_category(character) is not none
    if not is_mark { is_in_letter = unicode.is_letter(character) }
    if is_in_letter or (not is_mark and unicode.is_word_char(character)) {
      kept.push_char(character)
    }
  }

  kept
}

// Returns none for a character that doesn't show.
fn as_typed(character: Char) -> Char? {
  category = unicode.category(character)
  if character.is_space() { return ' ' }
  if category is :control or unicode.is_default_ignorable(character) { return none }
  if category is :dash_punctuation or character == minus_sign { return '-' }
  if apostrophes.has(character) { '\'' } else { character }
}

const minus_sign: Char = '\u{2212}'
const apostrophes: [Char] = ['`', '\u{b4}', '\u{2bc}', '\u{2018}', '\u{2019}', '\u{2032}']

pub fn is_visible(text: Str) -> Bool {
  for character in text.chars {
    if leaves_a_mark(character) { return true }
  }

  false
}

fn leaves_a_mark(character: Char) -> Bool {
  not character.is_space()
    and unicode.category(character) is not (:control | :format)
    and not unicode.is_default_ignorable(character)
    and not empty_symbols.has(character)
}

// Braille's cell with no dots, and music's note with no head.
const empty_symbols: [Char] = ['\u{2800}', '\u{1d159}']
