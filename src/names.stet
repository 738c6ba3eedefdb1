// Tells which names are the same customer's.
import unicode

pub fn is_same_customer(a: Str, b: Str) -> Bool { customer_key(a) == customer_key(b) }

const dot_above: Char = '\u{307}'

// Returns a text that's the same for all of a customer's names. Turkish pairs I with ı and İ with
// i, and other languages pair I with i, so all four have to match.
pub fn customer_key(name: Str) -> Text {
  key = unicode.name_key(name)  // This leaves ı as it is, and writes İ as i with a dot above.
  if not key.chars.any(c => c == 'ı' or c == dot_above) { return key }
  var plain = "", is_on_i = false
  for c in unicode.nfd(key.replace("ı", "i")).chars {
    if unicode.category(c) is not :nonspacing_mark { is_on_i = c == 'i' }
    if not (is_on_i and c == dot_above) { plain.push_char(c) }
  }

  unicode.nfc(plain)
}
