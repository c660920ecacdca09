// The rules for when two texts are the same id, or the same part of a name.
import unicode

// Texts match if their keys are equal, and sort as their keys do. Different sources write a DOI or
// a surname in different cases, and one that's pasted from a web page may hold invisible
// characters.
pub fn key(text: Str) -> Text {
  if text.is_ascii() { return unicode.name_key(text) }
  with_plain_i(unicode.name_key(visible(text)))
}

const dot_above = '\u{307}'

// Turkish pairs İ with i and I with ı, and other languages pair I with i. So all four are one
// letter, whose dot doesn't count, though its other accents do. Takes and returns text in NFC.
pub fn with_plain_i(text: Str) -> Text {
  if not text.chars.any(c => c is 'İ' | 'ı' or c == dot_above) { return text }
  var plain = "", is_on_i = false
  for c in unicode.nfd(text).chars {
    if unicode.category(c) is not :nonspacing_mark { is_on_i = c is 'I' | 'i' | 'ı' }
    if not (is_on_i and c == dot_above) {
      plain.push_char(if c == 'ı' { 'i' } else { c })
    }
  }

  unicode.nfc(plain)
}

pub fn visible(text: Str) -> Text {
  if not text.chars.any(unicode.is_default_ignorable) { return text }
  unicode.split_where(text, unicode.is_default_ignorable).join("")
}
