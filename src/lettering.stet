// Fits text into a width. An SVG can't measure or wrap its own text, so widths are estimated, a
// little generously, for Helvetica and Arial. They're in hundredths of the font's size.
import unicode

fn char_width(c: Char) -> Int {
  match c {
    'i' | 'j' | 'l' | '\'' => 24
    ' ' | 'f' | 't' | 'I' | '.' | ',' | ':' | ';' | '/' => 28
    'r' | '-' | '(' | ')' => 34
    'm' | 'w' | 'ŵ' | '©' | '®' | '¼'..='¾' | '∞' | 'π' | 'ψ' | 'ω' | 'ώ' => 84
    'ж' | 'м' | 'ф' | 'ш' | 'щ' | 'ы' | 'ю' | 'њ' => 84
    'M' | 'W' | 'Ŵ' | 'Æ' | 'æ' | 'Œ' | 'œ' | '@' | '%' | '‰' | '—' | '…' | '™' | '←' | '→' => 100
    'Ђ' | 'Љ' | 'љ' | 'Њ' | 'Ћ' | 'Ж' | 'Ш' | 'Щ' | 'Ы' | 'Ю' => 100
    'A'..='Z' | '&' => 75
    '!'..='~' => 56
    else => unicode.char_width(c) * if unicode.is_upper(c) { 80 } else { 62 }
  }
}

pub fn width(text: Str) -> Int { text.char_list().sum(char_width) }

// Returns the text on one line, cut short with an ellipsis if it's too wide.
pub fn fit(text: Str, max_width: Int) -> Text {
  line = unicode.words(text).join(" ")
  if width(line) <= max_width { return line }
  "{line[..bytes_that_fit(line, max_width - char_width('…'))].trim_end()}…"
}

// Returns the text on at most two lines, broken at a space if there is one.
pub fn fit_two_lines(text: Str, max_width: Int) -> List<Text> {
  line = unicode.words(text).join(" ")
  if line.is_empty() { return [] }
  if width(line) <= max_width { return [line] }
  limit = bytes_that_fit(line, max_width)
  end = line[..limit].find_last(' ') else limit
  [line[..end], fit(line[end..], max_width)]
}

fn bytes_that_fit(text: Str, max_width: Int) -> Size {
  var size = 0, used = 0
  for grapheme in unicode.graphemes(text) {
    used += width(grapheme)
    if used > max_width { break }
    size += grapheme.size
  }

  size
}

expect fit("a\n b", 999) == "a b"
expect fit("aaaaaa", 300) == "aaa…"
expect fit("шшшш", 300) == "шш…"
expect fit_two_lines(" ", 300).is_empty()
expect fit_two_lines("aa bb cc dd ee", 300) == ["aa bb", "cc d…"]
expect fit_two_lines("霧霧霧", 300) == ["霧霧", "霧"]

test "no line is too wide" (text: Text, extra: u8) {
  max_width = 100 + 4 * Int(extra)
  expect fit_two_lines(text, max_width).all(line => width(line) <= max_width)
}
