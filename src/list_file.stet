// What's common to the files that are lists of lines: the references, the authors and the
// shortlist. Any of them may have been typed, pasted, or saved from a spreadsheet's column.
import csv
import unicode

pub data Line { number: Int, text: Text }

// The lines that have more than spaces, untrimmed, and without the file's byte-order mark.
pub fn lines(text: Str) -> List<Line> {
  plain = text.trim_prefix("\u{feff}").replace("\r\n", "\n")
  var found = List<Line>()
  for at, line in unicode.split_where(plain, ends_line) {
    if not unicode.trim(line).is_empty() { found.push(Line { number: at + 1, text: line }) }
  }

  found
}

fn ends_line(c: Char) -> Bool { c is '\n'..='\r' | '\u{85}' | '\u{2028}' | '\u{2029}' }

// If the line is just one properly quoted CSV cell, returns what the cell holds. Spaces and
// invisible characters may stand outside the quotes.
pub fn quoted_cell(line: Str) -> Text? {
  bare = unicode.trim_where(line, c => c.is_space() or unicode.is_default_ignorable(c))
  if not bare.starts_with(`"`) { return none }
  rows = csv.rows(bare, ',') catch _ { return none }
  [[cell]] = rows else return none
  cell
}
