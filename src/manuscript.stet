// The new manuscript's references, matched against the field's papers, and its authors.
import csv
import unicode
import ./field { Field }
import ./matching
import ./names { Name }

pub data Manuscript {
  cited: Set<Size>,     // Positions in the field's papers.
  outside: List<Text>,  // The references that match no paper, which may be typing mistakes.
}

// Reads one id from each line. It's matched as written, or failing that, without its CSV quotes.
pub fn read_references(text: Str, supplied: Field) -> Manuscript {
  var cited = Set<Size>(), outside = List<Text>(), seen = Set<Text>()
  for line in unicode.split_where(text.trim_prefix("\u{feff}"), ends_line) {
    id = unicode.trim(line)
    key = matching.key(id)
    if key.is_empty() or not seen.add(key) { continue }

    // The key has no unseen characters, which could stand outside the quotes.
    unquoted = quoted_cell(key) else key
    if (supplied.find(id) else supplied.find(unquoted)) is some(paper) {
      _ = cited.add(paper)
    } else if not unicode.trim(unquoted).is_empty() {
      outside.push(id)
    }
  }

  Manuscript { cited, outside }
}

// Reads the names on each line of the authors file, or of the shortlist. A line that's one quoted
// CSV cell stands for what it holds.
pub fn read_authors(text: Str) -> List<Name> {
  var authors = List<Name>()
  for (number, line) in numbered_lines(text) {
    bare = unicode.trim_where(line, c => c.is_space() or unicode.is_default_ignorable(c))
    listed = quoted_cell(bare) else line
    names.check_listed(listed, number)
    authors.append(names.split(listed))
  }

  authors
}

// The lines that aren't blank. One that breaks off inside an "et al." runs on into the next.
fn numbered_lines(text: Str) -> List<(Int, Text)> {
  plain = text.trim_prefix("\u{feff}").replace("\r\n", "\n")
  var lines = List<(Int, Text)>()
  for at, line in unicode.split_where(plain, ends_line) {
    if unicode.trim(line).is_empty() { continue }
    if lines.last() is some((_, last)) and names.parts_et_al(last, line) {
      lines[lines.size - 1].1.add(" {line}")
    } else {
      lines.push((at + 1, line))
    }
  }

  lines
}

// If the line is just one properly quoted CSV cell, returns what the cell holds.
fn quoted_cell(line: Str) -> Text? {
  if not line.starts_with(`"`) { return none }
  rows = csv.rows(line, ',') catch _ { return none }
  [[cell]] = rows else return none
  cell
}

fn ends_line(c: Char) -> Bool { c is '\n'..='\r' | '\u{85}' | '\u{2028}' | '\u{2029}' }
