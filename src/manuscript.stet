// The new manuscript's references, matched against the field's papers.
import unicode
import ./field { Field }

pub data Manuscript {
  cited: Set<Size>,     // Positions in the field's papers.
  outside: List<Text>,  // The references that match no paper, which may be typing mistakes.
}

// Reads one id from each line.
pub fn read_references(text: Str, supplied: Field) -> Manuscript {
  var cited = Set<Size>(), outside = List<Text>(), seen = Set<Text>()
  for line in unicode.split_where(text.trim_prefix("\u{feff}"), ends_line) {
    id = unicode.trim(line)
    key = field.id_key(id)
    if key.is_empty() or not seen.add(key) { continue }
    if supplied.find(id) is some(paper) { _ = cited.add(paper) } else { outside.push(id) }
  }

  Manuscript { cited, outside }
}

fn ends_line(c: Char) -> Bool { c is '\n'..='\r' | '\u{85}' | '\u{2028}' | '\u{2029}' }
