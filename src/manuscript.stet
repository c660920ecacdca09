// The new manuscript's references, matched against the field's papers.
import unicode
import ./field { Field }
import ./list_file
import ./matching

pub data Manuscript {
  cited: Set<Size>,     // Positions in the field's papers.
  outside: List<Text>,  // The references that match no paper, which may be typing mistakes.
}

// Reads one id from each line. An id may have quotes of its own, so a line is matched as written,
// and only failing that, as a quoted cell.
pub fn read_references(text: Str, supplied: Field) -> Manuscript {
  var cited = Set<Size>(), outside = List<Text>(), seen = Set<Text>()
  for line in list_file.lines(text) {
    // Lines with the same key are one reference, so the key alone decides what it stands for.
    key = matching.key(line.text)
    if not seen.add(key) { continue }
    unquoted = list_file.quoted_cell(key) else key
    if (supplied.find(line.text) else supplied.find(unquoted)) is some(paper) {
      _ = cited.add(paper)
    } else if not unicode.trim(unquoted).is_empty() {
      outside.push(unicode.trim(line.text))
    }
  }

  Manuscript { cited, outside }
}
