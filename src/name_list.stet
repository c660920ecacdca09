// Reads a file of people's names: the manuscript's authors, or the editor's shortlist.
import ./list_file { Line }
import ./names { Name }

// A line that's one quoted cell always stands for what it holds, since a name, unlike a reference,
// needn't match anything.
pub fn read(text: Str) -> List<Name> {
  var found = List<Name>()
  for line in joined_lines(text) {
    listed = list_file.quoted_cell(line.text) else line.text
    found.append(names.split_listed(listed, line.number))
  }

  found
}

// A line that breaks off inside an "et al." runs on into the next, and keeps its own number.
fn joined_lines(text: Str) -> List<Line> {
  var joined = List<Line>()
  for line in list_file.lines(text) {
    if joined.last() is some(last) and names.breaks_et_al(last.text, line.text) {
      joined[joined.size - 1].text.add(" {line.text}")
    } else {
      joined.push(line)
    }
  }

  joined
}
