// Reads people's names from a paper's authors, or from a line that names the manuscript's.
import unicode
import ./field
import ./sheet { Mistake }

// Both parts are keys, as an id's is. `letter` is empty if there's none, and so sorts first.
pub data Person { surname: Text, letter: Text }
pub Person is Ordered

pub data Name { person: Person, spelling: Text }

// The names in this list of authors, in its order.
pub fn split(authors: Str) -> List<Name> {
  spellings(authors).map(spelling => Name { person: person_named(spelling), spelling })
}

// A name with so many commas is most likely several, as in "Park, J., Lee, K.".
pub fn check(authors: Str, line: Int) {
  for name in spellings(authors) {
    if name.count(",") < 3 { continue }
    message = "the name \"{name}\" has three or more commas. Put \";\" between names"
    fail Mistake { line, message }
  }
}

// Checks the authors of each paper in this CSV text.
pub fn check_papers(text: Str) {
  sheet.each_row(text, [], ["authors"], row => check(row.cells[0], row.line))
}

// Whether a line break between these two lines would be inside an "et al.".
pub fn parts_et_al(line: Str, next: Str) -> Bool {
  (_, last_word) = unicode.split_suffix_where(unicode.trim(line), unicode.is_letter)
  last_word == "et" and unicode.trim(next).starts_with("al.")
}

fn spellings(authors: Str) -> List<Text> {
  spaced = unicode.split_where(authors, c => c.is_space()).join(" ")
  unicode
    .split_where(spaced.replace(" and ", ";"), c => c is ';' | '&')
    .map(part => tidy(part))
    .filter(name => not tidy(field.visible(name)).is_empty())
}

fn tidy(name: Str) -> Text {
  unicode.words(trim_ends(trim_ends(close_up_et_al(name)).trim_suffix("et al."))).join(" ")
}

// Puts one space in place of each run of them inside an "et al.".
fn close_up_et_al(name: Str) -> Text {
  if not name.contains("al.") { return name }
  pieces = name.split_text("al.")
  var text = ""
  for piece in pieces[..pieces.size - 1] {
    (start, gap) = unicode.split_suffix_where(piece, c => c.is_space())
    text.add(if start.ends_with("et") and gap.size > 0 { "{start} al." } else { "{piece}al." })
  }

  text + pieces[pieces.size - 1]
}

fn trim_ends(name: Str) -> Str { unicode.trim_where(name, c => c == ',' or c.is_space()) }

fn person_named(spelling: Str) -> Person {
  // An unseen character may have shielded a comma or an "et al." at one end.
  name = tidy(field.visible(spelling))
  (surname, rest) = name.cut(',')
  first = unicode.nfc(rest else "").char_list().first_where(c => unicode.is_letter(c))
  letter = if first is some(c) { field.id_key("{c}") } else { "" }
  Person { surname: field.id_key(surname), letter }
}
