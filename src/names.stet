// Reads people's names from a paper's authors, or from a line that names the manuscript's.
import unicode
import ./matching
import ./sheet { Mistake }

// Both parts are keys for matching. `letter` is empty if there's none, and so sorts first.
pub data Person { surname: Text, letter: Text }
pub Person is Ordered

pub data Name { person: Person, spelling: Text }

// The names in this list of authors, in its order.
pub fn split(authors: Str) -> List<Name> {
  written_names(authors).map(name => Name { person: person_named(name), spelling: spell(name) })
}

// Checks the authors of each paper in this CSV text. A name with so many commas is most likely
// several, as in "Park, J., Lee, K.".
pub fn check_papers(text: Str) {
  sheet.each_row(text, [], ["authors"], row => {
    for name in written_names(row.cells[0]) {
      if name.count(",") >= 3 { fail run_together(name, "three or more commas", row.line) }
    }
  })
}

// Checks a line of the authors file or the shortlist. It's stricter than for the papers, since an
// author who is taken for part of another's name could be suggested.
pub fn check_listed(people: Str, line: Int) {
  for name in written_names(people) {
    if sign_of_several(name) is some(sign) { fail run_together(name, sign, line) }
  }
}

fn sign_of_several(name: Str) -> Text? {
  if name.has('\t') { return "a tab in it" }
  if name.count(",") >= 2 { return "two or more commas" }
  if matching.visible(name).lower_ascii().contains(" and ") { return `"and" in it` }
  none
}

fn run_together(name: Str, sign: Str, line: Int) -> Mistake {
  Mistake { line, message: "the name \"{spell(name)}\" has {sign}. Put \";\" between names" }
}

// Whether a line break between these two lines would be inside an "et al.".
pub fn parts_et_al(line: Str, next: Str) -> Bool {
  (_, last_word) = unicode.split_suffix_where(unicode.trim(line), unicode.is_letter)
  last_word.equals_no_case_ascii("et")
    and unicode.trim(next).first_bytes(3).equals_no_case_ascii("al.")
}

// Each name, trimmed. It keeps its tabs, but any other kind of space is a plain one.
fn written_names(authors: Str) -> List<Text> {
  spaced = unicode.split_where(authors, c => c.is_space() and c != '\t').join(" ")
  unicode
    .split_where(replace_and(spaced), c => c is ';' | '&')
    .map(part => trim_name(part))
    .filter(name => not trim_name(matching.visible(name)).is_empty())
}

// Puts ";" in place of each " and ", either of whose spaces may be a tab.
fn replace_and(authors: Str) -> Text {
  var parts = List<Str>(), start = 0
  for part in authors.replace("\t", " ").split_text(" and ") {
    parts.push(authors[start..start + part.size])
    start += part.size + " and ".size
  }

  parts.join(";")
}

fn spell(name: Str) -> Text { unicode.words(name).join(" ") }

fn trim_name(name: Str) -> Text {
  trim_ends(trim_ends(close_up_et_al(name)).trim_suffix("et al."))
}

// Puts one space in place of each run of them inside an "et al.".
fn close_up_et_al(name: Str) -> Text {
  if not name.contains("al.") { return name }
  pieces = name.split_text("al.")
  var text = ""
  for piece in pieces[..pieces.size - 1] {
    (start, gap) = unicode.split_suffix_where(piece, c => c.is_space())
    text.add(if start.ends_with("et") and gap.size > 0 { "{start} al." } else { "{piece}al." })
  }

  text + pieces[pieces.size - 1]
}

fn trim_ends(name: Str) -> Str { unicode.trim_where(name, c => c == ',' or c.is_space()) }

fn person_named(written: Str) -> Person {
  // An unseen character may have shielded a comma or an "et al." at one end.
  name = without_others(spell(trim_name(matching.visible(written))))
  (surname, rest) = name.cut(',')
  given = matching.with_plain_i(unicode.nfc(rest else ""))
  first = given.char_list().first_where(c => unicode.is_letter(c))
  letter = if first is some(c) { matching.key("{c}") } else { "" }
  Person { surname: matching.key(surname), letter }
}

// A final "ET AL." stays in a spelling, but a name in capitals is still the same person.
fn without_others(name: Str) -> Str {
  ending = name.last_bytes(" et al.".size)
  if ending.lower_ascii() is not " et al." | ",et al." { return name }
  trim_ends(name[..name.size - ending.size])
}
