// Reads people's names from a paper's authors, or from a line of the authors file or the shortlist.
// The text is separated into names, each name is cleaned, and what's left says which person it is.
import unicode
import ./field { Paper }
import ./matching
import ./sheet { Mistake }

// Both parts are keys for matching. `letter` is empty if there's none, and so sorts first.
pub data Person { surname: Text, letter: Text }
pub Person is Ordered

pub data Name { person: Person, spelling: Text }

// The names in this list of authors, in its order.
pub fn split(authors: Str) -> List<Name> { cleaned_names(authors).map(each => each.name()) }

fn cleaned_names(authors: Str) -> List<Cleaned> { separate(authors).filter_map(clean) }

fn separate(authors: Str) -> List<Str> {
  var parts = List<Str>(), start = 0
  for (at, c) in unicode.char_indices(authors) {
    if at < start or not (c is ';' | '&' or c.is_space()) { continue }
    after = authors[at + c.utf8_size()..]
    rest = if c.is_space() { after_and(after) else continue } else { after }
    parts.push(authors[start..at])
    start = authors.size - rest.size
  }

  parts.push(authors[start..])
  parts
}

// If the text starts with "and" and a space of any kind, returns what follows them.
fn after_and(text: Str) -> Str? {
  var rest = try text.strip_prefix("and")
  if (try rest.next_char()).is_space() { rest } else { none }
}

data Cleaned {
  written: Str,  // What's printed, but still with its own spacing.
  plain: Text,   // What's matched.
}

// Returns none if the name is empty.
fn clean(name: Str) -> Cleaned? {
  written = trim_name(name)

  // An invisible character is printed as it's written, and so may have shielded a comma or an
  // "et al." from that trim. It mustn't make the name another person's.
  seen = single_spaced(trim_name(matching.visible(written)))
  if seen.is_empty() { return none }

  // Nor must capitals, so here "ET AL." goes too, if it follows a space or a comma.
  if final_et_al(seen) is some(found) and ends_with(found.before, is_padding) {
    return Cleaned { written, plain: unicode.trim_where(found.before, is_padding) }
  }

  Cleaned { written, plain: seen }
}

// Drops a final "et al." that's in small letters, whatever is before it, and the spaces and commas
// at both ends.
fn trim_name(name: Str) -> Str {
  bare = unicode.trim_where(name, is_padding)
  found = final_et_al(bare) else return bare
  if found.is_lowercase { unicode.trim_where(found.before, is_padding) } else { bare }
}

fn is_padding(c: Char) -> Bool { c == ',' or c.is_space() }

fn single_spaced(name: Str) -> Text { unicode.words(name).join(" ") }

fn ends_with(text: Str, is_wanted: fn(Char) -> Bool) -> Bool {
  var rest = text
  rest.next_back() is some(last) and is_wanted(last)
}

// An "et al." in any case, with the text on each side of it.
data EtAl { before: Str, after: Str, is_lowercase: Bool }

// The "et al." that these two texts would make with spaces between them, of any kind and number.
fn et_al_between(left: Str, right: Str) -> EtAl? {
  (start, end) = (unicode.trim(left), unicode.trim(right))
  (et, al) = (start.last_bytes("et".size), end.first_bytes("al.".size))
  if not (et.equals_no_case_ascii("et") and al.equals_no_case_ascii("al.")) { return none }
  is_lowercase = et == "et" and al == "al."
  EtAl { before: start.trim_suffix(et), after: end.trim_prefix(al), is_lowercase }
}

fn final_et_al(name: Str) -> EtAl? {
  (rest, last_word) = unicode.split_suffix_where(name, c => not c.is_space())
  found = try et_al_between(rest, last_word)
  if found.after.is_empty() { found } else { none }
}

fn Cleaned.name(self) -> Name {
  Name { person: person_named(@plain), spelling: single_spaced(@written) }
}

fn person_named(plain: Str) -> Person {
  (surname, rest) = plain.cut(',')
  given = matching.with_plain_i(unicode.nfc(rest else ""))
  first = given.char_list().first_where(c => unicode.is_letter(c))
  letter = if first is some(c) { matching.key("{c}") } else { "" }
  Person { surname: matching.key(surname), letter }
}

// Whether a line break between these two lines would be inside an "et al.".
pub fn breaks_et_al(line: Str, next: Str) -> Bool {
  et_al_between(line, next) is some(found) and not ends_with(found.before, unicode.is_letter)
}

// Like `split`, for a line of the authors file or the shortlist, but fails if a name looks like
// several. It's stricter than `check_papers`, since an author who is taken for part of another's
// name could be suggested.
pub fn split_listed(people: Str, line: Int) -> List<Name> {
  cleaned_names(people).map(each => {
    if sign_of_several(each.written) is some(sign) { fail run_together(each.written, sign, line) }
    each.name()
  })
}

fn sign_of_several(written: Str) -> Text? {
  if has_stray_tab(written) { return "a tab in it" }
  if written.count(",") >= 2 { return "two or more commas" }
  if matching.visible(single_spaced(written)).lower_ascii().contains(" and ") {
    return `"and" in it`
  }

  none
}

// Tabs inside an "et al." in small letters count as a space, wherever in the name it stands.
fn has_stray_tab(written: Str) -> Bool {
  pieces = written.split('\t').filter(piece => not unicode.trim(piece).is_empty())
  for at in 1..pieces.size {
    found = et_al_between(pieces[at - 1], pieces[at]) else return true
    if not found.is_lowercase { return true }
  }

  false
}

// Fails for the first name in the papers' file that has so many commas that it's most likely
// several, as in "Park, J., Lee, K.".
pub fn check_papers(papers: [Paper]) {
  mistakes = papers.filter_map(paper => {
    names = cleaned_names(paper.authors)
    name = try names.first_where(each => each.written.count(",") >= 3)
    run_together(name.written, "three or more commas", paper.line)
  })

  if mistakes.min_by(mistake => mistake.line) is some(first) { fail first }
}

fn run_together(written: Str, sign: Str, line: Int) -> Mistake {
  name = single_spaced(written)
  Mistake { line, message: "the name \"{name}\" has {sign}. Put \";\" between names" }
}
