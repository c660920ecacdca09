import ./samples { PaperNumber, field_of, paper_count }
import ./sheet

test "references match whatever their case and spacing, and count once" {
  found = read_references("\u{feff}C\r\n\r\n a \nA\nelse\nELSE", field_of("a,1 b,2 c,3", ""))
  expect found.cited.keys() == [2, 0]
  expect found.outside == ["else"]
}

table LineEnd         | text: Str {
  lf                  | "\n"
  cr_lf               | "\r\n"
  cr                  | "\r"
  vertical_tab        | "\u{b}"
  form_feed           | "\u{c}"
  next_line           | "\u{85}"
  line_separator      | "\u{2028}"
  paragraph_separator | "\u{2029}"
}

table Unseen       | text: Str {
  nothing          | ""
  soft_hyphen      | "\u{ad}"
  zero_width_space | "\u{200b}"
  direction_mark   | "\u{200e}"
  embedding        | "\u{202a}"
  word_joiner      | "\u{2060}"
  byte_order_mark  | "\u{feff}"
}

// An id as it might be pasted, or a line that looks blank.
data Pasted { paper: PaperNumber?, unseen: [Unseen; 3], end: LineEnd }

fn Pasted.line(self) -> Text {
  (letter, number) = if @paper is some(paper) { ("p", "{paper}") } else { ("", "") }
  "{@unseen[0].text} {letter}{@unseen[1].text}{number} {@unseen[2].text}{@end.text}"
}

test "the papers that are cited are those that a reader sees in the list" (
  lines: List<Pasted>,
  in_papers: Unseen,
) {
  papers = List.filled_by(paper_count, number => "p{in_papers.text}{number},1990")
  found = read_references(lines.map(each => each.line()).join(""), field_of(papers.join(" "), ""))
  expect found.cited == Set.of(lines.filter_map(each => each.paper.map(paper => Size(paper))))
  expect found.outside.is_empty()
}

table Mark | text: Str {
  comma    | ","
  quote    | `"`
  letter   | " é "
}

// What stands on each side of a paper's number in its id.
data Spelling { left: List<Mark>, right: List<Mark> }

fn Spelling.id(self, number: Int) -> Text {
  "{@left.map(mark => copy mark.text).join("")}{number}{@right.map(mark => copy mark.text).join("")}"
}

fn in_quotes(cell: Str) -> Text { "\"{cell.replace(`"`, `""`)}\"" }

data Exported { paper: PaperNumber?, is_quoted: Bool, outside: Unseen, inside: Unseen }

test "a paper is cited just when its id is listed, with or without a spreadsheet's quotes" (
  spellings: [Spelling; paper_count],
  lines: List<Exported>,
) {
  ids = List.filled_by(paper_count, number => spellings[number].id(number))
  papers = field.read_papers("id,year\n{ids.map(id => "{in_quotes(id)},1990\n").join("")}")
  var text = "", expected = Set<Text>()
  for line in lines {
    id = if line.paper is some(number) { ids[number].trim() } else { "" }
    if not id.is_empty() { expected.add(id) }
    cell = "{line.inside.text} {id}"
    written = if line.is_quoted { in_quotes(cell) } else { cell }
    text.add("{line.outside.text} {written} {line.outside.text}\n")
  }

  found = read_references(text, papers)
  expect Set.of(found.cited.map(paper => copy papers.papers[paper].id)) == expected
  expect found.outside.is_empty()
}

test "a line that isn't one quoted cell, or whose cell is no paper, is listed as written" {
  line = each(`"a`, `a"`, `"`, `"a"b`, `"a""`, `""a""`, `"a",`, `"a","b"`, `a,`, `,`, `"c"`, `""""`)
  found = read_references(" {line} ", field_of("a,1 b,2", ""))
  expect found.cited.is_empty()
  expect found.outside == [line]
}

test "the authors are those on every line, with or without a spreadsheet's quotes" {
  (end, unseen) = (each(LineEnd.all).text, each(Unseen.all).text)
  lines: List<Text> = [
    "\u{feff}Young, T. & Ng",
    "",
    "{unseen} \"park, J.; O\"\"Hara\" {unseen}",
    `""`,
    `"Lee`,
  ]
  expect read_authors(lines.join(end)).map(name => copy name.spelling)
    == ["Young, T.", "Ng", "park, J.", `O"Hara`, `"Lee`]
}

test "a name with two or more commas is reported with its line, however lines end" {
  line = each("Park, J., Lee, K.", `"Park, J., Lee, K."`, `"Park, J.","Lee, K."`)
  expect read_authors(["Ng", "", line].join(each(LineEnd.all).text)) fails sheet.Mistake {
    line: 3,
    ..,
  }
}

type Gap = space | tab | line_end(LineEnd)

fn Gap.text(self) -> Text {
  match self {
    :space => " "
    :tab => "\t"
    :line_end(end) => end.text
  }
}

test "an author is the same whatever the spacing of their et al., and no other is lost" (
  first: Gap,
  rest: List<Gap>,
  is_quoted: Bool,
) {
  gap = first.text() + rest.map(each => each.text()).join("")
  cell = "Park, J.{each(" ", ", ")}et{gap}al.{each("", " & Wu")}"
  text = "Ng\n{if is_quoted { in_quotes(cell) } else { cell }}\nLee\n"
  expect read_authors(text) == names.split("Ng; {cell.replace("et{gap}al.", "")}; Lee")
}

test "a line break joins no other lines, and a later mistake keeps its line" {
  expect read_authors("Bonnet\nal. Smith\nPark et\nalbert").map(name => copy name.spelling)
    == ["Bonnet", "al. Smith", "Park et", "albert"]
  expect read_authors("Park et\r\n\r\nal.\r\nA, B, C, D") fails sheet.Mistake { line: 4, .. }
}

// What an editor might put between two names on a line.
table Joint | text: Str | is_split: Bool {
  semicolon | ";"       | true
  ampersand | "&"       | true
  word      | " and "   | true
  tabbed    | "\tand\t" | true
  tab       | "\t"      | false
  comma     | ","       | false
  capitals  | " AND "   | false
  mixed     | " aNd "   | false
}

table Padding | text: Str {
  bare        | ""
  space       | " "
  tab         | "\t"
  no_break    | "\u{a0}"
}

data Listed { has_others: Bool, padding: (Padding, Padding), joint: Joint }

test "a line gives each of its people if it's split between them, and is otherwise refused" (
  drawn: List<Listed>,
  is_quoted: Bool,
) {
  var cell = "", expected = List<Text>()
  listed = drawn.first_items(4)
  for at, person in listed {
    if at > 0 { cell.add(person.joint.text) }
    others = if person.has_others { ", et \tal." } else { "" }
    cell.add("{person.padding.0.text}Park{at}, J.{others}{person.padding.1.text}")
    expected.push("Park{at}, J.")
  }

  text = "\n{if is_quoted { in_quotes(cell) } else { cell }}\n"
  if listed.is_empty() or listed[1..].all(person => person.joint.is_split) {
    expect read_authors(text).map(name => copy name.spelling) == expected
  } else {
    expect read_authors(text) fails sheet.Mistake { line: 2, .. }
  }
}

test "a tab or an and is a mistake just where it's left inside a name" {
  refused =
    each("Park,\tJ.", "Park\tLee", "Park And Lee", "Park\u{a0}AND Lee", "Park \u{200e}and Lee")
  expect read_authors(refused) fails sheet.Mistake { line: 1, .. }

  name =
    each("Park, J. Kim", "王伟；李娜", "AND, M.", "Metin AND", "ANDERSON SAND", "Park et al. Lab")
  expect read_authors("\t,{name.replace("et ", "et\t")},\t,").map(each => copy each.spelling)
    == [name]
}
