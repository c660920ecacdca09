import ./samples { LineEnd, PaperNumber, Unseen, field_of, in_quotes, paper_count }

test "references match whatever their case and spacing, and count once" {
  found = read_references("\u{feff}C\r\n\r\n a \nA\nelse\nELSE", field_of("a,1 b,2 c,3", ""))
  expect found.cited.keys() == [2, 0]
  expect found.outside == ["else"]
}

// An id as it might be pasted, or a line that looks blank.
data Pasted { paper: PaperNumber?, unseen: [Unseen; 3], end: LineEnd }

fn Pasted.line(self) -> Text {
  (letter, number) = if @paper is some(paper) { ("p", "{paper}") } else { ("", "") }
  "{@unseen[0].text} {letter}{@unseen[1].text}{number} {@unseen[2].text}{@end.text}"
}

test "the papers that are cited are those that a reader sees in the list" (
  lines: List<Pasted>,
  in_papers: Unseen,
) {
  papers = List.filled_by(paper_count, number => "p{in_papers.text}{number},1990")
  found = read_references(lines.map(each => each.line()).join(""), field_of(papers.join(" "), ""))
  expect found.cited == Set.of(lines.filter_map(each => each.paper.map(paper => Size(paper))))
  expect found.outside.is_empty()
}

table Mark | text: Str {
  comma    | ","
  quote    | `"`
  letter   | " é "
}

// What stands on each side of a paper's number in its id.
data Spelling { left: List<Mark>, right: List<Mark> }

fn Spelling.id(self, number: Int) -> Text {
  "{@left.map(mark => copy mark.text).join("")}{number}{@right.map(mark => copy mark.text).join("")}"
}

data Exported { paper: PaperNumber?, is_quoted: Bool, outside: Unseen, inside: Unseen }

test "a paper is cited just when its id is listed, with or without a spreadsheet's quotes" (
  spellings: [Spelling; paper_count],
  lines: List<Exported>,
) {
  ids = List.filled_by(paper_count, number => spellings[number].id(number))
  papers = field.read_papers("id,year\n{ids.map(id => "{in_quotes(id)},1990\n").join("")}")
  var text = "", expected = Set<Text>()
  for line in lines {
    id = if line.paper is some(number) { ids[number].trim() } else { "" }
    if not id.is_empty() { expected.add(id) }
    cell = "{line.inside.text} {id}"
    written = if line.is_quoted { in_quotes(cell) } else { cell }
    text.add("{line.outside.text} {written} {line.outside.text}\n")
  }

  found = read_references(text, papers)
  expect Set.of(found.cited.map(paper => copy papers.papers[paper].id)) == expected
  expect found.outside.is_empty()
}

test "a line that isn't one quoted cell, or whose cell is no paper, is listed as written" {
  line = each(`"a`, `a"`, `"`, `"a"b`, `"a""`, `""a""`, `"a",`, `"a","b"`, `a,`, `,`, `"c"`, `""""`)
  found = read_references(" {line} ", field_of("a,1 b,2", ""))
  expect found.cited.is_empty()
  expect found.outside == [line]
}
