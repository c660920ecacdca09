import ./samples { PaperNumber, field_of, paper_count }

test "references match whatever their case and spacing, and count once" {
  found = read_references("\u{feff}C\r\n\r\n a \nA\nelse\nELSE", field_of("a,1 b,2 c,3", ""))
  expect found.cited.keys() == [2, 0]
  expect found.outside == ["else"]
}

table LineEnd         | text: Str {
  lf                  | "\n"
  cr_lf               | "\r\n"
  cr                  | "\r"
  vertical_tab        | "\u{b}"
  form_feed           | "\u{c}"
  next_line           | "\u{85}"
  line_separator      | "\u{2028}"
  paragraph_separator | "\u{2029}"
}

table Unseen       | text: Str {
  nothing          | ""
  soft_hyphen      | "\u{ad}"
  zero_width_space | "\u{200b}"
  direction_mark   | "\u{200e}"
  embedding        | "\u{202a}"
  word_joiner      | "\u{2060}"
  byte_order_mark  | "\u{feff}"
}

// An id as it might be pasted, or a line that looks blank.
data Pasted { paper: PaperNumber?, unseen: [Unseen; 3], end: LineEnd }

fn Pasted.line(self) -> Text {
  (letter, number) = if @paper is some(paper) { ("p", "{paper}") } else { ("", "") }
  "{@unseen[0].text} {letter}{@unseen[1].text}{number} {@unseen[2].text}{@end.text}"
}

test "the papers that are cited are those that a reader sees in the list" (
  lines: List<Pasted>,
  in_papers: Unseen,
) {
  papers = List.filled_by(paper_count, number => "p{in_papers.text}{number},1990")
  found = read_references(lines.map(each => each.line()).join(""), field_of(papers.join(" "), ""))
  expect found.cited == Set.of(lines.filter_map(each => each.paper.map(paper => Size(paper))))
  expect found.outside.is_empty()
}
