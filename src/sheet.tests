table Blank | text: Str {
  empty     | ""
  spaces    | "  "
  tab       | "\t"
  no_break  | "\u{a0}"
  quoted    | `""`
}

// A row that has nothing in it, of any width.
type BlankRow = List<Blank>

table OtherColumn | heading: Str {
  unnamed         | ""
  notes           | "Notes"
  shouted         | "NOTES"
}

data Entry { id: u8, blanks_above: List<BlankRow> }

fn add_blank_rows(edit lines: List<Text>, rows: [BlankRow]) {
  for row in rows { lines.push(row.map(cell => "{cell.text}").join(",")) }
}

test "each row is read with its line, whatever blank rows and other columns there are" (
  above: List<BlankRow>,
  left: List<OtherColumn>,
  right: List<OtherColumn>,
  entries: List<Entry>,
  below: List<BlankRow>,
) {
  var lines = List<Text>(), expected = List<Row>()
  add_blank_rows(edit lines, above)
  headings = left.map(other => "{other.heading},") + ["id"] + right.map(other => ",{other.heading}")
  lines.push(headings.join(""))
  headings_line = lines.size
  for entry in entries {
    add_blank_rows(edit lines, entry.blanks_above)
    lines.push("{"x,".repeat(left.size)}{entry.id}{",y".repeat(right.size)}")
    expected.push(Row { line: lines.size, cells: ["{entry.id}", ""] })
  }

  add_blank_rows(edit lines, below)
  text = lines.join("\n")
  var rows = List<Row>()
  each_row(text, ["id"], ["title"], row => rows.push(row))
  expect rows == expected
  expect each_row(text, ["year"], [], _ => {}) fails Mistake {
    line: headings_line,
    message: "there's no column named year",
  }
}
