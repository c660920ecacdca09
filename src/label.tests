import ./samples { field_from_csv, field_of, survey_of }

// The label of the main chain's last node.
fn last_label(supplied: field.Field, references: Str) -> Label {
  found = survey_of(supplied, references)
  Label.of(found, found.main.nodes[found.main.nodes.size - 1])
}

test "a paper's label has its authors and title, and a mark unless it's cited" {
  supplied = field_from_csv("id,year,authors,title\na,1,,\nb,2,Bell,A method", "citing,cited\nb,a")
  plain = Label {
    heading: "Bell",
    share: "100%",
    notes: [Note { text: "A method" }],
    is_marked: false,
  }

  warning = Note { text: "✗ Not cited", is_warning: true }
  expect last_label(supplied, "b") == plain
  expect last_label(supplied, "a")
    == Label { ..plain, notes: plain.notes + [warning], is_marked: true }
}

test "a group's label accounts for every paper that's omitted" {
  supplied = field_of("a,1 b,2 c,2 d,2 e,2 f,2 g,3", "a>b>c>d>e>f>g>b")
  expect last_label(supplied, "b\nc\nd\ne\nf").notes.map(note => copy note.text)
    == ["Circle of 6 papers, 2–3", "✗ Not cited: g", "b", "c", "d", "and 2 more"]
  expect last_label(supplied, "b").notes[5]
    == Note { text: "and 2 more, 1 not cited", is_warning: true }
  expect last_label(supplied, "b").heading == "Group 1"
}

test "a group's label gives authors and no titles" {
  supplied = field_from_csv(
    "id,year,authors,title\na,1,,\nb,2,Bell,Fog\nc,2,Cruz,Mist",
    "citing,cited\nb,a\nb,c\nc,b",
  )
  expect last_label(supplied, "b").notes.map(note => copy note.text)
    == ["Circle of 2 papers, 2", "✗ Not cited: Cruz", "Bell"]
}
