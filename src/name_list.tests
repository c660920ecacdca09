import ./samples { LineEnd, Unseen, in_quotes }
import ./sheet

test "the authors are those on every line, with or without a spreadsheet's quotes" {
  (end, unseen) = (each(LineEnd.all).text, each(Unseen.all).text)
  lines: List<Text> = [
    "\u{feff}Young, T. & Ng",
    "",
    "{unseen} \"park, J.; O\"\"Hara\" {unseen}",
    `""`,
    `"Lee`,
  ]
  expect read(lines.join(end)).map(name => copy name.spelling)
    == ["Young, T.", "Ng", "park, J.", `O"Hara`, `"Lee`]
}

test "a name with two or more commas is reported with its line, however lines end" {
  line = each("Park, J., Lee, K.", `"Park, J., Lee, K."`, `"Park, J.","Lee, K."`)
  expect read(["Ng", "", line].join(each(LineEnd.all).text)) fails sheet.Mistake { line: 3, .. }
}

type Gap = space | tab | line_end(LineEnd)

fn Gap.text(self) -> Text {
  match self {
    :space => " "
    :tab => "\t"
    :line_end(end) => end.text
  }
}

test "an author is the same whatever the spacing of their et al., and no other is lost" (
  first: Gap,
  rest: List<Gap>,
  is_quoted: Bool,
) {
  gap = first.text() + rest.map(each => each.text()).join("")
  cell = "Park, J.{each(" ", ", ")}et{gap}al.{each("", " & Wu")}"
  text = "Ng\n{if is_quoted { in_quotes(cell) } else { cell }}\nLee\n"
  expect read(text) == names.split("Ng; {cell.replace("et{gap}al.", "")}; Lee")
}

test "a line break joins no other lines, and a later mistake keeps its line" {
  expect read("Bonnet\nal. Smith\nPark et\nalbert").map(name => copy name.spelling)
    == ["Bonnet", "al. Smith", "Park et", "albert"]
  expect read("Park et\r\n\r\nal.\r\nA, B, C, D") fails sheet.Mistake { line: 4, .. }
}

// What an editor might put between two names on a line.
table Joint | text: Str | is_split: Bool {
  semicolon | ";"       | true
  ampersand | "&"       | true
  word      | " and "   | true
  tabbed    | "\tand\t" | true
  tab       | "\t"      | false
  comma     | ","       | false
  capitals  | " AND "   | false
  mixed     | " aNd "   | false
}

table Padding | text: Str {
  bare        | ""
  space       | " "
  tab         | "\t"
  no_break    | "\u{a0}"
}

data Listed { has_others: Bool, padding: (Padding, Padding), joint: Joint }

test "a line gives each of its people if it's split between them, and is otherwise refused" (
  drawn: List<Listed>,
  is_quoted: Bool,
) {
  var cell = "", expected = List<Text>()
  listed = drawn.first_items(4)
  for at, person in listed {
    if at > 0 { cell.add(person.joint.text) }
    others = if person.has_others { ", et \tal." } else { "" }
    cell.add("{person.padding.0.text}Park{at}, J.{others}{person.padding.1.text}")
    expected.push("Park{at}, J.")
  }

  text = "\n{if is_quoted { in_quotes(cell) } else { cell }}\n"
  if listed.is_empty() or listed[1..].all(person => person.joint.is_split) {
    expect read(text).map(name => copy name.spelling) == expected
  } else {
    expect read(text) fails sheet.Mistake { line: 2, .. }
  }
}

test "a tab or an and is a mistake just where it's left inside a name" {
  refused =
    each("Park,\tJ.", "Park\tLee", "Park And Lee", "Park\u{a0}AND Lee", "Park \u{200e}and Lee")
  expect read(refused) fails sheet.Mistake { line: 1, .. }

  name =
    each("Park, J. Kim", "王伟；李娜", "AND, M.", "Metin AND", "ANDERSON SAND", "Park et al. Lab")
  expect read("\t,{name.replace("et ", "et\t")},\t,").map(each => copy each.spelling) == [name]
}

test "a tab inside ET AL. in capitals is left in the name" {
  expect read("Park ET\tAL.") fails sheet.Mistake {
    line: 1,
    message: `the name "Park ET AL." has a tab in it. Put ";" between names`,
  }
}
