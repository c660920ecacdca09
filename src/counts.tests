import ./model { Model }
import ./samples { Sample, field_of, node_named, survey_of }

test "each citation that was supplied has one row, with its listed count" (sample: Sample) {
  found = survey_of(sample.field()) catch _ { return }
  listed = Model.of(found.routes.network)
  var expected = Set<Text>()
  for (cited, citing) in sample.supplied() {
    if cited == citing { continue }
    (from, to) = (node_named(found, cited), node_named(found, citing))
    cells = if from == to { ",{found.name(to)}" } else { "{listed.along(from, to)}," }
    _ = expected.add("{citing},{cited},{cells}")
  }

  expect write(found).lines()[1..].map(row => copy row).sorted() == expected.keys().sorted()
}

// The rows that are written when the paper b cites one with this id, without the headings.
fn rows_for(id: Str) -> List<List<Text>> {
  found = survey_of(field_of("{id},1 b,2", "{id}>b"))
  copy csv.rows(write(found), ',')[1..]
}

test "a spreadsheet won't run an id as a formula" {
  id = each("=1+1", "+A1", "-A1", "@SUM(A1)")
  expect rows_for(id) == [["b", "'{id}", "1", ""]]
}

test "an ordinary id is written as it was supplied" {
  id = each("007", "1706.03762", "Novák-90", "10.1002/(SICI)1097-4571(1995)46:4::AID-6.3.0.CO;2-#")
  expect rows_for(id) == [["b", id, "1", ""]]
}
