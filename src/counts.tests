import ./model { Model }
import ./samples { Sample }

test "each citation that was supplied has one row, with its listed count" (sample: Sample) {
  settings = survey.Settings { branches: 0, prominent: 20 }
  found = Survey.of(sample.field(), none, settings) catch _ { return }
  listed = Model.of(found.routes.network)
  var expected = Set<Text>()
  for (cited, citing) in sample.supplied() {
    if cited == citing { continue }
    (from, to) = (found.node_with(cited), found.node_with(citing))
    cells = if from == to { ",{found.name(to)}" } else { "{listed.along(from, to)}," }
    _ = expected.add("{citing},{cited},{cells}")
  }

  expect write(found).lines()[1..].map(row => copy row).sorted() == expected.keys().sorted()
}

fn Survey.node_with(self, id: Str) -> Size {
  @routes.network.nodes.find_where(node => node.papers.any(paper => @field.papers[paper].id == id))
    else panic("every paper has a node")
}

test "a spreadsheet won't run an id as a formula" {
  supplied = samples.field_of("=1+1,1 b,2", "=1+1>b")
  found = Survey.of(supplied, none, survey.Settings { branches: 0, prominent: 20 })
  expect write(found) == "citing,cited,routes,within\nb,'=1+1,1,\n"
}
