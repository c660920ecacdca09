import ./manuscript
import ./model { Model }
import ./samples { PaperNumber, Sample }

// The words of each line that's under this heading.
fn rows_under(report: Str, heading: Str) -> List<Text> {
  section = report.split_text("\n\n").first_where(part => part.starts_with(heading)) else return []
  section.lines()[1..].map(row => row.words().list().join(" "))
}

fn listed_share(listed: Model, node: Size) -> Text {
  percent = 100 * listed.through(node) / listed.routes.size
  if percent == 0 { "<1%" } else { "{percent}%" }
}

test "each chain's counts, shares and total are what listing the routes gives" (sample: Sample) {
  settings = survey.Settings { branches: 2, prominent: 20 }
  found = Survey.of(sample.field(), none, settings) catch _ { return }
  listed = Model.of(found.routes.network)
  report = write(found)
  expect report.lines()[0].ends_with(", {listed.routes.size.with_noun("route", "routes")}")

  var chains: List<(Text, List<Size>)> = [("Main chain:", found.main.nodes)]
  for at, branch in found.branches {
    chains.push(("Branch {"AB"[at..at + 1]}: {found.course(branch)},", branch.chain().nodes))
  }

  for (heading, nodes) in chains {
    counts = List.filled_by(nodes.size - 1, at => listed.along(nodes[at], nodes[at + 1]))
    rows = rows_under(report, "{heading} total count {counts.sum().with_commas()}\n")
    expect rows.size == 1 + nodes.size
    for at, node in nodes {
      count = if at == 0 { "" } else { "{counts[at - 1]} " }
      cells = "{count}{listed_share(listed, node)} {found.years(node)} {found.name(node)} "
      expect "{rows[1 + at]} ".starts_with(cells)
    }
  }
}

test "just the prominent papers that aren't cited are printed" (
  sample: Sample,
  references: List<PaperNumber>,
  percent: survey.Percent,
) {
  supplied = sample.field()
  submitted = manuscript.read_references(references.map(n => " P{n}").join("\n"), supplied)
  settings = survey.Settings { branches: 0, prominent: percent }
  found = Survey.of(supplied, submitted, settings) catch _ { return }
  listed = Model.of(found.routes.network)
  var expected = List<Text>()
  for at, node in found.routes.network.nodes {
    if found.main.nodes.has(at) or 100 * listed.through(at) / listed.routes.size >= percent {
      for member in node.papers {
        paper = supplied.papers[member]
        if references.any(n => paper.id == "p{n}") { continue }
        expected.push("{listed_share(listed, at)} {paper.year} {paper.id}")
      }
    }
  }

  report = write(found)
  expect rows_under(report, "Prominent papers").sorted() == expected.sorted()
  expect report.contains("cites every prominent paper") == expected.is_empty()
}

test "each group is numbered by its first paper, and has all its papers listed" {
  supplied = samples.field_of("a,1 b,2 c,3 d,4 e,5 f,6", "b>c>b c>a>d>e>a e>f")
  report = write(Survey.of(supplied, none, survey.Settings { branches: 0, prominent: 20 }))
  expect rows_under(report, "Group 1: 3 papers") == ["1 a", "4 d", "5 e"]
  expect rows_under(report, "Group 2: 2 papers") == ["2 b", "3 c"]
}
