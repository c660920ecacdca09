import random
import ./field { Field }
import ./model { Model }
import ./samples { PaperNumber, Sample, SampleYear, field_of, paper_count, survey_of }

// The words of each line that's under this heading.
fn rows_under(report: Str, heading: Str) -> List<Text> {
  section = report.split_text("\n\n").first_where(part => part.starts_with(heading)) else return []
  section.lines()[1..].map(row => row.words().list().join(" "))
}

fn listed_share(listed: Model, node: Size) -> Text {
  percent = 100 * listed.through(node) / listed.routes.size
  if percent == 0 { "<1%" } else { "{percent}%" }
}

test "each chain's counts, shares and total are what listing the routes gives" (sample: Sample) {
  found = survey_of(sample.field(), branches: 2) catch _ { return }
  listed = Model.of(found.routes.network)
  report = write(found)
  expect report.lines()[0].ends_with(", {listed.routes.size.with_noun("route", "routes")}")

  var chains: List<(Text, List<Size>)> = [("Main chain:", found.main.nodes)]
  for at, branch in found.branches {
    chains.push(("Branch {"AB"[at..at + 1]}: {found.course(branch)},", branch.chain().nodes))
  }

  for (heading, nodes) in chains {
    counts = List.filled_by(nodes.size - 1, at => listed.along(nodes[at], nodes[at + 1]))
    rows = rows_under(report, "{heading} total count {counts.sum().with_commas()}\n")
    expect rows.size == 1 + nodes.size
    for at, node in nodes {
      count = if at == 0 { "" } else { "{counts[at - 1]} " }
      cells = "{count}{listed_share(listed, node)} {found.years(node)} {found.name(node)} "
      expect "{rows[1 + at]} ".starts_with(cells)
    }
  }
}

test "just the prominent papers that aren't cited are printed" (
  sample: Sample,
  references: List<PaperNumber>,
  percent: survey.Percent,
) {
  supplied = sample.field()
  cited = references.map(n => " P{n}").join("\n")
  found = survey_of(supplied, cited, prominent: percent) catch _ { return }
  listed = Model.of(found.routes.network)
  var expected = List<Text>()
  for at, node in found.routes.network.nodes {
    if found.main.nodes.has(at) or 100 * listed.through(at) / listed.routes.size >= percent {
      for member in node.papers {
        paper = supplied.papers[member]
        if references.any(n => paper.id == "p{n}") { continue }
        expected.push("{listed_share(listed, at)} {paper.year} {paper.id}")
      }
    }
  }

  report = write(found)
  expect rows_under(report, "Prominent papers").sorted() == expected.sorted()
  expect report.contains("cites every prominent paper") == expected.is_empty()
}

test "each group is numbered by its first paper, and has all its papers listed" {
  supplied = field_of("a,1 b,2 c,3 d,4 e,5 f,6", "b>c>b c>a>d>e>a e>f")
  report = write(survey_of(supplied))
  expect rows_under(report, "Group 1: 3 papers") == ["1 a", "4 d", "5 e"]
  expect rows_under(report, "Group 2: 2 papers") == ["2 b", "3 c"]
}

// The lines under the count of citations of later papers.
fn named_citations(supplied: Field) -> List<Text> {
  report = write(survey_of(supplied))
  summary = report.cut_text("\n\n").0.lines()
  if summary.size == 1 { [] } else { summary[2..].map(row => copy row) }
}

// Up to 72 different citations, since a generated list seldom has more than ten of later papers.
type RowCount = Int where 0 <= it <= 72

test "the ten widest citations of later papers are named, whatever the order of the rows" (
  years: [SampleYear; paper_count],
  row_count: RowCount,
  seed: u64,
) {
  var rng = random.new(seed), papers = List<Text>(), pairs = List<(Int, Int)>()
  for citing, year in years {
    papers.push("p{citing},{year}")
    for cited in 0..paper_count {
      if cited != citing { pairs.push((citing, cited)) }
    }
  }

  rng.shuffle(edit papers)
  rng.shuffle(edit pairs)
  pairs.truncate(row_count)
  rows = pairs.map(((citing, cited)) => "p{cited}>p{citing}")

  // With x and y, there's a route even if all the others are one group.
  supplied = field_of("{papers.join(" ")} x,1 y,2", "{rows.join(" ")} x>y")
  found = survey_of(supplied)
  later = pairs
    .filter(((a, b)) => years[a] < years[b])
    .sorted_by(((a, b)) => (years[a] - years[b], years[a], a, b))
  var expected = List<Text>()
  for (a, b) in later.first_items(10) {
    var row = "  p{a} ({years[a]}) cites p{b} ({years[b]})"
    for node, number in found.groups {
      ids = found.node(node).papers.map(paper => copy supplied.papers[paper].id)
      if ids.has("p{a}") and ids.has("p{b}") { row.add(", within Group {number}") }
    }

    expected.push(row)
  }

  if later.size > 10 { expected.push("  and {later.size - 10} more") }
  expect named_citations(supplied) == expected
}

test "the rest are counted only if there are more than ten" {
  (count, last) =
    each((10, "  a (0) cites b1 (1)"), (11, "  and 1 more"), (1190, "  and 1,180 more"))
  papers = List.filled_by(count, at => "b{at + 1},{at + 1}").join(" ")
  routes = List.filled_by(count, at => "b{at + 1}>a").join(" ")
  named = named_citations(field_of("a,0 {papers}", routes))
  expect named.size == min(count, 11)
  expect named.last() == last
}

test "a citation from one group to another is within neither" {
  expect named_citations(field_of("a,1 b,1 c,2 d,2", "a>b>a c>d>c c>a")) == ["  a (1) cites c (2)"]
}

test "gaps are compared exactly, however far apart the years are" {
  (low, high) = (Int.min_value(), Int.max_value())
  expect named_citations(field_of("a,{low} b,0 c,{high}", "c>b>a c>a"))
    == ["  a ({low}) cites c ({high})", "  a ({low}) cites b (0)", "  b (0) cites c ({high})"]
}

test "an id's control codes don't reach the terminal where its citation is named" {
  expect named_citations(field_of("a\u{1b}[2J,1 b,2", "b>a\u{1b}[2J"))
    == ["  a\u{fffd}[2J (1) cites b (2)"]
}
