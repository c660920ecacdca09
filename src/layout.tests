import ./field
import ./samples { Sample, diamonds, field_of, survey_of }

type BranchCount = Int where 0 <= it <= 6

fn places(supplied: field.Field) -> Text {
  found = survey_of(supplied, branches: 9)
  stops = Layout.of(found).stops
  stops.map((node, stop) => "{found.name(node)}@{stop.row},{stop.lane}").join(" ")
}

test "branches that overlap in time take opposite sides, and others share a lane" {
  expect places(field_of("a,1 b,2 c,2 d,2 e,3", "a>b>e a>c>e a>d>e"))
    == "a@0,0 b@1,0 e@2,0 c@1,1 d@1,-1"
  expect places(diamonds(2)) == "m0@0,0 a0@1,0 m1@2,0 a1@3,0 m2@4,0 b0@1,1 b1@3,1"
}

test "a paper is below one that it cites in the same year, but above one from a later year" {
  expect places(field_of("z,5 y,5 x,4", "z>y>x")) == "z@1,0 y@2,0 x@0,0"
}

test "the main chain is straight, and each paper has its own place in its year" (
  sample: Sample,
  count: BranchCount,
) {
  found = survey_of(sample.field(), branches: count) catch survey.NoRoutes(_) { return }
  layout = Layout.of(found)
  expect layout.years.is_sorted()
  expect found.prominent().all(node => layout.stops.has(node))
  var taken = Set<(Size, Int)>()
  for node, stop in layout.stops {
    expect (stop.lane == 0) == found.main.nodes.has(node)
    expect layout.years[stop.row] == found.first_paper(node).year
    expect taken.add((stop.row, stop.lane))
  }
}

test "each link is a citation, and passes no stop of another line" (
  sample: Sample,
  count: BranchCount,
) {
  found = survey_of(sample.field(), branches: count) catch survey.NoRoutes(_) { return }
  layout = Layout.of(found)
  expect layout.links.size
    == found.main.nodes.size - 1 + found.branches.sum(branch => branch.chain().nodes.size - 1)
  for link in layout.links {
    expect found.field.citations.any(citation => {
      found.node(link.cited).papers.has(citation.cited)
        and found.node(link.citing).papers.has(citation.citing)
    })

    from = layout.stop(link.cited)
    to = layout.stop(link.citing)
    expect from.row != to.row
    expect (link.turn_gap is none) == (from.lane == to.lane)

    // Each end runs along its own lane to the turn, or else to the other end.
    turn = link.turn_gap.map(gap => 2 * gap - 1) else (2 * to.row)
    for end in [from, to] {
      for _, stop in layout.stops {
        is_passed = min(turn, 2 * end.row) < 2 * stop.row < max(turn, 2 * end.row)
        if is_passed and stop.lane == end.lane { expect stop.line == link.line }
      }
    }
  }
}
