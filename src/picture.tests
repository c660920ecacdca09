import html
import ./model { Model }
import ./samples {
  PaperNumber, Sample, Wordiness, diamonds, field_from_csv, field_of, node_named, paper_count,
  survey_of,
}
import ./seen { Area, look_at }

fn list_of(references: [PaperNumber]) -> Text { references.map(n => "p{n}").join("\n") }

test "the SVG shows what the survey found" (sample: Sample, references: List<PaperNumber>) {
  found = survey_of(sample.field(), list_of(references), branches: each(0, 5)) catch _ { return }
  shown = look_at(draw(found, ""))
  main_x = shown.stops[0].center.x
  var nodes_at = Map<seen.Point, Size>()
  for node in found.routes.network.by_rank() {
    stops = shown.stops.filter(stop => stop.name() == found.name(node))
    expect stops.size <= 1
    expect stops.any(stop => stop.is_marked) == (found.omitted_in(node).size > 0)
    expect stops.any(stop => stop.center.x == main_x) == found.main.nodes.has(node)
    for stop in stops {
      expect stop.dots.size == if stop.is_marked { 2 } else { 1 }  // The second is the red ring.
      band =
        shown.bands.last_where(band => band.area.top <= stop.center.y) else panic("it's in a band")
      expect band.year == "{found.first_paper(node).year}"
      nodes_at[stop.center] = node
    }
  }

  expect nodes_at.size == shown.stops.size
  expect shown.links.size == Layout.of(found).links.size
  for link in shown.links {
    cited = nodes_at.get(link.points[0]) else panic("it starts at a stop")
    citing = nodes_at.get(link.points[link.points.size - 1]) else panic("it ends at a stop")
    expect found.node(cited).later.has(citing)
  }
}

fn overlap(some_areas: [Area], others: [Area]) -> Bool {
  some_areas.any(area => others.any(other => area.overlaps(other)))
}

fn expect_nothing_covered(svg: Str) {
  shown = look_at(svg)
  for at, stop in shown.stops {
    areas = stop.areas()
    for other in shown.stops[..at] { expect not overlap(areas, other.areas()) }
    expect not overlap(stop.dots, stop.lines + stop.frames)
    expect stop.frames.size == if stop.is_marked { 2 } else { 1 }
    for number, line in stop.lines {
      expect not overlap([line], stop.lines[..number])
      expect stop.frames.all(frame => frame.holds(line))
    }

    // All of it is on the page, and in one year's row, clear of the year itself.
    expect shown.bands.any(band => {
      shown.page.holds(band.area)
        and areas.all(area => band.area.holds(area) and not area.overlaps(band.lettering))
    })
  }

  labels = shown.stops.flat_map(stop => stop.lines + stop.frames)
  for link in shown.links {
    expect not overlap(link.areas(), labels)
    for at in 1..link.points.size {
      (from, to) = (link.points[at - 1], link.points[at])
      expect from.x == to.x or from.y == to.y
    }

    // The main chain's lines are straight.
    if link.points[0].x == link.points[link.points.size - 1].x { expect link.points.size == 2 }
  }
}

test "no paper covers another or leaves its row, and no line crosses a label" (
  sample: Sample,
  wordiness: [Wordiness; paper_count],
  references: List<PaperNumber>,
  branch_count: PaperNumber,
) {
  found = survey_of(
    sample.field(wordiness),
    list_of(references),
    branches: branch_count,
    prominent: 1,
  ) catch _ {
    return
  }

  expect_nothing_covered(draw(found, ""))
}

test "the tallest and widest labels cover nothing, side by side and one above another" {
  sample = Sample {
    years: [2000, 2001, 2001, 2001, 2001, 2001, 2001, 2001, 2001],
    citations: [(0, 1), (1, 2), (2, 3), (3, 4), (4, 5), (5, 1), (5, 6), (0, 7), (0, 8)],
    may_have_circles: true,
  }

  supplied = sample.field([Wordiness.endless; paper_count])
  expect_nothing_covered(
    draw(survey_of(supplied, references: "", branches: each(0, 5), prominent: 1), "")
  )
}

test "the picture's numbers are what listing the routes gives" (sample: Sample) {
  found = survey_of(sample.field(), branches: 3) catch _ { return }
  listed = Model.of(found.routes.network)
  shown = look_at(draw(found, ""))
  for stop in shown.stops {
    node = node_named(found, stop.name())
    expect stop.name() == found.name(node)
    years = found.node(node).papers.map(paper => found.field.papers[paper].year).sorted()
    (first, last) = (years[0], years[years.size - 1])
    span = if first == last { "{first}" } else { "{first}–{last}" }
    count = listed.through(node)
    expect stop.tip.lines()[0] == "{stop.name()} ({span}), on {count.with_noun("route", "routes")}"

    percent = 100 * count / listed.routes.size
    expect stop.share == if percent == 0 { "<1%" } else { "{percent}%" }

    var badge = ""
    if found.main.nodes.find(node) is some(place) { badge = "{place + 1}" }
    for at, branch in found.branches {
      if branch.own.find(node) is some(place) { badge = "{"ABC"[at..at + 1]}{place + 1}" }
    }

    expect stop.badge == badge
  }

  var thicknesses = List<(Int, F64)>()
  for link in shown.links {
    cited = shown.stop_at(link.points[0]).name()
    citing = shown.stop_at(link.points[link.points.size - 1]).name()
    count = listed.along(node_named(found, cited), node_named(found, citing))
    expect link.tip == "{citing} cites {cited}: {count.with_noun("route", "routes")}"
    thicknesses.push((count, link.thickness))
  }

  // The key says that a thicker line carries more routes.
  for (count, thickness) in thicknesses {
    expect thicknesses.all(other => other.1 <= thickness or other.0 > count)
  }
}

test "a line with twice the routes is thicker" {
  found = survey_of(field_of("a,1 b,2 c,3 d,3", "a>b>c b>d"), prominent: 100)
  links = look_at(draw(found, "")).links.sorted_by(link => link.thickness)
  expect links.map(link => copy link.tip) == ["c cites b: 1 route", "b cites a: 2 routes"]
  expect links[0].thickness < links[1].thickness
}

test "the main chain is numbered in its own order, though its years run backward" {
  found = survey_of(field_of("a,3 b,2 c,1", "a>b>c"))
  stops = look_at(draw(found, "")).stops.sorted_by(stop => stop.center.y)
  expect stops.map(stop => "{stop.name()}{stop.badge}") == ["c3", "b2", "a1"]
}

test "a branch is numbered in its own order, though its years run backward" {
  supplied = field_of("a,1 b,2 c,3 d,4 e,5 x,4 y,2", "a>b>c>d>e a>x>y>e")
  found = survey_of(supplied, branches: 1)
  stops = look_at(draw(found, "")).stops.filter(stop => stop.badge.starts_with("A"))
  expect stops.sorted_by(stop => stop.center.y).map(stop => "{stop.name()} {stop.badge}")
    == ["y A2", "x A1"]
}

// A badge's letters and its number, if it has one.
fn read_badge(badge: Str) -> (Text, Int?) {
  letters = badge.trim_chars(ascii_set("0123456789"))
  (letters, badge.trim_prefix(letters).to_int())
}

test "the badges tell which paper cites which, where the lines alone can't" (sample: Sample) {
  found = survey_of(sample.field(), branches: 9) catch _ { return }
  shown = look_at(draw(found, ""))
  for stop in shown.stops {
    // A line that runs through a stop looks as if it stopped there.
    is_passed = shown.links.any(link => {
      not link.points.has(stop.center) and overlap(link.areas(), stop.dots)
    })

    (letters, number) = read_badge(stop.badge)
    if is_passed { expect number is not none }
    if number is some(place) and place > 1 {
      before = shown.stops.filter(other => other.badge == "{letters}{place - 1}")
      expect before.size == 1
      expect found.node(node_named(found, stop.name())).earlier
        .has(node_named(found, before[0].name()))
    }
  }
}

test "hover text gives a count in full, beyond 128 bits" {
  found = survey_of(diamonds(130), prominent: 100)
  shown = look_at(draw(found, ""))
  half = "680,564,733,841,876,926,926,749,214,863,536,422,912 routes"  // 2 to the power of 129
  expect shown.links.any(link => link.tip == "a0 cites m0: {half}")
  expect shown.stops.any(stop => stop.tip == "a129 (259), on {half}\n" and stop.badge == "260")
}

test "markup and control codes in a paper's details stay text" {
  supplied =
    field_from_csv("id,year,title\n</title>,1,<script>&\u{1}\nb,2,", "citing,cited\nb,</title>")
  svg = draw(survey_of(supplied), "")
  expect svg.contains("&lt;script&gt;&amp;\u{fffd}") and not svg.contains("<script")
  expect look_at(svg).stops[0].name() == "</title>"
}

test "the legend explains the lines and the marks" {
  svg = draw(survey_of(diamonds(2), references: "m0\nm1\nelse", branches: 1), "Fog")
  texts = html.tokens(svg).filter_map(token => if token is :text(text) { copy text } else { none })
  expect texts.has(
    each(
      "Fog",
      "7 papers, 8 citations, 4 routes",
      "Main chain, 5 papers",
      "1 paper: leaves 0, rejoins 2",
      "Prominent, but on none of these lines",
      "✗ The manuscript doesn't cite 5 prominent papers (on the main chain, or on at least 20% of routes).",
      "1 of its references matched no paper in this field.",
    )
  )
}

test "the legend counts each paper of a group" {
  svg = draw(survey_of(field_of("a,1 b,2 c,2 d,2", "a>b>c>d>b"), references: "a\nb"), "")
  expect svg.contains("Main chain, 4 papers") and svg.contains("cite 2 prominent papers")
}
