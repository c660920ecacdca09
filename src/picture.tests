import html
import ./field
import ./manuscript
import ./samples { PaperNumber, Sample }

// What a reader sees, taken from the SVG's text alone. A point is written as "x y".
data SeenStop { point: Text, name: Text = "", is_marked: Bool = false }
data Seen { stops: List<SeenStop> = [], paths: List<Text> = [], years: List<(Int, Text)> = [] }

fn look_at(svg: Str) -> Seen {
  var seen = Seen {}, class = "", band_top = 0
  for token in html.tokens(svg) {
    if token is :start(tag) {
      if tag.get("class") is some(name) { class = name }
      if tag.name == "rect" { band_top = number(tag.get("y") else "0") }
      match tag.get("class") else "" {
        "stop" => seen.stops.push(SeenStop {
          point: attribute(tag, "transform").trim_prefix("translate(").trim_suffix(")"),
        })
        "not-cited" => seen.stops[seen.stops.size - 1].is_marked = true
        "link" => seen.paths.push(attribute(tag, "d"))
        else => {}
      }
    } else if token is :text(text) {
      if class == "year" { seen.years.push((band_top, copy text)) }
      if class == "stop" { seen.stops[seen.stops.size - 1].name = text.cut_text(" (").0 }
      class = ""
    }
  }

  seen
}

fn attribute(tag: html.Tag, name: Str) -> Text { tag.get(name) else panic("it has that attribute") }
fn number(text: Str) -> Int { text.to_int() else panic("it's a number") }
fn SeenStop.x(self) -> Int { number(@point.words().list()[0]) }
fn SeenStop.y(self) -> Int { number(@point.words().list()[1]) }

test "the SVG shows what the survey found" (sample: Sample, references: List<PaperNumber>) {
  supplied = sample.field()
  submitted = manuscript.read_references(references.map(n => "p{n}").join("\n"), supplied)
  settings = survey.Settings { branches: each(0, 5), prominent: 20 }
  found = Survey.of(supplied, submitted, settings) catch _ { return }
  seen = look_at(draw(found, ""))
  main_x = seen.stops[0].x()
  var nodes_at = Map<Text, Size>()
  for node in found.routes.network.by_rank() {
    stops = seen.stops.filter(stop => stop.name == found.name(node))
    expect stops.size <= 1
    expect stops.any(stop => stop.is_marked) == (found.overlooked(node).size > 0)
    expect stops.any(stop => stop.x() == main_x) == found.main.nodes.has(node)
    for stop in stops {
      band = seen.years.last_where(year => year.0 <= stop.y()) else panic("it's in a band")
      expect band.1 == "{found.first_paper(node).year}"
      nodes_at[stop.point] = node
    }
  }

  expect nodes_at.size == seen.stops.size
  expect seen.paths.size == Layout.of(found).links.size
  for path in seen.paths {
    cited = nodes_at.get(path[1..].words().list()[..2].join(" ")) else panic("it starts at a stop")
    citing = nodes_at.get(path.split('L').list()[1]) else panic("it ends at a stop")
    expect found.node(cited).later.has(citing)
  }
}

test "markup and control codes in a paper's details stay text" {
  var supplied = field.read_papers("id,year,title\n</title>,1,<script>&\u{1}\nb,2,")
  supplied.read_citations("citing,cited\nb,</title>")
  svg = draw(Survey.of(supplied, none, survey.Settings { branches: 0, prominent: 20 }), "")
  expect svg.contains("&lt;script&gt;&amp;\u{fffd}") and not svg.contains("<script")
  expect look_at(svg).stops[0].name == "</title>"
}

test "the legend explains the lines and the marks" {
  supplied = samples.diamonds(2)
  submitted = manuscript.read_references("m0\nm1\nelse", supplied)
  svg = draw(Survey.of(supplied, submitted, survey.Settings { branches: 1, prominent: 20 }), "Fog")
  texts = html.tokens(svg).filter_map(token => if token is :text(text) { copy text } else { none })
  expect texts.has(
    each(
      "Fog",
      "7 papers, 8 citations, 4 routes",
      "Main chain, 5 papers",
      "1 paper: leaves 0, rejoins 2",
      "Prominent, but on none of these lines",
      "✗ The manuscript doesn't cite 5 prominent papers (on the main chain, or on at least 20% of routes).",
      "1 of its references matched no paper in this field.",
    )
  )
}
