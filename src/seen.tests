// What a reader sees in a picture, taken from the SVG's text alone.
import html

pub data Point { x: Int, y: Int }

pub data SeenStop {
  center: Point,
  tip: Text = "",
  badge: Text = "",
  share: Text = "",
  is_marked: Bool = false,
}

pub data SeenLink { points: List<Point>, thickness: F64, tip: Text = "" }
pub data Band { top: Int, year: Text }
pub data Seen { stops: List<SeenStop> = [], links: List<SeenLink> = [], bands: List<Band> = [] }

pub fn SeenStop.name(self) -> Text { @tip.cut_text(" (").0 }

pub fn Seen.stop_at(self, point: Point) -> read SeenStop {
  @stops.first_where(stop => stop.center == point) else panic("there's a stop at that point")
}

pub fn look_at(svg: Str) -> Seen {
  tokens = html.tokens(svg)
  var seen = Seen {}, band_top = 0
  for at, token in tokens {
    :start(tag) = token else continue
    if tag.name == "rect" { band_top = number(tag, "y") }
    match tag.get("class") else "" {
      "year" => seen.bands.push(Band { top: band_top, year: text_after(tokens, at) })
      "stop" => seen.stops.push(read_stop(tag, tokens[at + 1..]))
      "link" => seen.links.push(SeenLink {
        points: read_path(attribute(tag, "d")),
        thickness: attribute(tag, "stroke-width").to_float() else panic("it's a number"),
        tip: text_after(tokens, at + 1),
      })
      else => {}
    }
  }

  seen
}

fn read_stop(group: html.Tag, tokens: [html.Token]) -> SeenStop {
  place = attribute(group, "transform").trim_prefix("translate(").trim_suffix(")").words().list()
  var stop = SeenStop { center: Point { x: to_number(place[0]), y: to_number(place[1]) } }
  for at, token in tokens {
    if token is :end(name) and name == "g" { break }
    :start(tag) = token else continue
    text = text_after(tokens, at)
    if tag.name == "title" { stop.tip = text }
    if tag.name == "tspan" { stop.share = text }
    if tag.get("text-anchor") == "middle" { stop.badge = text }
    if tag.get("class") == "not-cited" { stop.is_marked = true }
  }

  stop
}

// Returns the points that a path goes through, with each rounded corner taken as a square one.
fn read_path(path: Str) -> List<Point> {
  var points = List<Point>(), steps = List<(u8, List<Int>)>()
  for word in path.words() {
    if word[0].is_letter() { steps.push((word[0], [])) }
    steps[steps.size - 1].1.push(to_number(word.trim_chars(ascii_set("MLVHq"))))
  }

  for (command, numbers) in steps {
    (x, y) = if points.last() is some(pen) { (pen.x, pen.y) } else { (0, 0) }
    match (command, numbers[..]) {
      ('M' | 'L', [to_x, to_y]) => points.push(Point { x: to_x, y: to_y })
      ('V', [to_y]) => points.push(Point { x, y: to_y })
      ('H', [to_x]) => points.push(Point { x: to_x, y })
      ('q', [corner_x, corner_y, end_x, end_y]) => {
        points.push(Point { x: x + corner_x, y: y + corner_y })
        points.push(Point { x: x + end_x, y: y + end_y })
      }
      else => panic("a path has only those commands")
    }
  }

  points
}

fn text_after(tokens: [html.Token], at: Size) -> Text {
  var text = ""
  for token in tokens[at + 1..] {
    :text(part) = token else break
    text.add(part)
  }

  text
}

fn attribute(tag: html.Tag, name: Str) -> Text { tag.get(name) else panic("it has that attribute") }
fn number(tag: html.Tag, name: Str) -> Int { to_number(tag.get(name) else "0") }
fn to_number(text: Str) -> Int { text.to_int() else panic("it's a number") }
