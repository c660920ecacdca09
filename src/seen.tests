// What a reader sees in a picture, taken from the SVG's text alone.
import html
import ./lettering

pub data Point { x: Int, y: Int }
pub data Area { left: Int, top: Int, right: Int, bottom: Int }

pub fn Area.overlaps(self, other: Area) -> Bool {
  @left < other.right and other.left < @right and @top < other.bottom and other.top < @bottom
}

pub fn Area.holds(self, other: Area) -> Bool {
  @left <= other.left and other.right <= @right and @top <= other.top and other.bottom <= @bottom
}

// The area between two points, and `reach` beyond them on every side.
fn around(a: Point, b: Point, reach: Int) -> Area {
  Area {
    left: min(a.x, b.x) - reach,
    top: min(a.y, b.y) - reach,
    right: max(a.x, b.x) + reach,
    bottom: max(a.y, b.y) + reach,
  }
}

pub data SeenStop {
  center: Point,
  tip: Text = "",
  badge: Text = "",
  share: Text = "",
  is_marked: Bool = false,
  dots: List<Area> = [],
  lines: List<Area> = [],   // Each line of its label.
  frames: List<Area> = [],  // Where its label is cut off, and any highlight behind it.
}

pub data SeenLink { points: List<Point>, thickness: F64, tip: Text = "" }
pub data Band { area: Area, year: Text, lettering: Area }
pub data Seen { page: Area, stops: List<SeenStop>, links: List<SeenLink>, bands: List<Band> }

pub fn SeenStop.name(self) -> Text { @tip.cut_text(" (").0 }

pub fn SeenStop.areas(self) -> List<Area> { @dots + @lines + @frames }

// The area of each straight stretch.
pub fn SeenLink.areas(self) -> List<Area> {
  reach = (@thickness / 2.0).ceil().to_int() else panic("a line is thin")
  List.filled_by(@points.size - 1, at => around(@points[at], @points[at + 1], reach))
}

pub fn Seen.stop_at(self, point: Point) -> read SeenStop {
  @stops.first_where(stop => stop.center == point) else panic("there's a stop at that point")
}

pub fn look_at(svg: Str) -> Seen {
  tokens = html.tokens(svg)
  [:start(root), ..] = tokens[..] else panic("it starts with a tag")
  origin = Point { x: 0, y: 0 }
  var seen = Seen { page: read_box(root, origin), stops: [], links: [], bands: [] }
  var last_box = seen.page
  for at, token in tokens {
    :start(tag) = token else continue
    if tag.name == "rect" { last_box = read_box(tag, origin) }
    match tag.get("class") else "" {
      "year" => seen.bands.push(Band {
        area: last_box,
        year: text_after(tokens, at),
        lettering: read_line(tag, text_after(tokens, at), origin),
      })
      "stop" => seen.stops.push(read_stop(tag, tokens[at + 1..]))
      "link" => seen.links.push(SeenLink {
        points: read_path(attribute(tag, "d")),
        thickness: attribute(tag, "stroke-width").to_float() else panic("it's a number"),
        tip: text_after(tokens, at + 1),
      })
      else => {}
    }
  }

  seen
}

fn read_stop(group: html.Tag, tokens: [html.Token]) -> SeenStop {
  place = attribute(group, "transform").trim_prefix("translate(").trim_suffix(")").words().list()
  var stop = SeenStop { center: Point { x: to_number(place[0]), y: to_number(place[1]) } }
  for at, token in tokens {
    if token is :end(name) and name == "g" { break }
    :start(tag) = token else continue
    text = text_after(tokens, at)
    if tag.get("class") == "not-cited" { stop.is_marked = true }
    match tag.name {
      "title" => stop.tip = text
      "circle" => stop.dots.push(around(stop.center, stop.center, number(tag, "r") + 2))
      "rect" | "svg" => stop.frames.push(read_box(tag, stop.center))
      "text" if tag.get("text-anchor") == "middle" => stop.badge = text
      "text" => stop.lines.push(read_line(tag, text, stop.center))
      "tspan" => {
        stop.share = text
        stop.lines[stop.lines.size - 1].right += number(tag, "dx") + text_width(tag, text)
      }
      else => panic("a stop has only those parts")
    }
  }

  stop
}

fn read_box(tag: html.Tag, origin: Point) -> Area {
  left = origin.x + number(tag, "x")
  top = origin.y + number(tag, "y")
  Area { left, top, right: left + number(tag, "width"), bottom: top + number(tag, "height") }
}

// Letters reach about four fifths of the font's size above their baseline, and a fifth below it.
fn read_line(tag: html.Tag, text: Str, origin: Point) -> Area {
  size = number(tag, "font-size")
  left = origin.x + number(tag, "x")
  bottom = origin.y + number(tag, "y") + size.ceil_div(5)
  Area { left, top: bottom - size, right: left + text_width(tag, text), bottom }
}

fn text_width(tag: html.Tag, text: Str) -> Int {
  tenths = if tag.get("font-weight") == "bold" { 11 } else { 10 }
  (lettering.width(text.replace("\n", " ")) * number(tag, "font-size") * tenths).ceil_div(1000)
}

// Returns the points that a path goes through, with each rounded corner taken as a square one.
fn read_path(path: Str) -> List<Point> {
  var points = List<Point>(), steps = List<(u8, List<Int>)>()
  for word in path.words() {
    if word[0].is_letter() { steps.push((word[0], [])) }
    steps[steps.size - 1].1.push(to_number(word.trim_chars(ascii_set("MLVHq"))))
  }

  for (command, numbers) in steps {
    (x, y) = if points.last() is some(pen) { (pen.x, pen.y) } else { (0, 0) }
    match (command, numbers[..]) {
      ('M' | 'L', [to_x, to_y]) => points.push(Point { x: to_x, y: to_y })
      ('V', [to_y]) => points.push(Point { x, y: to_y })
      ('H', [to_x]) => points.push(Point { x: to_x, y })
      ('q', [corner_x, corner_y, end_x, end_y]) => {
        points.push(Point { x: x + corner_x, y: y + corner_y })
        points.push(Point { x: x + end_x, y: y + end_y })
      }
      else => panic("a path has only those commands")
    }
  }

  points
}

fn text_after(tokens: [html.Token], at: Size) -> Text {
  var text = ""
  for token in tokens[at + 1..] {
    :text(part) = token else break
    text.add(part)
  }

  text
}

fn attribute(tag: html.Tag, name: Str) -> Text { tag.get(name) else panic("it has that attribute") }
fn number(tag: html.Tag, name: Str) -> Int { to_number(tag.get(name) else "0") }
fn to_number(text: Str) -> Int { text.to_int() else panic("it's a number") }
