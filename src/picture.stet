// Draws a survey as an SVG. All lengths are in pixels.
import markup
import ./branches
import ./label { Label, Note }
import ./layout { Layout, Line, Link, Stop }
import ./lettering
import ./survey { Survey }
import ./wording

part legend

const margin = 24
const year_width = 84
const label_indent = 22
const lane_width = label_indent + label.width + 28
const label_bleed = 10  // How far a label may overrun its estimated width before it's cut off.
const heading_height = 26
const note_height = 13
const track_height = 9
const corner_radius = 14

const ink = "#1f2a3c"
const muted = "#566173"
const alarm = "#c2261d"
const alarm_wash = "#fff0e8"

// None of these is red, which is kept for the papers that aren't cited.
const branch_colors: List<Text> = [
  "#1c74b8", "#0d8a6a", "#b9770e", "#8452b5", "#6b801f", "#b04a92", "#8a5a44",
]

fn color(line: Line) -> Text {
  match line {
    :main => ink
    :branch(position) => branch_colors[position % branch_colors.size]
    :alone => "#8a93a2"
  }
}

fn note_color(note: Note) -> Str {
  if note.is_warning { alarm } else { muted }
}

// A layout with its rows and gaps measured.
type Picture {
  survey: read Survey,
  layout: Layout,
  labels: Map<Size, Label>,
  main_x: Int,
  width: Int,
  row_tops: List<Int> = [],
  turn_ys: Map<Link, Int> = Map(),
  bottom: Int = 0,
}

pub fn draw(survey: Survey, title: Str) -> Text {
  grid = Layout.of(survey)
  key = legend(survey, grid, title)
  picture = Picture.of(survey, grid, top: key.bottom)
  width = picture.width
  height = picture.bottom + margin

  // The stronger lines come last, so that they're on top.
  links = picture.layout.links.reversed().map(link => picture.link(link))
  stops = picture.layout.stops.map((node, stop) => picture.stop(node, stop))
  svg: Html = """
    <svg xmlns="http://www.w3.org/2000/svg" width="{width}" height="{height}" viewBox="0 0 {width} {height}" font-family="Helvetica, Arial, sans-serif">
    <rect width="{width}" height="{height}" fill="white"/>
    {key.drawing}{picture.year_bands()}{links}{stops}</svg>

    """
  svg.xml()
}

fn Picture.of(survey: Survey, take grid: Layout, top: Int) -> Picture {
  labels = Map.of(grid.stops.keys(), node => (node, Label.of(survey, node)))
  lanes = grid.stops.map((_, stop) => stop.lane).sorted()
  main_x = margin + year_width - lanes[0] * lane_width
  width = max(main_x + (lanes[lanes.size - 1] + 1) * lane_width, min_width)
  var picture = Picture { survey, layout: grid, labels, main_x, width, bottom: top }
  picture.measure()
  picture
}

fn label_height(words: Label) -> Int { heading_height + words.notes.size * note_height }

fn Picture.measure(edit self) {
  var heights = List.filled(@layout.years.size, 0)
  for node, words in @labels {
    row = @layout.stop(node).row
    heights[row] = max(heights[row], label_height(words))
  }

  var turns = List.filled(heights.size + 1, List<Link>())
  for link in @layout.links {
    if link.turn_gap is some(gap) { turns[gap].push(link) }
  }

  for gap, links in turns {
    @add_gap(links)
    if heights.get(gap) is some(height) {
      @row_tops.push(@bottom)
      @bottom += height
    }
  }
}

// Each link that turns in a gap has a track of its own there.
fn Picture.add_gap(edit self, links: [Link]) {
  for link in links.sorted_by(link => @track_order(link)) {
    @bottom += track_height
    @turn_ys[link] = @bottom + 2
  }

  @bottom += track_height + 4
}

// Links that leave are above those that join, and the longest are outermost, so that few cross.
fn Picture.track_order(self, link: Link) -> Int {
  from = @layout.stop(link.cited)
  distance = (from.lane - @layout.stop(link.citing).lane).abs()
  if from.line == link.line { distance } else { -distance }
}

fn Picture.center(self, stop: Stop) -> (Int, Int) {
  (@main_x + stop.lane * lane_width, @row_tops[stop.row] + heading_height / 2)
}

fn Picture.year_bands(self) -> List<Html> {
  var bands = List<Html>(), row = 0
  for same_year in @layout.years.chunks_by(year => year) {
    top = @band_edge(row)
    height = @band_edge(row + same_year.size) - top
    fill = if bands.size % 2 == 0 { "#f3f5f8" } else { "white" }
    bands.push("""
      <rect y="{top}" width="{@width}" height="{height}" fill="{fill}"/>
      <text class="year" x="{margin}" y="{@row_tops[row] + 18}" font-size="14" font-weight="bold" fill="{muted}">{same_year[0]}</text>

      """)
    row += same_year.size
  }

  bands
}

fn Picture.band_edge(self, gap: Size) -> Int {
  if gap == @row_tops.size { @bottom } else { @row_tops[gap] - 6 }
}

fn Picture.link(self, link: Link) -> Html {
  count = @survey.routes.along(link.cited, link.citing)
  thickness = 1.5 + 7.5 * (F64(wording.thousandths(count, @survey.route_count)) / 1000.0).sqrt()
  tip = "{@survey.name(link.citing)} cites {@survey.name(link.cited)}: {wording.routes(count)}"
  """
    <path class="link" d="{@path(link)}" fill="none" stroke="{color(link.line)}" stroke-width="{thickness.to_fixed(1)}"><title>{tip}</title></path>

    """
}

fn Picture.path(self, link: Link) -> Text {
  (x1, y1) = @center(@layout.stop(link.cited))
  (x2, y2) = @center(@layout.stop(link.citing))
  y = @turn_ys.get(link) else return "M{x1} {y1} L{x2} {y2}"
  dx = (x2 - x1).sign() * corner_radius
  dy = (y2 - y1).sign() * corner_radius
  "M{x1} {y1} V{y - dy} q0 {dy} {dx} {dy} H{x2 - dx} q{dx} 0 {dx} {dy} L{x2} {y2}"
}

fn Picture.stop(self, node: Size, stop: Stop) -> Html {
  (x, y) = @center(stop)
  words = @labels.get(node) else panic("each stop has a label")
  mark: Html = if words.is_marked { highlight(label_height(words)) } else { "" }
  """
    <g class="stop" transform="translate({x} {y})"><title>{@tip(node)}</title>
    {mark}{dot(stop.line, @badge(node, stop.line), words.is_marked)}
    {label_text(words)}</g>

    """
}

fn Picture.tip(self, node: Size) -> Text {
  "{@survey.name(node)} ({@survey.years(node)}), on {wording.routes(@survey.routes.through(node))}\n{@survey.describe(node)}"
}

// Each line's stops are numbered, since a citation of a later paper puts them out of order.
fn Picture.badge(self, node: Size, line: Line) -> Text {
  match line {
    :main => "{number_on(@survey.main.nodes, node)}"
    :branch(at) => "{branches.letter(at)}{number_on(@survey.branches[at].own, node)}"
    :alone => ""
  }
}

// Counts from 1. A chain is sorted, since every link leads to a higher node.
fn number_on(chain: [Size], node: Size) -> Int { chain.partition_point(other => other <= node) }

fn dot(line: Line, badge: Str, is_marked: Bool) -> Html {
  var ring: Html = ""
  if is_marked {
    ring = "<circle r='14' fill='white' stroke='{alarm}' stroke-width='2.5'/>"
  }

  size = if badge.size <= 2 { 11 } else { 30 / badge.size }
  """
    {ring}<circle r="11" fill="{color(line)}" stroke="white" stroke-width="1.5"/>
    <text dy="0.36em" font-size="{size}" font-weight="bold" text-anchor="middle" fill="white">{badge}</text>
    """
}

fn highlight(height: Int) -> Html {
  """
    <rect class="not-cited" x="{label_indent - 5}" y="{-heading_height / 2}" width="{label.width + 10}" height="{height + 2}" rx="5" fill="{alarm_wash}" stroke="{alarm}" stroke-opacity="0.4"/>
    """
}

// An inner svg cuts off whatever leaves it, so no font or script can make a label cover another.
// The share is isolated, or a name that runs from right to left would reorder it.
fn label_text(words: Label) -> Html {
  (left, top) = (label_indent - 4, -heading_height / 2)
  (width, height) = (label.width + 4 + label_bleed, label_height(words))
  var notes = List<Html>()
  for at, note in words.notes {
    notes.push("""
      <text x="{label_indent}" y="{6 + (at + 1) * note_height}" font-size="{label.note_size}" fill="{note_color(note)}">{note.text}</text>
      """)
  }

  """
    <svg class="label" x="{left}" y="{top}" width="{width}" height="{height}" viewBox="{left} {top} {width} {height}">
    <text x="{label_indent}" y="4" font-size="{label.heading_size}" font-weight="bold" fill="{ink}">{words.heading}
    <tspan dx="2" unicode-bidi="isolate" font-size="{label.note_size}" font-weight="normal" fill="{muted}">{words.share}</tspan></text>{notes}</svg>
    """
}
