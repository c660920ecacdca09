// Arranges the picture on a grid, like a railway map. Time runs down the rows. The main chain has
// lane 0 to itself, and a branch has a lane beside it for as long as it lasts. A link only changes
// lanes in the gap between two rows, so it never crosses a label. Gap n is just above row n.
import ./branches { Branch }
import ./network { is_link }
import ./survey { Survey, deserves_citing }

// A prominent node that's on no chain stands `alone`.
pub type Line = main | branch(Size) | alone

pub data Stop { line: Line, row: Size, lane: Int }
pub data Link { cited: Size, citing: Size, line: Line, turn_gap: Size? }

pub data Layout {
  years: List<Int>,        // Each row's year.
  stops: Map<Size, Stop>,  // By node.
  links: List<Link>,
}

pub fn Layout.of(survey: Survey) -> Layout {
  // Every prominent node gets a place, so that it can be marked.
  claim every node in 0..survey.routes.network.nodes.size {
    if deserves_citing(survey, node) { result.stops.has(node) }
  }

  // Every line is a real link.
  claim every link in result.links { is_link(survey.routes.network, link.cited, link.citing) }

  var layout = Layout { years: [], stops: Map(), links: [] }
  layout.add_stops(survey.main.nodes, :main)
  for at, branch in survey.branches { layout.add_stops(branch.own, :branch(at)) }
  layout.add_stops(survey.prominent().filter(node => not layout.stops.has(node)), :alone)
  layout.choose_rows(survey)

  layout.add_links(survey.main.nodes, :main)
  for at, branch in survey.branches { layout.add_links(branch.chain().nodes, :branch(at)) }
  layout.choose_lanes(survey.branches)
  layout
}

fn Layout.add_stops(edit self, nodes: [Size], line: Line) {
  claim every node: Size {
    @stops.has(node) == ((old @stops).has(node) or nodes.has(node))
  }

  for node in nodes { @stops[node] = Stop { line, row: 0, lane: 0 } }
}

pub fn Layout.stop(self, node: Size) -> edit Stop {
  @stops.get(node) else panic("the node is shown")
}

fn Layout.choose_rows(edit self, survey: Survey) {
  claim every node: Size { @stops.has(node) == (old @stops).has(node) }

  nodes = @stops.keys().sorted_by(node => (survey.first_paper(node).year, node))
  for same_year in nodes.chunks_by(node => survey.first_paper(node).year) {
    @add_year(survey, same_year)
  }
}

// A year gets enough rows to put each node below those that it cites, and below those before it on
// its line. `nodes` is in order, so cited nodes come first.
fn Layout.add_year(edit self, survey: Survey, nodes: [Size]) {
  claim every node: Size { @stops.has(node) == (old @stops).has(node) }

  first_row = @years.size
  var rows = Map<Size, Size>(), last_rows = Map<Line, Size>()
  for node in nodes {
    line = @stop(node).line
    var row = first_row
    if line is not :alone and last_rows.get(line) is some(above) { row = above + 1 }
    for cited in survey.node(node).earlier {
      if rows.get(cited) is some(above) { row = max(row, above + 1) }
    }

    rows[node] = row
    last_rows[line] = row
    @stop(node).row = row
    if row == @years.size { @years.push(survey.first_paper(node).year) }
  }
}

fn Layout.add_links(edit self, nodes: [Size], line: Line) {
  claim identical(@stops, old @stops)
  claim every link in @links {
    (old @links).has(link)
      or any at in 1..nodes.size { link.cited == nodes[at - 1] and link.citing == nodes[at] }
  }

  for at in 1..nodes.size {
    cited = nodes[at - 1]
    citing = nodes[at]
    var turn_gap: Size? = none
    if @stop(cited).line != line { turn_gap = @gap_beside(cited, citing) }
    if @stop(citing).line != line { turn_gap = @gap_beside(citing, cited) }
    @links.push(Link { cited, citing, line, turn_gap })
  }
}

// Either node can be the higher one, since a paper may cite one that was still in press.
fn Layout.gap_beside(self, node: Size, toward: Size) -> Size {
  row = @stop(node).row
  if @stop(toward).row > row { row + 1 } else { row }
}

fn Layout.choose_lanes(edit self, sides: [Branch]) {
  claim every node: Size { @stops.has(node) == (old @stops).has(node) }

  var lanes = Lanes { taken: Map() }
  for branch in sides {
    parent = branch.leaves else branch.joins
    lane = lanes.reserve(@span(branch), near: parent.map(node => @stop(node).lane) else 0)
    for node in branch.own { @stop(node).lane = lane }
  }

  for _, edit stop in @stops {
    if stop.line is :alone {
      stop.lane = lanes.reserve(Span { top: 2 * stop.row + 1, bottom: 2 * stop.row + 1 }, near: 0)
    }
  }
}

// A stretch of a lane, including both ends. Gap n is at 2n, and row n at 2n + 1.
data Span { top: Int, bottom: Int }

// A branch also keeps the gaps next to its own nodes, where weaker branches may turn off.
fn Layout.span(self, branch: Branch) -> Span {
  var gaps = List<Size>()
  for node in branch.own { gaps.extend([@stop(node).row, @stop(node).row + 1]) }
  if branch.leaves is some(node) { gaps.push(@gap_beside(node, branch.own[0])) }
  if branch.joins is some(node) {
    gaps.push(@gap_beside(node, branch.own[branch.own.size - 1]))
  }

  gaps.sort()
  Span { top: 2 * gaps[0], bottom: 2 * gaps[gaps.size - 1] }
}

type Lanes { taken: Map<Int, List<Span>> }

// Takes the free lane that's closest to `near`.
fn Lanes.reserve(edit self, span: Span, near: Int) -> Int {
  var distance = 1
  loop {
    for lane in [near + distance, near - distance] {
      if lane == 0 { continue }
      edit spans = @taken.get_or_insert(lane, [])
      if spans.all(other => other.bottom < span.top or span.bottom < other.top) {
        spans.push(span)
        return lane
      }
    }

    distance += 1
  }
}
