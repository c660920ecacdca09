// All that's found out about a field, which each kind of output then shows in its own way.
import big { Nat }
import ./branches { Branch, is_side_branch }
import ./field { Field, Paper }
import ./listing { all_routes, is_route, routes_through }
import ./main_chain { Chain, is_main_chain }
import ./manuscript { Manuscript }
import ./network { Network, Node, has_no_repeats, is_network_of }
import ./routes { Routes }
import ./wording

pub type NoRoutes {}

pub type Percent = Int where 1 <= it <= 100
pub data Settings { branches: Size, prominent: Percent }

pub type Survey {
  pub readonly field: Field,
  pub readonly manuscript: Manuscript?,
  pub readonly settings: Settings,
  pub readonly routes: Routes,
  pub readonly route_count: Nat,
  pub readonly main: Chain,
  pub readonly branches: List<Branch>,
  pub readonly groups: Map<Size, Int>,  // Each group's node and its number, from 1, by rank.
}
  claim is_network_of(@routes.network, @field)
  claim @route_count.value() == all_routes(@routes.network).size
  claim is_main_chain(@routes.network, @main)
  claim every branch in @branches { is_side_branch(@routes.network, @main, branch) }

// On the main chain, or on at least the chosen share of all routes.
pub spec fn deserves_citing(survey: Survey, node: Size) -> Bool {
  network = survey.routes.network
  survey.main.nodes.has(node)
    or 100 * routes_through(network, node) >= survey.settings.prominent * all_routes(network).size
}

// A paper is omitted if it's prominent, and the manuscript doesn't cite it.
pub spec fn is_omitted(survey: Survey, paper: Size) -> Bool {
  node = survey.routes.network.node_of.get(paper) else return false
  deserves_citing(survey, node) and survey.manuscript is some(new) and not new.cited.has(paper)
}

pub fn Survey.of(take field: Field, take manuscript: Manuscript?, settings: Settings) -> Survey {
  claim if succeeds {
    identical(result.field, old field)
      and identical(result.manuscript, old manuscript)
      and result.settings == settings
  }

  // A field that has a route is never refused.
  claim if fails {
    every nodes: List<Size> { not is_route(Network.of(old field), nodes) }
  }

  routes = Routes.count(Network.of(field))
  main = main_chain.find(routes) else fail NoRoutes {}
  route_count = routes.in_all()
  groups = number_groups(routes.network)
  sides = branches.strongest(routes, main, settings.branches)
  Survey { field, manuscript, settings, routes, route_count, main, branches: sides, groups }
}

fn number_groups(network: Network) -> Map<Size, Int> {
  var numbers = Map<Size, Int>()
  for node in network.by_rank() {
    if network.nodes[node].is_group() { numbers.put(node, numbers.size + 1) }
  }

  numbers
}

fn Survey.is_prominent(self, node: Size) -> Bool {
  claim result == deserves_citing(self, node)

  needed = @route_count.mul(Nat.from_u64(u64(@settings.prominent)))
  @routes.through(node).mul(Nat.from_u64(100)).compare(needed) >= 0 or @main.nodes.has(node)
}

// The prominent nodes, by rank.
pub fn Survey.prominent(self) -> List<Size> {
  claim every node: Size {
    result.has(node) == (node < @routes.network.nodes.size and deserves_citing(self, node))
  }

  claim has_no_repeats(result)

  @routes.network.by_rank().filter(node => @is_prominent(node))
}

// The node's omitted papers.
pub fn Survey.omitted_in(self, node: Size) -> List<Size> {
  // An author is never blamed for a paper that they cited or a minor one, and no other is let off.
  claim every paper: Size {
    result.has(paper) == (@routes.network.node_of.get(paper) == node and is_omitted(self, paper))
  }

  claim has_no_repeats(result)

  submitted = @manuscript else return []
  if not @is_prominent(node) { return [] }
  @node(node).papers.filter(paper => not submitted.cited.has(paper))
}

// All the omitted papers, by the rank of their nodes.
pub fn Survey.omitted(self) -> List<Size> {
  claim every paper: Size { result.has(paper) == is_omitted(self, paper) }
  claim has_no_repeats(result)

  nodes = @prominent()
  var papers = List<Size>()
  for at, node in nodes {
    invariant every paper: Size {
      papers.has(paper)
        == (is_omitted(self, paper) and nodes[..at].has(@routes.network.node_of[paper]))
    }

    papers.append(@omitted_in(node))
  }

  papers
}

pub fn Survey.node(self, node: Size) -> read Node { @routes.network.nodes[node] }

// The node's one paper, or the earliest of a group.
pub fn Survey.first_paper(self, node: Size) -> read Paper { @field.papers[@node(node).rank()] }

// A paper's id, or a group's label.
pub fn Survey.name(self, node: Size) -> Text {
  if @groups.get(node) is some(number) { "Group {number}" } else { @first_paper(node).id }
}

pub fn Survey.describe(self, node: Size) -> Text {
  if not @node(node).is_group() { return @first_paper(node).describe() }
  "{@node(node).papers.size.with_commas()} papers that cite each other in a circle"
}

// A paper's year, or a group's span of years.
pub fn Survey.years(self, node: Size) -> Text {
  papers = @node(node).papers
  first = @first_paper(node).year
  last = @field.papers[papers[papers.size - 1]].year
  if first == last { "{first}" } else { "{first}–{last}" }
}

// The share of all routes that this node is on.
pub fn Survey.share(self, node: Size) -> Text {
  wording.percent(@routes.through(node), @route_count)
}

// Says when a branch leaves and rejoins, as in "leaves 1982, rejoins 1994".
pub fn Survey.course(self, branch: Branch) -> Text {
  first = @years(branch.leaves else branch.own[0])
  last = @years(branch.joins else branch.own[branch.own.size - 1])
  match (branch.leaves, branch.joins) {
    (some(_), some(_)) => "leaves {first}, rejoins {last}"
    (some(_), none) => "leaves {first}, ends {last}"
    (none, some(_)) => "starts {first}, joins {last}"
    (none, none) => "runs apart from {first} to {last}"
  }
}
