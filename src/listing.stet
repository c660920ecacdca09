// Says what a route is, and counts routes by listing them all. That would take far too long to
// run, so it's only for claims, which compare the program's answers with it.
import ./network { Network, are_linked }

part proofs/listing

// A route follows one or more links from a node that cites nothing to one that nothing cites.
pub spec fn is_route(network: Network, nodes: [Size]) -> Bool {
  nodes.size > 1 and leads_to_latest(network, nodes) and network.nodes[nodes[0]].earlier.is_empty()
}

pub spec fn leads_to_latest(network: Network, nodes: [Size]) -> Bool {
  claim if result { are_linked(network, nodes) }

  if nodes.is_empty() or nodes[0] >= network.nodes.size { return false }
  later = network.nodes[nodes[0]].later
  if nodes.size == 1 { return later.is_empty() }
  later.has(nodes[1]) and leads_to_latest(network, nodes[1..])
}

pub spec fn uses_link(route: [Size], cited: Int, citing: Int) -> Bool {
  claim result == any at in 1..route.size { route[at - 1] == cited and route[at] == citing }

  route.size > 1
    and ((route[0] == cited and route[1] == citing) or uses_link(route[1..], cited, citing))
}

pub spec fn routes_along(network: Network, cited: Int, citing: Int) -> Int {
  all_routes(network).count(route => uses_link(route, cited, citing))
}

pub spec fn routes_through(network: Network, node: Size) -> Int {
  all_routes(network).count(route => route.has(node))
}

pub spec fn passes_any(route: [Size], stops: [Size]) -> Bool {
  any stop in stops { route.has(stop) }
}

pub spec fn routes_through_any(network: Network, stops: [Size]) -> Int {
  all_routes(network).count(route => passes_any(route, stops))
}

pub spec fn all_routes(network: Network) -> [List<Size>] {
  routes_from(network, network.nodes.size)
}

// The list has every route just once, and nothing else, so there's no need to trust how it's made.
pub proof fn lists_each_route_once(network: Network, nodes: List<Size>) {
  claim all_routes(network).count_of(nodes) == if is_route(network, nodes) { 1 } else { 0 }

  routes_from_has_each_once(network, network.nodes.size, nodes)
}

// The routes that start at one of the first `count` nodes.
pub spec fn routes_from(network: Network, count: Int) -> [List<Size>] {
  if not 0 < count <= network.nodes.size { return [] }
  before = routes_from(network, count - 1)
  if network.nodes[count - 1].starts_routes() { before + tails(network, count - 1) } else { before }
}

// Each way to go on from this node to a latest one.
pub spec fn tails(network: Network, node: Int) -> [List<Size>] {
  decreases (network.nodes.size - node, 1, 0)
  claim every tail in result { starts_at(tail, node) }

  if not 0 <= node < network.nodes.size { return [] }
  links = network.nodes[node].later.size
  if links == 0 { [[node]] } else { tails_by(network, node, links) }
}

// Those of them that use one of the node's first `links` links.
pub spec fn tails_by(network: Network, node: Int, links: Int) -> [List<Size>] {
  require 0 <= node < network.nodes.size, 0 <= links <= network.nodes[node].later.size
  decreases (network.nodes.size - node, 0, links)
  claim every tail in result { starts_at(tail, node) }

  if links == 0 { return [] }
  tails_by(network, node, links - 1)
    + each_after(node, tails(network, network.nodes[node].later[links - 1]))
}

// Puts `first` in front of each of these.
pub spec fn each_after(first: Size, rests: [List<Size>]) -> [List<Size>] {
  claim result.size == rests.size, every at, each in result { each == [first] + rests[at] }

  last = rests.last() else return []
  each_after(first, rests[..rests.size - 1]) + [[first] + last]
}

pub spec fn starts_at(tail: [Size], node: Int) -> Bool {
  tail.size > 0 and tail[0] == node and every later in tail { later >= node }
}
