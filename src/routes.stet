// Counts routes. A route follows links from an earliest node, which cites nothing, to a latest one,
// which nothing cites.
import big { Nat }
import ./listing {
  all_routes, each_after, is_route, leads_to_latest, lists_each_route_once, passes_any,
  routes_through_any, routes_along, routes_from, routes_through, starts_at, tails, tails_by,
  uses_link,
}
import ./network { Network, has_no_repeats, is_link }
import ./stretches { Stretches, are_stretches, end_of, runs_on }

part proofs/routes, proofs/stops

// The number of ways to reach this node from an earliest one.
spec fn ways_in(network: Network, node: Int) -> Int {
  decreases (node, 1, 0)

  if not 0 <= node < network.nodes.size { return 0 }
  links = network.nodes[node].earlier.size
  if links == 0 { 1 } else { ways_in_by(network, node, links) }
}

// Those of them that use one of the node's first `links` links.
spec fn ways_in_by(network: Network, node: Int, links: Int) -> Int {
  require 0 <= node < network.nodes.size, 0 <= links <= network.nodes[node].earlier.size
  decreases (node, 0, links)

  if links == 0 { return 0 }
  ways_in_by(network, node, links - 1) + ways_in(network, network.nodes[node].earlier[links - 1])
}

// The number of ways to go on from this node to a latest one.
spec fn ways_on(network: Network, node: Int) -> Int {
  decreases (network.nodes.size - node, 1, 0)

  if not 0 <= node < network.nodes.size { return 0 }
  links = network.nodes[node].later.size
  if links == 0 { 1 } else { ways_on_by(network, node, links) }
}

// Those of them that use one of the node's first `links` links.
spec fn ways_on_by(network: Network, node: Int, links: Int) -> Int {
  require 0 <= node < network.nodes.size, 0 <= links <= network.nodes[node].later.size
  decreases (network.nodes.size - node, 0, links)

  if links == 0 { return 0 }
  ways_on_by(network, node, links - 1) + ways_on(network, network.nodes[node].later[links - 1])
}

// A network with its routes counted. A link's count is worked out when it's asked for, since there
// are many more links than nodes, and a count can have thousands of digits.
pub type Routes {
  pub readonly network: Network,
  pub readonly inward: List<Nat>,  // By node, the ways to reach it from an earliest one.
  pub readonly onward: List<Nat>,  // By node, the ways on from it to a latest one.
  pub readonly stretches: Stretches,
}
  claim @inward.size == @network.nodes.size, @onward.size == @network.nodes.size
  claim every node, ways in @inward { ways.value() == ways_in(@network, node) }
  claim every node, ways in @onward { ways.value() == ways_on(@network, node) }
  claim are_stretches(@network, @stretches.ends, @stretches.of_node, 0)

pub fn Routes.count(take network: Network) -> Routes {
  claim result.network == old network

  inward = count_ways_in(network)
  onward = count_ways_on(network)
  found = stretches.find(network)
  Routes { network, inward, onward, stretches: found }
}

fn count_ways_in(network: Network) -> List<Nat> {
  claim result.size == network.nodes.size
  claim every node, ways in result { ways.value() == ways_in(network, node) }

  var ways = List<Nat>()
  for at, node in network.nodes {
    invariant ways.size == at
    invariant every done in 0..at { ways[done].value() == ways_in(network, done) }

    prove every links in 0..=node.earlier.size {
      ways_in_by(network, at, links) == node.earlier[..links].sum(each => ways[each].value())
    }

    ways.push(add_up(ways, node.earlier))
  }

  ways
}

fn count_ways_on(network: Network) -> List<Nat> {
  claim result.size == network.nodes.size
  claim every node, ways in result { ways.value() == ways_on(network, node) }

  var ways = List.filled(network.nodes.size, Nat.zero())
  for at, node in reverse network.nodes {
    invariant every done in at..ways.size { ways[done].value() == ways_on(network, done) }

    prove every links in 0..=node.later.size {
      ways_on_by(network, at, links) == node.later[..links].sum(each => ways[each].value())
    }

    ways[at] = add_up(ways, node.later)
  }

  ways
}

// A node with no neighbors on one side is where a route ends, which it can do in one way.
fn add_up(ways: [Nat], neighbors: [Size]) -> Nat {
  require every node in neighbors { node < ways.size }
  claim result.value()
    == if neighbors.is_empty() { 1 } else { neighbors.sum(node => ways[node].value()) }

  if neighbors.is_empty() { return Nat.from_u64(1) }
  var sum = Nat.zero()
  for node in neighbors { sum = sum.add(ways[node]) }

  sum
}

// The number of routes that use the link between these nodes.
pub fn Routes.along(self, cited: Size, citing: Size) -> Nat {
  claim result.value() == ways_in(@network, cited) * ways_on(@network, citing)
  claim if @network.nodes[cited].later.has(citing) {
    result.value() == routes_along(@network, cited, citing)
  }

  proof product_counts_routes_along(@network, cited, citing)
  @inward[cited].mul(@onward[citing])
}

// The number of routes that this node is on.
pub fn Routes.through(self, node: Size) -> Nat {
  claim result.value()
    == if @network.nodes[node].is_isolated() {
      0
    } else {
      ways_in(@network, node) * ways_on(@network, node)
    }

  claim result.value() == routes_through(@network, node)

  proof product_counts_routes_through(@network, node)
  if @network.nodes[node].is_isolated() { Nat.zero() } else { @inward[node].mul(@onward[node]) }
}

// The number of routes in the whole network.
pub fn Routes.in_all(self) -> Nat {
  claim result.value() == all_routes(@network).size

  var sum = Nat.zero()
  for at, node in @network.nodes {
    // The sum so far counts the routes that start at the nodes before this one.
    invariant sum.value() == routes_from(@network, at).size

    proof ways_on_counts_tails(@network, at)
    if node.starts_routes() { sum = sum.add(@onward[at]) }
  }

  sum
}

// The number of routes that at least one of these nodes is on. Each is counted at the last of them
// that it passes. This takes a pass over the stretches from the last of the nodes to the first.
pub fn Routes.through_any(self, stops: [Size]) -> Nat {
  claim result.value() == routes_through_any(@network, stops)

  marked = stops.map(stop => @stretches.of_node[stop])
  (some(low), some(high)) = (marked.min(), marked.max()) else return Nat.zero()
  is_marked = Set.of(marked)
  spec ends = stops.map(stop => end_of(@network, stop))
  prove every at, stretch in marked { ends[at] == @stretches.ends[stretch] }
  prove every stretch, end in @stretches.ends { is_marked.has(stretch) == ends.has(end) }
  prove every end in ends { @stretches.ends[high] <= end <= @stretches.ends[low] }
  proof none_counted_between(@network, ends, @stretches.ends[low] + 1, @network.nodes.size)

  // For each stretch from `low` up, the ways on from it that pass a stop.
  var passing = List<Nat>(), sum = Nat.zero()
  for stretch in low..high + 1 {
    invariant passing.size == stretch - low
    invariant every done, ways in passing {
      ways.value() == tails_passing(@network, @stretches.ends[low + done], ends)
    }

    invariant sum.value() == counted_from(
      @network,
      ends,
      if stretch == low { @stretches.ends[low] + 1 } else { @stretches.ends[stretch - 1] },
    )

    node = @stretches.ends[stretch]
    proof tails_passing_adds_up(@network, node, ends)
    if stretch > low {
      proof none_counted_between(@network, ends, node + 1, @stretches.ends[stretch - 1])
    }

    var ways = Nat.zero()
    later_nodes = @network.nodes[node].later
    for at, next in later_nodes {
      invariant ways.value() == later_nodes[..at].sum(each => tails_passing(@network, each, ends))

      ahead = @stretches.of_node[next]
      proof stretch_passes_as_its_end(@network, next, stops)
      proof nothing_to_pass_beyond(@network, end_of(@network, next), ends)
      if ahead >= low { ways = ways.add(passing[ahead - low]) }
    }

    if is_marked.has(stretch) {
      clear = @onward[node].checked_sub(ways) else panic("those are among its ways on")
      if not @network.nodes[node].is_isolated() { sum = sum.add(@inward[node].mul(clear)) }
      ways = @onward[node]
    }

    passing.push(ways)
  }

  proof none_counted_between(@network, ends, 0, @stretches.ends[high])
  proof last_stops_count_routes(@network, ends)
  proof ends_stand_for_stops(@network, stops)
  sum
}
