// Why counting each route at its last stop, a stretch at a time, gives what listing them would.
part of routes

spec fn tails_passing(network: Network, node: Int, stops: [Size]) -> Int {
  tails(network, node).count(tail => passes_any(tail, stops))
}

// The ways on from this node that pass a stop after it.
spec fn passing_later(network: Network, node: Int, stops: [Size]) -> Int {
  later(network, node).sum(next => tails_passing(network, next, stops))
}

proof fn each_after_passing(first: Size, rests: [List<Size>], stops: [Size]) {
  claim each_after(first, rests).count(tail => passes_any(tail, stops))
    == if stops.has(first) { rests.size } else { rests.count(tail => passes_any(tail, stops)) }

  if rests.last() is some(last) { each_after_passing(first, rests[..rests.size - 1], stops) }
}

proof fn tails_by_passing(network: Network, node: Size, links: Int, stops: [Size]) {
  require node < network.nodes.size, 0 <= links <= network.nodes[node].later.size
  claim tails_by(network, node, links).count(tail => passes_any(tail, stops))
    == if stops.has(node) {
      ways_on_by(network, node, links)
    } else {
      later(network, node)[..links].sum(next => tails_passing(network, next, stops))
    }

  if links > 0 {
    next = network.nodes[node].later[links - 1]
    tails_by_passing(network, node, links - 1, stops)
    each_after_passing(node, tails(network, next), stops)
    ways_on_counts_tails(network, next)
  }
}

proof fn tails_passing_adds_up(network: Network, node: Size, stops: [Size]) {
  require node < network.nodes.size
  claim tails_passing(network, node, stops)
    == if stops.has(node) { ways_on(network, node) } else { passing_later(network, node, stops) }

  tails_by_passing(network, node, later(network, node).size, stops)
}

proof fn nothing_to_pass_beyond(network: Network, node: Size, stops: [Size]) {
  claim if (every stop in stops { stop < node }) { tails_passing(network, node, stops) == 0 }
}

spec fn is_linked(network: Network, node: Int) -> Bool {
  0 <= node < network.nodes.size and not network.nodes[node].is_isolated()
}

// The ways on from this node that make it a route's last stop.
spec fn clear_ways(network: Network, stops: [Size], node: Int) -> Int {
  if is_linked(network, node) and stops.has(node) {
    ways_on(network, node) - passing_later(network, node, stops)
  } else {
    0
  }
}

// The routes whose last stop is this node or a higher one.
spec fn counted_from(network: Network, stops: [Size], node: Int) -> Int {
  decreases network.nodes.size - node

  if node >= network.nodes.size { return 0 }
  ways_in(network, node) * clear_ways(network, stops, node) + counted_from(network, stops, node + 1)
}

proof fn none_counted_between(network: Network, stops: [Size], from: Int, to: Int) {
  require from <= to, every stop in stops { stop < from or stop >= to }
  decreases to - from
  claim counted_from(network, stops, from) == counted_from(network, stops, to)

  if from < to { none_counted_between(network, stops, from + 1, to) }
}

proof fn counted_from_adds_up(network: Network, stops: [Size], count: Int) {
  require 0 <= count <= network.nodes.size
  claim counted_from(network, stops, 0) - counted_from(network, stops, count)
    == range_list(0, count).sum(node => ways_in(network, node) * clear_ways(network, stops, node))

  if count > 0 { counted_from_adds_up(network, stops, count - 1) }
}

// An isolated node is a tail of its own, but not a route.
spec fn linked_passing(network: Network, node: Int, stops: [Size]) -> Int {
  if is_linked(network, node) { tails_passing(network, node, stops) } else { 0 }
}

proof fn routes_from_passing(network: Network, count: Int, stops: [Size]) {
  require 0 <= count <= network.nodes.size
  claim routes_from(network, count).count(route => passes_any(route, stops))
    == range_list(0, count).sum(node => if is_earliest(network, node) {
      linked_passing(network, node, stops)
    } else {
      0
    })

  if count > 0 { routes_from_passing(network, count - 1, stops) }
}

proof fn last_stops_count_routes(network: Network, stops: [Size]) {
  claim routes_through_any(network, stops) == counted_from(network, stops, 0)

  prove every node in 0..network.nodes.size {
    linked_passing(network, node, stops)
      == later(network, node).sum(next => linked_passing(network, next, stops))
        + clear_ways(network, stops, node)
  } by {
    tails_passing_adds_up(network, node, stops)
    prove every next in later(network, node) {
      earlier(network, next).has(node) and is_linked(network, next)
    }
  }

  each_gathered_for_each_way_in(
    network,
    node => clear_ways(network, stops, node),
    node => linked_passing(network, node, stops),
  )
  routes_from_passing(network, network.nodes.size, stops)
  counted_from_adds_up(network, stops, network.nodes.size)
}

proof fn end_runs_no_further(network: Network, node: Size) {
  decreases network.nodes.size - node
  claim not runs_on(network, end_of(network, node))

  if runs_on(network, node) { end_runs_no_further(network, network.nodes[node].later[0]) }
}

proof fn stretch_passes_as_its_end(network: Network, node: Size, stops: [Size]) {
  decreases network.nodes.size - node

  spec ends = stops.map(stop => end_of(network, stop))
  claim tails_passing(network, node, ends) == tails_passing(network, end_of(network, node), ends)

  if runs_on(network, node) {
    prove every stop in stops { end_of(network, stop) != node } by {
      end_runs_no_further(network, stop)
    }

    tails_passing_adds_up(network, node, ends)
    stretch_passes_as_its_end(network, network.nodes[node].later[0], stops)
  }
}

// A tail can't leave a stretch partway, and can only start in one partway.
proof fn tail_keeps_to_stretch(network: Network, tail: [Size], node: Size) {
  require leads_to_latest(network, tail), runs_on(network, node)

  spec next = network.nodes[node].later[0]
  claim tail.has(node) == (tail.has(next) and tail[0] != next)
  claim every each in tail { each >= tail[0] }

  if tail.size > 1 { tail_keeps_to_stretch(network, tail[1..], node) }
}

proof fn route_keeps_to_stretch(network: Network, route: [Size], node: Size) {
  require is_route(network, route)
  decreases network.nodes.size - node
  claim route.has(node) == route.has(end_of(network, node))

  if runs_on(network, node) {
    tail_keeps_to_stretch(network, route, node)
    route_keeps_to_stretch(network, route, network.nodes[node].later[0])
  }
}

proof fn ends_stand_for_stops(network: Network, stops: [Size]) {
  spec ends = stops.map(stop => end_of(network, stop))
  claim routes_through_any(network, stops) == routes_through_any(network, ends)

  prove every route in all_routes(network) {
    passes_any(route, stops) == passes_any(route, ends)
  } by {
    lists_each_route_once(network, route)
    prove every at, stop in stops { route.has(stop) == route.has(ends[at]) } by {
      route_keeps_to_stretch(network, route, stop)
    }
  }
}
