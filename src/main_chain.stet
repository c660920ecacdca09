// Finds the main chain: the route whose links' counts add up to the most.
import big { Nat }
import ./listing { is_route, leads_to_latest, routes_along }
import ./network { Network }
import ./routes { Routes }

part proofs/main_chain

// Each node is cited by the next, and `total` adds up the counts of those links.
pub data Chain { nodes: List<Size>, total: Nat }

pub data WeightedNode { node: Size, weight: Nat }

pub spec fn total_count(network: Network, nodes: [Size]) -> Int {
  if nodes.size < 2 { return 0 }
  routes_along(network, nodes[0], nodes[1]) + total_count(network, nodes[1..])
}

spec fn ranks_first(network: Network, a: Size, b: Size) -> Bool {
  max(a, b) < network.nodes.size and network.nodes[a].papers[0] <= network.nodes[b].papers[0]
}

// The stated order for ties: the first place where two chains differ goes to the lower rank.
spec fn wins_tie(network: Network, a: [Size], b: [Size]) -> Bool {
  if a.is_empty() or b.is_empty() { return a.size == b.size }
  if a[0] == b[0] { wins_tie(network, a[1..], b[1..]) } else { ranks_first(network, a[0], b[0]) }
}

pub spec fn is_preferred(network: Network, a: [Size], b: [Size]) -> Bool {
  total_count(network, a) > total_count(network, b)
    or (total_count(network, a) == total_count(network, b) and wins_tie(network, a, b))
}

// Whether it's a route with the right total, and is preferred to every route.
pub spec fn is_main_chain(network: Network, chain: Chain) -> Bool {
  is_route(network, chain.nodes)
    and chain.total.value() == total_count(network, chain.nodes)
    and every other: List<Size> {
      if is_route(network, other) { is_preferred(network, chain.nodes, other) }
    }
}

// Returns none if there are no routes.
pub fn find(routes: Routes) -> Chain? {
  claim if result is some(chain) {
    is_main_chain(routes.network, chain)
  } else {
    every other: List<Size> { not is_route(routes.network, other) }
  }

  steps = best_steps(routes)
  first = best_start(routes.network, steps)
  prove every other: List<Size> {
    if is_route(routes.network, other) {
      first is some(start) and is_preferred(routes.network, followed(steps, start), other)
    }
  } by {
    best_start_wins(routes.network, steps, first, other)
  }

  start = try first
  proof steps_make_a_chain(routes.network, steps, start)
  Chain { nodes: follow(steps, start), total: steps[start].total }
}

// The best way on from a node: where it goes next, and its total from here to its end.
data Step { next: Size?, total: Nat }

fn best_steps(routes: Routes) -> List<Step> {
  claim are_best_steps(routes.network, result)

  network = routes.network
  var steps = List.filled(network.nodes.size, Step { next: none, total: Nat.zero() })
  for at in reverse 0..network.nodes.size {
    invariant every done in at..steps.size { is_best_step(network, steps, done, steps[done]) }

    steps[at] = best_step(routes, steps, at)
  }

  steps
}

fn best_step(routes: Routes, steps: [Step], from: Size) -> Step {
  require from < steps.size, steps.size == routes.network.nodes.size
  claim is_best_step(routes.network, steps, from, result)

  var best: WeightedNode? = none
  later = routes.network.nodes[from].later
  for at, node in later {
    invariant if best is some(leader) {
      later.has(leader.node)
        and leader.weight.value() == total_by(routes.network, steps, from, leader.node)
        and every i in 0..at {
          is_ahead(
            routes.network,
            leader.node,
            leader.weight.value(),
            later[i],
            total_by(routes.network, steps, from, later[i]),
          )
        }
    } else {
      at == 0
    }

    weight = routes.along(from, node).add(steps[node].total)
    keep_heavier(routes.network, edit best, WeightedNode { node, weight })
  }

  chosen = best else return Step { next: none, total: Nat.zero() }
  Step { next: chosen.node, total: chosen.weight }
}

fn best_start(network: Network, steps: [Step]) -> Size? {
  require steps.size == network.nodes.size
  claim is_best_start(network, steps, result, steps.size)

  var best: WeightedNode? = none
  for at, node in network.nodes {
    invariant if best is some(leader) {
      is_best_start(network, steps, leader.node, at) and leader.weight == steps[leader.node].total
    } else {
      is_best_start(network, steps, none, at)
    }

    if node.starts_routes() {
      keep_heavier(network, edit best, WeightedNode { node: at, weight: steps[at].total })
    }
  }

  best?.node
}

fn follow(steps: [Step], start: Size) -> List<Size> {
  proved require start < steps.size and steps_go_forward(steps)
  claim result == followed(steps, start)

  var nodes = List<Size>(), node = start
  loop {
    // The nodes so far and those that remain make up the whole chain.
    invariant node < steps.size and nodes + followed(steps, node) == followed(steps, start)

    nodes.push(node)
    node = steps[node].next else return nodes
  }
}

// Makes `candidate` the best if it's heavier, or as heavy and of lower rank.
pub fn keep_heavier(network: Network, edit best: WeightedNode?, take candidate: WeightedNode) {
  if best is some(leader) {
    order = candidate.weight.compare(leader.weight)
    if order < 0 { return }
    if order == 0 and network.nodes[leader.node].rank() <= network.nodes[candidate.node].rank() {
      return
    }
  }

  best = candidate
}
