// Why multiplying the ways in by the ways on gives what listing the routes would.
part of routes

proof fn ways_on_counts_tails(network: Network, node: Int) {
  decreases (network.nodes.size - node, 1, 0)
  require 0 <= node < network.nodes.size
  claim tails(network, node).size == ways_on(network, node)

  ways_on_by_counts_tails(network, node, network.nodes[node].later.size)
}

proof fn ways_on_by_counts_tails(network: Network, node: Int, links: Int) {
  decreases (network.nodes.size - node, 0, links)
  require 0 <= node < network.nodes.size, 0 <= links <= network.nodes[node].later.size
  claim tails_by(network, node, links).size == ways_on_by(network, node, links)

  if links > 0 { ways_on_by_counts_tails(network, node, links - 1) }
}

proof fn ways_in_adds_up(network: Network, node: Int, links: Int) {
  require 0 <= node < network.nodes.size, 0 <= links <= network.nodes[node].earlier.size
  claim ways_in_by(network, node, links)
    == network.nodes[node].earlier[..links].sum(cited => ways_in(network, cited))
}

// A sum over some nodes, times a factor, as a sum over all the nodes below `count`.
proof fn spread_sum(
  nodes: [Size],
  count: Size,
  factor: Int,
  f: fn(Int) -> Int,
  cell: fn(Int) -> Int,
) {
  require has_no_repeats(nodes)
  require every node in 0..count {
    cell(node) == if nodes.has(node) { factor * f(node) } else { 0 }
  }

  claim range_list(0, count).sum(cell)
    == factor * nodes.sum(node => if node < count { f(node) } else { 0 })

  if count > 0 {
    spread_sum(nodes, count - 1, factor, f, cell)
    if nodes.find_where(node => node == count - 1) is some(at) {
      sum_differs_at(
        nodes,
        at,
        node => if node < count { f(node) } else { 0 },
        node => if node < count - 1 { f(node) } else { 0 },
      )
    } else {
      sum_same(
        nodes,
        node => if node < count { f(node) } else { 0 },
        node => if node < count - 1 { f(node) } else { 0 },
      )
    }
  }
}

spec fn is_earliest(network: Network, node: Int) -> Bool {
  0 <= node < network.nodes.size and network.nodes[node].earlier.is_empty()
}

spec fn later(network: Network, node: Int) -> [Size] {
  if 0 <= node < network.nodes.size { network.nodes[node].later } else { [] }
}

spec fn earlier(network: Network, node: Int) -> [Size] {
  if 0 <= node < network.nodes.size { network.nodes[node].earlier } else { [] }
}

// Say that an amount is put in at each node, and each node gathers what those that cite it have.
// Then the earliest nodes get each amount once for each way in. The proof adds up a table that has
// a cell for each link, by `later` and then by `earlier`, which is why they have to mirror each
// other.
proof fn each_gathered_for_each_way_in(
  network: Network,
  amount: fn(Int) -> Int,
  has: fn(Int) -> Int,
) {
  require every node in 0..network.nodes.size {
    has(node) == later(network, node).sum(next => has(next)) + amount(node)
  }

  claim range_list(0, network.nodes.size)
      .sum(node => if is_earliest(network, node) { has(node) } else { 0 })
    == range_list(0, network.nodes.size).sum(node => ways_in(network, node) * amount(node))

  count = network.nodes.size
  all = range_list(0, count)
  prove every from in 0..count {
    ways_in(network, from) * has(from) - ways_in(network, from) * amount(from)
      == all.sum(to => if is_link(network, from, to) {
        ways_in(network, from) * has(to)
      } else {
        0
      })
  } by {
    spread_sum(
      later(network, from),
      count,
      ways_in(network, from),
      has,
      to => if is_link(network, from, to) { ways_in(network, from) * has(to) } else { 0 },
    )
  }

  prove every to in 0..count {
    ways_in(network, to) * has(to) - (if is_earliest(network, to) { has(to) } else { 0 })
      == all.sum(from => if is_link(network, from, to) {
        ways_in(network, from) * has(to)
      } else {
        0
      })
  } by {
    ways_in_adds_up(network, to, earlier(network, to).size)
    spread_sum(
      earlier(network, to),
      count,
      has(to),
      from => ways_in(network, from),
      from => if is_link(network, from, to) { ways_in(network, from) * has(to) } else { 0 },
    )
  }

  sum_by_rows_or_columns(
    all,
    all,
    (from, to) => if is_link(network, from, to) { ways_in(network, from) * has(to) } else { 0 },
    from => ways_in(network, from) * has(from) - ways_in(network, from) * amount(from),
    to => ways_in(network, to) * has(to) - (if is_earliest(network, to) { has(to) } else { 0 }),
  )
}

// The same, with an amount at just one node.
proof fn gathered_once_for_each_way_in(
  network: Network,
  source: Int,
  amount: Int,
  has: fn(Int) -> Int,
) {
  require 0 <= source < network.nodes.size
  require every node in 0..network.nodes.size {
    has(node)
      == later(network, node).sum(next => has(next)) + if node == source { amount } else { 0 }
  }

  claim range_list(0, network.nodes.size)
      .sum(node => if is_earliest(network, node) { has(node) } else { 0 })
    == ways_in(network, source) * amount

  each_gathered_for_each_way_in(network, node => if node == source { amount } else { 0 }, has)
  sum_differs_at(
    range_list(0, network.nodes.size),
    source,
    node => ways_in(network, node) * (if node == source { amount } else { 0 }),
    _ => 0,
  )
}

spec fn tails_along(network: Network, node: Int, cited: Int, citing: Int) -> Int {
  tails(network, node).count(tail => uses_link(tail, cited, citing))
}

proof fn each_after_along(first: Size, next: Size, rests: [List<Size>], cited: Int, citing: Int) {
  require first < next, every rest in rests { starts_at(rest, next) }
  claim each_after(first, rests).count(tail => uses_link(tail, cited, citing))
    == rests.count(tail => uses_link(tail, cited, citing))
      + if first == cited and next == citing { rests.size } else { 0 }

  if rests.last() is some(last) {
    each_after_along(first, next, rests[..rests.size - 1], cited, citing)
  }
}

proof fn tails_by_along(network: Network, node: Int, links: Int, cited: Int, citing: Size) {
  require 0 <= node < network.nodes.size, 0 <= links <= network.nodes[node].later.size
  claim tails_by(network, node, links).count(tail => uses_link(tail, cited, citing))
    == later(network, node)[..links].sum(next => tails_along(network, next, cited, citing))
      + if node == cited and later(network, node)[..links].has(citing) {
        ways_on(network, citing)
      } else {
        0
      }

  if links > 0 {
    next = network.nodes[node].later[links - 1]
    tails_by_along(network, node, links - 1, cited, citing)
    each_after_along(node, next, tails(network, next), cited, citing)
    ways_on_counts_tails(network, next)
  }
}

proof fn routes_from_along(network: Network, count: Int, cited: Int, citing: Int) {
  require 0 <= count <= network.nodes.size
  claim routes_from(network, count).count(route => uses_link(route, cited, citing))
    == range_list(0, count).sum(node => if is_earliest(network, node) {
      tails_along(network, node, cited, citing)
    } else {
      0
    })

  if count > 0 { routes_from_along(network, count - 1, cited, citing) }
}

proof fn product_counts_routes_along(network: Network, cited: Size, citing: Size) {
  claim if later(network, cited).has(citing) {
    routes_along(network, cited, citing) == ways_in(network, cited) * ways_on(network, citing)
  }

  if later(network, cited).has(citing) {
    prove every node in 0..network.nodes.size {
      tails_along(network, node, cited, citing)
        == later(network, node).sum(next => tails_along(network, next, cited, citing))
          + if node == cited { ways_on(network, citing) } else { 0 }
    } by {
      tails_by_along(network, node, later(network, node).size, cited, citing)
    }

    gathered_once_for_each_way_in(
      network,
      cited,
      ways_on(network, citing),
      node => tails_along(network, node, cited, citing),
    )
    routes_from_along(network, network.nodes.size, cited, citing)
  }
}

spec fn tails_through(network: Network, node: Int, stop: Size) -> Int {
  tails(network, node).count(tail => tail.has(stop))
}

proof fn each_after_through(first: Size, next: Size, rests: [List<Size>], stop: Size) {
  require first < next, every rest in rests { starts_at(rest, next) }
  claim each_after(first, rests).count(tail => tail.has(stop))
    == rests.count(tail => tail.has(stop)) + if first == stop { rests.size } else { 0 }

  if rests.size > 0 {
    each_after_through(first, next, rests[..rests.size - 1], stop)
  }
}

proof fn tails_by_through(network: Network, node: Int, links: Int, stop: Size) {
  require 0 <= node < network.nodes.size, 0 <= links <= network.nodes[node].later.size
  claim tails_by(network, node, links).count(tail => tail.has(stop))
    == later(network, node)[..links].sum(next => tails_through(network, next, stop))
      + if node == stop { ways_on_by(network, node, links) } else { 0 }

  if links > 0 {
    next = network.nodes[node].later[links - 1]
    tails_by_through(network, node, links - 1, stop)
    each_after_through(node, next, tails(network, next), stop)
    ways_on_counts_tails(network, next)
  }
}

// An isolated node is a tail of its own, but not a route.
proof fn routes_from_through(network: Network, count: Int, stop: Size) {
  require 0 <= count <= network.nodes.size
  claim routes_from(network, count).count(route => route.has(stop))
    == range_list(0, count).sum(node => if is_earliest(network, node) {
      tails_through(network, node, stop)
    } else {
      0
    }) - if stop < count and network.nodes[stop].is_isolated() { 1 } else { 0 }

  if count > 0 { routes_from_through(network, count - 1, stop) }
}

proof fn product_counts_routes_through(network: Network, stop: Size) {
  claim if stop < network.nodes.size {
    routes_through(network, stop)
      == if network.nodes[stop].is_isolated() {
        0
      } else {
        ways_in(network, stop) * ways_on(network, stop)
      }
  }

  if stop < network.nodes.size {
    prove every node in 0..network.nodes.size {
      tails_through(network, node, stop)
        == later(network, node).sum(next => tails_through(network, next, stop))
          + if node == stop { ways_on(network, stop) } else { 0 }
    } by {
      tails_by_through(network, node, later(network, node).size, stop)
    }

    gathered_once_for_each_way_in(
      network,
      stop,
      ways_on(network, stop),
      node => tails_through(network, node, stop),
    )
    routes_from_through(network, network.nodes.size, stop)
  }
}
