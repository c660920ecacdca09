// Why the list has each route once.
part of listing

proof fn each_after_keeps_counts(first: Size, rests: [List<Size>], nodes: List<Size>) {
  claim each_after(first, rests).count_of(nodes)
    == if nodes.size > 0 and nodes[0] == first { rests.count_of(nodes[1..]) } else { 0 }

  if rests.last() is some(last) {
    each_after_keeps_counts(first, rests[..rests.size - 1], nodes)
  }
}

proof fn tails_has_each_once(network: Network, node: Size, nodes: List<Size>) {
  require node < network.nodes.size
  decreases (network.nodes.size - node, 1, 0)
  claim tails(network, node).count_of(nodes)
    == Int(leads_to_latest(network, nodes) and nodes[0] == node)

  links = network.nodes[node].later.size
  if links > 0 { tails_by_has_each_once(network, node, links, nodes) }
}

proof fn tails_by_has_each_once(network: Network, node: Size, links: Int, nodes: List<Size>) {
  require node < network.nodes.size, 0 <= links <= network.nodes[node].later.size
  decreases (network.nodes.size - node, 0, links)
  claim tails_by(network, node, links).count_of(nodes) == Int(
    nodes.size > 1
      and nodes[0] == node
      and network.nodes[node].later[..links].has(nodes[1])
      and leads_to_latest(network, nodes[1..])
  )

  if links > 0 {
    next = network.nodes[node].later[links - 1]
    tails_by_has_each_once(network, node, links - 1, nodes)
    each_after_keeps_counts(node, tails(network, next), nodes)
    if nodes.size > 0 { tails_has_each_once(network, next, nodes[1..]) }
  }
}

proof fn routes_from_has_each_once(network: Network, count: Int, nodes: List<Size>) {
  require 0 <= count <= network.nodes.size
  claim routes_from(network, count).count_of(nodes)
    == Int(is_route(network, nodes) and nodes[0] < count)

  if count > 0 {
    routes_from_has_each_once(network, count - 1, nodes)
    tails_has_each_once(network, count - 1, nodes)
  }
}
