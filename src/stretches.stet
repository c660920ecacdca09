// Splits a network into stretches that no route can enter or leave partway. All the nodes of a
// stretch are on the same routes, so its last node can stand for them.
import ./network { Network }

// Stretches are numbered backward, so a link out of one leads to a lower number.
pub data Stretches {
  ends: List<Size>,     // By stretch, its last node.
  of_node: List<Size>,  // By node, its stretch.
}

// The last node of this one's stretch.
pub spec fn end_of(network: Network, node: Size) -> Size {
  decreases network.nodes.size - node
  claim result >= node, if node < network.nodes.size { result < network.nodes.size }

  if runs_on(network, node) { end_of(network, network.nodes[node].later[0]) } else { node }
}

// Whether the node has just one link onward, and that's the only way in to the next.
pub spec fn runs_on(network: Network, node: Size) -> Bool {
  node < network.nodes.size
    and network.nodes[node].later.size == 1
    and network.nodes[network.nodes[node].later[0]].earlier.size == 1
}

// Whether these are the stretches of the nodes from `first` up.
pub spec fn are_stretches(network: Network, ends: [Size], of_node: [Size], first: Size) -> Bool {
  of_node.size == network.nodes.size
    and (every node in first..of_node.size {
      of_node[node] < ends.size and ends[of_node[node]] == end_of(network, node)
    })
    and (every end in ends { first <= end < of_node.size })
    and every j in 0..ends.size {
      every i in 0..j { ends[i] > ends[j] }
    }
}

pub fn find(network: Network) -> Stretches {
  claim are_stretches(network, result.ends, result.of_node, 0)

  var ends = List<Size>(), of_node = List.filled(network.nodes.size, Size(0))
  for at, node in reverse network.nodes {
    invariant are_stretches(network, ends, of_node, at)

    if node.later is [next] and network.nodes[next].earlier.size == 1 {
      of_node[at] = of_node[next]
    } else {
      of_node[at] = ends.size
      ends.push(at)
    }
  }

  Stretches { ends, of_node }
}
