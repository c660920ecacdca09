// Splits a network into stretches that no route can enter or leave partway. All the nodes of a
// stretch are on the same routes, so its last node can stand for them.
import ./network { Network }

// Stretches are numbered backward, so a link out of one leads to a lower number.
pub data Stretches {
  ends: List<Size>,     // By stretch, its last node.
  of_node: List<Size>,  // By node, its stretch.
}

pub fn find(network: Network) -> Stretches {
  var ends = List<Size>(), of_node = List.filled(network.nodes.size, Size(0))
  for at, node in reverse network.nodes {
    if node.later is [next] and network.nodes[next].earlier.size == 1 {
      of_node[at] = of_node[next]
    } else {
      of_node[at] = ends.size
      ends.push(at)
    }
  }

  Stretches { ends, of_node }
}
