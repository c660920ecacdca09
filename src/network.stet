// The field as a network with no circles in it. Papers that cite each other in a circle share one
// node, and a link leads from a cited node to one that cites it, the way that ideas travel.
import graph
import ./field { Field }

// `earlier` and `later` have no repeats, and list their nodes by rank.
pub data Node {
  papers: List<Size>,   // Positions in the field's papers, in order. A group has several.
  earlier: List<Size>,  // The nodes that this one cites.
  later: List<Size>,    // The nodes that cite this one.
} where papers.size > 0

// Every link leads to a higher number, so one pass in either direction can follow them all.
pub data Network { nodes: List<Node> }
  where every at, node in nodes {
    every cited in node.earlier { cited < at }
  },
    every at, node in nodes {
      every citing in node.later { at < citing < nodes.size }
    }

pub fn Node.is_group(self) -> Bool { @papers.size > 1 }

// The lower rank wins a tie: the earlier year, and then the first id. A group has the rank of its
// first paper.
pub fn Node.rank(self) -> Size { @papers[0] }

// A paper that has no citations either way is on no route.
pub fn Node.is_isolated(self) -> Bool { @earlier.is_empty() and @later.is_empty() }

pub fn Node.starts_routes(self) -> Bool { @earlier.is_empty() and not @later.is_empty() }

pub fn Network.of(field: Field) -> Network {
  edges: List<(Int, Int)> = field.citations.map(each => (Int(each.citing), Int(each.cited)))
  cites = graph.Graph.from_edges(field.papers.size, edges)
    else panic("a field's citations are among its papers, and fewer than 2^30")

  // A component's number is above those of the components that it cites.
  components = cites.strongly_connected_components()
  var nodes = components.to_lists().map(members => {
    Node { papers: members.map(paper => Size(paper)).sorted(), earlier: [], later: [] }
  })

  for citation in field.citations {
    citing = components.labels[citation.citing]
    cited = components.labels[citation.cited]
    if citing == cited { continue }
    nodes[citing].earlier.push(cited)
    nodes[cited].later.push(citing)
  }

  ranks = nodes.map(node => node.rank())
  for edit node in nodes {
    sort_without_repeats(edit node.earlier, ranks)
    sort_without_repeats(edit node.later, ranks)
  }

  Network { nodes }
}

fn sort_without_repeats(edit nodes: List<Size>, ranks: [Size]) {
  nodes.sort_by_int(node => ranks[node])
  nodes.dedup()
}

// Returns all the nodes, by rank.
pub fn Network.by_rank(self) -> List<Size> {
  List.filled_by(@nodes.size, node => Size(node)).sorted_by(node => @nodes[node].rank())
}
