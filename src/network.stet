// The field as a network with no circles in it. Papers that cite each other in a circle share one
// node, and a link leads from a cited node to one that cites it, the way that ideas travel.
import graph
import ./field { Citation, Field }

pub data Node {
  papers: List<Size>,   // Positions in the field's papers, in order. A group has several.
  earlier: List<Size>,  // The nodes that this one cites, by rank.
  later: List<Size>,    // The nodes that cite this one, by rank.
} where papers.size > 0

// Every link leads to a higher number, so one pass in either direction can follow them all.
pub type Network {
  pub readonly nodes: List<Node>,
  pub readonly node_of: List<Size>,  // By paper.
}
  where every at, node in nodes {
    every cited in node.earlier { cited < at }
  },
    every at, node in nodes {
      every citing in node.later { at < citing < nodes.size }
    }
  claim share_out_papers(@nodes, @node_of)
  claim links_mirror(@nodes)
  claim every node in @nodes { has_no_repeats(node.earlier) and has_no_repeats(node.later) }

// Each paper is in just the node that `node_of` names, and a node's papers are in order.
spec fn share_out_papers(nodes: [Node], node_of: [Size]) -> Bool {
  (every paper, node in node_of { node < nodes.size and nodes[node].papers.has(paper) })
    and every at, node in nodes {
      node.papers.is_sorted()
        and has_no_repeats(node.papers)
        and every paper in node.papers { paper < node_of.size and node_of[paper] == at }
    }
}

spec fn links_mirror(nodes: [Node]) -> Bool {
  every cited in 0..nodes.size {
    every citing in 0..nodes.size {
      nodes[cited].later.has(citing) == nodes[citing].earlier.has(cited)
    }
  }
}

pub spec fn has_no_repeats(items: [Size]) -> Bool {
  every j in 0..items.size {
    every i in 0..j { items[i] != items[j] }
  }
}

// Whether a paper in the node `citing` cites one in the node `cited`, which is another node.
pub spec fn is_cited_by(citations: [Citation], node_of: [Size], cited: Int, citing: Int) -> Bool {
  cited != citing and any each in citations {
    max(each.cited, each.citing) < node_of.size
      and node_of[each.cited] == cited
      and node_of[each.citing] == citing
  }
}

// Whether the network has the field's papers, and its links are just the field's citations.
pub spec fn is_network_of(network: Network, field: Field) -> Bool {
  network.node_of.size == field.papers.size and every cited in 0..network.nodes.size {
    every citing in 0..network.nodes.size {
      network.nodes[cited].later.has(citing)
        == is_cited_by(field.citations, network.node_of, cited, citing)
    }
  }
}

pub spec fn is_link(network: Network, cited: Int, citing: Int) -> Bool {
  0 <= cited < network.nodes.size
    and 0 <= citing < network.nodes.size
    and network.nodes[cited].later.has(citing)
}

// Whether each of these nodes is cited by the next.
pub spec fn are_linked(network: Network, nodes: [Size]) -> Bool {
  every at in 1..nodes.size { is_link(network, nodes[at - 1], nodes[at]) }
}

pub fn Node.is_group(self) -> Bool { @papers.size > 1 }

// The lower rank wins a tie: the earlier year, and then the first id. A group has the rank of its
// first paper.
pub fn Node.rank(self) -> Size { @papers[0] }

// A paper that has no citations either way is on no route.
pub fn Node.is_isolated(self) -> Bool { @earlier.is_empty() and @later.is_empty() }

pub fn Node.starts_routes(self) -> Bool { @earlier.is_empty() and not @later.is_empty() }

pub fn Network.of(field: Field) -> Network {
  claim is_network_of(result, field)

  edges: List<(Int, Int)> = field.citations.map(each => (Int(each.citing), Int(each.cited)))
  cites = graph.Graph.from_edges(field.papers.size, edges)
    else panic("a field's citations are among its papers, and fewer than 2^30")

  // A component's number is above those of the components that it cites.
  components = cites.strongly_connected_components()
  node_of = components.labels.map(label => Size(label))
  var nodes = unlinked_nodes(node_of, components.count)
  add_links(edit nodes, field.citations, node_of)
  sort_links(edit nodes)
  Network { nodes, node_of }
}

fn unlinked_nodes(node_of: [Size], count: Size) -> List<Node> {
  claim share_out_papers(result, node_of)
  claim every node in result { node.earlier.is_empty() and node.later.is_empty() }

  var members = List.filled(count, List<Size>())
  for paper, node in node_of {
    invariant members.size == count
    invariant every done in 0..paper { node_of[done] < count and members[node_of[done]].has(done) }
    invariant every at, papers in members {
      papers.is_sorted()
        and has_no_repeats(papers)
        and every done in papers { done < paper and node_of[done] == at }
    }

    members[node].push(paper)
  }

  members.map(papers => Node { papers, earlier: [], later: [] })
}

spec fn have_links_of(nodes: [Node], citations: [Citation], node_of: [Size]) -> Bool {
  every at, node in nodes {
    every other: Size {
      node.earlier.has(other) == is_cited_by(citations, node_of, other, at)
        and node.later.has(other) == is_cited_by(citations, node_of, at, other)
    }
  }
}

fn add_links(edit nodes: List<Node>, citations: [Citation], node_of: [Size]) {
  proved require every node in nodes { node.earlier.is_empty() and node.later.is_empty() }
  claim nodes.size == old nodes.size,
    every at, node in nodes { node.papers == (old nodes)[at].papers }
  claim have_links_of(nodes, citations, node_of)

  for citation in citations {
    citing = node_of[citation.citing]
    cited = node_of[citation.cited]
    if citing == cited { continue }
    nodes[citing].earlier.push(cited)
    nodes[cited].later.push(citing)
  }
}

spec fn same_members(a: [Size], b: [Size]) -> Bool {
  every item: Size { a.has(item) == b.has(item) }
}

spec fn is_tidied(node: Node, was: Node) -> Bool {
  node.papers == was.papers
    and same_members(node.earlier, was.earlier)
    and has_no_repeats(node.earlier)
    and same_members(node.later, was.later)
    and has_no_repeats(node.later)
}

fn sort_links(edit nodes: List<Node>) {
  proved require every j in 0..nodes.size {
    every i in 0..j { nodes[i].papers[0] != nodes[j].papers[0] }
  }

  proved require every node in nodes {
    every other in node.earlier { other < nodes.size }
  }

  proved require every node in nodes {
    every other in node.later { other < nodes.size }
  }

  claim nodes.size == old nodes.size, every at, node in nodes { is_tidied(node, (old nodes)[at]) }

  ranks = nodes.map(node => node.rank())
  for edit node in nodes {
    sort_without_repeats(edit node.earlier, ranks)
    sort_without_repeats(edit node.later, ranks)
  }
}

fn sort_without_repeats(edit nodes: List<Size>, ranks: [Size]) {
  proved require has_no_repeats(ranks), every node in nodes { node < ranks.size }
  claim same_members(nodes, old nodes), has_no_repeats(nodes)

  nodes.sort_by_int(node => ranks[node])
  nodes.dedup()
}

// Returns all the nodes, by rank.
pub fn Network.by_rank(self) -> List<Size> {
  claim every node: Size { result.has(node) == (node < @nodes.size) }
  claim has_no_repeats(result)

  List.filled_by(@nodes.size, node => Size(node)).sorted_by(node => @nodes[node].rank())
}
