import ./samples { Sample, field_of, node_with, paper_count }

test "a circle is one node, and its citations of one paper are one link" {
  network = Network.of(field_of("a,1 b,2 c,2 d,3 e,4", "a>b>c>d>b a>c c>e d>e"))
  expect network.nodes == [
    Node { papers: [0], earlier: [], later: [1] },
    Node { papers: [1, 2, 3], earlier: [0], later: [2] },
    Node { papers: [4], earlier: [1], later: [] },
  ]
}

test "two papers share a node exactly when each leads to the other" (sample: Sample) {
  field = sample.field()
  var leads = [[false; paper_count]; paper_count]
  for paper in 0..paper_count { leads[paper][paper] = true }
  for citation in field.citations { leads[citation.cited][citation.citing] = true }
  for via in 0..paper_count {
    for a in 0..paper_count {
      for b in 0..paper_count {
        if leads[a][via] and leads[via][b] { leads[a][b] = true }
      }
    }
  }

  network = Network.of(field)
  expect network.nodes.sum(node => node.papers.size) == paper_count
  for a in 0..paper_count {
    for b in 0..paper_count {
      expect (node_with(network, a) == node_with(network, b)) == (leads[a][b] and leads[b][a])
    }
  }
}

test "two nodes are linked once if one cites the other, and otherwise not" (sample: Sample) {
  field = sample.field()
  network = Network.of(field)
  for from, cited in network.nodes {
    expect cited.later.map(node => network.nodes[node].rank()).is_sorted()
    expect cited.earlier.map(node => network.nodes[node].rank()).is_sorted()
    for to, citing in network.nodes {
      is_cited = field.citations.any(c => cited.papers.has(c.cited) and citing.papers.has(c.citing))
      links = if is_cited and from != to { 1 } else { 0 }
      expect cited.later.count(node => node == to) == links
      expect citing.earlier.count(node => node == from) == links
    }
  }
}
