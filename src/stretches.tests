import ./samples { field_of }

test "a stretch ends where routes part, and before they meet" {
  field = field_of("a,1 b,2 c,3 d,4 e,5 f,6 g,7 lone,8", "a>b>c>d>f>g b>e>f")
  network = Network.of(field)
  found = find(network)
  ends = network.node_of.map(node => network.nodes[found.ends[found.of_node[node]]].rank())
  expect ends.map(paper => copy field.papers[paper].id)
    == ["b", "b", "d", "d", "e", "g", "g", "lone"]
}
