import ./model { Model }
import ./samples { PaperNumber, Sample, diamonds, field_of }

test "every count is what listing the routes gives" (sample: Sample) {
  network = Network.of(sample.field())
  listed = Model.of(network)
  routes = Routes.count(network)
  expect "{routes.in_all()}" == "{listed.routes.size}"
  for at, node in network.nodes {
    expect "{routes.through(at)}" == "{listed.through(at)}"
    for next in node.later {
      expect "{routes.along(at, next)}" == "{listed.along(at, next)}"
    }
  }
}

test "counts stay exact beyond 128 bits" {
  routes = Routes.count(Network.of(diamonds(200)))
  expect "{routes.in_all()}" == "1606938044258990275541962092341162602522202993782792835301376"
  expect routes.along(0, routes.network.nodes[0].later[0]) == Nat.from_u64(2).pow(199)
}

test "no papers, a lone paper and a lone circle have no routes" {
  field = each(field_of("", ""), field_of("a,1", "a>a"), field_of("a,1 b,1", "a>b>a"))
  expect Routes.count(Network.of(field)).in_all().is_zero()
}

test "a route through several of the nodes counts once" (
  sample: Sample,
  papers: List<PaperNumber>,
) {
  network = Network.of(sample.field())
  stops = papers.first_items(4).map(paper => network.node_of[paper])
  expect "{Routes.count(network).through_any(stops)}" == "{Model.of(network).through_any(stops)}"
}

test "the routes through several nodes stay exact beyond 128 bits" {
  field = diamonds(200)
  routes = Routes.count(Network.of(field))
  stops =
    ["a3", "b90", "a199"].map(id => routes.network.node_of[field.find(id) else panic("listed")])
  expect routes.through_any(stops) == Nat.from_u64(7).shl(197)
}
