import ./model { Model }
import ./samples { Sample, diamonds, field_of }

test "every count is what listing the routes gives" (sample: Sample) {
  network = Network.of(sample.field())
  listed = Model.of(network)
  routes = Routes.count(network)
  expect "{routes.in_all()}" == "{listed.routes.size}"
  for at, node in network.nodes {
    expect "{routes.through(at)}" == "{listed.through(at)}"
    for next in node.later {
      expect "{routes.along(at, next)}" == "{listed.along(at, next)}"
    }
  }
}

test "counts stay exact beyond 128 bits" {
  routes = Routes.count(Network.of(diamonds(200)))
  expect "{routes.in_all()}" == "1606938044258990275541962092341162602522202993782792835301376"
  expect routes.along(0, routes.network.nodes[0].later[0]) == Nat.from_u64(2).pow(199)
}

test "no papers, a lone paper and a lone circle have no routes" {
  field = each(field_of("", ""), field_of("a,1", "a>a"), field_of("a,1 b,1", "a>b>a"))
  expect Routes.count(Network.of(field)).in_all().is_zero()
}
