// A slow model of the spec, which lists every route and then counts them one by one.
import ./network { Network }

pub data Model { routes: List<List<Size>> }

pub fn Model.of(network: Network) -> Model {
  var routes = List<List<Size>>(), unfinished = List<List<Size>>()
  for at, node in network.nodes {
    if node.earlier.is_empty() { unfinished.push([at]) }
  }

  while unfinished.pop() is some(route) {
    later = network.nodes[route[route.size - 1]].later
    if later.is_empty() and route.size > 1 { routes.push(route) }
    for next in later { unfinished.push(route + [next]) }
  }

  Model { routes }
}

pub fn Model.along(self, cited: Int, citing: Int) -> Int {
  @routes.count(
    route => route.find_where(node => node == cited) is some(at)
      and route.get(at + 1) is some(next)
      and next == citing
  )
}

pub fn Model.through(self, node: Size) -> Int { @routes.count(route => route.has(node)) }

pub fn Model.through_any(self, nodes: [Size]) -> Int {
  @routes.count(route => nodes.any(node => route.has(node)))
}
