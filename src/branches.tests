import ./field { Field }
import ./model { Model }
import ./network { Network }
import ./samples { Sample, field_of }

// Writes each branch with the nodes that it leaves and joins in brackets.
fn branches_of(field: Field, count: Size) -> List<Text> {
  routes = Routes.count(Network.of(field))
  main = main_chain.find(routes) else panic("there are routes")
  strongest(routes, main, count).map(branch => {
    ids = branch.chain().nodes.map(node => {
      id = field.papers[routes.network.nodes[node].rank()].id
      if branch.own.has(node) { "{id}" } else { "[{id}]" }
    })

    "{ids.join(">")} {branch.total}"
  })
}

expect [0, 25, 26, 701, 702].map(at => letter(at)) == ["A", "Z", "AA", "ZZ", "AAA"]

test "a branch may rejoin, die out, come from elsewhere or stay apart" {
  field = field_of(
    "a,1 b,2 c,3 d,4 e,5 f,6 r,3 s,4 dies,3 enters,4 x,1 y,2 lone,1",
    "a>b>c>d>e>f a>r>s>e b>dies enters>e x>y",
  )

  expect branches_of(field, 9) == ["[a]>r>s>[e] 3", "x>y 1", "[b]>dies 1", "enters>[e] 1"]
  expect branches_of(field, 1) == ["[a]>r>s>[e] 3"]
  expect branches_of(field, 0).is_empty()
}

test "a branch may hang from a stronger one" {
  field = field_of("a,1 b,2 c,3 d,4 e,5 f,6 r,2 s,3 t,4", "a>b>c>d>e>f a>r>s>f r>t>f")
  expect branches_of(field, 9) == ["[a]>r>s>[f] 4", "[r]>t>[f] 2"]
}

// Follows the rule a step at a time, with counts that come from listing the routes.
fn trace_by_hand(network: Network, listed: Model, shown: [Size], seed: Size) -> (List<Size>, Int) {
  var nodes: List<Size> = [seed], total = 0
  while not shown.has(nodes[0]) {
    first = nodes[0]
    cited = network.nodes[first].earlier.min_by(
      node => (-listed.along(node, first), network.nodes[node].papers[0])
    ) else break
    total += listed.along(cited, first)
    nodes.insert(0, cited)
  }

  while not shown.has(nodes[nodes.size - 1]) {
    last = nodes[nodes.size - 1]
    citing = network.nodes[last].later.min_by(
      node => (-listed.along(last, node), network.nodes[node].papers[0])
    ) else break
    total += listed.along(last, citing)
    nodes.push(citing)
  }

  (nodes, total)
}

test "each branch is the strongest that's left, until each node is shown once" (sample: Sample) {
  network = Network.of(sample.field())
  listed = Model.of(network)
  routes = Routes.count(network)
  main = main_chain.find(routes) else return
  var shown = copy main.nodes
  for branch in strongest(routes, main, 99) {
    seeds = network.by_rank().filter(node => not shown.has(node))
    traces = seeds.map(seed => trace_by_hand(network, listed, shown, seed))
    (nodes, total) = traces.sorted_by(traced => -traced.1)[0]
    expect branch.chain().nodes == nodes
    expect "{branch.total}" == "{total}"
    shown.extend(branch.own)
  }

  for node in 0..network.nodes.size {
    expect shown.count(each => each == node) == min(listed.through(node), 1)
  }
}
