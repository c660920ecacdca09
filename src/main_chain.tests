import ./field { Field }
import ./model { Model }
import ./samples { Sample, diamonds, field_of }

fn main_chain_of(field: Field) -> Text {
  network = Network.of(field)
  chain = find(Routes.count(network)) else return "none"
  ids = chain.nodes.map(node => copy field.papers[network.nodes[node].rank()].id)
  "{ids.join(">")} {chain.total}"
}

test "the greatest total wins, though another chain starts with a heavier link" {
  field = field_of("a,1 b,2 c,3 d,3 w,2 x,3 y,4 z,5", "a>b>c b>d a>w>x>y>z")
  expect main_chain_of(field) == "a>w>x>y>z 4"
}

test "a tie goes to the earlier year, and then the first id, where the chains first differ" {
  expect main_chain_of(field_of("a,1 b,3 c,2 d,4", "a>b>d a>c>d")) == "a>c>d 2"
  expect main_chain_of(field_of("a,1 C,2 b,2 d,4", "a>C>d a>b>d")) == "a>b>d 2"
  expect main_chain_of(field_of("a,1 b,2 y,3 z,9", "b>y a>z")) == "a>z 1"
}

test "a field with no routes has no main chain" {
  expect main_chain_of(field_of("", "")) == "none"
  expect main_chain_of(field_of("a,1 b,1 c,2", "a>b>a")) == "none"
}

test "a total can be larger than 128 bits" {
  chain = find(Routes.count(Network.of(diamonds(200)))) else panic("there are routes")
  expect chain.total == Nat.from_u64(2).pow(199).mul(Nat.from_u64(400))
}

test "the main chain is first when all routes are sorted by total, year and id" (sample: Sample) {
  field = sample.field()
  network = Network.of(field)
  listed = Model.of(network)
  var ranked = List<(Int, List<(Int, Text)>)>()
  for route in listed.routes {
    var total = 0
    for at in 1..route.size { total += listed.along(route[at - 1], route[at]) }
    firsts = route.map(node => copy field.papers[network.nodes[node].papers[0]])
    ranked.push((-total, firsts.map(paper => (paper.year, copy paper.id))))
  }

  ranked.sort()
  expected = match ranked.first() {
    some((negated, papers)) => "{papers.map(paper => copy paper.1).join(">")} {-negated}"
    none => "none"
  }

  expect main_chain_of(field) == expected
}
