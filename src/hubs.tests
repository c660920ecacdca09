import random
import ./model { Model }
import ./network { Network }
import ./samples { Sample, diamonds, field_of, paper_count }

test "each set's count is what listing the routes gives" (
  sample: Sample,
  drawn: List<[Bool; paper_count]>,
) {
  network = Network.of(sample.field())
  linked = network.by_rank().sorted().filter(node => not network.nodes[node].is_isolated())
  sets = drawn.first_items(6).map(is_in => linked.filter(node => is_in[node]))
  listed = Model.of(network)
  expect through_each(Routes.count(network), sets).map(count => "{count}")
    == sets.map(set => "{listed.through_any(set)}")
}

// One side of each diamond, where `tenths` in ten of them are taken.
fn drawn_sides(routes: Routes, edit rng: random.Rng, tenths: Int) -> List<Size> {
  network = routes.network
  sides = network.nodes.filter(node => node.later.size == 2).map(node => node.later[0])
  sides.filter(_ => rng.below(10) < tenths).sorted()
}

test "counts stay exact beyond 128 bits, and over several passes" {
  routes = Routes.count(Network.of(diamonds(130)))
  var rng = random.new(1), sets = List<List<Size>>()
  for tenths in 0..=10 { sets.push(drawn_sides(routes, edit rng, tenths)) }

  // Each side that a route must miss halves the number of those that are left.
  expected =
    sets.map(set => Nat.from_u64(2).pow(130).checked_sub(Nat.from_u64(2).pow(130 - set.size)))
  expect through_each(routes, sets) == expected.filter_map(count => count)
}

test "it's worthwhile for many sets of the same few nodes, and not for a few or for scattered ones" {
  routes = Routes.count(Network.of(diamonds(500)))
  var rng = random.new(1)
  sides = drawn_sides(routes, edit rng, 10)
  crowded = List.filled_by(
    100,
    n => List.filled_by(10, at => sides[at * 50]).filter(_ => rng.below(2) == 0),
  )
  expect is_worthwhile(routes, crowded)
  expect not is_worthwhile(routes, crowded[..2])
  expect not is_worthwhile(routes, List.filled_by(100, at => [sides[at], sides[at + 400]]))
  expect not is_worthwhile(routes, [])
}
