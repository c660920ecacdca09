// Finds the side branches. From any paper that isn't shown yet, a branch follows the heaviest link
// back and the heaviest link forward, until it meets a paper that is shown or runs out of links.
// The strongest branch is the one with the greatest total count.
import big { Nat }
import ./main_chain { WeightedNode, Chain, keep_heavier }
import ./network { Network, are_linked, is_link }
import ./routes { Routes }

pub data Branch {
  leaves: Size?,    // Where it leaves the main chain or a stronger branch, if it does.
  own: List<Size>,  // The nodes that it adds.
  joins: Size?,     // Where it joins one of them, if it does.
  total: Nat,
} where own.size > 0

// Whether it follows real links, and adds none of the main chain's nodes.
pub spec fn is_side_branch(network: Network, main: Chain, branch: Branch) -> Bool {
  are_linked(network, branch.own)
    and (if branch.leaves is some(node) { is_link(network, node, branch.own[0]) })
    and (if branch.joins is some(node) { is_link(network, branch.own[branch.own.size - 1], node) })
    and every node in branch.own { not main.nodes.has(node) }
}

// The whole branch, including the nodes that it leaves and joins.
pub fn Branch.chain(self) -> Chain {
  var nodes = List<Size>()
  if @leaves is some(node) { nodes.push(node) }
  nodes.extend(@own)
  if @joins is some(node) { nodes.push(node) }
  Chain { nodes, total: @total }
}

// Branches are lettered as a spreadsheet's columns are, from A for the strongest.
pub fn letter(position: Size) -> Text {
  last = Char(u8(Int('A') + position % 26))
  if position < 26 { "{last}" } else { "{letter(position / 26 - 1)}{last}" }
}

// Returns up to `count` branches, the strongest first.
pub fn strongest(routes: Routes, main: Chain, count: Size) -> List<Branch> {
  claim every branch in result { is_side_branch(routes.network, main, branch) }

  network = routes.network
  back = List.filled_by(network.nodes.size, node => heaviest_link_back(routes, node))
  forward = List.filled_by(network.nodes.size, node => heaviest_link_forward(routes, node))
  var is_shown = List.filled(network.nodes.size, false)
  show(edit is_shown, main.nodes)

  var found = List<Branch>()
  while found.size < count {
    invariant every branch in found { is_side_branch(network, main, branch) }
    invariant every node in main.nodes { node < is_shown.size and is_shown[node] }

    seed = strongest_seed(routes, back, forward, is_shown) else break
    (before, leaves) = follow(back, seed.node, is_shown)
    (after, joins) = follow(forward, seed.node, is_shown)
    own = before.reversed() + [seed.node] + after
    show(edit is_shown, own)
    found.push(Branch { leaves, own, joins, total: seed.weight })
  }

  found
}

fn show(edit is_shown: [Bool], nodes: [Size]) {
  claim every node in nodes { node < is_shown.size and is_shown[node] }
  claim every node, was_shown in old is_shown { is_shown[node] or not was_shown }

  for node in nodes { is_shown[node] = true }
}

fn heaviest_link_back(routes: Routes, citing: Size) -> WeightedNode? {
  claim if result is some(best) { is_link(routes.network, best.node, citing) }

  var best: WeightedNode? = none
  for node in routes.network.nodes[citing].earlier {
    keep_heavier(routes.network, edit best, WeightedNode {
      node,
      weight: routes.along(node, citing),
    })
  }

  best
}

fn heaviest_link_forward(routes: Routes, cited: Size) -> WeightedNode? {
  claim if result is some(best) { is_link(routes.network, cited, best.node) }

  var best: WeightedNode? = none
  for node in routes.network.nodes[cited].later {
    keep_heavier(routes.network, edit best, WeightedNode {
      node,
      weight: routes.along(cited, node),
    })
  }

  best
}

// Returns the node whose branch has the greatest total, and that total.
fn strongest_seed(
  routes: Routes,
  back: [WeightedNode?],
  forward: [WeightedNode?],
  is_shown: [Bool],
) -> WeightedNode? {
  claim if result is some(seed) { seed.node < is_shown.size and not is_shown[seed.node] }

  // A node that's shown keeps totals of zero, since a branch stops there.
  var behind = List.filled(is_shown.size, Nat.zero())
  for node, link in back {
    if not is_shown[node] and link is some(step) {
      behind[node] = step.weight.add(behind[step.node])
    }
  }

  var ahead = List.filled(is_shown.size, Nat.zero())
  for node, link in reverse forward {
    if not is_shown[node] and link is some(step) { ahead[node] = step.weight.add(ahead[step.node]) }
  }

  var best: WeightedNode? = none
  for node in 0..is_shown.size {
    if is_shown[node] or routes.network.nodes[node].is_isolated() { continue }
    keep_heavier(routes.network, edit best, WeightedNode {
      node,
      weight: behind[node].add(ahead[node]),
    })
  }

  best
}

// Returns the new nodes that these links lead through from `seed`, and the shown one that ends
// them.
fn follow(links: [WeightedNode?], seed: Size, is_shown: [Bool]) -> (List<Size>, Size?) {
  claim every at, node in result.0 {
    node < is_shown.size
      and not is_shown[node]
      and leads(links, if at == 0 { seed } else { result.0[at - 1] }, node)
  }

  claim if result.1 is some(end) { leads(links, result.0.last() else seed, end) }

  var passed = List<Size>(), node = seed
  while links[node] is some(step) {
    invariant node == (passed.last() else seed)

    node = step.node
    if is_shown[node] { return (passed, node) }
    passed.push(node)
  }

  (passed, none)
}

spec fn leads(links: [WeightedNode?], from: Size, to: Size) -> Bool {
  from < links.size and links[from] is some(step) and step.node == to
}
