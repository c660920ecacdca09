// Finds the side branches. From any paper that isn't shown yet, a branch follows the heaviest link
// back and the heaviest link forward, until it meets a paper that is shown or runs out of links.
// The strongest branch is the one with the greatest total count.
import big { Nat }
import ./main_chain { Candidate, Chain, keep_heavier }
import ./routes { Routes }

pub data Branch {
  leaves: Size?,    // Where it leaves the main chain or a stronger branch, if it does.
  own: List<Size>,  // The nodes that it adds.
  joins: Size?,     // Where it joins one of them, if it does.
  total: Nat,
} where own.size > 0

// The whole branch, including the nodes that it leaves and joins.
pub fn Branch.chain(self) -> Chain {
  var nodes = List<Size>()
  if @leaves is some(node) { nodes.push(node) }
  nodes.extend(@own)
  if @joins is some(node) { nodes.push(node) }
  Chain { nodes, total: @total }
}

// Branches are lettered as a spreadsheet's columns are, from A for the strongest.
pub fn letter(position: Size) -> Text {
  last = Char(u8(Int('A') + position % 26))
  if position < 26 { "{last}" } else { "{letter(position / 26 - 1)}{last}" }
}

// Returns up to `count` branches, the strongest first.
pub fn strongest(routes: Routes, main: Chain, count: Size) -> List<Branch> {
  network = routes.network
  back = List.filled_by(network.nodes.size, node => heaviest_link_back(routes, node))
  forward = List.filled_by(network.nodes.size, node => heaviest_link_forward(routes, node))
  var is_shown = List.filled(network.nodes.size, false)
  for node in main.nodes { is_shown[node] = true }

  var found = List<Branch>()
  while found.size < count {
    seed = strongest_seed(routes, back, forward, is_shown) else break
    (before, leaves) = follow(back, seed.node, is_shown)
    (after, joins) = follow(forward, seed.node, is_shown)
    own = before.reversed() + [seed.node] + after
    for node in own { is_shown[node] = true }
    found.push(Branch { leaves, own, joins, total: seed.weight })
  }

  found
}

fn heaviest_link_back(routes: Routes, citing: Size) -> Candidate? {
  var best: Candidate? = none
  for node in routes.network.nodes[citing].earlier {
    keep_heavier(routes.network, edit best, Candidate { node, weight: routes.along(node, citing) })
  }

  best
}

fn heaviest_link_forward(routes: Routes, cited: Size) -> Candidate? {
  var best: Candidate? = none
  for node in routes.network.nodes[cited].later {
    keep_heavier(routes.network, edit best, Candidate { node, weight: routes.along(cited, node) })
  }

  best
}

// Returns the node whose branch has the greatest total, and that total.
fn strongest_seed(
  routes: Routes,
  back: [Candidate?],
  forward: [Candidate?],
  is_shown: [Bool],
) -> Candidate? {
  // A node that's shown keeps totals of zero, since a branch stops there.
  var behind = List.filled(is_shown.size, Nat.zero())
  for node, link in back {
    if not is_shown[node] and link is some(step) {
      behind[node] = step.weight.add(behind[step.node])
    }
  }

  var ahead = List.filled(is_shown.size, Nat.zero())
  for node, link in reverse forward {
    if not is_shown[node] and link is some(step) { ahead[node] = step.weight.add(ahead[step.node]) }
  }

  var best: Candidate? = none
  for node in 0..is_shown.size {
    if is_shown[node] or routes.network.nodes[node].is_isolated() { continue }
    keep_heavier(routes.network, edit best, Candidate {
      node,
      weight: behind[node].add(ahead[node]),
    })
  }

  best
}

// Returns the new nodes that these links lead through from `seed`, and the shown one that ends
// them.
fn follow(links: [Candidate?], seed: Size, is_shown: [Bool]) -> (List<Size>, Size?) {
  var passed = List<Size>(), node = seed
  while links[node] is some(step) {
    node = step.node
    if is_shown[node] { return (passed, node) }
    passed.push(node)
  }

  (passed, none)
}
