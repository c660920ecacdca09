// Why taking the best step at each node gives the best of all routes.
part of main_chain

// The total from `from` to the end, if it goes to `next` and follows the steps from there.
spec fn total_by(network: Network, steps: [Step], from: Int, next: Size) -> Int {
  rest = if next < steps.size { steps[next].total.value() } else { 0 }
  routes_along(network, from, next) + rest
}

spec fn is_ahead(network: Network, a: Size, a_total: Int, b: Size, b_total: Int) -> Bool {
  a_total > b_total or (a_total == b_total and ranks_first(network, a, b))
}

spec fn is_best_step(network: Network, steps: [Step], from: Int, step: Step) -> Bool {
  if not 0 <= from < network.nodes.size { return false }
  later = network.nodes[from].later
  total = step.total.value()
  next = step.next else return later.is_empty() and total == 0
  later.has(next) and total == total_by(network, steps, from, next) and every other in later {
    is_ahead(network, next, total, other, total_by(network, steps, from, other))
  }
}

spec fn are_best_steps(network: Network, steps: [Step]) -> Bool {
  steps.size == network.nodes.size
    and every from, step in steps { is_best_step(network, steps, from, step) }
}

// Whether `start` is the best of the first `count` nodes to start from.
spec fn is_best_start(network: Network, steps: [Step], start: Size?, count: Size) -> Bool {
  if steps.size != network.nodes.size or count > steps.size { return false }
  best = start else return every other in 0..count { not network.nodes[other].starts_routes() }
  best < count and network.nodes[best].starts_routes() and every other in 0..count {
    if network.nodes[other].starts_routes() {
      is_ahead(network, best, steps[best].total.value(), other, steps[other].total.value())
    }
  }
}

spec fn steps_go_forward(steps: [Step]) -> Bool {
  every from, step in steps {
    if step.next is some(next) { from < next < steps.size }
  }
}

spec fn followed(steps: [Step], from: Size) -> [Size] {
  decreases max(steps.size - from, 0)

  if from < steps.size and steps[from].next is some(next) and from < next {
    [from] + followed(steps, next)
  } else {
    [from]
  }
}

proof fn steps_make_a_chain(network: Network, steps: [Step], from: Size) {
  require are_best_steps(network, steps), from < steps.size
  decreases steps.size - from
  claim followed(steps, from).size > 0 and followed(steps, from)[0] == from
  claim leads_to_latest(network, followed(steps, from))
  claim total_count(network, followed(steps, from)) == steps[from].total.value()

  if steps[from].next is some(next) { steps_make_a_chain(network, steps, next) }
}

proof fn steps_win(network: Network, steps: [Step], other: [Size]) {
  require are_best_steps(network, steps), leads_to_latest(network, other)
  claim is_preferred(network, followed(steps, other[0]), other)

  steps_make_a_chain(network, steps, other[0])
  if other.size > 1 and steps[other[0]].next is some(next) {
    steps_win(network, steps, other[1..])
    steps_make_a_chain(network, steps, other[1])
  }
}

proof fn best_start_wins(network: Network, steps: [Step], first: Size?, other: [Size]) {
  require are_best_steps(network, steps), is_route(network, other)
  require is_best_start(network, steps, first, steps.size)
  claim first is some(start) and is_preferred(network, followed(steps, start), other)

  steps_win(network, steps, other)
  steps_make_a_chain(network, steps, other[0])
  if first is some(start) { steps_make_a_chain(network, steps, start) }
}
