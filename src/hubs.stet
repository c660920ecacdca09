// Counts the routes through each of many sets of nodes at once. That pays when the sets are all
// drawn from a few nodes, the hubs, as they are for a large team whose members each sign some of
// its papers. The ways from hub to hub are counted once, and after that the field isn't needed.
import big { Nat }
import ./routes { Routes }

// One pass counts the ways to several hubs, side by side in numbers of about this many bits.
const bits_per_pass = 4096

// By the place that they lead to, and then by an earlier one that they leave from. The places are
// the routes' start, the hubs in order, and the routes' end.
type Ways = List<List<Nat>>

// For each set, the number of routes that at least one of its nodes is on. Each set is in order
// with no repeats, and each of its nodes is on some route.
pub fn through_each(routes: Routes, sets: [List<Size>]) -> List<Nat> {
  require every set in sets { set.is_sorted() }

  hubs = hubs_of(sets)
  end = hubs.size + 1
  all = count_ways(routes, hubs)
  direct = count_direct_ways(all)
  sets.map(set => {
    stops = set.map(node => Size(1 + hubs.partition_point(hub => hub < node)))

    // The routes that miss the stops can be counted from the stops or from the other hubs. Either
    // takes a product for each pair, so the fewer are used.
    missing = if 2 * stops.size <= hubs.size {
      avoiding(all, [0] + stops + [end])
    } else {
      is_stop = Set.of(stops)
      keeping_to(direct, places(0, end).filter(place => not is_stop.has(place)))
    }

    all[end][0].checked_sub(missing[missing.size - 1]) else panic("those are among the routes")
  })
}

// Rough costs, in additions of two counts. A poor one can cost time, but never changes an answer.
const packed_addition_cost = 2.0   // Its numbers are up to `bits_per_pass` wide.
const small_product_cost = 2.0     // It multiplies, and then adds to a sum.
const bits_per_extra_cost = 256.0  // Long counts take longer to multiply than to add.

// Whether `through_each` should be quicker than a pass for each set.
pub fn is_worthwhile(routes: Routes, sets: [List<Size>]) -> Bool {
  hubs = hubs_of(sets)
  (low, high) = span(routes, hubs) else return false
  bits = routes.in_all().bit_length()

  // A pass has an addition for each link from the first hub to the last.
  pass = F64(routes.stretches.ends[low..high + 1].sum(end => routes.network.nodes[end].later.size))
  packed_passes = F64(hubs.size.ceil_div(lanes(bits)))

  // The direct ways take a product for each three hubs. A set then takes one for each pair of its
  // stops or of the other hubs, whichever are fewer.
  products = triples(hubs.size) + sets.sum(set => pairs(min(set.size, hubs.size - set.size)))
  product_cost = small_product_cost + F64(bits) / bits_per_extra_cost
  packed_addition_cost * packed_passes * pass + products * product_cost < F64(sets.size) * pass
}

// About how many ways there are to pick two, or three, of so many things.
fn pairs(count: Int) -> F64 { F64(count).powi(2) / 2.0 }
fn triples(count: Int) -> F64 { F64(count).powi(3) / 6.0 }

fn hubs_of(sets: [List<Size>]) -> List<Size> {
  var hubs = Set<Size>()
  for set in sets { hubs.extend(set) }
  hubs.keys().sorted()
}

// The lowest and the highest of these nodes' stretches.
fn span(routes: Routes, nodes: [Size]) -> (Size, Size)? {
  found = nodes.map(node => routes.stretches.of_node[node])
  (try found.min(), try found.max())
}

// How many counts of this many bits share a pass.
fn lanes(bits: Int) -> Int { max(bits_per_pass / max(bits, 1), 1) }

fn places(first: Size, last: Size) -> List<Size> {
  List.filled_by(last - first + 1, at => Size(first + at))
}

fn count_ways(routes: Routes, hubs: [Size]) -> Ways {
  total = routes.in_all()

  // Each way is part of a different route, so no count is greater than the total.
  bits = Size(total.bit_length())
  var ways: Ways = [[]]
  for targets in hubs.chunks(lanes(bits)) {
    packed = ways_to_targets(routes, hubs[..ways.size - 1 + targets.size], targets, bits)
    for lane, target in targets {
      from_hubs = packed[..ways.size - 1].map(each => each.shr(lane * bits).low_bits(bits))
      ways.push([copy routes.inward[target]] + from_hubs)
    }
  }

  ways.push([total] + hubs.map(hub => copy routes.onward[hub]))
  ways
}

// For each source, the ways from it to each target, in a lane of `bits` bits for each, from the
// lowest. The targets are among the sources.
fn ways_to_targets(routes: Routes, sources: [Size], targets: [Size], bits: Size) -> List<Nat> {
  of_node = routes.stretches.of_node
  (low, high) = span(routes, sources) else return []
  var ways = List.filled(high - low + 1, Nat.zero())  // By stretch, from `low` up.
  for lane, target in targets {
    edit own = ways[of_node[target] - low]
    own = own.add(Nat.from_u64(1).shl(lane * bits))
  }

  for at in 0..ways.size {
    for next in routes.network.nodes[routes.stretches.ends[low + at]].later {
      if of_node[next] >= low { ways[at] = ways[at].add(ways[of_node[next] - low]) }
    }
  }

  sources.map(source => copy ways[of_node[source] - low])
}

// The ways from place to place that pass no hub in between.
fn count_direct_ways(all: Ways) -> Ways {
  var direct: Ways = List.filled(all.size, [])
  for from in 0..all.size - 1 {
    for at, count in avoiding(all, places(from, all.size - 1)) { direct[from + 1 + at].push(count) }
  }

  direct
}

// The ways from the first of these places to each of the others that pass none of them in between.
// Any other way passes one of them first, and goes on from there as it likes.
fn avoiding(all: Ways, listed: [Size]) -> List<Nat> {
  var counts = List<Nat>()
  for to in listed[1..] {
    passing = by_way_of(counts, listed[1..], all[to])
    counts.push(all[to][listed[0]].checked_sub(passing) else panic("those are among the ways"))
  }

  counts
}

// The ways from the first of these places to each of the others that pass no hub but these. Each
// ends with a direct way from one of them.
fn keeping_to(direct: Ways, listed: [Size]) -> List<Nat> {
  var counts = List<Nat>()
  for to in listed[1..] {
    counts.push(direct[to][listed[0]].add(by_way_of(counts, listed[1..], direct[to])))
  }

  counts
}

// Adds up the ways to reach each of the first few places, times the ways onward from that place.
fn by_way_of(reaching: [Nat], listed: [Size], onward: [Nat]) -> Nat {
  var sum = Nat.zero()
  for at, count in reaching { sum = sum.add(count.mul(onward[listed[at]])) }
  sum
}
