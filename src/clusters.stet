// Sorts stops into clusters, given the links between them. A stop is just its id here.
part merging

pub data Edge { from: Int, to: Int } where from != to

// The stops of one cluster. Each after the first is linked to an earlier one, so a rider can get
// from any of them to any other.
pub type Cluster = List<Int>

pub spec fn are_linked(edges: [Edge], a: Int, b: Int) -> Bool {
  any edge in edges {
    (edge.from, edge.to) == (a, b) or (edge.from, edge.to) == (b, a)
  }
}

spec fn is_connected(edges: [Edge], stops: [Int]) -> Bool {
  every later in 1..stops.size {
    any earlier in 0..later { are_linked(edges, stops[earlier], stops[later]) }
  }
}

spec fn has_no_repeats(stops: [Int]) -> Bool {
  every later in 0..stops.size {
    every earlier in 0..later { stops[earlier] != stops[later] }
  }
}

// No link leads out of these stops.
spec fn is_whole(edges: [Edge], stops: [Int]) -> Bool {
  every edge in edges { stops.has(edge.from) == stops.has(edge.to) }
}

pub spec fn is_cluster(edges: [Edge], stops: [Int]) -> Bool {
  stops.size >= 2
    and has_no_repeats(stops)
    and is_connected(edges, stops)
    and is_whole(edges, stops)
}

// Returns every cluster that these links make, in the order of their earliest links.
pub fn find(edges: [Edge]) -> List<Cluster> {
  claim never panics
  claim every cluster in result { is_cluster(edges, cluster) }
  claim every edge in edges {
    any cluster in result { cluster.has(edge.from) }
  }

  claim every later in 0..result.size {
    every earlier in 0..later {
      every stop in result[later] { not result[earlier].has(stop) }
    }
  }

  neighbors = neighbors_of(edges)
  var clusters = List<Cluster>(), placed = Set<Int>()
  for edge in edges {
    invariant every stop: Int {
      placed.has(stop) == any cluster in clusters { cluster.has(stop) }
    }

    if not placed.has(edge.from) {
      clusters.push(grow(edges, neighbors, edge.from, edit placed))
    }
  }

  clusters
}

// The number of stops in the largest cluster.
pub fn score(edges: [Edge]) -> Int {
  claim if edges.is_empty() {
    result == 0
  } else {
    any cluster in find(edges) { cluster.size == result }
  }

  claim every cluster in find(edges) { cluster.size <= result }

  find(edges).map(cluster => cluster.size).max() else 0
}

type Neighbors = Map<Int, List<Int>>

spec fn lists(neighbors: Neighbors, a: Int, b: Int) -> Bool {
  neighbors.get(a) is some(stops) and stops.has(b)
}

spec fn matches(neighbors: Neighbors, edges: [Edge]) -> Bool {
  every a: Int {
    every b: Int { lists(neighbors, a, b) == are_linked(edges, a, b) }
  }
}

fn neighbors_of(edges: [Edge]) -> Neighbors {
  claim matches(result, edges)

  var neighbors = Neighbors()
  for done, edge in edges {
    invariant matches(neighbors, edges[..done])

    neighbors.get_or_insert(edge.from, []).push(edge.to)
    neighbors.get_or_insert(edge.to, []).push(edge.from)
  }

  neighbors
}

// Returns the cluster that `start` is in, and adds its stops to those that are `placed`.
fn grow(edges: [Edge], neighbors: Neighbors, start: Int, edit placed: Set<Int>) -> Cluster {
  proved require matches(neighbors, edges)
  proved require not placed.has(start) and any edge in edges { edge.from == start }
  proved require every edge in edges { placed.has(edge.from) == placed.has(edge.to) }
  claim never panics
  claim is_cluster(edges, result) and result.has(start)
  claim every stop in result { not (old placed).has(stop) }
  claim every stop: Int {
    placed.has(stop) == ((old placed).has(stop) or result.has(stop))
  }

  var found: Cluster = [start], next = 0
  _ = placed.add(start)
  while next < found.size {
    invariant 0 <= next <= found.size and found.size > 0 and found[0] == start
    invariant is_growing(edges, found, old placed, placed)
    invariant every i in 0..next { has_placed_neighbors(edges, found[i], placed) }

    stop = found[next]
    prove every edge in edges {
      if edge.from == start { lists(neighbors, start, edge.to) }
    }

    prove every i in 0..next {
      if are_linked(edges, found[i], stop) { lists(neighbors, stop, found[i]) }
    }

    others = neighbors.get(stop) else panic("a link led to this stop")
    for done, other in others {
      invariant next < found.size and found[0] == start and found[next] == stop
      invariant is_growing(edges, found, old placed, placed)
      invariant every i in 0..next { has_placed_neighbors(edges, found[i], placed) }
      invariant every i in 0..done { placed.has(others[i]) }

      prove are_linked(edges, found[next], other)
      if placed.add(other) { found.push(other) }
    }

    next += 1
  }

  prove every stop in found { has_placed_neighbors(edges, stop, placed) }
  found
}

// `found` is part of a cluster, and is just what has been placed since `before`.
spec fn is_growing(edges: [Edge], found: [Int], before: Set<Int>, placed: Set<Int>) -> Bool {
  has_no_repeats(found)
    and is_connected(edges, found)
    and every stop in found { not before.has(stop) }
    and every stop: Int { placed.has(stop) == (before.has(stop) or found.has(stop)) }
}

spec fn has_placed_neighbors(edges: [Edge], stop: Int, placed: Set<Int>) -> Bool {
  every edge in edges {
    (edge.from != stop or placed.has(edge.to)) and (edge.to != stop or placed.has(edge.from))
  }
}
