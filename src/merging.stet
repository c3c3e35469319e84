// What more links do to a score. This is only proof, and the hints and previews rest on it.
part of clusters

// `grown` joins just the stops that `edges` and `added` do, in whatever order and direction.
pub spec fn adds(grown: [Edge], edges: [Edge], added: Edge) -> Bool {
  every a: Int {
    every b: Int {
      are_linked(grown, a, b)
        == (are_linked(edges, a, b)
          or (a, b) == (added.from, added.to)
          or (b, a) == (added.from, added.to))
    }
  }
}

// Any link from the first cluster to the second gives a score of just their two sizes.
pub spec fn merge_to_sum(edges: [Edge], first: [Int], second: [Int]) -> Bool {
  every added: Edge {
    every grown: List<Edge> {
      if first.has(added.from) and second.has(added.to) and adds(grown, edges, added) {
        if score(grown) returns stops { stops == first.size + second.size }
      }
    }
  }
}

pub proof fn any_bridge_adds_sizes(edges: [Edge], largest: [Int], other: [Int]) {
  require is_cluster(edges, largest) and is_cluster(edges, other) and largest.size == score(edges)
  require every stop in other { not largest.has(stop) }
  claim merge_to_sum(edges, largest, other)

  prove every added: Edge {
    every grown: List<Edge> {
      if largest.has(added.from) and other.has(added.to) and adds(grown, edges, added) {
        if score(grown) returns stops { stops == largest.size + other.size }
      }
    }
  } by {
    merging_adds_sizes(edges, largest, other, added, grown)
  }
}

// The cluster that has the new link is the two together, and no other has grown.
proof fn merging_adds_sizes(
  edges: [Edge],
  largest: [Int],
  other: [Int],
  added: Edge,
  grown: [Edge],
) {
  require is_cluster(edges, largest) and is_cluster(edges, other) and largest.size == score(edges)
  require largest.has(added.from) and other.has(added.to) and not largest.has(added.to)
  require adds(grown, edges, added)
  claim score(grown) == largest.size + other.size

  prove are_linked(grown, added.from, added.to)

  prove every cluster in find(grown) {
    if cluster.has(added.from) { cluster.size == largest.size + other.size }
  } by {
    merged_size(edges, largest, other, added, grown, cluster)
  }

  prove every cluster in find(grown) {
    if not cluster.has(added.from) { cluster.size <= score(edges) }
  } by {
    untouched_size(edges, added, grown, cluster)
  }
}

// `grown` joins just the stops that `edges` and all of `added` do.
spec fn adds_all(grown: [Edge], edges: [Edge], added: [Edge]) -> Bool {
  every a: Int {
    every b: Int {
      are_linked(grown, a, b) == (are_linked(edges, a, b) or are_linked(added, a, b))
    }
  }
}

// This is the score with all of `added`, in whatever order and direction the links are saved.
pub spec fn grows_to(edges: [Edge], added: [Edge], promised: Int) -> Bool {
  every grown: List<Edge> {
    if adds_all(grown, edges, added) {
      if score(grown) returns stops { stops == promised }
    }
  }
}

pub proof fn order_makes_no_difference(edges: [Edge], added: [Edge], both: [Edge]) {
  require both == edges + added
  claim grows_to(edges, added, score(both))

  prove every grown: List<Edge> {
    if adds_all(grown, edges, added) {
      if score(grown) returns stops { stops == score(both) }
    }
  } by {
    adding_never_loses(both, grown)
    adding_never_loses(grown, both)
  }
}

// More links never lower a score.
pub proof fn adding_never_loses(edges: [Edge], grown: [Edge]) {
  require every a: Int {
    every b: Int {
      if are_linked(edges, a, b) { are_linked(grown, a, b) }
    }
  }

  claim score(grown) >= score(edges)

  prove every cluster in find(edges) { cluster.size <= score(grown) } by {
    prove are_linked(edges, cluster[0], cluster[1])
    prove every larger in find(grown) {
      if larger.has(cluster[0]) { cluster.size <= larger.size }
    } by {
      stays_inside(edges, cluster, larger, cluster[0])
      is_no_larger(cluster, larger)
    }
  }
}

// `merged` holds both clusters, which share no stop, and no link leads out of the two.
proof fn merged_size(
  edges: [Edge],
  first: [Int],
  second: [Int],
  added: Edge,
  grown: [Edge],
  merged: [Int],
) {
  require is_cluster(edges, first) and is_cluster(edges, second) and is_cluster(grown, merged)
  require first.has(added.from) and second.has(added.to) and not first.has(added.to)
  require adds(grown, edges, added) and merged.has(added.from)
  claim merged.size == first.size + second.size

  whole_is_closed(edges, second)
  whole_is_closed(grown, merged)
  stays_inside(edges, first, merged, added.from)
  stays_inside(edges, second, merged, added.to)
  prove every stop in second { not first.has(stop) } by {
    stays_inside(edges, second, first, added.to)
  }

  both = first + second
  stays_inside(grown, merged, both, added.from)
  is_no_larger(both, merged)
  is_no_larger(merged, both)
}

// A cluster that the new link doesn't touch is inside one that was there before.
proof fn untouched_size(edges: [Edge], added: Edge, grown: [Edge], cluster: [Int]) {
  require adds(grown, edges, added) and is_cluster(grown, cluster) and not cluster.has(added.from)
  claim cluster.size <= score(edges)

  prove are_linked(edges, cluster[0], cluster[1])
  prove every earlier in find(edges) {
    if earlier.has(cluster[0]) { cluster.size <= earlier.size }
  } by {
    stays_inside(edges, earlier, cluster, cluster[0])
    stays_inside(grown, cluster, earlier, cluster[0])
    is_no_larger(cluster, earlier)
  }
}

// This says what `is_whole` does, but about pairs of stops.
spec fn is_closed(edges: [Edge], stops: [Int]) -> Bool {
  every a: Int {
    every b: Int {
      if are_linked(edges, a, b) { stops.has(a) == stops.has(b) }
    }
  }
}

proof fn whole_is_closed(edges: [Edge], stops: [Int]) {
  require is_whole(edges, stops)
  claim is_closed(edges, stops)
}

// Connected stops are all inside a group that no link leads out of, or all outside it.
proof fn stays_inside(edges: [Edge], stops: [Int], group: [Int], one: Int) {
  require is_connected(edges, stops) and is_closed(edges, group) and stops.has(one)
  claim every stop in stops { group.has(stop) == group.has(one) }

  prove every i in 0..stops.size { group.has(stops[i]) == group.has(stops[0]) }
}

proof fn is_no_larger(stops: [Int], group: [Int]) {
  require has_no_repeats(stops) and every stop in stops { group.has(stop) }
  claim stops.size <= group.size

  pigeonhole(stops, stop => stop, group)
}
