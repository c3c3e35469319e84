// One team's network: its clusters, and how it could merge them.
import server/backend { User }
import ../share/position { Position, kilometers_between }
import ./access
import ./clusters { Edge }
import ./records { Link }
import ./scoring
import ./standings { Standing }
import ./state { State }

// How to join a cluster to the largest. An edge leads from the largest to the other.
pub type Bridge =
  | waiting(Edge)  // The team has logged a link that will do it, once it's confirmed.
  | to_ride(Edge)  // These are the nearest two stops that are free to link.
  | roundabout     // Every direct link is another team's, or ends at a retired stop.
  | all_retired    // Every stop in one of the two clusters is retired.

// `stops` are ids. `bridge` is none for the largest cluster. `struck_before` warns of a strike
// between the two stops that the bridge says to ride.
pub data Cluster { stops: List<Int>, bridge: Bridge?, struck_before: Text? }

// `clusters` has the largest first.
pub data Network {
  standing: Standing,
  clusters: List<Cluster>,
  confirmed: List<Edge>,
  waiting: List<Edge>,
}

export query of_team(_user: User, db: State, id: Text) -> Network {
  spec saved = db.links.all().values()
  claim succeeds == (db.teams.row(id) is not none)
  claim if succeeds {
    result.standing.team.id == id and standings.ranked(db, saved).has(result.standing)
  }

  claim if succeeds {
    result.confirmed == scoring.edges_of(saved, id) and result.waiting == waiting_edges(saved, id)
  }

  // The clusters that are drawn are the team's own, and the first is the one that it scores for.
  claim if succeeds {
    is_permutation(result.clusters.map(cluster => cluster.stops), clusters.find(result.confirmed))
  }

  claim if succeeds {
    result.standing.stops == (result.clusters.first()?.stops.size else 0)
  }

  // Each of the others has the best hint.
  claim if succeeds {
    every i in 1..result.clusters.size {
      result.clusters[i].bridge is some(bridge)
        and is_best(db, result.waiting, result.clusters[0].stops, result.clusters[i].stops, bridge)
    }
  }

  // Joining one to the first gives the score that the page shows, which is their sizes added up.
  claim if succeeds {
    every i in 1..result.clusters.size {
      clusters.merge_to_sum(result.confirmed, result.clusters[0].stops, result.clusters[i].stops)
    }
  }

  _ = access.team(db, id)
  all_links = db.links.all().values()
  standing = standings.ranked(db, all_links).first_where(row => row.team.id == id)
    else panic("every team is ranked")
  (confirmed, waiting) = (scoring.edges_of(all_links, id), waiting_edges(all_links, id))
  groups = clusters.find(confirmed).sorted_by(stops => -stops.size)
  var found = List<Cluster>()
  prove every i in 1..groups.size {
    every stop in groups[i] { not groups[0].has(stop) }
  }

  prove standing.stops == clusters.score(confirmed)
  prove standing.stops == (groups.first()?.size else 0)
  prove every i in 1..groups.size { clusters.merge_to_sum(confirmed, groups[0], groups[i]) } by {
    clusters.any_bridge_adds_sizes(confirmed, groups[0], groups[i])
  }

  for i, stops in groups {
    invariant found.size == i and every j in 0..i { found[j].stops == groups[j] }

    bridge: Bridge? = if i == 0 { none } else { best_bridge(db, waiting, groups[0], stops) }
    found.push(Cluster { stops, bridge, struck_before: warning_for(db, bridge) })
  }

  Network { standing, clusters: found, confirmed, waiting }
}

fn warning_for(db: State, bridge: Bridge?) -> Text? {
  :to_ride(edge) = try bridge else return none
  db.struck_before(edge.from, edge.to)
}

fn waiting_edges(all_links: [Link], team_id: Str) -> List<Edge> {
  claim every edge: Edge {
    result.has(edge) == any link in all_links {
      (link.from, link.to) == (edge.from, edge.to)
        and link.logged.team_id == team_id
        and link.confirmed is none
        and link.struck is none
    }
  }

  all_links
    .filter(link => link.status() is :waiting and link.logged.team_id == team_id)
    .map(scoring.edge_of)
}

spec fn is_best(db: State, waiting: [Edge], largest: [Int], other: [Int], bridge: Bridge) -> Bool {
  match bridge {
    :waiting(edge) => largest.has(edge.from)
      and other.has(edge.to)
      and clusters.are_linked(waiting, edge.from, edge.to)
    :to_ride(edge) =>
      none_joins(waiting, largest, other) and is_nearest_free(db, largest, other, edge)
    :roundabout => none_joins(waiting, largest, other)
      and none_is_free(db, largest, other)
      and has_open_stop(db, largest)
      and has_open_stop(db, other)
    :all_retired => none_joins(waiting, largest, other)
      and not (has_open_stop(db, largest) and has_open_stop(db, other))
  }
}

spec fn has_open_stop(db: State, stops: [Int]) -> Bool {
  any id in stops { db.stops.row(id)?.is_retired == false }
}

spec fn none_joins(edges: [Edge], these: [Int], those: [Int]) -> Bool {
  every from in these {
    every to in those { not clusters.are_linked(edges, from, to) }
  }
}

spec fn none_is_free(db: State, these: [Int], those: [Int]) -> Bool {
  every from in these {
    every to in those { not db.is_free(from, to) }
  }
}

// `is_free` is also what decides whether `rides.log` takes a link.
spec fn is_nearest_free(db: State, these: [Int], those: [Int], edge: Edge) -> Bool {
  these.has(edge.from)
    and those.has(edge.to)
    and db.is_free(edge.from, edge.to)
    and every from in these {
      every to in those {
        if db.is_free(from, to) { is_no_longer(db, edge, from, to) }
      }
    }
}

spec fn is_no_longer(db: State, edge: Edge, from: Int, to: Int) -> Bool {
  length_of(db, edge.from, edge.to) <= length_of(db, from, to)
}

spec fn length_of(db: State, from: Int, to: Int) -> F64 {
  (some(start), some(end)) = (db.stops.row(from), db.stops.row(to)) else return 0.0
  kilometers_between(start.position, end.position)
}

fn best_bridge(db: State, waiting: [Edge], largest: [Int], other: [Int]) -> Bridge {
  proved require every stop in other { not largest.has(stop) }
  claim is_best(db, waiting, largest, other, result)

  for edge in waiting {
    if largest.has(edge.from) and other.has(edge.to) { return :waiting(edge) }
    if largest.has(edge.to) and other.has(edge.from) {
      return :waiting(Edge { from: edge.to, to: edge.from })
    }
  }

  if is_all_retired(db, largest) or is_all_retired(db, other) { return :all_retired }
  if nearest_free_pair(db, largest, other) is some(edge) { :to_ride(edge) } else { :roundabout }
}

fn is_all_retired(db: State, stops: [Int]) -> Bool { in_play(db, stops).is_empty() }

fn nearest_free_pair(db: State, these: [Int], those: [Int]) -> Edge? {
  proved require every stop in those { not these.has(stop) }
  claim if result is some(edge) {
    is_nearest_free(db, these, those, edge)
  } else {
    none_is_free(db, these, those)
  }

  var nearest: Edge? = none, shortest: F64? = none
  (starts, ends) = (in_play(db, these), in_play(db, those))
  for i, (from, start) in starts {
    invariant is_candidate(db, these, those, nearest, shortest)
    invariant every (a, _) in starts[..i] {
      every (b, _) in ends { is_no_better(db, a, b, shortest) }
    }

    for j, (to, end) in ends {
      invariant is_candidate(db, these, those, nearest, shortest)
      invariant every (a, _) in starts[..i] {
        every (b, _) in ends { is_no_better(db, a, b, shortest) }
      }

      invariant every (b, _) in ends[..j] { is_no_better(db, from, b, shortest) }

      length = kilometers_between(start, end)
      if shortest is some(best) and best <= length { continue }
      if db.link_between(from, to) is none { (nearest, shortest) = (Edge { from, to }, length) }
    }
  }

  prove every from in these {
    every to in those {
      if db.is_free(from, to) { nearest is some(edge) and is_no_longer(db, edge, from, to) }
    }
  } by {
    if db.stops.row(from) is some(start) and db.stops.row(to) is some(end) {
      prove starts.has((from, start.position)) and ends.has((to, end.position))
      prove is_no_better(db, from, to, shortest)
    }
  }

  nearest
}

spec fn is_candidate(db: State, these: [Int], those: [Int], found: Edge?, length: F64?) -> Bool {
  edge = found else return length is none
  these.has(edge.from)
    and those.has(edge.to)
    and db.is_free(edge.from, edge.to)
    and length == length_of(db, edge.from, edge.to)
}

spec fn is_no_better(db: State, from: Int, to: Int, shortest: F64?) -> Bool {
  not db.is_free(from, to) or (shortest is some(best) and best <= length_of(db, from, to))
}

// Those of these stops that take new links, and where they are.
fn in_play(db: State, ids: [Int]) -> List<(Int, Position)> {
  claim every (id, position) in result {
    ids.has(id)
      and db.stops.row(id) is some(stop)
      and not stop.is_retired
      and stop.position == position
  }

  claim every id in ids {
    if db.stops.row(id) is some(stop) and not stop.is_retired { result.has((id, stop.position)) }
  }

  ids.filter_map(id => {
    stop = try db.stops.get(id)
    if stop.is_retired { none } else { (id, stop.position) }
  })
}
