// One team's network: its clusters, and how it could merge them.
import server/backend { User }
import ../share/position { Position, kilometers_between }
import ./access
import ./clusters { Edge }
import ./records { Link }
import ./scoring
import ./standings { Standing }
import ./state { State }

// How to join a cluster to the largest. An edge leads from the largest to the other.
pub type Bridge =
  | waiting(Edge)  // The team has logged a link that will do it, once it's confirmed.
  | to_ride(Edge)  // These are the nearest two stops that are free to link.
  | roundabout     // Every direct link is another team's, or ends at a retired stop.

// `stops` are ids. `bridge` is none for the largest cluster.
pub data Cluster { stops: List<Int>, bridge: Bridge? }

// `clusters` has the largest first.
pub data Network {
  standing: Standing,
  clusters: List<Cluster>,
  confirmed: List<Edge>,
  waiting: List<Edge>,
}

export query of_team(_user: User, db: State, id: Text) -> Network {
  _ = access.team(db, id)
  all_links = db.links.all().values()
  standing = standings.ranked(db, all_links).first_where(row => row.team.id == id)
    else panic("every team is ranked")
  (confirmed, waiting) = (scoring.edges_of(all_links, id), waiting_edges(all_links, id))
  groups = clusters.find(confirmed).sorted_by(stops => -stops.size)
  var found = List<Cluster>()
  for i, stops in groups {
    bridge: Bridge? = if i == 0 { none } else { best_bridge(db, waiting, groups[0], stops) }
    found.push(Cluster { stops, bridge })
  }

  Network { standing, clusters: found, confirmed, waiting }
}

fn waiting_edges(all_links: [Link], team_id: Str) -> List<Edge> {
  all_links
    .filter(link => link.status() is :waiting and link.logged.team_id == team_id)
    .map(scoring.edge_of)
}

fn best_bridge(db: State, waiting: [Edge], largest: [Int], other: [Int]) -> Bridge {
  for edge in waiting {
    if largest.has(edge.from) and other.has(edge.to) { return :waiting(edge) }
    if largest.has(edge.to) and other.has(edge.from) {
      return :waiting(Edge { from: edge.to, to: edge.from })
    }
  }

  if nearest_free_pair(db, largest, other) is some(edge) { :to_ride(edge) } else { :roundabout }
}

fn nearest_free_pair(db: State, these: [Int], those: [Int]) -> Edge? {
  var nearest: Edge? = none, shortest: F64? = none
  ends = in_play(db, those)
  for (from, start) in in_play(db, these) {
    for (to, end) in ends {
      length = kilometers_between(start, end)
      if shortest is some(best) and best <= length { continue }
      if db.link_between(from, to) is none { (nearest, shortest) = (Edge { from, to }, length) }
    }
  }

  nearest
}

// Those of these stops that take new links, and where they are.
fn in_play(db: State, ids: [Int]) -> List<(Int, Position)> {
  ids.filter_map(id => {
    stop = try db.stops.get(id)
    if stop.is_retired { none } else { (id, stop.position) }
  })
}
