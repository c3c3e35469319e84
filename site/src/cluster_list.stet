// A team's clusters in words, each with what it would take to merge it with the largest.
import icons { Icon }
import locale
import ../../share/position { kilometers_between }
import ../../src/networks { Bridge, Cluster }
import ./city_map { Dot, Line, color_class }
import ./link_parts { StrikeWarning }

// Only the largest cluster has the first color, however many there are.
pub fn color_of(number: Int) -> Int {
  if number == 0 { 0 } else { 1 + (number - 1) % 7 }
}

pub view ClusterList(clusters: List<Cluster>, dots: Map<Int, Dot>, may_ride: Bool) {
  live score = clusters.first()?.stops.size else 0

  <div class="stack clusters">
    if clusters.is_empty() {
      <div class="empty">
        <Icon name={icons.waypoints}/>
        <p>
          "No link is confirmed yet. Stops join up once a rider from another team confirms the link between them."
        </p>
        if may_ride { <a class="button primary" href="/ride">"Log a ride"</a> }
      </div>
    }
    for number, cluster in clusters key number {
      <div class="cluster {color_class(color_of(number))}">
        <h2>
          "Cluster {number + 1}: {cluster.stops.size} stops"
          if number == 0 { <span class="badge success">"Scores"</span> }
        </h2>
        <p class="muted">{stop_names(cluster, dots)}</p>
        if cluster.bridge is some(bridge) {
          <MergeHint
            bridge={bridge}
            struck_before={cluster.struck_before}
            merged={@score + cluster.stops.size}
            dots={dots}
            may_ride={may_ride}
          />
        }
      </div>
    }
  </div>
}

fn stop_names(cluster: Cluster, dots: Map<Int, Dot>) -> Text {
  var names = cluster.stops.filter_map(id => dots.get(id)?.name)
  locale.sort_by(edit names, name => name)
  names.join(", ")
}

view MergeHint(
  bridge: Bridge,
  struck_before: Text?,
  merged: Int,
  dots: Map<Int, Dot>,
  may_ride: Bool,
) {
  <div class="hint">
    <p>"Joining it to cluster 1 would merge them into " <b>"{merged} stops"</b> "."</p>
    match bridge {
      :waiting(edge) => {
        line = city_map.line_between(dots, edge.from, edge.to, :waiting) else return
        <p>"{line.from.name} – {line.to.name} will do it, once another team confirms it."</p>
      }
      :to_ride(edge) => {
        line = city_map.line_between(dots, edge.from, edge.to, :suggested) else return
        <ShortestGap line={line} struck_before={struck_before} may_ride={may_ride}/>
      }
      :roundabout => <p>"No direct link can be claimed, so look for a way through another stop."</p>
      :all_retired => <p>
        "But all the stops in one of the two are retired, and take no new links."
      </p>
    }
  </div>
}

view ShortestGap(line: Line, struck_before: Text?, may_ride: Bool) {
  live length = kilometers_between(line.from.position, line.to.position)

  <p>
    "The nearest unclaimed link is {line.from.name} – {line.to.name}, {@length.to_fixed(1)} km."
  </p>
  <StrikeWarning reason={struck_before}/>
  if may_ride {
    <a href="/ride?from={line.from.id}&to={line.to.id}">"Log {line.from.name} – {line.to.name}"</a>
  }
}
