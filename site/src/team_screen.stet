// A team's network, drawn as its separate clusters, and its riders.
import ../../src/networks { Cluster, Network }
import ../../src/rides
import ../../src/standings { Standing }
import ../../src/stops { Stop }
import ../../src/teams
import ./city_map { CityMap, Dot, Line }
import ./cluster_list { ClusterList }
import ./layout { Shell }
import ./team_roster { MembershipCard, RenameButton, Riders }

// Every cluster is drawn, but the dotted lines of any more than this would bury the map.
const most_hinted = 6

view TeamScreen(id: Text) at "/teams/{id}" in Shell {
  live roster = await Server.teams.roster(id)
  live membership = await Server.teams.membership(id)
  live network = await Server.networks.of_team(id)
  live all_stops = await Server.stops.list()
  live ride_refusal = await Server.rides.refusal()
  live dots = dots_for(@network, @all_stops)
  var shows_all = false
  live hinted_count = if @shows_all {
    @network.clusters.size
  } else {
    min(@network.clusters.size, most_hinted)
  }

  live hinted: List<Cluster> = @network.clusters[..@hinted_count]

  <title>{@roster.team.name}</title>
  <header class="compact">
    <h1>{@roster.team.name}</h1>
    if @roster.may_rename { <RenameButton team={@roster.team}/> }
  </header>
  <Figures standing={@network.standing} cluster_count={@network.clusters.size}/>
  <div class="beside">
    <NetworkMap network={@network} hinted={@hinted} dots={@dots}/>
    <div class="stack side-column">
      <ClusterList
        clusters={@hinted}
        dots={@dots}
        may_ride={@membership is not none and @ride_refusal is none}
      />
      if @hinted_count < @network.clusters.size {
        <div class="row">
          <span class="muted">
            "These are {@hinted_count} of {@network.clusters.size} clusters."
          </span>
          // The map has a "Show all" button too, which zooms out.
          <button aria-label="Show all clusters" on.click={@shows_all = true}>"Show all"</button>
        </div>
      }
      if @membership is some(membership) {
        <MembershipCard team={@roster.team} membership={membership}/>
      }
    </div>
    <Riders riders={@roster.riders}/>
  </div>
}

view Figures(standing: Standing, cluster_count: Int) {
  <dl class="stats">
    <div><dt>"Score"</dt><dd>{standing.stops.with_noun("stop", "stops")}</dd></div>
    <div><dt>"Place"</dt><dd>"No. {standing.place}"</dd></div>
    <div><dt>"Clusters"</dt><dd>"{cluster_count}"</dd></div>
    <div><dt>"Bonus points"</dt><dd>"{standing.bonus}"</dd></div>
  </dl>
}

// Every stop by its id, in the color of its cluster if it's in one.
fn dots_for(network: Network, all_stops: [Stop]) -> Map<Int, Dot> {
  var dots = Map.of(all_stops, stop => (stop.id, city_map.dot_for(stop)))
  for number, cluster in network.clusters {
    for id in cluster.stops {
      if edit dots.get(id) is some(dot) { dot.color = cluster_list.color_of(number) }
    }
  }

  dots
}

fn lines_for(network: Network, hinted: [Cluster], dots: Map<Int, Dot>) -> List<Line> {
  waiting = network.waiting.filter_map(it => city_map.line_between(dots, it.from, it.to, :waiting))
  suggested = hinted.filter_map(cluster => {
    :to_ride(edge) = try cluster.bridge else return none
    city_map.line_between(dots, edge.from, edge.to, :suggested)
  })

  confirmed = network.confirmed.filter_map(edge => {
    city_map.line_between(dots, edge.from, edge.to, :confirmed, dots.get(edge.from)?.color)
  })

  waiting + suggested + confirmed
}

view NetworkMap(network: Network, hinted: List<Cluster>, dots: Map<Int, Dot>) {
  live lines = lines_for(network, hinted, dots)

  <div class="stack network">
    <CityMap
      label="The clusters of {network.standing.team.name}"
      dots={dots.values()}
      lines={@lines}
      focus={@lines.flat_map(line => [line.from.position, line.to.position])}
    />
    <ul class="legend">
      <li class="confirmed">"Confirmed"</li>
      <li class="waiting">"Waiting"</li>
      <li class="suggested">"Would merge two clusters"</li>
    </ul>
  </div>
}
