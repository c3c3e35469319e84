// The first screen: who is ahead, and how much of the city is joined up.
import icons { Icon }
import ../../src/account
import ../../src/contest
import ../../src/links { Link }
import ../../src/standings { Confirmer, MapLink, Standing }
import ../../src/stops { Stop }
import ../../src/teams
import ./banner { Banner }
import ./city_map { CityMap, color_class }
import ./layout { Shell }
import ./link_parts { LinkRow }
import ./team_link { TeamLink }

view HomeScreen() at "/" in Shell {
  live overview = await Server.standings.overview()
  live schedule = await Server.contest.schedule()
  live all_stops = await Server.stops.list()
  live team = await Server.teams.mine()
  live is_coordinator = await Server.account.is_coordinator()

  <Banner rows={@overview.standings} schedule={@schedule}>
    if @is_coordinator {
      if @all_stops.is_empty() { <a class="button" href="/stops">"Set up the stops"</a> }
    } else if @team is none {
      <a class="button" href="/join">"Join the contest"</a>
    } else {
      <a class="button" href="/ride"><Icon name={icons.plus}/>"Log a ride"</a>
    }
  </Banner>
  <div class="beside flipped">
    <Leaderboard rows={@overview.standings} own_team_id={@team?.id}/>
    <CityProgress links={@overview.map} all_stops={@all_stops}/>
    <TopConfirmers confirmers={@overview.top_confirmers}/>
    <LatestLinks latest={@overview.latest}/>
  </div>
}

view Leaderboard(rows: List<Standing>, own_team_id: Text?) {
  live most = max(1, rows.first()?.stops else 0)

  <section class="stack">
    <h2>"Standings"</h2>
    if rows.is_empty() { <p class="muted">"No team has signed up yet."</p> }
    <ol class="leaderboard">
      for row in rows key row.team.id {
        <li class={color_class(row.team.color)} class.own={own_team_id == row.team.id}>
          <span class="place">"{row.place}"</span>
          <div>
            <a href="/teams/{row.team.id}">{row.team.name}</a>
            <div class="bar"><div style.width="{100 * row.stops / @most}%"></div></div>
            <small>"{row.bonus} bonus · {row.waiting} waiting"</small>
          </div>
          <span class="score"><b>"{row.stops}"</b><small>"stops"</small></span>
        </li>
      }
    </ol>
  </section>
}

view CityProgress(links: List<MapLink>, all_stops: List<Stop>) {
  live reached = Set.of(links.flat_map(link => [link.from, link.to]))
  live shown = all_stops.filter(stop => @reached.has(stop.id) or not stop.is_retired)
  live dots = Map.of(
    @shown,
    stop => (
      stop.id,
      city_map.dot_for(stop, if @reached.has(stop.id) { city_map.shared } else { none }),
    ),
  )
  live lines = links.filter_map(
    link => city_map.line_between(@dots, link.from, link.to, :confirmed, link.color)
  )

  <section class="stack">
    <h2>
      "The city so far "
      <small class="muted">
        "{links.size.with_noun("confirmed link", "confirmed links")}, reaching {@reached.size} of {@shown.size} stops"
      </small>
    </h2>
    <CityMap
      label="Every team's confirmed links"
      dots={@dots.values()}
      lines={@lines}
      focus={@shown.map(stop => stop.position)}
    />
  </section>
}

view TopConfirmers(confirmers: List<Confirmer>) {
  <section id="confirmers" class="stack">
    <h2>"Top confirmers"</h2>
    if confirmers.is_empty() {
      <p class="muted">
        "Ride another team's link to earn a bonus point. Bonus points settle a tie."
      </p>
    }
    <ol class="list">
      for i, confirmer in confirmers key i {
        <li>
          <div>
            <strong>{confirmer.name}</strong><small><TeamLink team={confirmer.team}/></small>
          </div>
          <span class="badge success">"+{confirmer.bonus}"</span>
        </li>
      }
    </ol>
  </section>
}

view LatestLinks(latest: List<Link>) {
  <section id="latest" class="stack">
    <h2>"Just logged"</h2>
    if latest.is_empty() { <p class="muted">"Nobody has logged a link yet."</p> }
    <ul class="list" tabindex="-1">
      for link in latest { <LinkRow link={link} shows_status={true}/> }
    </ul>
  </section>
}
