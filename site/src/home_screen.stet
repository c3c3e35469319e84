// The first screen, which lists the teams.
import ../../src/teams
import ./layout { Shell }
import ./team_link { TeamLink }

view HomeScreen() at "/" in Shell {
  live all_teams = await Server.teams.list()

  <h1>"Teams"</h1>
  <ul class="list">
    for team in @all_teams { <li><TeamLink team={team}/></li> }
  </ul>
}
