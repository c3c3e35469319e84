// A team, and its riders.
import ../../src/teams
import ./layout { Shell }
import ./team_link { Swatch }
import ./team_roster { MembershipCard, RenameButton, Riders }

view TeamScreen(id: Text) at "/teams/{id}" in Shell {
  live roster = await Server.teams.roster(id)
  live membership = await Server.teams.membership(id)

  <title>{@roster.team.name}</title>
  <header>
    <h1><Swatch color={@roster.team.color}/> " {@roster.team.name}"</h1>
    if @roster.may_rename { <RenameButton team={@roster.team}/> }
  </header>
  <div class="beside">
    <Riders riders={@roster.riders}/>
    if @membership is some(membership) {
      <MembershipCard team={@roster.team} membership={membership}/>
    }
  </div>
}
