import ../../src/teams { TeamTag }
import ./city_map { color_class }

// A team's name in its color, which leads to its network.
pub view TeamLink(team: TeamTag) {
  <a class="team" href="/teams/{team.id}"><Swatch color={team.color}/>{team.name}</a>
}

pub view Swatch(color: Int) { <span class="swatch {color_class(color)}"></span> }
