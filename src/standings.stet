// How the whole contest stands.
import server/backend { Now, User }
import ./access
import ./account
import ./links
import ./records { Link }
import ./scoring
import ./state { State }
import ./teams { TeamTag }

pub data Standing { team: TeamTag, place: Int, stops: Int, bonus: Int, waiting: Int }

// Gives every team, the best first.
pub fn ranked(db: State, all_links: [Link]) -> List<Standing> {
  team_ids = db.teams.all().keys()
  tallies = team_ids.map(id => scoring.tally(all_links, id))
  var rows = List<Standing>()
  for i, id in team_ids {
    rows.push(Standing {
      team: teams.tag(db, id),
      place: scoring.place(tallies, tallies[i]),
      stops: tallies[i].stops,
      bonus: tallies[i].bonus,
      waiting: all_links.count(link => link.status() is :waiting and link.logged.team_id == id),
    })
  }

  rows.sort_by(row => row.place)
  rows
}

// A confirmed link on the city's map, in its team's color.
pub data MapLink { from: Int, to: Int, color: Int }
pub data Confirmer { name: Text, team: TeamTag, bonus: Int }

pub data Overview {
  standings: List<Standing>,
  map: List<MapLink>,
  top_confirmers: List<Confirmer>,
  latest: List<links.Link>,
}

const shortlist_size = 5

export query overview(user: User, now: Now, db: State) -> Overview {
  all_links = db.links.all().values()
  standings = ranked(db, all_links)
  map = standings.flat_map(row => map_links(all_links, row.team))
  newest_ids = db.links.all().reversed().limit(shortlist_size).keys()
  latest = newest_ids.map(id => links.shown(db, user, now, id, access.link(db, id)))
  Overview { standings, map, top_confirmers: top_confirmers(db, all_links), latest }
}

fn map_links(all_links: [Link], team: TeamTag) -> List<MapLink> {
  edges = scoring.edges_of(all_links, team.id)
  edges.map(edge => MapLink { from: edge.from, to: edge.to, color: team.color })
}

fn top_confirmers(db: State, all_links: [Link]) -> List<Confirmer> {
  var confirmers = List<Confirmer>()
  for rider_id, bonus in scoring.rider_bonuses(all_links) {
    team_id = db.team_of(rider_id) else panic("a rider who has ridden stays on their team")
    confirmers.push(Confirmer {
      name: account.name_of(db, rider_id),
      team: teams.tag(db, team_id),
      bonus,
    })
  }

  confirmers.sort_by(confirmer => -confirmer.bonus)
  confirmers.truncate(shortlist_size)
  confirmers
}
