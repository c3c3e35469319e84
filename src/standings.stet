// How the whole contest stands.
import server/backend { Now, User }
import ./access
import ./account
import ./links
import ./records { Link }
import ./scoring
import ./state { State }
import ./teams { TeamTag }

pub data Standing { team: TeamTag, place: Int, stops: Int, bonus: Int, waiting: Int }

// Each team is listed once, with its own score and bonus.
spec fn lists_every_team(db: State, all_links: [Link], rows: [Standing]) -> Bool {
  rows.all_distinct(row => row.team.id)
    and every id: Text {
      (db.teams.row(id) is not none) == any row in rows { row.team.id == id }
    }
    and every row in rows { is_scored(db, all_links, row) }
}

pub spec fn is_scored(db: State, all_links: [Link], row: Standing) -> Bool {
  db.teams.row(row.team.id)?.name == row.team.name
    and row.stops == scoring.tally(all_links, row.team.id).stops
    and row.bonus == scoring.tally(all_links, row.team.id).bonus
}

spec fn is_ahead(a: Standing, b: Standing) -> Bool {
  a.stops > b.stops or (a.stops == b.stops and a.bonus > b.bonus)
}

// The best come first, and a team's place is one more than the number that are ahead of it.
spec fn is_in_order(rows: [Standing]) -> Bool {
  every row in rows { row.place == 1 + rows.count(other => is_ahead(other, row)) }
    and every i in 1..rows.size { rows[i - 1].place <= rows[i].place }
}

// Gives every team, the best first.
pub fn ranked(db: State, all_links: [Link]) -> List<Standing> {
  claim succeeds and lists_every_team(db, all_links, result)
  claim succeeds and is_in_order(result)

  // Whatever the bonuses are, nobody is placed level with a larger network, or above it.
  claim succeeds and every larger in result {
    every smaller in result {
      if larger.stops > smaller.stops { larger.place < smaller.place }
    }
  }

  team_ids = db.teams.all().keys()
  tallies = team_ids.map(id => scoring.tally(all_links, id))
  var rows = List<Standing>()
  for i, id in team_ids {
    invariant rows.size == i
    invariant every j in 0..i {
      rows[j].team.id == team_ids[j] and is_scored(db, all_links, rows[j])
    }

    invariant every j in 0..i {
      (rows[j].stops, rows[j].bonus) == (tallies[j].stops, tallies[j].bonus)
        and rows[j].place == scoring.place(tallies, tallies[j])
    }

    rows.push(Standing {
      team: teams.tag(db, id),
      place: scoring.place(tallies, tallies[i]),
      stops: tallies[i].stops,
      bonus: tallies[i].bonus,
      waiting: all_links.count(link => link.status() is :waiting and link.logged.team_id == id),
    })
  }

  prove rows.all_distinct(row => row.team.id)
  prove every id: Text { (db.teams.row(id) is not none) == team_ids.has(id) }
  prove lists_every_team(db, all_links, rows)
  prove rows.map(row => scoring.Tally { stops: row.stops, bonus: row.bonus }) == tallies
  prove every row in rows { row.place == 1 + rows.count(other => is_ahead(other, row)) }
  rows.sort_by(row => row.place)
  rows
}

// A confirmed link on the city's map, in its team's color.
pub data MapLink { from: Int, to: Int, color: Int }
pub data Confirmer { name: Text, team: TeamTag, bonus: Int }

pub data Overview {
  standings: List<Standing>,
  map: List<MapLink>,
  top_confirmers: List<Confirmer>,
  latest: List<links.Link>,
}

const shortlist_size = 5

export query overview(user: User, now: Now, db: State) -> Overview {
  claim if db.is_valid() { succeeds }
  claim if succeeds { result.standings == ranked(db, db.links.all().values()) }

  all_links = db.links.all().values()
  standings = ranked(db, all_links)
  map = standings.flat_map(row => map_links(all_links, row.team))
  newest_ids = db.links.all().reversed().limit(shortlist_size).keys()
  latest = newest_ids.map(id => links.shown(db, user, now, id, access.link(db, id)))
  Overview { standings, map, top_confirmers: top_confirmers(db, all_links), latest }
}

fn map_links(all_links: [Link], team: TeamTag) -> List<MapLink> {
  edges = scoring.edges_of(all_links, team.id)
  edges.map(edge => MapLink { from: edge.from, to: edge.to, color: team.color })
}

fn top_confirmers(db: State, all_links: [Link]) -> List<Confirmer> {
  proved require every link in all_links {
    if db.is_valid() { db.knows(link) }
  }

  claim if db.is_valid() { succeeds }

  var confirmers = List<Confirmer>()
  for rider_id, bonus in scoring.rider_bonuses(all_links) {
    confirmers.push(shown_confirmer(db, rider_id, bonus))
  }

  confirmers.sort_by(confirmer => -confirmer.bonus)
  confirmers.truncate(shortlist_size)
  confirmers
}

fn shown_confirmer(db: State, rider_id: Str, bonus: Int) -> Confirmer {
  proved require if db.is_valid() { db.riders.row(rider_id) is not none }

  team_id = db.team_of(rider_id) else panic("a rider who has ridden stays on their team")
  Confirmer { name: account.name_of(db, rider_id), team: teams.tag(db, team_id), bonus }
}
