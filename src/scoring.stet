// Turns the saved links into each team's score, bonus and place.
import ./clusters { Edge }
import ./records { Link }

// What the claims mean by a link that counts. The code asks for a link's status instead.
spec fn counts(link: Link) -> Bool { link.confirmed is not none and link.struck is none }

// The links that make up a team's network.
pub fn edges_of(links: [Link], team_id: Str) -> List<Edge> {
  claim every link in links {
    if counts(link) and link.logged.team_id == team_id { result.has(edge_of(link)) }
  }

  claim every edge in result {
    any link in links {
      counts(link)
        and link.logged.team_id == team_id
        and (edge.from, edge.to) == (link.from, link.to)
    }
  }

  links.filter(link => link.status() is :confirmed and link.logged.team_id == team_id).map(edge_of)
}

pub fn edge_of(link: Link) -> Edge { Edge { from: link.from, to: link.to } }

pub data Tally { stops: Int, bonus: Int }

pub fn tally(links: [Link], team_id: Str) -> Tally {
  claim result.stops == clusters.score(edges_of(links, team_id))
  claim result.bonus == links.count(link => counts(link) and link.confirmed?.team_id == team_id)

  Tally {
    stops: clusters.score(edges_of(links, team_id)),
    bonus: links.count(link => link.status() is :confirmed and link.confirmed?.team_id == team_id),
  }
}

// The bonus points of each rider who has any, by user id.
pub fn rider_bonuses(links: [Link]) -> Map<Text, Int> {
  claim every id: Text {
    (result.get(id) else 0) == links.count(link => counts(link) and link.confirmed?.rider_id == id)
  }

  claim every id, _ in result {
    any link in links { link.confirmed?.rider_id == id }
  }

  var bonuses = Map<Text, Int>()
  for link in links {
    if link.status() is :confirmed and link.confirmed is some(ride) {
      bonuses.get_or_insert(ride.rider_id, 0) += 1
    }
  }

  bonuses
}

fn Tally.beats(self, other: Tally) -> Bool { (@stops, @bonus) > (other.stops, other.bonus) }

// A team's place, counting from 1. Teams that are level share one.
pub fn place(field: [Tally], team: Tally) -> Int { 1 + field.count(other => other.beats(team)) }

// However many links a team confirms, that never lifts it past a larger network, or level with one.
pub proof fn more_stops_place_higher(field: [Tally], larger: Tally, smaller: Tally) {
  require field.has(larger) and larger.stops > smaller.stops
  claim place(field, larger) < place(field, smaller)
}

pub proof fn bonus_settles_a_tie(field: [Tally], keener: Tally, other: Tally) {
  require field.has(keener) and keener.stops == other.stops and keener.bonus > other.bonus
  claim place(field, keener) < place(field, other)
}

test "teams that are level share a place, and the next place is skipped" {
  field = [(3, 0), (5, 1), (3, 40), (5, 1)].map(((stops, bonus)) => Tally { stops, bonus })
  expect field.map(team => place(field, team)) == [4, 1, 3, 1]
}
