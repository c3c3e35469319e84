// What a rider does after a trip: log a new link, or confirm another team's.
import calls
import server/backend { Now, Tx, User }
import ../share/waiting_limit { most_links_waiting }
import ./access
import ./clusters { Edge }
import ./links
import ./records { Link }
import ./scoring
import ./state { State }
import ./tips

pub type Note = records.Note

// Says why the user can't log or confirm anything, or is none if they can.
export query refusal(user: User, now: Now, db: State) -> Text? {
  Text(try access.ride_refusal(db, user, now))
}

// What would come of logging a link.
pub type Outlook =
  | free(gain: Gain, struck_before: Text?)
  | confirmable(links.Link)  // Another team logged it first, and it's waiting.
  | refused(Text)

// The team's score now, and if this link alone were confirmed.
pub data Gain { score: Int, score_then: Int, merges_clusters: Bool }

export query outlook(user: User, now: Now, db: State, from: Int, to: Int) -> Outlook {
  claim if db.is_valid() { succeeds }

  // It says "free" just when `log` would succeed, and "confirmable" only if `confirm` would.
  claim if succeeds { (result is :free(_, _)) == may_log(db, user, now, from, to) }
  claim if succeeds and result is :confirmable(offered) {
    db.links.row(offered.id) is some(saved)
      and records.pair_key(saved.from, saved.to) == records.pair_key(from, to)
      and access.confirm_refusal(db, user, now, saved) is none
  }

  claim if succeeds and result is :free(shown, warning) {
    db.team_of(user.id) is some(team_id)
      and shown == gain(scoring.edges_of(db.links.all().values(), team_id), Edge { from, to })
      and warning == db.struck_before(from, to)
  }

  if db.link_between(from, to) is some((id, link))
      and access.confirm_refusal(db, user, now, link) is none {
    return :confirmable(links.shown(db, user, now, id, link))
  }

  if log_refusal(db, user, now, from, to) is some(reason) { return :refused(reason) }
  edges = scoring.edges_of(db.links.all().values(), access.ride(db, user, now).team_id)
  :free(gain(edges, Edge { from, to }), db.struck_before(from, to))
}

// Says why the user couldn't log this link after logging `earlier` others, or is none if they
// could.
pub fn log_refusal(
  db: State,
  user: User,
  now: Moment,
  from: Int,
  to: Int,
  earlier: Int = 0,
) -> Text? {
  claim (result is none)
    == (access.ride_refusal(db, user, now) is none
      and db.is_free(from, to)
      and db.waiting_rows(user.id) + earlier < 30)

  if access.ride_refusal(db, user, now) is some(reason) { return reason }
  check_is_free(db, user, now, from, to) catch e { return e.message }
  check_has_room(db, user, earlier) catch e { return e.message }
  none
}

fn gain(edges: List<Edge>, added: Edge) -> Gain {
  claim result.score == clusters.score(edges) and result.score_then >= result.score
  claim every later: List<Edge> {
    if later == edges + [added] { result.score_then == clusters.score(later) }
  }

  claim result.merges_clusters == any first in clusters.find(edges) {
    any second in clusters.find(edges) {
      first != second and first.has(added.from) and second.has(added.to)
    }
  }

  (grown, groups) = (edges + [added], clusters.find(edges))
  proof clusters.adding_never_loses(edges, grown)
  Gain {
    score: clusters.score(edges),
    score_then: clusters.score(grown),
    merges_clusters: groups.any(stops => stops.has(added.from) and not stops.has(added.to))
      and groups.any(stops => stops.has(added.to)),
  }
}

// Returns the new link's id.
export mutation log(
  user: User,
  now: Now,
  edit db: State,
  edit tx: Tx,
  from: Int,
  to: Int,
  note: Note,
  _press: Text = "",
) -> Text {
  // The store's rules would all hold if this refused everything, or saved some other link.
  claim succeeds == may_log(old db, user, now, from, to)
  claim if succeeds {
    db.links.row(result) is some(link)
      and (link.from, link.to, link.note) == (from, to, note)
      and link.confirmed is none
      and link.struck is none
      and link.trip.is_empty()
      and link.trip_id is none
  }

  claim if succeeds { db.links.differs_only_at((old db).links, result) }

  add_link(user, now, edit db, edit tx, from, to, note, [], none)
}

// Every link is logged by this, whether singly or as a leg of a trip.
pub fn add_link(
  user: User,
  now: Moment,
  edit db: State,
  edit tx: Tx,
  from: Int,
  to: Int,
  note: Note,
  trip: [Int],
  trip_id: Text?,
) -> Text {
  claim if succeeds {
    db.waiting_count(user.id) == (old db).waiting_count(user.id) + 1
  }

  ride = access.ride(db, user, now)
  check_is_free(db, user, now, from, to)
  check_has_room(db, user)
  id = tx.new_id()
  db.links.insert(id, Link { from, to, note, logged: ride, trip, trip_id })
  id
}

spec fn may_log(db: State, user: User, now: Moment, from: Int, to: Int) -> Bool {
  access.ride_refusal(db, user, now) is none
    and db.is_free(from, to)
    and db.waiting_count(user.id) < 30
}

// This is checked last, since making room wouldn't help with any other refusal.
fn check_has_room(db: State, user: User, earlier: Int = 0) {
  if db.waiting_count(user.id) + earlier >= most_links_waiting {
    fail calls.invalid(
      "You have too many links waiting. Wait for a rival to confirm one, or take one back."
    )
  }
}

fn check_is_free(db: State, user: User, now: Moment, from: Int, to: Int) {
  claim succeeds == db.is_free(from, to)

  if from == to { fail calls.invalid("Choose two different stops.") }
  if db.link_between(from, to) is some((_, link)) {
    fail calls.invalid(why_taken(db, user, now, link))
  }

  check_is_in_play(db, from)
  check_is_in_play(db, to)
}

fn check_is_in_play(db: State, stop_id: Int) {
  stop = access.stop(db, stop_id)
  if stop.is_retired {
    fail calls.invalid("{stop.name} has been retired, and takes no new links.")
  }
}

fn why_taken(db: State, user: User, now: Moment, link: Link) -> Text {
  if db.team_of(user.id) == link.logged.team_id { return "Your team has already logged that link." }
  taken: Text = "{access.team(db, link.logged.team_id).name} logged that link first."
  if access.confirm_refusal(db, user, now, link) is none {
    "{taken} You can confirm it instead."
  } else {
    taken
  }
}

// A link's stops and team never change, so its id says all that the rider is vouching for.
export mutation confirm(user: User, now: Now, edit db: State, id: Text) {
  claim succeeds
    == ((old db).links.row(id) is some(was)
      and access.confirm_refusal(old db, user, now, was) is none)
  claim if succeeds { db.links.row(id)?.confirmed?.rider_id == user.id }
  claim db.links.differs_only_at((old db).links, id)
  claim db.waiting_rows(user.id) == (old db).waiting_rows(user.id)

  link = access.link(db, id)
  if access.confirm_refusal(db, user, now, link) is some(reason) { fail calls.forbidden(reason) }
  db.links.put(id, Link { ..link, confirmed: access.ride(db, user, now) })
}

export mutation take_back(user: User, now: Now, edit db: State, id: Text) {
  claim succeeds
    == ((old db).links.row(id) is some(was)
      and access.take_back_refusal(old db, user, now, was) is none)
  claim if succeeds { db.links.row(id) is none }
  claim db.links.differs_only_at((old db).links, id)

  link = access.link(db, id)
  if access.take_back_refusal(db, user, now, link) is some(reason) { fail calls.forbidden(reason) }
  tips.remember_if_reported(edit db, id, link)
  db.links.remove(id)
}
