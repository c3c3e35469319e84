// Undoing a trip, which takes back its waiting links all at once.
import calls
import server/backend { Now, User }
import ./access
import ./links
import ./records { Link }
import ./rides
import ./state { State }
import ./trips

// A trip's links, in riding order. Those that are confirmed or struck can't be taken back.
pub data Question { going: List<links.Link>, staying: List<links.Link> }

// `id` is any of the trip's links.
export query question(user: User, now: Now, db: State, id: Text) -> Question {
  pressed = access.link(db, id)
  access.check_may_undo(db, user, now, pressed)
  shown =
    links_of_trip(db, pressed).map(((link_id, link)) => links.shown(db, user, now, link_id, link))
  going = shown.filter(link => link.may_take_back)
  if going.is_empty() {
    fail calls.invalid("None of this trip's links is still waiting.")
  }

  Question { going, staying: shown.filter(link => not link.may_take_back) }
}

// A save can list its legs in any order, so the ids don't give the riding order.
fn links_of_trip(db: State, pressed: Link) -> List<(Text, Link)> {
  db.links
    .all_with_key(it => it.rider, pressed.logged.rider_id)
    .to_list()
    .filter(((_, link)) => link.shares_trip(pressed))
    .sorted_by(((_, link)) => pressed.trip.find(link.from) else panic("a leg starts on its trip"))
}

// What the trip's form starts over with. `stops` leaves out those that have been deleted.
pub data Undone { stops: List<Int>, note: Text }

// Takes back the links that the question named, one at a time. If any fails, nothing is saved.
export mutation undo(user: User, now: Now, edit db: State, ids: List<Text>) -> Undone {
  _ = access.ride(db, user, now)
  first_id = ids.first() else fail calls.invalid("There's nothing to take back.")
  first = db.links.get(first_id) else fail trips.changed()
  access.check_may_undo(db, user, now, first)
  for id in ids {
    link = db.links.get(id) else fail trips.changed()
    if not link.shares_trip(first) { fail trips.changed() }
    rides.take_back(user, now, edit db, id) catch _ { fail trips.changed() }
  }

  Undone { stops: first.trip.filter(id => db.stops.has(id)), note: first.note }
}
