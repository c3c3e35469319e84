// Undoing a trip, which takes back its waiting links all at once.
import calls
import server/backend { Now, User }
import ./access
import ./links
import ./records { Link }
import ./rides
import ./state { State }
import ./trips

// A trip's links, in riding order. Those that are confirmed or struck can't be taken back.
pub data Question { going: List<links.Link>, staying: List<links.Link> }

// `id` is any of the trip's links.
export query question(user: User, now: Now, db: State, id: Text) -> Question {
  // It names just the trip's waiting links, and that undo is accepted so long as nothing changes.
  claim if succeeds {
    db.links.row(id) is some(asked) and every other: Text {
      result.going.any(link => link.id == other) == may_go(db, user, asked, other)
    }
  }

  claim if succeeds { may_undo(db, user, now, result.going.map(link => link.id)) }

  pressed = access.link(db, id)
  access.check_may_undo(db, user, now, pressed)
  shown =
    links_of_trip(db, pressed).map(((link_id, link)) => links.shown(db, user, now, link_id, link))
  going = shown.filter(link => link.may_take_back)
  if going.is_empty() {
    fail calls.invalid("None of this trip's links is still waiting.")
  }

  // These steps make the proof of the second claim quick.
  prove shown.all_distinct(link => link.id)
  prove going.all_distinct(link => link.id)
  prove every link in going { may_go(db, user, pressed, link.id) }
  Question { going, staying: shown.filter(link => not link.may_take_back) }
}

// A save can list its legs in any order, so the ids don't give the riding order.
fn links_of_trip(db: State, pressed: Link) -> List<(Text, Link)> {
  claim result.all_distinct(row => row.0)
  claim every row in result { db.links.row(row.0) == row.1 and row.1.shares_trip(pressed) }
  claim every id: Text {
    if db.links.row(id) is some(link) and link.shares_trip(pressed) {
      result.any(row => row.0 == id)
    }
  }

  ridden = db.links.all_with_key(it => it.rider, pressed.logged.rider_id).to_list()
  legs = ridden.filter(((_, link)) => link.shares_trip(pressed))
  prove every id: Text {
    if db.links.row(id) is some(link) and link.shares_trip(pressed) {
      ridden.has((id, link)) and legs.has((id, link))
    }
  }

  legs.sorted_by(((_, link)) => pressed.trip.find(link.from) else panic("a leg starts on its trip"))
}

// What the trip's form starts over with. `stops` leaves out those that have been deleted.
pub data Undone { stops: List<Int>, note: Text }

// Takes back the links that the question named, one at a time. If any fails, nothing is saved.
export mutation undo(user: User, now: Now, edit db: State, ids: List<Text>) -> Undone {
  claim succeeds == may_undo(old db, user, now, ids)
  claim if succeeds {
    removes_just(old db, db, ids) and remembers_reported(old db, db, ids)
  }

  // Whatever is named, no link goes that was logged singly, or by another save than the rest.
  claim if succeeds {
    every a: Text, b: Text {
      if (old db).links.row(a) is some(one)
          and (old db).links.row(b) is some(other)
          and db.links.row(a) is none
          and db.links.row(b) is none {
        not one.trip.is_empty() and (one.trip_id, one.logged) == (other.trip_id, other.logged)
      }
    }
  }

  _ = access.ride(db, user, now)
  first_id = ids.first() else fail calls.invalid("There's nothing to take back.")
  first = db.links.get(first_id) else fail trips.changed()
  access.check_may_undo(db, user, now, first)
  for done, id in ids {
    invariant removes_just(old db, db, ids[..done]) and remembers_reported(old db, db, ids[..done])
    invariant may_all_go(old db, user, first, ids[..done])

    link = db.links.get(id) else fail trips.changed()
    if not link.shares_trip(first) { fail trips.changed() }
    rides.take_back(user, now, edit db, id) catch _ { fail trips.changed() }
  }

  Undone { stops: first.trip.filter(id => db.stops.has(id)), note: first.note }
}

// ## What the claims mean

spec fn may_undo(db: State, user: User, now: Moment, ids: [Text]) -> Bool {
  access.ride_refusal(db, user, now) is none
    and ids.size > 0
    and db.links.row(ids[0]) is some(first)
    and may_all_go(db, user, first, ids)
}

spec fn may_all_go(db: State, user: User, member: Link, ids: [Text]) -> Bool {
  ids.all_distinct(id => id) and every id in ids { may_go(db, user, member, id) }
}

// This link is waiting as the rider's, and the trip that logged `member` logged it.
spec fn may_go(db: State, user: User, member: Link, id: Text) -> Bool {
  db.links.row(id) is some(link)
    and link.logged.rider_id == user.id
    and link.confirmed is none
    and link.struck is none
    and link.trip.size > 0
    and (link.trip_id, link.trip, link.logged, link.note)
      == (member.trip_id, member.trip, member.logged, member.note)
}

spec fn removes_just(before: State, after: State, ids: [Text]) -> Bool {
  every id: Text {
    if ids.has(id) {
      after.links.row(id) is none
    } else {
      identical(after.links.row(id), before.links.row(id))
    }
  }
}

// The Desk gets a record of each of these links that has a report, and no other record changes.
spec fn remembers_reported(before: State, after: State, ids: [Text]) -> Bool {
  every id: Text {
    if ids.has(id) and before.tips.rows_with(it => it.link, id).size() > 0 {
      after.taken_back.row(id) is not none
    } else {
      identical(after.taken_back.row(id), before.taken_back.row(id))
    }
  }
}
