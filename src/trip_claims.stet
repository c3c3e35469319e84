// What the claims about a trip mean. This is only proof, and is written from the rules in NOTES.md.
part of trips

spec fn is_trip(stops: [Int]) -> Bool { 2 <= stops.size <= 20 and stops.all_distinct(stop => stop) }

spec fn is_leg(stops: [Int], edge: Edge) -> Bool {
  any i in 0..stops.size - 1 { (edge.from, edge.to) == (stops[i], stops[i + 1]) }
}

spec fn are_legs(stops: [Int], legs: [Edge]) -> Bool {
  legs.size == stops.size - 1
    and every i in 0..legs.size { (legs[i].from, legs[i].to) == (stops[i], stops[i + 1]) }
}

spec fn joins(edge: Edge, a: Int, b: Int) -> Bool {
  (edge.from, edge.to) == (a, b) or (edge.from, edge.to) == (b, a)
}

// ## The preview

spec fn are_leg_lines(db: State, user: User, now: Moment, stops: [Int], lines: [Line]) -> Bool {
  are_offered(db, user, now, lines) and every i in 0..lines.size {
    (lines[i].edge.from, lines[i].edge.to) == (stops[i], stops[i + 1])
  }
}

spec fn are_offered(db: State, user: User, now: Moment, lines: [Line]) -> Bool {
  every i in 0..lines.size {
    is_offered(db, user, now, lines[i].edge, ticked_logs(lines[..i]), lines[i].offer)
  }
}

spec fn ticked_logs(lines: [Line]) -> Int {
  lines.count(line => line.is_ticked and line.offer is :log(_))
}

// A leg is only skipped if the rider can neither confirm it nor log it.
spec fn is_offered(
  db: State,
  user: User,
  now: Moment,
  leg: Edge,
  earlier_logs: Int,
  offer: Offer,
) -> Bool {
  may_log = db.is_free(leg.from, leg.to) and db.waiting_rows(user.id) + earlier_logs < 30
  match offer {
    :confirm(id) => may_confirm_at(db, user, now, leg, id)
    :log(_) => may_log
    :skip(_) => not may_log and every id: Text { not may_confirm_at(db, user, now, leg, id) }
  }
}

spec fn may_confirm_at(db: State, user: User, now: Moment, edge: Edge, id: Text) -> Bool {
  db.links.row(id) is some(link)
    and joins(edge, link.from, link.to)
    and access.confirm_refusal(db, user, now, link) is none
}

// These offer each link between the trip's stops that may be confirmed, and that isn't on a leg.
spec fn are_other_lines(db: State, user: User, now: Moment, stops: [Int], lines: [Line]) -> Bool {
  are_other_links(db, user, now, stops, lines) and every id: Text {
    if is_other(db, user, now, stops, id) {
      any line in lines { line.offer == :confirm(id) }
    }
  }
}

spec fn are_other_links(db: State, user: User, now: Moment, stops: [Int], lines: [Line]) -> Bool {
  lines.all_distinct(line => line.offer) and every line in lines {
    line.offer is :confirm(id)
      and is_other(db, user, now, stops, id)
      and may_confirm_at(db, user, now, line.edge, id)
  }
}

spec fn is_other(db: State, user: User, now: Moment, stops: [Int], id: Text) -> Bool {
  may_confirm(db, user, now, stops, id)
    and db.links.row(id) is some(link)
    and every i in 0..stops.size - 1 {
      pair_key(link.from, link.to) != pair_key(stops[i], stops[i + 1])
    }
}

// No two lines log the same stops, or confirm the same link.
spec fn are_apart(lines: [Line]) -> Bool {
  every i in 0..lines.size {
    every j in 0..i {
      match (lines[i].offer, lines[j].offer) {
        (:log(_), :log(_)) => not joins(lines[i].edge, lines[j].edge.from, lines[j].edge.to)
        (:confirm(id), :confirm(other)) => id != other
        else => true
      }
    }
  }
}

spec fn is_ticked_part(plan: Plan, lines: [Line]) -> Bool {
  every edge: Edge {
    plan.logs.has(edge) == any line in lines {
      line.is_ticked and line.offer is :log(_) and line.edge == edge
    }
  }
    and every id: Text {
      plan.confirms.has(id) == any line in lines { line.is_ticked and line.offer == :confirm(id) }
    }
}

// ## Saving

// The plan keeps to its trip, and the rider could do all of it one link at a time.
spec fn may_save(db: State, user: User, now: Moment, stops: [Int], plan: Plan) -> Bool {
  access.ride_refusal(db, user, now) is none
    and is_trip(stops)
    and plan.logs.size + plan.confirms.size > 0
    and may_confirm_all(db, user, now, stops, plan.confirms)
    and may_log_all(db, user, plan.logs)
    and every leg in plan.logs { is_leg(stops, leg) }
}

spec fn may_confirm_all(db: State, user: User, now: Moment, stops: [Int], ids: [Text]) -> Bool {
  ids.all_distinct(id => id) and every id in ids { may_confirm(db, user, now, stops, id) }
}

spec fn may_confirm(db: State, user: User, now: Moment, stops: [Int], id: Text) -> Bool {
  db.links.row(id) is some(link)
    and stops.has(link.from)
    and stops.has(link.to)
    and access.confirm_refusal(db, user, now, link) is none
}

spec fn may_log_all(db: State, user: User, legs: [Edge]) -> Bool {
  (legs.is_empty() or db.waiting_rows(user.id) + legs.size <= 30)
    and legs.all_distinct(leg => pair_key(leg.from, leg.to))
    and every leg in legs { db.is_free(leg.from, leg.to) }
}

spec fn is_by(ride: records.Ride, db: State, user: User, now: Moment) -> Bool {
  ride.rider_id == user.id and db.team_of(user.id) == ride.team_id and ride.at == now
}

// `link` is `was`, with this rider's confirmation.
spec fn is_confirmed(was: Link, link: Link, db: State, user: User, now: Moment) -> Bool {
  (link.from, link.to, link.note, link.logged, link.struck, link.trip, link.trip_id)
      == (was.from, was.to, was.note, was.logged, was.struck, was.trip, was.trip_id)
    and link.confirmed is some(ride)
    and is_by(ride, db, user, now)
}

spec fn confirms_just(before: State, after: State, user: User, now: Moment, ids: [Text]) -> Bool {
  every id: Text {
    if ids.has(id) {
      before.links.row(id) is some(was)
        and after.links.row(id) is some(link)
        and is_confirmed(was, link, before, user, now)
    } else {
      identical(after.links.row(id), before.links.row(id))
    }
  }
}

spec fn keeps_links(before: State, after: State) -> Bool {
  every id: Text {
    before.links.row(id) is none or identical(after.links.row(id), before.links.row(id))
  }
}

// Each new link is one of these legs, which is waiting as this rider's, and each leg has one.
spec fn adds_just(
  before: State,
  after: State,
  user: User,
  now: Moment,
  legs: [Edge],
  note: Str,
) -> Bool {
  every id: Text {
    if before.links.row(id) is none and after.links.row(id) is some(link) {
      is_by(link.logged, before, user, now)
        and link.note == note
        and link.confirmed is none
        and link.struck is none
        and any leg in legs { (link.from, link.to) == (leg.from, leg.to) }
    }
  }
    and every leg in legs {
      any id: Text {
        before.links.row(id) is none
          and after.links.row(id) is some(link)
          and (link.from, link.to) == (leg.from, leg.to)
      }
    }
}

spec fn new_links_have(before: State, after: State, trip_id: Text, trip: [Int]) -> Bool {
  every id: Text {
    if before.links.row(id) is none and after.links.row(id) is some(link) {
      link.trip_id == trip_id and link.trip == trip
    }
  }
}

// An undo would find each new link from any of the others.
spec fn new_links_are_one_trip(before: State, after: State) -> Bool {
  every a: Text, b: Text {
    if before.links.row(a) is none
        and before.links.row(b) is none
        and after.links.row(a) is some(one)
        and after.links.row(b) is some(other) {
      one.trip_id is not none and one.shares_trip(other)
    }
  }
}

// No other link stands between a new one's stops.
spec fn new_links_are_alone(before: State, after: State) -> Bool {
  every id: Text {
    if before.links.row(id) is none and after.links.row(id) is some(link) {
      is_alone(after, id, pair_key(link.from, link.to))
    }
  }
}

spec fn is_alone(db: State, id: Text, pair: (Int, Int)) -> Bool {
  every other: Text {
    if db.links.row(other) is some(link)
        and link.struck is none
        and pair_key(link.from, link.to) == pair {
      other == id
    }
  }
}

// The store's rule says that too, but by counting in an index.
spec fn new_pairs_count_once(before: State, after: State) -> Bool {
  every id: Text {
    if before.links.row(id) is none and after.links.row(id) is some(link) {
      after.links.rows_with(it => it.pair, pair_key(link.from, link.to)).size() <= 1
    }
  }
}

proof fn alone_counts_once(before: State, after: State) {
  require new_links_are_alone(before, after)
  claim new_pairs_count_once(before, after)

  prove every id: Text {
    if before.links.row(id) is none and after.links.row(id) is some(link) {
      after.links.rows_with(it => it.pair, pair_key(link.from, link.to)).size() <= 1
    }
  } by {
    if after.links.row(id) is some(link) { counts_once(after, id, pair_key(link.from, link.to)) }
  }
}

proof fn counts_once(db: State, id: Text, pair: (Int, Int)) {
  require is_alone(db, id, pair)
  claim db.links.rows_with(it => it.pair, pair).size() <= 1

  ids = db.links.rows_with(it => it.pair, pair).keys()
  prove every other in ids { other == id }
  prove if ids.size > 1 { ids[0] != ids[1] }
}
