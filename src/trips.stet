// A ride past several stops, whose links are logged and confirmed all at once.
part trip_claims

import calls
import server/backend { Now, Tx, User }
import ./access
import ./clusters { Edge }
import ./records { Link, pair_key }
import ./rides
import ./scoring
import ./state { State }

const most_stops = 20

// Gives each leg between neighboring stops, or refuses stops that aren't a trip.
fn legs_of(stops: [Int]) -> List<Edge> {
  claim succeeds == is_trip(stops)
  claim if succeeds { are_legs(stops, result) }

  if not 2 <= stops.size <= most_stops { fail calls.invalid("A trip has 2 to {most_stops} stops.") }
  for i, stop in stops {
    if stops[..i].has(stop) { fail calls.invalid("A trip can't have a stop twice.") }
  }

  List.filled_by(stops.size - 1, i => Edge { from: stops[i], to: stops[i + 1] })
}

// ## The preview

pub type Offer = log(struck_before: Text?) | confirm(link_id: Text) | skip(reason: Text)
pub data Line { edge: Edge, offer: Offer, is_ticked: Bool }

// The rider has ticked or unticked the line for these two stops, in either direction.
pub data Choice { edge: Edge, is_ticked: Bool }

// The ticked lines: the legs to log, and the ids of the links to confirm.
pub data Plan { logs: List<Edge>, confirms: List<Text> }

// `score_then` is the team's score if just the plan's logs were all confirmed.
pub data Preview { lines: List<Line>, plan: Plan, score: Int, score_then: Int }

export query preview(
  user: User,
  now: Now,
  db: State,
  stops: List<Int>,
  choices: List<Choice>,
) -> Preview {
  spec saved = db.links.all().values()
  claim succeeds == (access.ride_refusal(db, user, now) is none and is_trip(stops))

  // The plan is just the ticked lines, and it can be saved for as long as nothing changes.
  claim if succeeds { is_ticked_part(result.plan, result.lines) }
  claim if succeeds and result.plan.logs.size + result.plan.confirms.size > 0 {
    may_save(db, user, now, stops, result.plan)
  }

  // There's a line for each leg, and then one for each other link that may be confirmed.
  claim if succeeds {
    result.lines.size >= stops.size - 1
      and are_leg_lines(db, user, now, stops, result.lines[..stops.size - 1])
      and are_other_lines(db, user, now, stops, result.lines[stops.size - 1..])
  }

  claim if succeeds {
    db.team_of(user.id) is some(team_id)
      and result.score == scoring.tally(saved, team_id).stops
      and clusters.grows_to(scoring.edges_of(saved, team_id), result.plan.logs, result.score_then)
  }

  ride = access.ride(db, user, now)
  legs = legs_of(stops)
  first = leg_lines(db, user, now, legs, choices)
  rest = other_lines(db, user, now, stops, legs, choices)
  lines = first + rest
  plan = plan_of(lines)
  edges = scoring.edges_of(db.links.all().values(), ride.team_id)
  grown = edges + plan.logs
  proof clusters.order_makes_no_difference(edges, plan.logs, grown)
  Preview { lines, plan, score: clusters.score(edges), score_then: clusters.score(grown) }
}

fn leg_lines(db: State, user: User, now: Moment, legs: [Edge], choices: [Choice]) -> List<Line> {
  proved require access.ride_refusal(db, user, now) is none
  claim result.size == legs.size and every i in 0..legs.size { result[i].edge == legs[i] }
  claim are_offered(db, user, now, result)
  claim ticked_logs(result) == 0 or db.waiting_rows(user.id) + ticked_logs(result) <= 30

  var lines = List<Line>(), logs = 0
  for done, leg in legs {
    invariant lines.size == done and every i in 0..done { lines[i].edge == legs[i] }
    invariant logs == ticked_logs(lines) and are_offered(db, user, now, lines)
    invariant logs == 0 or db.waiting_rows(user.id) + logs <= 30

    line = line_for(leg, offer_for(db, user, now, leg, logs), choices)
    if line.is_ticked and line.offer is :log(_) { logs += 1 }
    lines.push(line)
  }

  lines
}

fn offer_for(db: State, user: User, now: Moment, leg: Edge, earlier_logs: Int) -> Offer {
  proved require access.ride_refusal(db, user, now) is none
  claim is_offered(db, user, now, leg, earlier_logs, result)

  if db.link_between(leg.from, leg.to) is some((id, link))
      and access.confirm_refusal(db, user, now, link) is none {
    return :confirm(id)
  }

  if rides.log_refusal(db, user, now, leg.from, leg.to, earlier_logs) is some(reason) {
    return :skip(reason)
  }

  :log(db.struck_before(leg.from, leg.to))
}

fn other_lines(
  db: State,
  user: User,
  now: Moment,
  stops: [Int],
  legs: [Edge],
  choices: [Choice],
) -> List<Line> {
  proved require are_legs(stops, legs)
  claim are_other_lines(db, user, now, stops, result)

  var lines = List<Line>()
  rows = db.links.all().to_list()
  for done, (id, link) in rows {
    invariant are_other_links(db, user, now, stops, lines)
    invariant every line in lines {
      any i in 0..done { line.offer == :confirm(rows[i].0) }
    }

    invariant every i in 0..done {
      if is_other(db, user, now, stops, rows[i].0) {
        any line in lines { line.offer == :confirm(rows[i].0) }
      }
    }

    edge = scoring.edge_of(link)
    if is_along(stops, link)
        and not legs.any(leg => have_same_stops(leg, edge))
        and access.confirm_refusal(db, user, now, link) is none {
      lines.push(line_for(edge, :confirm(id), choices))
    }
  }

  lines
}

fn line_for(edge: Edge, offer: Offer, choices: [Choice]) -> Line {
  chosen = choices.first_where(choice => have_same_stops(choice.edge, edge))?.is_ticked
  is_ticked = match offer {
    :log(struck_before) => chosen else (struck_before is none)
    :confirm(_) => chosen else true
    :skip(_) => false
  }

  Line { edge, offer, is_ticked }
}

fn plan_of(lines: [Line]) -> Plan {
  proved require are_apart(lines)
  claim is_ticked_part(result, lines) and result.logs.size == ticked_logs(lines)
  claim result.logs.all_distinct(leg => pair_key(leg.from, leg.to))
  claim result.confirms.all_distinct(id => id)

  var plan = Plan { logs: [], confirms: [] }
  for line in lines {
    match line.offer {
      :log(_) if line.is_ticked => plan.logs.push(line.edge)
      :confirm(id) if line.is_ticked => plan.confirms.push(id)
      else => {}
    }
  }

  plan
}

fn have_same_stops(a: Edge, b: Edge) -> Bool { pair_key(a.from, a.to) == pair_key(b.from, b.to) }
fn is_along(stops: [Int], link: Link) -> Bool { stops.has(link.from) and stops.has(link.to) }

// ## Saving

// Does all of a plan that the preview gave, a link at a time. If any of it fails, nothing is saved.
// The plan isn't worked out again, so a change to a line that isn't in it makes no difference.
export mutation save(
  user: User,
  now: Now,
  edit db: State,
  edit tx: Tx,
  stops: List<Int>,
  plan: Plan,
  note: rides.Note,
  _press: Text = "",
) {
  claim succeeds == may_save(old db, user, now, stops, plan)

  // Each link in the plan is confirmed, and every other that was there is as it was.
  claim if succeeds {
    every id: Text {
      if (old db).links.row(id) is some(was) {
        db.links.row(id) is some(link)
          and if plan.confirms.has(id) {
            is_confirmed(was, link, old db, user, now)
          } else {
            identical(link, was)
          }
      }
    }
  }

  // The new links are just the plan's legs, once each.
  claim if succeeds { adds_just(old db, db, user, now, plan.logs, note) }
  claim if succeeds { new_links_are_one_trip(old db, db) }
  claim if succeeds {
    new_links_are_alone(old db, db) and new_pairs_count_once(old db, db)
  }

  _ = access.ride(db, user, now)
  legs = legs_of(stops)
  if plan.logs.is_empty() and plan.confirms.is_empty() {
    fail calls.invalid("There's nothing to log or confirm.")
  }

  if not plan.logs.all(leg => legs.has(leg)) { fail changed() }
  confirm_all(user, now, edit db, stops, plan.confirms)

  // An id that isn't a stop's now could be given to one later.
  log_all(user, now, edit db, edit tx, plan.logs, note, stops.filter(id => db.stops.has(id)))
  proof alone_counts_once(old db, db)
}

fn confirm_all(user: User, now: Now, edit db: State, stops: [Int], ids: [Text]) {
  claim succeeds == may_confirm_all(old db, user, now, stops, ids)
  claim if succeeds { confirms_just(old db, db, user, now, ids) }
  claim db.waiting_rows(user.id) == (old db).waiting_rows(user.id)

  for done, id in ids {
    invariant may_confirm_all(old db, user, now, stops, ids[..done])
    invariant confirms_just(old db, db, user, now, ids[..done])
    invariant db.waiting_rows(user.id) == (old db).waiting_rows(user.id)

    link = db.links.get(id) else fail changed()
    if not is_along(stops, link) { fail changed() }
    rides.confirm(user, now, edit db, id) catch _ { fail changed() }
  }
}

fn log_all(
  user: User,
  now: Now,
  edit db: State,
  edit tx: Tx,
  legs: [Edge],
  note: rides.Note,
  trip: [Int],
) {
  proved require access.ride_refusal(db, user, now) is none
  claim succeeds == may_log_all(old db, user, legs)
  claim if succeeds {
    any trip_id: Text { new_links_have(old db, db, trip_id, trip) }
  }

  claim if succeeds { new_links_are_alone(old db, db) }
  claim if succeeds {
    keeps_links(old db, db) and adds_just(old db, db, user, now, legs, note)
  }

  claim if succeeds {
    if db.waiting_count(user.id) returns count {
      count == (old db).waiting_rows(user.id) + legs.size
    }
  }

  trip_id = tx.new_id()
  for done, leg in legs {
    invariant new_links_have(old db, db, trip_id, trip)
    invariant may_log_all(old db, user, legs[..done]) and new_links_are_alone(old db, db)
    invariant keeps_links(old db, db) and adds_just(old db, db, user, now, legs[..done], note)
    invariant if db.waiting_count(user.id) returns count {
      count == (old db).waiting_rows(user.id) + done
    }

    _ = rides.add_link(user, now, edit db, edit tx, leg.from, leg.to, note, trip, trip_id) catch _ {
      fail changed()
    }
  }
}

pub fn changed() -> calls.CallError { calls.invalid("This trip has changed. Check it again.") }
