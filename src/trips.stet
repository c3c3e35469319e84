// A ride past several stops, whose links are logged and confirmed all at once.
import calls
import server/backend { Now, Tx, User }
import ./access
import ./clusters { Edge }
import ./records { Link, pair_key }
import ./rides
import ./scoring
import ./state { State }

const most_stops = 20

// Gives each leg between neighboring stops, or refuses stops that aren't a trip.
fn legs_of(stops: [Int]) -> List<Edge> {
  if not 2 <= stops.size <= most_stops { fail calls.invalid("A trip has 2 to {most_stops} stops.") }
  for i, stop in stops {
    if stops[..i].has(stop) { fail calls.invalid("A trip can't have a stop twice.") }
  }

  List.filled_by(stops.size - 1, i => Edge { from: stops[i], to: stops[i + 1] })
}

// ## The preview

pub type Offer = log(struck_before: Text?) | confirm(link_id: Text) | skip(reason: Text)
pub data Line { edge: Edge, offer: Offer, is_ticked: Bool }

// The rider has ticked or unticked the line for these two stops, in either direction.
pub data Choice { edge: Edge, is_ticked: Bool }

// The ticked lines: the legs to log, and the ids of the links to confirm.
pub data Plan { logs: List<Edge>, confirms: List<Text> }

// `score_then` is the team's score if just the plan's logs were all confirmed.
pub data Preview { lines: List<Line>, plan: Plan, score: Int, score_then: Int }

export query preview(
  user: User,
  now: Now,
  db: State,
  stops: List<Int>,
  choices: List<Choice>,
) -> Preview {
  ride = access.ride(db, user, now)
  legs = legs_of(stops)
  var lines = List<Line>()
  for leg in legs {
    lines.push(line_for(leg, offer_for(db, user, now, leg, plan_of(lines).logs.size), choices))
  }

  for row in db.links.all() {
    link = row.value()
    if is_along(stops, link)
        and not legs.any(leg => have_same_stops(leg, scoring.edge_of(link)))
        and access.confirm_refusal(db, user, now, link) is none {
      lines.push(line_for(scoring.edge_of(link), :confirm(row.key()), choices))
    }
  }

  (plan, edges) = (plan_of(lines), scoring.edges_of(db.links.all().values(), ride.team_id))
  Preview {
    lines,
    plan,
    score: clusters.score(edges),
    score_then: clusters.score(edges + plan.logs),
  }
}

fn offer_for(db: State, user: User, now: Moment, leg: Edge, earlier_logs: Int) -> Offer {
  if db.link_between(leg.from, leg.to) is some((id, link))
      and access.confirm_refusal(db, user, now, link) is none {
    return :confirm(id)
  }

  if rides.log_refusal(db, user, now, leg.from, leg.to, earlier_logs) is some(reason) {
    return :skip(reason)
  }

  :log(db.struck_before(leg.from, leg.to))
}

fn line_for(edge: Edge, offer: Offer, choices: [Choice]) -> Line {
  chosen = choices.first_where(choice => have_same_stops(choice.edge, edge))?.is_ticked
  is_ticked = match offer {
    :log(struck_before) => chosen else (struck_before is none)
    :confirm(_) => chosen else true
    :skip(_) => false
  }

  Line { edge, offer, is_ticked }
}

fn plan_of(lines: [Line]) -> Plan {
  ticked = lines.filter(line => line.is_ticked)
  Plan {
    logs: ticked.filter(line => line.offer is :log(_)).map(line => line.edge),
    confirms: ticked.filter_map(line => if line.offer is :confirm(id) { copy id } else { none }),
  }
}

fn have_same_stops(a: Edge, b: Edge) -> Bool { pair_key(a.from, a.to) == pair_key(b.from, b.to) }
fn is_along(stops: [Int], link: Link) -> Bool { stops.has(link.from) and stops.has(link.to) }

// ## Saving

// Does all of a plan that the preview gave, a link at a time. If any of it fails, nothing is saved.
// The plan isn't worked out again, so a change to a line that isn't in it makes no difference.
export mutation save(
  user: User,
  now: Now,
  edit db: State,
  edit tx: Tx,
  stops: List<Int>,
  plan: Plan,
  note: rides.Note,
) {
  _ = access.ride(db, user, now)
  legs = legs_of(stops)
  if plan.logs.is_empty() and plan.confirms.is_empty() {
    fail calls.invalid("There's nothing to log or confirm.")
  }

  for id in plan.confirms {
    link = db.links.get(id) else fail changed()
    if not is_along(stops, link) { fail changed() }
    rides.confirm(user, now, edit db, id) catch _ { fail changed() }
  }

  // An id that isn't a stop's now could be given to one later.
  trip = stops.filter(id => db.stops.has(id))
  for leg in plan.logs {
    if not legs.has(leg) { fail changed() }
    _ = rides.add_link(user, now, edit db, edit tx, leg.from, leg.to, note, trip) catch _ {
      fail changed()
    }
  }
}

fn changed() -> calls.CallError { calls.invalid("This trip has changed. Check it again.") }
