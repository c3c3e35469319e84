// Links, as the page shows them.
import fields
import extra/data_table { Query, ServerPage }
import extra/text_order
import server/backend { Now, User }
import ../share/searching
import ./access
import ./account
import ./records
import ./state { State }
import ./teams { TeamTag }

pub type Status = records.Status

// Riders may share a name, so a coordinator is also told whose account it was.
pub data Ride { rider: Text, account_id: Text?, team: TeamTag, at: Moment }

// `from` and `to` are the stops' names. If a trip logged it, and the user may confirm it, `trip`
// has the ids of those of that trip's stops that are still on the list.
pub data Link {
  key id: Text,
  from: Text,
  to: Text,
  note: Text,
  status: Status,
  logged: Ride,
  confirmed: Ride?,
  strike_reason: Text?,
  trip: List<Int>,
  may_confirm: Bool,
  may_take_back: Bool,
  may_undo_trip: Bool,
  may_strike: Bool,  // or restore it, if it's struck
}

pub Link is fields.Fields

pub fn shown(db: State, user: User, now: Moment, id: Str, saved: records.Link) -> Link {
  claim if db.knows(saved) { succeeds }
  claim if succeeds {
    result.id == id
      and result.may_take_back == (access.take_back_refusal(db, user, now, saved) is none)
  }

  claim if succeeds {
    (result.logged.account_id, result.confirmed?.account_id)
      == if access.is_coordinator(user) {
        (some(saved.logged.rider_id), saved.confirmed?.rider_id)
      } else {
        (none, none)
      }
  }

  may_confirm = access.confirm_refusal(db, user, now, saved) is none
  may_take_back = access.take_back_refusal(db, user, now, saved) is none
  Link {
    id,
    from: access.stop(db, saved.from).name,
    to: access.stop(db, saved.to).name,
    note: saved.note,
    status: saved.status(),
    logged: shown_ride(db, user, saved.logged),
    confirmed: saved.confirmed.map(ride => shown_ride(db, user, ride)),
    strike_reason: saved.struck?.reason,
    trip: if may_confirm { saved.trip.filter(stop_id => db.stops.has(stop_id)) } else { [] },
    may_confirm,
    may_take_back,
    may_undo_trip: may_take_back and not saved.trip.is_empty(),
    may_strike: access.is_coordinator(user),
  }
}

fn shown_ride(db: State, user: User, ride: records.Ride) -> Ride {
  Ride {
    rider: account.name_of(db, ride.rider_id),
    account_id: if access.is_coordinator(user) { ride.rider_id } else { none },
    team: teams.tag(db, ride.team_id),
    at: ride.at,
  }
}

// Gives every link that needs confirming, with those that have waited longest first.
export query waiting(user: User, now: Now, db: State) -> List<Link> {
  claim if db.is_valid() { succeeds }

  var found = List<Link>()
  for row in db.links.all() {
    saved = row.value()
    if saved.status() is :waiting { found.push(shown(db, user, now, row.key(), saved)) }
  }

  found
}

// Gives one page of all the links, searched, filtered and sorted as the table asks.
export query search(user: User, now: Now, db: State, query: Query) -> ServerPage<Link> {
  (words, statuses) = (searching.words_in(query.search), query.filter_values("status"))
  var found = List<Link>()
  for row in db.links.all() {
    saved = row.value()
    if not statuses.is_empty() and not statuses.has(saved.status().name) { continue }
    link = shown(db, user, now, row.key(), saved)
    if mentions(link, words) { found.push(link) }
  }

  // The table is kept in the order that links were logged, so a sort by time has nothing to do.
  order = query.order("-logged.at")
  match order.field {
    "from" => text_order.sort_by(edit found, link => link.from)
    "logged.team.name" => text_order.sort_by(edit found, link => link.logged.team.name)
    "status" => found.sort_by(link => Int(link.status))
    else => {}
  }

  if order.is_descending { found.reverse() }
  query.page_of(found)
}

fn mentions(link: Link, words: [Text]) -> Bool {
  names: [Str] = [
    link.from,
    link.to,
    link.logged.team.name,
    link.logged.rider,
    link.confirmed?.rider else "",
  ]
  searching.has_all(names, words)
}
