// Links, as the page shows them.
import server/backend { User }
import ./access
import ./account
import ./records
import ./state { State }
import ./teams { TeamTag }

pub type Status = records.Status

pub data Ride { rider: Text, team: TeamTag, at: Moment }

// `from` and `to` are the stops' names.
pub data Link {
  key id: Text,
  from: Text,
  to: Text,
  note: Text,
  status: Status,
  logged: Ride,
  confirmed: Ride?,
  may_confirm: Bool,
  may_take_back: Bool,
}

pub fn shown(db: State, user: User, id: Str, saved: records.Link) -> Link {
  Link {
    id,
    from: access.stop(db, saved.from).name,
    to: access.stop(db, saved.to).name,
    note: saved.note,
    status: saved.status(),
    logged: shown_ride(db, saved.logged),
    confirmed: saved.confirmed.map(ride => shown_ride(db, ride)),
    may_confirm: access.confirm_refusal(db, user, saved) is none,
    may_take_back: access.take_back_refusal(db, user, saved) is none,
  }
}

fn shown_ride(db: State, ride: records.Ride) -> Ride {
  Ride { rider: account.name_of(db, ride.rider_id), team: teams.tag(db, ride.team_id), at: ride.at }
}

// Gives every link that needs confirming, with those that have waited longest first.
export query waiting(user: User, db: State) -> List<Link> {
  var found = List<Link>()
  for row in db.links.all() {
    saved = row.value()
    if saved.status() is :waiting { found.push(shown(db, user, row.key(), saved)) }
  }

  found
}
