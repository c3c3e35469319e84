// Who may do what. Queries and mutations get their rows from these functions, and don't test the
// user themselves. An export that takes `Staff` is for coordinators.
//
// Each `refusal` says why the user may not do something, or is none if they may. The queries ask
// them too, so the page offers only what the server would allow.
import calls
import server/backend { Staff, User }
import server/private_rows { Private }
import ./records { Link, Ride, Stop, Team, Tip }
import ./roles { Role }
import ./state { State }

pub fn is_coordinator(user: User) -> Bool { user.role >= Role.coordinator.rank() }

pub fn stop(db: State, id: Int) -> Stop {
  db.stops.get(id) else fail calls.invalid("That stop is no longer on the list.")
}

// ## Teams

pub fn team(db: State, id: Str) -> Team {
  db.teams.get(id) else fail calls.not_found("There's no such team.")
}

pub fn may_rename(db: State, user: User, team_id: Str) -> Bool {
  is_coordinator(user) or db.team_of(user.id) == team_id
}

pub fn team_to_rename(db: State, user: User, id: Str) -> Team {
  if not may_rename(db, user, id) { fail calls.forbidden("That isn't your team.") }
  team(db, id)
}

pub fn check_may_join(db: State, user: User) {
  if is_coordinator(user) { fail calls.forbidden("Coordinators don't compete.") }
  if db.riders.has(user.id) { fail calls.invalid("You're already on a team.") }
}

pub fn check_is_on_team(db: State, user: User, team_id: Str) {
  if db.team_of(user.id) != team_id { fail calls.forbidden("That isn't your team.") }
}

pub fn leave_refusal(db: State, user: User, team_id: Str) -> Str? {
  if db.team_of(user.id) != team_id { return "You aren't on that team." }
  if db.has_ridden(user.id) { return "You've ridden for this team, so you stay on it." }
  none
}

// It's none unless the user is on that team.
pub fn join_code(db: State, user: User, team_id: Str) -> Text? {
  claim if result is not none { db.riders.row(user.id)?.team_id == team_id }

  if db.team_of(user.id) != team_id { return none }
  stored = try db.join_codes.get(team_id)
  copy try stored.read(private_rows.read_as(team_id))
}

// Returns the id of the team that has this code, and so gives away no code but the one it's given.
pub fn team_with_code(db: State, code: Str) -> Text? {
  claim if result is some(id) { db.has_code(id, code) }
  claim if result is none {
    every id: Text { not db.has_code(id, code) }
  }

  for row in db.join_codes.all() {
    if row.value() == Private(row.key(), Text(code)) { return row.key() }
  }

  none
}

// ## Links

pub fn link(db: State, id: Str) -> Link {
  db.links.get(id) else fail calls.invalid("That link has been taken back.")
}

pub fn ride_refusal(db: State, user: User, now: Moment) -> Str? {
  claim (result is none)
    == (user.role < Role.coordinator.rank()
      and db.riders.row(user.id) is not none
      and not db.is_over(now))

  if db.is_over(now) { return "The contest has ended." }
  if is_coordinator(user) { return "Coordinators don't compete." }
  if not db.riders.has(user.id) { return "Join a team first." }
  none
}

// The trip that the user says they've just made.
pub fn ride(db: State, user: User, now: Moment) -> Ride {
  if ride_refusal(db, user, now) is some(reason) { fail calls.forbidden(reason) }
  team_id = db.team_of(user.id) else panic("ride_refusal has just found their team")
  Ride { rider_id: user.id, team_id, at: now }
}

pub fn confirm_refusal(db: State, user: User, now: Moment, saved: Link) -> Str? {
  // The rules would all hold if nobody could confirm anything, so this says exactly who can.
  claim (result is none)
    == (ride_refusal(db, user, now) is none
      and db.riders.row(user.id)?.team_id != saved.logged.team_id
      and not db.has_left(user.id, saved.logged.team_id)
      and user.id != saved.logged.rider_id
      and saved.confirmed is none
      and saved.struck is none)

  if ride_refusal(db, user, now) is some(reason) { return reason }
  if db.team_of(user.id) == saved.logged.team_id or user.id == saved.logged.rider_id {
    return "That's your own team's link. A rider from another team has to confirm it."
  }

  if db.has_left(user.id, saved.logged.team_id) {
    return "That's your old team's link. A rider from another team has to confirm it."
  }

  match saved.status() {
    :waiting => none
    :confirmed => "That link has already been confirmed."
    :struck => "A coordinator has struck that link."
  }
}

pub fn take_back_refusal(db: State, user: User, now: Moment, saved: Link) -> Str? {
  claim (result is none)
    == (ride_refusal(db, user, now) is none
      and user.id == saved.logged.rider_id
      and saved.confirmed is none
      and saved.struck is none)

  if ride_refusal(db, user, now) is some(reason) { return reason }
  if saved.logged.rider_id != user.id {
    return "Only the rider who logged a link can take it back."
  }

  match saved.status() {
    :waiting => none
    :confirmed => "That link has been confirmed, so only a coordinator can strike it."
    :struck => "A coordinator has struck that link."
  }
}

// This is about the trip that logged the link. Each link that goes has to pass `take_back_refusal`.
pub fn check_may_undo(db: State, user: User, now: Moment, saved: Link) {
  if ride_refusal(db, user, now) is some(reason) { fail calls.forbidden(reason) }
  if saved.trip.is_empty() { fail calls.invalid("That link isn't part of a trip.") }
  if saved.logged.rider_id != user.id {
    fail calls.forbidden("Only the rider who saved a trip can undo it.")
  }
}

// ## Tips

// Only a coordinator's call has a `Staff` to pass.
pub fn tip(_: Staff, stored: Private<Tip>) -> Tip {
  copy (stored.read(private_rows.read_as(stored.owner)) else panic("it's read as its owner"))
}

// Whether the user sent this tip, in these words. It gives away nothing about anyone else's.
pub fn is_own_tip(user: User, stored: Private<Tip>, link_id: Text?, text: Str) -> Bool {
  claim if result { stored.owner == user.id }

  stored.read(private_rows.read_as(user.id)) is some(sent)
    and sent.link_id == link_id
    and sent.text == text
}
