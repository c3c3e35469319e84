// Who may do what. Queries and mutations get their rows from these functions, and don't test the
// user themselves. An export that takes `Staff` is for coordinators.
import calls
import server/backend { User }
import server/private_rows
import ./records { Stop, Team }
import ./roles { Role }
import ./state { State }

pub fn is_coordinator(user: User) -> Bool { user.role >= Role.coordinator.rank() }

pub fn stop(db: State, id: Int, field: Str? = none) -> Stop {
  db.stops.get(id) else fail calls.invalid("That stop is no longer on the list.", field: field)
}

// ## Teams

pub fn team(db: State, id: Str) -> Team {
  db.teams.get(id) else fail calls.not_found("There's no such team.")
}

pub fn may_rename(db: State, user: User, team_id: Str) -> Bool {
  is_coordinator(user) or db.team_of(user.id) == team_id
}

pub fn team_to_rename(db: State, user: User, id: Str) -> Team {
  if not may_rename(db, user, id) { fail calls.forbidden("That isn't your team.") }
  team(db, id)
}

pub fn check_may_join(db: State, user: User) {
  if is_coordinator(user) { fail calls.forbidden("Coordinators don't compete.") }
  if db.riders.has(user.id) { fail calls.invalid("You're already on a team.") }
}

pub fn check_may_leave(db: State, user: User, team_id: Str) {
  if db.team_of(user.id) != team_id { fail calls.forbidden("You aren't on that team.") }
}

// It's none unless the user is on that team.
pub fn join_code(db: State, user: User, team_id: Str) -> Text? {
  claim if result is not none { db.riders.row(user.id)?.team_id == team_id }

  if db.team_of(user.id) != team_id { return none }
  stored = try db.join_codes.get(team_id)
  copy try stored.read(private_rows.read_as(team_id))
}

// Returns the id of the team that has this code, and so gives away no code but the one it's given.
pub fn team_with_code(db: State, code: Str) -> Text? {
  for row in db.join_codes.all() {
    stored = row.value()
    if stored.read(private_rows.read_as(stored.owner)) == code { return row.key() }
  }

  none
}
