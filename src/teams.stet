// Starting, joining and leaving a team.
import calls { Edit }
import server/backend { After, Tx, User }
import server/private_rows { Private }
import ../share/spelling { name_key }
import ./access
import ./account
import ./join_codes
import ./names
import ./records { Leaver, Team }
import ./scoring
import ./state { State }

pub type TeamName = records.Name

// What a page needs to name a team, color it and link to it.
pub data TeamTag { key id: Text, name: TeamName, color: Int }

pub fn tag(db: State, id: Str) -> TeamTag {
  team = access.team(db, id)
  TeamTag { id, name: team.name, color: team.color }
}

export query mine(user: User, db: State) -> TeamTag? { tag(db, try db.team_of(user.id)) }

pub data Teammate { name: Text, logged: Int, bonus: Int }
pub data Roster { team: TeamTag, riders: List<Teammate>, may_rename: Bool }

export query roster(user: User, db: State, id: Text) -> Roster {
  rider_ids = db.riders.all_with_key(it => it.team, id).keys()
  Roster {
    team: tag(db, id),
    riders: rider_ids.map(rider_id => teammate_with(db, rider_id)),
    may_rename: access.may_rename(db, user, id),
  }
}

fn teammate_with(db: State, id: Str) -> Teammate {
  ridden = db.links.all_with_key(it => it.rider, Text(id)).values()
  Teammate {
    name: account.name_of(db, id),
    logged: ridden.count(link => link.logged.rider_id == id),
    bonus: scoring.rider_bonuses(ridden).get(id) else 0,
  }
}

// What only a team's own riders are shown.
pub data Membership { join_code: Text, may_leave: Bool }

export query membership(user: User, db: State, id: Text) -> Membership? {
  Membership {
    join_code: try access.join_code(db, user, id),
    may_leave: access.leave_refusal(db, user, id) is none,
  }
}

// Returns the new team's id. A transaction can't draw a random code, so that's done first.
export mutation start(_user: User, name: TeamName, _press: Text = "") -> After<NewTeam, Text> {
  After(NewTeam { name: names.tidy(name), code: join_codes.random_code() })
}

data NewTeam { name: TeamName, code: Text }

NewTeam is backend.Change {
  fn save(self, user: User, edit db: State, edit tx: Tx) -> Text {
    access.check_may_join(db, user)
    check_name_is_free(db, @name)
    id = tx.new_id()
    color = (db.teams.all().values().map(team => team.color).max() else -1) + 1
    db.teams.insert(id, Team { name: @name, color })
    db.join_codes.insert(id, Private(id, @code))
    db.add_rider(user.id, id, @code)
    id
  }
}

// For a code that has got out. The old one stops working.
export mutation change_code(_user: User, id: Text, _press: Text = "") -> After<NewCode, ()> {
  After(NewCode { team_id: id, code: join_codes.random_code() })
}

data NewCode { team_id: Text, code: Text }

NewCode is backend.Change {
  fn save(self, user: User, edit db: State, edit _tx: Tx) {
    access.check_is_on_team(db, user, @team_id)
    _ = access.team(db, @team_id)
    db.join_codes.put(@team_id, Private(@team_id, @code))
  }
}

// Returns the team's id.
export mutation join(user: User, edit db: State, code: Text, _press: Text = "") -> Text {
  claim if succeeds { (old db).has_code(result, join_codes.respelled(code)) }
  claim if succeeds { db.team_of(user.id) == result }

  access.check_may_join(db, user)
  typed = join_codes.respelled(code)
  team_id = access.team_with_code(db, typed)
    else fail calls.invalid("No team has that code. Check it with a teammate.", field: "code")
  _ = access.team(db, team_id)
  db.add_rider(user.id, team_id, typed)
  team_id
}

// The team is named, so that an old screen can't take someone off one that they've joined since.
export mutation leave(user: User, edit db: State, id: Text, _press: Text = "") {
  if access.leave_refusal(db, user, id) is some(reason) { fail calls.forbidden(reason) }
  db.remove_rider(user.id)
  db.leavers.put((id, user.id), Leaver {})
  if db.riders.count_by(it => it.team, id) == 0 {
    db.teams.remove(id)
    db.join_codes.remove(id)
    _ = db.leavers.remove_range(:under(id))
  }
}

export mutation rename(
  user: User,
  edit db: State,
  id: Text,
  change: Edit<TeamName>,
  _press: Text = "",
) -> TeamName {
  saved = access.team_to_rename(db, user, id)
  name = names.tidy(change.over(saved.name))
  check_name_is_free(db, name, own_id: Text(id))
  db.teams.put(id, Team { ..saved, name })
  name
}

fn check_name_is_free(db: State, name: Str, own_id: Text? = none) {
  if db.teams.find(it => it.name, name_key(name)) is some((id, _)) and own_id != id {
    fail calls.invalid("Another team has that name.", field: "name")
  }
}
