// These tests break each rule on purpose. The mutations never do, so nothing else would notice if
// one were weakened.
import ../share/position { Position }

fn stop_named(name: records.Name) -> Stop {
  Stop { name, position: Position { latitude: 5.6, longitude: -0.2 } }
}

fn team_named(name: Str) -> Team { Team { name: Text(name), color: 0 } }

// Ama and Abena are on the red team, and Kofi is on the blue.
fn sample_state() -> State {
  var sample = State {}
  sample.stops.insert(1, stop_named("Circle"))
  for (user_id, team_id) in [("ama", "red"), ("abena", "red"), ("kofi", "blue")] {
    sample.teams.put(team_id, team_named(team_id))
    sample.riders.insert(user_id, Rider { team_id })
  }

  sample
}

// Returns the name of the first rule that this edit of the sample breaks. Efua is the coordinator.
fn broken_by(user_id: Str, make_edit: fn(edit State)) -> Text? {
  before = sample_state()
  role = if user_id == "efua" { Role.coordinator } else { Role.rider }
  var after = copy before, tx = saved_state.fake_tx(user_id, Moment.epoch(), role.rank())
  make_edit(edit after)
  saved_state.run_rules(before, after, edit tx)
  tx.broken_rule.map(rule => "{rule.text()}")
}

test "only a coordinator sets someone else's name" {
  expect broken_by(each("ama", "efua"), db => db.names.put("ama", "Ama")) is none
  expect broken_by("kofi", db => db.names.put("ama", "Ama"))
    == "only a coordinator sets someone else's name"
}

test "only a coordinator changes the stops" {
  rule = "only a coordinator changes the stops"
  expect broken_by("efua", db => db.stops.put(each(1, 9), stop_named("Tudu"))) is none
  expect broken_by("ama", db => db.stops.put(each(1, 9), stop_named("Tudu"))) == rule
}

test "a rider chooses their own team, and a coordinator joins none" {
  rule = "a rider chooses their own team, and a coordinator joins none"
  expect broken_by("yaw", db => db.riders.put("yaw", Rider { team_id: "red" })) is none
  expect broken_by("ama", db => db.riders.put("yaw", Rider { team_id: "red" })) == rule
  expect broken_by("ama", db => db.riders.remove("abena")) == rule
  expect broken_by("efua", db => db.riders.put("efua", Rider { team_id: "red" })) == rule
}

test "only its riders or a coordinator change a team" {
  rule = "only its riders or a coordinator change a team"
  expect broken_by(each("ama", "efua"), db => db.teams.put("red", team_named("Reds"))) is none
  expect broken_by("kofi", db => db.teams.put("red", team_named("Losers"))) == rule
  expect broken_by("kofi", db => db.join_codes.put("red", Private("red", "1234"))) == rule
}
