// These tests break each rule on purpose. The mutations never do, so nothing else would notice if
// one were weakened.
import ../share/position { Position }
import ./records { Ride }

fn stop_named(name: records.Name) -> Stop {
  Stop { name, position: Position { latitude: 5.6, longitude: -0.2 } }
}

fn team_named(name: Str) -> Team { Team { name: Text(name), color: 0 } }

fn ride_by(rider_id: Str, team_id: Str) -> Ride { Ride { rider_id, team_id, at: Moment.epoch() } }

fn link_by(rider_id: Str, team_id: Str, from: Int, to: Int) -> Link {
  Link { from, to, logged: ride_by(rider_id, team_id) }
}

fn confirmed_by(rider_id: Str, team_id: Str, link: Link) -> Link {
  Link { ..link, confirmed: ride_by(rider_id, team_id) }
}

// Ama and Abena are on the red team, Kofi is on the blue, and Esi is on the gold. Ama has logged
// three links. One is waiting, Kofi has confirmed one, and one is struck.
fn sample_state() -> State {
  var sample = State { last_day: time.date(Moment.epoch()) }
  for id in 1..=5 { sample.stops.insert(id, stop_named("Stop {id}")) }
  sample.links.insert("waiting", link_by("ama", "red", 1, 2))
  sample.links.insert("struck", struck(link_by("ama", "red", 1, 4)))
  sample.links.insert("confirmed", confirmed_by("kofi", "blue", link_by("ama", "red", 2, 3)))
  for (user_id, team_id) in [("ama", "red"), ("abena", "red"), ("kofi", "blue"), ("esi", "gold")] {
    sample.teams.put(team_id, team_named(team_id))
    sample.join_codes.put(team_id, Private(team_id, "{team_id}'s code"))
    sample.riders.insert(user_id, Rider { team_id })
  }

  sample
}

// Returns the name of the first rule that this edit of the sample breaks. Efua is the coordinator.
fn broken_by(user_id: Str, now: Moment = Moment.epoch(), make_edit: fn(edit State)) -> Text? {
  role = if user_id == "efua" { Role.coordinator } else { Role.rider }
  broken_in(sample_state(), user_id, role, now, make_edit)
}

fn broken_in(
  before: State,
  user_id: Str,
  role: Role,
  now: Moment = Moment.epoch(),
  make_edit: fn(edit State),
) -> Text? {
  var after = copy before, tx = saved_state.fake_tx(user_id, now, role.rank())
  make_edit(edit after)
  saved_state.run_rules(before, after, edit tx)
  tx.broken_rule.map(rule => "{rule.text()}")
}

test "only a coordinator sets someone else's name" {
  expect broken_by(each("ama", "efua"), db => db.names.put("ama", "Ama")) is none
  expect broken_by("kofi", db => db.names.put("ama", "Ama"))
    == "only a coordinator sets someone else's name"
}

test "a new name has nothing hidden in it" {
  rule = "a new name has nothing hidden in it"
  name: records.Name = each("\u{202e}sratS", "Stars\u{2800}", "\u{3164}", "La\u{a0}Paz", "La  Paz")
  expect broken_by("ama", db => db.names.put("ama", Text(name))) == rule
  expect broken_by("ama", db => db.teams.put("red", team_named(name))) == rule
  expect broken_by("efua", db => db.stops.put(each(1, 9), stop_named(name))) == rule

  // A name that an earlier release saved doesn't hold up other changes to its row.
  var sample = sample_state()
  sample.stops.put(1, stop_named(name))
  retired = Stop { ..stop_named(name), is_retired: true }
  expect broken_in(sample, "efua", :coordinator, db => db.stops.put(1, retired)) is none
}

test "only a coordinator changes the stops" {
  rule = "only a coordinator changes the stops"
  expect broken_by("efua", db => db.stops.put(each(1, 9), stop_named("Tudu"))) is none
  expect broken_by("ama", db => db.stops.put(each(1, 9), stop_named("Tudu"))) == rule
}

test "a rider chooses their own team, and a coordinator joins none" {
  rule = "a rider chooses their own team, and a coordinator joins none"
  expect broken_by("yaw", db => db.riders.put("yaw", Rider { team_id: "red" })) is none
  expect broken_by("ama", db => db.riders.put("yaw", Rider { team_id: "red" })) == rule
  expect broken_by("ama", db => db.riders.remove("abena")) == rule
  expect broken_by("abena", db => db.riders.put("abena", Rider { team_id: "blue" })) == rule
  expect broken_by("efua", db => db.riders.put("efua", Rider { team_id: "red" })) == rule
}

test "only its riders or a coordinator change a team" {
  rule = "only its riders or a coordinator change a team"
  expect broken_by(each("ama", "efua"), db => db.teams.put("red", team_named("Reds"))) is none
  expect broken_by("kofi", db => db.teams.put("red", team_named("Losers"))) == rule
  expect broken_by("yaw", db => {
    db.riders.put("yaw", Rider { team_id: "red" })
    db.teams.put("red", team_named("Losers"))
  }) == rule
}

test "only its riders change a team's code" {
  (rule, code) = ("only its riders change a team's code", Private("red", Text("1234")))
  expect broken_by(each("ama", "abena"), db => db.join_codes.put("red", code)) is none
  expect broken_by(each("kofi", "efua"), db => db.join_codes.put("red", code)) == rule
  expect broken_by("yaw", db => {
    db.join_codes.put("red", code)
    db.add_rider("yaw", "red", "1234")
  }) == rule
}

fn leave(edit db: State, user_id: Str, team_id: Str) {
  db.riders.remove(user_id)
  db.leavers.put((team_id, user_id), Leaver {})
}

test "whoever leaves a team is remembered for as long as it lasts" {
  rule = "whoever leaves a team is remembered for as long as it lasts"
  expect broken_by("abena", db => db.riders.remove("abena")) == rule
  expect broken_by(each("ama", "kofi"), db => db.leavers.put(("red", "kofi"), Leaver {})) == rule

  var sample = sample_state()
  sample.leavers.insert(("gold", "kofi"), Leaver {})
  expect broken_in(sample, "kofi", :rider, db => db.leavers.remove(("gold", "kofi"))) == rule
  expect broken_in(sample, "esi", :rider, db => {
    db.riders.remove("esi")
    remove_team(edit db, "gold")
    db.leavers.remove(("gold", "kofi"))
  }) is none
}

test "nobody confirms a link of a team that they've been on" {
  var sample = sample_state()
  sample.leavers.insert(("red", "kofi"), Leaver {})
  sample.leavers.insert(("blue", "esi"), Leaver {})
  waiting = link_by("ama", "red", 1, 2)
  (by_kofi, by_esi) = (confirmed_by("kofi", "blue", waiting), confirmed_by("esi", "gold", waiting))
  expect broken_in(sample, "esi", :rider, db => db.links.put("waiting", by_esi)) is none
  expect broken_in(sample, "kofi", :rider, db => db.links.put("waiting", by_kofi))
    == "nobody confirms a link of a team that they've been on"

  // A confirmation that's already saved doesn't hold up other changes to its link.
  link = struck(confirmed_by("kofi", "blue", link_by("ama", "red", 2, 3)))
  expect broken_in(sample, "efua", :coordinator, db => db.links.put("confirmed", link)) is none
}

test "a rider who has ridden stays on their team" {
  rule = "a rider who has ridden stays on their team"
  expect broken_by("abena", db => leave(edit db, "abena", "red")) is none
  rider = each("ama", "kofi")
  expect broken_by(rider, db => db.riders.remove(rider)) == rule
  expect broken_by(rider, db => db.riders.put(rider, Rider { team_id: "gold" })) == rule
}

test "a rider logs and confirms only as themselves, for their team" {
  rule = "a rider logs and confirms only as themselves, for their team"
  expect broken_by("ama", db => db.links.put("new", link_by("ama", "red", 3, 4))) is none
  expect broken_by("abena", db => db.links.put("new", link_by("ama", "red", 3, 4))) == rule
  expect broken_by("ama", db => db.links.put("new", link_by("ama", "blue", 3, 4))) == rule

  waiting = link_by("ama", "red", 1, 2)
  by_kofi = confirmed_by("kofi", "blue", waiting)
  expect broken_by("kofi", db => db.links.put("waiting", by_kofi)) is none
  expect broken_by("ama", db => db.links.put("waiting", by_kofi)) == rule
  expect broken_by("abena", db => db.links.put("waiting", confirmed_by("abena", "blue", waiting)))
    == rule
}

test "a ride is dated when it's saved" {
  expect broken_by(
    "ama",
    Moment.epoch() + 1h,
    db => db.links.put("new", link_by("ama", "red", 3, 4)),
  ) == "a rider logs and confirms only as themselves, for their team"
}

test "a rider who is made a coordinator can't log, confirm or take back a link" {
  (sample, role) = (sample_state(), each(Role.coordinator, Role.admin))
  rule = "a rider logs and confirms only as themselves, for their team"
  by_kofi = confirmed_by("kofi", "blue", link_by("ama", "red", 1, 2))
  expect broken_in(sample, "ama", role, db => db.links.put("new", link_by("ama", "red", 3, 4)))
    == rule
  expect broken_in(sample, "kofi", role, db => db.links.put("waiting", by_kofi)) == rule
  expect broken_in(sample, "ama", role, db => db.links.remove("waiting"))
    == "only its rider takes a link back, while it's waiting"
}

test "a retired stop takes no new links" {
  var sample = sample_state()
  sample.stops.put(1, Stop { ..stop_named("Stop 1"), is_retired: true })
  by_kofi = confirmed_by("kofi", "blue", link_by("ama", "red", 1, 2))
  expect broken_in(sample, "kofi", :rider, db => db.links.put("waiting", by_kofi)) is none

  link = each(link_by("ama", "red", 1, 5), link_by("ama", "red", 5, 1))
  expect broken_in(sample, "ama", :rider, db => db.links.put("new", link))
    == "a retired stop takes no new links"
}

test "logging leaves a rider with at most 30 links waiting" {
  // Ama has one waiting already. Her confirmed link and her struck one don't count.
  var sample = sample_state()
  for id in 6..=33 {
    sample.stops.insert(id, stop_named("Stop {id}"))
    sample.links.insert("to {id}", link_by("ama", "red", 1, id))
  }

  (thirtieth, another) = (link_by("ama", "red", 3, 4), link_by("ama", "red", 3, 5))
  expect broken_in(sample, "ama", :rider, db => db.links.put("30th", thirtieth)) is none
  sample.links.insert("30th", thirtieth)
  expect broken_in(sample, "ama", :rider, db => db.links.put("new", another))
    == "logging leaves a rider with at most 30 links waiting"

  (abenas, restored) = (link_by("abena", "red", 3, 5), link_by("ama", "red", 1, 4))
  expect broken_in(sample, "abena", :rider, db => db.links.put("new", abenas)) is none
  expect broken_in(sample, "efua", :coordinator, db => db.links.put("struck", restored)) is none
}

test "a link keeps its stops, its team and its confirmation" {
  rule = "a link keeps its stops, its team and its confirmation"
  expect broken_by("kofi", db => db.links.put("waiting", link_by("kofi", "blue", 1, 2))) == rule
  expect broken_by("ama", db => db.links.put("waiting", link_by("ama", "red", 1, 4))) == rule
  rerouted = Link { ..link_by("ama", "red", 1, 2), trip: [1, 2, 5] }
  expect broken_by("ama", db => db.links.put("waiting", rerouted)) == rule
  regrouped = Link { ..link_by("ama", "red", 1, 2), trip_id: "another" }
  expect broken_by("ama", db => db.links.put("waiting", regrouped)) == rule
  stolen = confirmed_by("esi", "gold", link_by("ama", "red", 2, 3))
  expect broken_by("esi", db => db.links.put("confirmed", stolen)) == rule
}

test "only its rider takes a link back, while it's waiting" {
  rule = "only its rider takes a link back, while it's waiting"
  expect broken_by("ama", db => db.links.remove("waiting")) is none
  expect broken_by(each("abena", "kofi", "efua"), db => db.links.remove("waiting")) == rule
  expect broken_by("ama", db => db.links.remove("confirmed")) == rule
}

test "two stops have one link, in either direction" {
  again = each(link_by("kofi", "blue", 1, 2), link_by("kofi", "blue", 2, 1))
  expect broken_by("kofi", db => db.links.put("new", again))
    == "two stops have one link, in either direction"
}

test "a link's stops are on the list" {
  rule = "a link's stops are on the list"
  expect broken_by("efua", db => db.stops.remove(5)) is none
  expect broken_by("efua", db => db.stops.remove(each(1, 3, 4))) == rule
  expect broken_by("ama", db => db.links.put("new", link_by("ama", "red", 1, 9))) == rule
}

fn struck(link: Link) -> Link {
  Link {
    ..link,
    struck: records.Strike { coordinator_id: "efua", reason: "No such route", at: Moment.epoch() },
  }
}

test "only a coordinator strikes or restores a link" {
  link = struck(link_by("ama", "red", 1, 2))
  expect broken_by("efua", db => db.links.put("waiting", link)) is none
  expect broken_by(each("ama", "kofi"), db => db.links.put("waiting", link))
    == "only a coordinator strikes or restores a link"
  expect broken_by("ama", db => db.links.put("struck", link_by("ama", "red", 1, 4)))
    == "only a coordinator strikes or restores a link"
}

test "a struck link can't be confirmed" {
  link = confirmed_by("kofi", "blue", struck(link_by("ama", "red", 1, 4)))
  expect broken_by("kofi", db => db.links.put("struck", link))
    == "a link keeps its stops, its team and its confirmation"
}

test "nothing is logged, confirmed or taken back after the last day" {
  rule = "nothing is logged, confirmed or taken back after the last day"
  (midnight, waiting) = (Moment.epoch() + 24h, link_by("ama", "red", 1, 2))
  expect broken_by("ama", midnight - 1ms, db => db.links.remove("waiting")) is none
  expect broken_by("ama", midnight, db => db.links.remove("waiting")) == rule
  expect broken_by("ama", midnight, db => db.links.put("new", link_by("ama", "red", 3, 4))) == rule
  expect broken_by(
    "kofi",
    midnight,
    db => db.links.put("waiting", confirmed_by("kofi", "blue", waiting)),
  ) == rule
  expect broken_by("efua", midnight, db => db.links.put("waiting", struck(waiting))) is none
}

test "only a coordinator sets the last day" {
  expect broken_by("efua", db => { db.last_day = none }) is none
  expect broken_by("ama", db => { db.last_day = none }) == "only a coordinator sets the last day"
}

test "the last day isn't set to one that has passed" {
  (next_day, its_end) = (time.date(Moment.epoch() + 24h), Moment.epoch() + 48h)
  expect broken_by("efua", its_end - 1ms, db => { db.last_day = next_day }) is none
  expect broken_by("efua", its_end, db => { db.last_day = none }) is none
  expect broken_by("efua", its_end, db => { db.last_day = next_day })
    == "the last day isn't set to one that has passed"
}

test "nobody sends a tip in someone else's name" {
  amas = Private("ama", Tip { link_id: none, text: "Kasoa", at: Moment.epoch() })
  expect broken_by("ama", db => db.tips.put("1", amas)) is none
  expect broken_by(each("kofi", "efua"), db => db.tips.put("1", amas))
    == "nobody sends a tip in someone else's name"
}

fn report(sender_id: Str, text: records.TipText) -> Private<Tip> {
  Private(sender_id, Tip { link_id: "waiting", text, at: Moment.epoch() })
}

// Kofi has reported Ama's waiting link.
fn reported_state() -> State {
  var sample = sample_state()
  sample.tips.insert("1", report("kofi", "No"))
  sample
}

test "only a coordinator removes or changes a tip" {
  (rule, sample) = ("only a coordinator removes or changes a tip", reported_state())
  expect broken_in(sample, "efua", :coordinator, db => db.tips.remove("1")) is none
  expect broken_in(sample, "kofi", :rider, db => db.tips.remove("1")) == rule
  expect broken_in(sample, "ama", :rider, db => db.tips.put("1", report("ama", "Yes"))) == rule
  expect broken_in(sample, "ama", :rider, db => {
    db.links.remove("waiting")
    db.tips.remove("1")
  }) == rule
}

test "a link's tips go when it's struck" {
  (sample, link) = (reported_state(), struck(link_by("ama", "red", 1, 2)))
  expect broken_in(sample, "efua", :coordinator, db => db.links.put("waiting", link))
    == "a link's tips go when it's struck"
  expect broken_in(sample, "efua", :coordinator, db => {
    db.links.put("waiting", link)
    db.tips.remove("1")
  }) is none
}

test "a link that's taken back is remembered for as long as it has reports" {
  rule = "a link that's taken back is remembered for as long as it has reports"
  kept = TakenBack {
    from: 1,
    to: 2,
    from_name: "Stop 1",
    to_name: "Stop 2",
    team_name: "red",
    rider_id: "ama",
    rider_name: "Ama",
  }

  var sample = reported_state()
  expect broken_in(sample, "ama", :rider, db => db.links.remove("waiting")) == rule
  expect broken_in(sample, "ama", :rider, db => db.taken_back.put("waiting", kept)) == rule
  expect broken_in(sample, "ama", :rider, db => {
    db.links.remove("waiting")
    db.taken_back.put("waiting", kept)
  }) is none

  sample.links.remove("waiting")
  sample.taken_back.insert("waiting", kept)
  framed = TakenBack { ..kept, rider_id: "abena" }
  expect broken_in(sample, "ama", :rider, db => db.taken_back.put("waiting", framed)) == rule
  expect broken_in(sample, "efua", :coordinator, db => db.taken_back.remove("waiting")) == rule
  expect broken_in(sample, "efua", :coordinator, db => {
    db.tips.remove("1")
    db.taken_back.remove("waiting")
  }) is none
}

// ## How rows refer to each other

fn remove_team(edit db: State, id: Str) {
  db.teams.remove(id)
  db.join_codes.remove(id)
}

test "a rider's team exists" {
  rule = "a rider's team exists"
  expect broken_by("yaw", db => db.riders.put("yaw", Rider { team_id: "green" })) == rule
  expect broken_by("ama", db => remove_team(edit db, "red")) == rule
  expect broken_by("efua", db => db.teams.remove("red")) == rule
  expect broken_by("esi", db => {
    db.riders.remove("esi")
    remove_team(edit db, "gold")
  }) is none
}

test "a team has a rider" {
  rule = "a team has a rider"
  expect broken_by("esi", db => leave(edit db, "esi", "gold")) == rule
  expect broken_by("efua", db => db.teams.put("green", team_named("Greens"))) == rule
  expect broken_by("yaw", db => {
    db.teams.put("green", team_named("Greens"))
    db.join_codes.put("green", Private("green", "1234"))
    db.riders.put("yaw", Rider { team_id: "green" })
  }) is none
}

test "each team has a join code of its own, and each code has a team" {
  rule = "each team has a join code of its own, and each code has a team"
  expect broken_by("ama", db => db.join_codes.put("red", Private("red", "1234"))) is none
  expect broken_by("ama", db => db.join_codes.put("red", Private("blue", "1234"))) == rule
  expect broken_by("ama", db => db.join_codes.remove("red")) == rule
  expect broken_by("esi", db => {
    db.riders.remove("esi")
    db.teams.remove("gold")
  }) == rule

  expect broken_by("yaw", db => {
    db.teams.put("green", team_named("Greens"))
    db.riders.put("yaw", Rider { team_id: "green" })
  }) == rule
}

// The rules about who may do what catch these first, so this asks the invariant itself.
test "whoever has ridden is on the team that they rode for" {
  before = sample_state()
  var after = copy before
  after.links.put("new", confirmed_by("kofi", "blue", link_by("ama", "red", 3, 4)))
  expect rules.rides_match_teams(before, after)

  match each(0..4) {
    0 => after.links.put("new", link_by("ama", "gold", 3, 4))
    1 => after.links.put("new", confirmed_by("kofi", "gold", link_by("ama", "red", 3, 4)))
    2 => after.riders.remove("ama")
    else => after.riders.put("kofi", Rider { team_id: "gold" })
  }

  expect not rules.rides_match_teams(before, after)
}
