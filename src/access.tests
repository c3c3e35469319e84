import calls { Edit, Seen }
import server/access_test { Customer }
import server/scenarios { TestClient, anonymous }
import server/two_worlds
import ./account { joined, signed_in }
import ./clusters { Edge }
import ./main { play }
import ./people { invited }
import ./rides { log_ride }
import ./stops { details, stop_named }
import ./strikes { striking }
import ./teams { code_of, founder, team_id }
import ./tips
import ./trips { Plan, saving }
import ./undoing { undoing_on, waiting_id }

// This fails if a user can see or change what's another's, or use what's only for staff. It finds
// each export by itself. What the whole contest is meant to see is listed as shared.
test "each route keeps users apart" with scenarios {
  set_time_limit(5m)
  access_test.run(play_with_stops, set_up_users, [
    :shared("/_calls/account/join"),
    :shared("/_calls/reset/*"),
    :shared("/_calls/contest/schedule"),
    :shared("/_calls/links/*"),
    :shared("/links.csv"),
    :shared("/_calls/networks/of_team"),
    :shared("/_calls/rides/outlook"),
    :shared("/_calls/rides/log"),
    :shared("/_calls/rides/confirm"),
    :shared("/_calls/standings/overview"),
    :shared("/_calls/stops/list"),
    :shared("/_calls/teams/roster"),
    :shared("/_calls/teams/join"),  // A code works for whoever has it.
    :shared("/_calls/trips/*"),
    :shared_input("/_calls/tips/send", "link_id"),
  ])
}

// The test above lets a `:shared` route send anything. This one plays a scene twice, changing only
// a secret, and fails if any route then sends an outsider something different.
test "only coordinators can tell what a rider's email address is" with scenarios {
  set_time_limit(5m)
  two_worlds.run(play_with_stops, worlds => {
    (admin, ama, (bo, _)) = (signed_in("admin"), founder("ama", "Stars"), invited("bo"))
    targets = targets_of(ama, ama)
    _ = worlds.secretly_either(
      owner: admin,
      outsiders: [bo, anonymous()],
      () => admin.post_call(Server.people.invite("Ann", "ann@example.com", :rider)),
      () => admin.post_call(Server.people.invite("Ann", "amy@example.com", :rider)),
    )

    for outsider in [anonymous(), bo] { try_writes(outsider, targets) }
  })
}

test "nor what the address is of someone who has logged and confirmed a link" with scenarios {
  set_time_limit(5m)
  two_worlds.run(play_with_stops, worlds => {
    (admin, ama, (bo, _)) = (signed_in("admin"), founder("ama", "Stars"), invited("bo"))
    targets = targets_of(ama, ama)
    _ = worlds.secretly_either(
      owner: admin,
      outsiders: [ama, bo, anonymous()],
      () => ride_as_yaw("yaw1", targets.link_id),
      () => ride_as_yaw("yaw2", targets.link_id),
    )

    for outsider in [anonymous(), bo, ama] { try_writes(outsider, targets) }
  })
}

fn ride_as_yaw(mailbox: Str, rivals_link: Str) -> scenarios.Reply {
  (yaw, _) = invited(mailbox, shown_name: "Yaw")
  _ = yaw.send(Server.teams.start("Solo"))
  _ = log_ride(yaw, "Circle", "Nima")
  yaw.send(Server.rides.confirm(rivals_link))

  // The outsiders know the usual password, and would simply sign in with it.
  yaw.post_call(Server.account.change_password("a-password", "not-the-usual-one"))
}

test "a team can't tell which of its links was reported, or what was said" with scenarios {
  set_time_limit(5m)
  two_worlds.run(play_with_stops, worlds => {
    (admin, ama, kofi) = (signed_in("admin"), founder("ama", "Stars"), founder("kofi", "Lions"))
    ids = [log_ride(ama, "Circle", "Osu"), log_ride(ama, "Circle", "Nima")]
    (yaw, targets) = (invited("yaw").0, Targets { ..targets_of(ama, kofi), link_id: ids[1] })
    ama.send(saving(ama, ["Nima", "Dome", "Osu"]))
    leg = waiting_id(ama, "Dome – Osu")
    _ = worlds.secretly_either(
      owner: admin,
      outsiders: [ama, yaw, anonymous()],
      () => {
        kofi.send(Server.tips.send(leg, "Nor there"))
        kofi.post_call(Server.tips.send(ids[0], "Nothing runs there"))
      },
      () => {
        kofi.send(Server.tips.send(ids[1], "It's far"))
        kofi.post_call(Server.tips.send(ids[1], "You have to change"))
      },
    )

    _ = ama.send(undoing_on(ama, "Dome – Osu"))
    ama.send(Server.rides.take_back(ids[0]))
    _ = ama.post_call(Server.rides.take_back(ids[0]))
    _ = ama.post_call(Server.tips.send(ids[0], "Was it reported?"))
    _ = log_ride(ama, "Osu", "Circle")
    for outsider in [anonymous(), yaw, ama] { try_writes(outsider, targets) }
  })
}

test "only a team's riders can tell what its code is, and not even an admin" with scenarios {
  set_time_limit(5m)
  two_worlds.run(play_with_stops, worlds => {
    (admin, ama, kofi) = (signed_in("admin"), founder("ama", "Stars"), founder("kofi", "Lions"))
    (yaw, targets) = (invited("yaw").0, targets_of(ama, kofi))
    _ = worlds.secretly(
      owner: ama,
      outsiders: [kofi, yaw, admin, anonymous()],
      () => ama.post_call(Server.teams.change_code(targets.team_id)),
    )

    for outsider in [anonymous(), yaw, kofi, admin] { try_writes(outsider, targets) }
  })
}

// What an outsider's writes are aimed at. `code` is one that they've been given.
data Targets { team_id: Text, link_id: Text, unused_stop: stops.Stop, code: Text }

fn targets_of(rider: TestClient, host: TestClient) -> Targets {
  admin = signed_in("admin")
  for name in ["Tudu", "Dome"] { admin.send(Server.stops.add(details(name))) }
  Targets {
    team_id: team_id(rider),
    link_id: log_ride(rider, "Nima", "Osu"),
    unused_stop: stop_named(rider, "Tudu"),
    code: code_of(host),
  }
}

// `two_worlds` can't make up these calls by itself. It compares the replies, whether or not they're
// refusals. Someone with no team joins one partway, so that their rides get further.
fn try_writes(outsider: TestClient, targets: Targets) {
  Targets { team_id: team, link_id: link, unused_stop, code } = targets
  _ = outsider.post_call(Server.teams.join("AAAA-AAAA"))
  _ = outsider.post_call(Server.teams.change_code(team))
  _ = outsider.post_call(Server.teams.leave(team))
  _ = outsider.post_call(Server.teams.rename(team, Edit.of("Stars", "Stars")))
  _ = outsider.post_call(Server.teams.join(code))
  _ = outsider.post_call(Server.rides.log(1, 3, ""))
  _ = outsider.post_call(Server.rides.confirm(link))
  _ = outsider.post_call(Server.trips.save([1, 2, 3], Plan { logs: [], confirms: [link] }, ""))
  to_dome = Plan { logs: [Edge { from: 3, to: 5 }], confirms: [] }
  _ = outsider.post_call(Server.trips.save([1, 2, 3, 5], to_dome, ""))
  _ = outsider.post_call(Server.undoing.undo([link]))
  _ = outsider.post_call(Server.rides.take_back(link))
  _ = outsider.post_call(Server.tips.send(link, "It's doubtful"))
  _ = outsider.post_call(striking(link, :confirmed))
  _ = outsider.post_call(Server.strikes.restore(link))
  _ = outsider.post_call(Server.stops.update(1, Edit.of(details("Circle"), details("La"))))
  _ = outsider.post_call(Server.stops.delete(Seen.of(unused_stop)))
}

// These tests try every id and word that they see, so they're quicker with few stops.
fn play_with_stops(scene: fn()) {
  play(() => {
    admin = signed_in("admin")
    for name in ["Circle", "Nima", "Osu"] { admin.send(Server.stops.add(details(name))) }
    scene()
  })
}

// List what a lower role may use after `except`, so that a route that's added later is refused too.
const only_for_admins = """
  /_calls/people/* except /_calls/people/list /_calls/people/invite /_calls/people/withdraw
  /_calls/people/set_disabled
  """

// This is called for each of two users, on one server. If the test can't make an export work, it
// prints a line to add here, and a release waits for that.
fn set_up_users(name: Str) -> Customer {
  (user, signed_out, admin) = (joined(name), joined("old-{name}"), signed_in("admin"))
  expect signed_out.post("/_calls/sign_out", "").status() == 204
  ((clerk, _), (leaver, leaver_id)) =
    (invited("clerk-{name}", :coordinator), invited("left-{name}", :coordinator))
  user.send(Server.teams.leave(user.send(Server.teams.start("Trial {name}"))))
  _ = user.send(Server.teams.start("Team {name}"))
  end = if name == access_test.names[0] { "Osu" } else { "Nima" }
  user.send(saving(user, ["Circle", end]))
  _ = user.send(undoing_on(user, "Circle – {end}"))
  user.send(saving(user, [end, "Circle"]))
  Customer {
    people: [user],
    staff: [copy admin, copy clerk],  // They may see every user's data.
    staff_only: [
      "/_calls/contest/* except /_calls/contest/schedule",
      "/_calls/people/*",
      "/_calls/strikes/*",
      "/_calls/tips/* except /_calls/tips/send",
      "/_calls/stops/* except /_calls/stops/list",
    ],
    refused: [(signed_out, "/_calls/account/my_name"), (clerk, only_for_admins)],
    leavers: [(leaver, admin.new_call(Server.people.set_disabled(leaver_id, true)))],
  }
}
