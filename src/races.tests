// Calls that conflict, sent at the same time. A scene is too long for `simulate` to try many orders
// by itself, so each test takes a seed, and every seed runs its tasks in another order.
import calls { ExportCall, Seen }
import sim
import tasks
import server/scenarios { TestClient }
import ./account { joined, signed_in }
import ./main { play }
import ./rides
import ./stops { details, stop_named }
import ./strikes { striking }
import ./teams { code_of, founder, team_id }
import ./standings
import ./tips
import ./trips { saving, waiting_names }
import ./undoing { to_la, undoing_on, waiting_id }

with scenarios

data Cast { admin: TestClient, ama: TestClient, kofi: TestClient }

// Circle's id is 1, and Osu's is 2.
fn small_contest() -> Cast {
  admin = signed_in("admin")
  for name in ["Circle", "Osu"] { admin.send(Server.stops.add(details(name))) }
  Cast { admin, ama: founder("ama", "Stars"), kofi: founder("kofi", "Lions") }
}

// Returns whether each call was accepted. If one wasn't, it has to be refused, and not get a 500.
fn race<A: Owned, B: Owned>(
  first: (TestClient, ExportCall<A>),
  second: (TestClient, ExportCall<B>),
) -> (Bool, Bool) {
  (a, b) = simulate(only: [], () => {
    tasks.all(
      () => first.0.post_call(first.1).status(),
      () => second.0.post_call(second.1).status(),
    )
  })

  expect [a, b].all(status => status == 200 or 400 <= status < 500)
  (a == 200, b == 200)
}

// For calls of which just one can succeed.
fn first_wins<A: Owned, B: Owned>(
  first: (TestClient, ExportCall<A>),
  second: (TestClient, ExportCall<B>),
) -> Bool {
  (a, b) = race(first, second)
  expect a != b
  a
}

// Each link's team and status, the newest first.
fn saved_links(client: TestClient) -> List<Text> {
  client.send(Server.standings.overview()).latest
    .map(link => "{link.logged.team.name}: {link.status.name}")
}

fn team_names(client: TestClient) -> List<Text> {
  client.send(Server.standings.overview()).standings.map(row => Text(row.team.name))
}

test "two teams log a link from opposite ends" (_order: sim.Seed) {
  play(() => {
    Cast { ama, kofi, .. } = small_contest()
    if first_wins((ama, Server.rides.log(1, 2, "")), (kofi, Server.rides.log(2, 1, ""))) {
      expect saved_links(ama) == ["Stars: waiting"]
    } else {
      expect saved_links(ama) == ["Lions: waiting"]
    }
  })
}

// The same, with Nima as 3 and La as 4.
fn longer_contest() -> Cast {
  cast = small_contest()
  for name in ["Nima", "La"] { cast.admin.send(Server.stops.add(details(name))) }
  cast
}

test "two teams save trips that share a leg" (_order: sim.Seed) {
  play(() => {
    Cast { ama, kofi, .. } = longer_contest()
    (amas, kofis) = (saving(ama, ["Circle", "Nima", "Osu"]), saving(kofi, ["La", "Osu", "Nima"]))
    if first_wins((ama, amas), (kofi, kofis)) {
      expect waiting_names(ama) == ["Circle – Nima", "Nima – Osu"]
    } else {
      expect waiting_names(ama) == ["La – Osu", "Osu – Nima"]
    }
  })
}

test "a trip is saved as a link that it confirms is taken back" (_order: sim.Seed) {
  play(() => {
    Cast { ama, kofi, .. } = longer_contest()
    (_, id) = (kofi.send(Server.rides.log(1, 3, "")), kofi.send(Server.rides.log(2, 4, "")))
    trip = saving(ama, ["Circle", "Nima", "Osu", "La"])
    if first_wins((ama, trip), (kofi, Server.rides.take_back(id))) {
      expect saved_links(ama) == ["Stars: waiting", "Lions: confirmed", "Lions: confirmed"]
    } else {
      expect saved_links(ama) == ["Lions: waiting"]
    }
  })
}

test "a trip is undone as one of its links is confirmed" (_order: sim.Seed) {
  play(() => {
    Cast { ama, kofi, .. } = longer_contest()
    ama.send(saving(ama, to_la))
    confirming = Server.rides.confirm(waiting_id(kofi, "Osu – La"))
    if first_wins((ama, undoing_on(ama, "Osu – La")), (kofi, confirming)) {
      expect saved_links(ama).is_empty()
    } else {
      expect saved_links(ama) == ["Stars: confirmed", "Stars: waiting", "Stars: waiting"]
    }
  })
}

test "a trip is undone as one of its links is taken back" (_order: sim.Seed) {
  play(() => {
    Cast { ama, .. } = longer_contest()
    ama.send(saving(ama, to_la))
    taking_back = Server.rides.take_back(waiting_id(ama, "Nima – Osu"))
    if first_wins((ama, undoing_on(ama, "Osu – La")), (ama, taking_back)) {
      expect waiting_names(ama).is_empty()
    } else {
      expect waiting_names(ama) == ["Circle – Nima", "Osu – La"]
    }
  })
}

test "a trip is undone from two phones" (_order: sim.Seed) {
  play(() => {
    Cast { ama, .. } = longer_contest()
    ama.send(saving(ama, to_la))
    call = undoing_on(ama, "Osu – La")
    _ = first_wins((ama, call), (ama, call))
    expect saved_links(ama).is_empty()
  })
}

test "a link is confirmed as its rider takes it back" (_order: sim.Seed) {
  play(() => {
    Cast { ama, kofi, .. } = small_contest()
    id = ama.send(Server.rides.log(1, 2, ""))
    if first_wins((kofi, Server.rides.confirm(id)), (ama, Server.rides.take_back(id))) {
      expect saved_links(ama) == ["Stars: confirmed"]
    } else {
      expect saved_links(ama).is_empty()
    }
  })
}

test "a link is reported as its rider takes it back" (_order: sim.Seed) {
  play(() => {
    Cast { admin, ama, kofi } = small_contest()
    id = ama.send(Server.rides.log(1, 2, ""))
    (is_reported, is_taken_back) =
      race((kofi, Server.tips.send(id, "Doubtful")), (ama, Server.rides.take_back(id)))
    teams_on_desk = admin.send(Server.tips.list()).map(tip => tip.taken_back?.team else "")
    expect is_taken_back
    if is_reported { expect teams_on_desk == ["Stars"] } else { expect teams_on_desk.is_empty() }
  })
}

test "a link is confirmed as a coordinator strikes it" (_order: sim.Seed) {
  play(() => {
    Cast { admin, ama, kofi } = small_contest()
    id = ama.send(Server.rides.log(1, 2, ""))
    if first_wins((kofi, Server.rides.confirm(id)), (admin, striking(id, :waiting))) {
      expect saved_links(ama) == ["Stars: confirmed"]
    } else {
      expect saved_links(ama) == ["Stars: struck"]
    }
  })
}

test "a struck link is restored as a rival logs it again" (_order: sim.Seed) {
  play(() => {
    Cast { admin, ama, kofi } = small_contest()
    id = ama.send(Server.rides.log(1, 2, ""))
    admin.send(striking(id))
    if first_wins((admin, Server.strikes.restore(id)), (kofi, Server.rides.log(2, 1, ""))) {
      expect saved_links(ama) == ["Stars: waiting"]
    } else {
      expect saved_links(ama) == ["Lions: waiting", "Stars: struck"]
    }
  })
}

test "a stop is deleted as a link to it is logged" (_order: sim.Seed) {
  play(() => {
    Cast { admin, ama, .. } = small_contest()
    deleting = Server.stops.delete(Seen.of(stop_named(admin, "Osu")))
    if first_wins((admin, deleting), (ama, Server.rides.log(1, 2, ""))) {
      expect saved_links(ama).is_empty() and ama.send(Server.stops.list()).size == 1
    } else {
      expect saved_links(ama) == ["Stars: waiting"] and ama.send(Server.stops.list()).size == 2
    }
  })
}

test "a team's only rider leaves as they log a link" (_order: sim.Seed) {
  play(() => {
    Cast { ama, .. } = small_contest()
    if first_wins((ama, Server.teams.leave(team_id(ama))), (ama, Server.rides.log(1, 2, ""))) {
      expect saved_links(ama).is_empty() and team_names(ama) == ["Lions"]
    } else {
      expect saved_links(ama) == ["Stars: waiting"] and team_names(ama) == ["Stars", "Lions"]
    }
  })
}

test "a team's only rider leaves as another joins" (_order: sim.Seed) {
  play(() => {
    (ama, yaw) = (founder("ama", "Stars"), joined("yaw"))
    (has_left, has_joined) =
      race((ama, Server.teams.leave(team_id(ama))), (yaw, Server.teams.join(code_of(ama))))
    expect has_left
    if has_joined {
      expect yaw.send(Server.teams.roster(team_id(yaw))).riders.map(it => copy it.name) == ["yaw"]
    } else {
      expect team_names(yaw).is_empty() and yaw.send(Server.teams.mine()) is none
    }
  })
}

test "two riders start a team with the same name" (_order: sim.Seed) {
  play(() => {
    (ama, yaw) = (joined("ama"), joined("yaw"))
    if first_wins((ama, Server.teams.start("Stars")), (yaw, Server.teams.start("STARS"))) {
      expect team_names(ama) == ["Stars"] and yaw.send(Server.teams.mine()) is none
    } else {
      expect team_names(ama) == ["STARS"] and ama.send(Server.teams.mine()) is none
    }
  })
}
