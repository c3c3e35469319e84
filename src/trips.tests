import server/scenarios { TestClient }
import ./account { joined, signed_in }
import ./main { play }
import ./rides { log_ride, two_stars_and_a_lion }
import ./standings { map_route }
import ./stops { stop_named }
import ./struck_before { parted_by_a_strike }
import ./teams { team_id }
import ./waiting_limit { too_many }

with scenarios

pub const long_trip: List<Str> = [
  "Circle", "Nima", "37 Station", "Accra Mall", "Legon", "Madina", "Adenta Barrier",
]

pub fn ids_of(rider: TestClient, names: [Str]) -> List<Int> {
  names.map(name => stop_named(rider, name).id)
}

fn edge_named(rider: TestClient, from: Str, to: Str) -> Edge {
  Edge { from: stop_named(rider, from).id, to: stop_named(rider, to).id }
}

fn choice(rider: TestClient, from: Str, to: Str, is_ticked: Bool) -> Choice {
  Choice { edge: edge_named(rider, from, to), is_ticked }
}

fn preview_of(rider: TestClient, names: [Str], choices: [Choice] = []) -> Preview {
  rider.send(Server.trips.preview(ids_of(rider, names), choices))
}

fn offers(shown: Preview) -> List<Text> {
  shown.lines.map(line => {
    offer: Text = match line.offer {
      :log(none) => "Log"
      :log(some(reason)) => "Log, struck before: {reason}"
      :confirm(_) => "Confirm"
      :skip(reason) => "Skip: {reason}"
    }

    if line.is_ticked or line.offer is :skip(_) { offer } else { "({offer})" }
  })
}

const ours = "Skip: Your team has already logged that link."

test "a trip offers to confirm the links along it, the oldest first, and no others" {
  play(() => {
    (ama, _, esi) = two_stars_and_a_lion()
    map_route(ama, esi, ["Circle", "Nima"])
    (across, leg) = (log_ride(esi, "Madina", "37 Station"), log_ride(esi, "Legon", "Accra Mall"))
    _ = log_ride(esi, "Madina", "Haatso")
    shown = preview_of(ama, long_trip)
    expect offers(shown) == [ours, "Log", "Log", "Confirm", "Log", "Log", "Confirm"]
    expect shown.plan.confirms == [leg, across] and (shown.score, shown.score_then) == (2, 4)

    newer = log_ride(esi, "Circle", "Legon")
    expect preview_of(ama, long_trip).plan.confirms == [leg, across, newer]
  })
}

// Logs links at no stop of the long trip.
pub fn log_elsewhere(rider: TestClient, count: Int) {
  others = rider.send(Server.stops.list()).filter(stop => not long_trip.has(stop.name))
  for i in 0..count {
    _ = rider.send(Server.rides.log(others[i].id, others[i + 1].id, ""))
  }
}

test "the earlier Log lines that are ticked count toward the 30 that may wait" {
  play(() => {
    ((ama, _, esi), full) = (two_stars_and_a_lion(), "Skip: {too_many}")
    log_elsewhere(ama, 28)
    _ = log_ride(esi, "Madina", "Adenta Barrier")
    expect offers(preview_of(ama, long_trip)) == ["Log", "Log", full, full, full, "Confirm"]
    expect offers(preview_of(ama, long_trip, [choice(ama, "Nima", "Circle", false)]))
      == ["(Log)", "Log", "Log", full, full, "Confirm"]
  })
}

test "a leg that was struck before isn't ticked until the rider ticks it" {
  play(() => {
    (ama, _) = parted_by_a_strike()
    shown = preview_of(ama, ["Nima", "Osu", "Tudu"])
    expect offers(shown) == ["(Log, struck before: No trotro runs there)", "Log"]
    expect (shown.score, shown.score_then) == (2, 3)
    ticked = preview_of(ama, ["Nima", "Osu", "Tudu"], [choice(ama, "Nima", "Osu", true)])
    expect (ticked.score, ticked.score_then) == (2, 5)
  })
}

const to_teshie: List<Str> = ["Circle", "Nima", "Osu", "La", "Teshie"]

// Kofi has left Stars, and La is retired. Returns him, and the id of Stars' Circle – Osu.
fn kofi_of_the_comets() -> (TestClient, Text) {
  (ama, kofi, esi) = two_stars_and_a_lion()
  kofi.send(Server.teams.leave(team_id(kofi)))
  _ = kofi.send(Server.teams.start("Comets"))
  _ = log_ride(ama, "Circle", "Nima")
  across = log_ride(ama, "Circle", "Osu")
  _ = log_ride(esi, "Osu", "La")
  signed_in("admin").send(Server.stops.set_retired(stop_named(ama, "La").id, true))
  (kofi, across)
}

test "a trip offers no link of an old team, and logs none at a retired stop" {
  play(() => {
    (kofi, _) = kofi_of_the_comets()
    expect offers(preview_of(kofi, to_teshie)) == [
      "Skip: Stars logged that link first.",
      "Log",
      "Confirm",
      "Skip: La has been retired, and takes no new links.",
    ]
  })
}

// The trip is refused with this message.
fn expect_refused(client: TestClient, stop_ids: List<Int>, message: Str) {
  expect client.send(Server.trips.preview(stop_ids, [])) fails e and e.message == message
}

fn first_stops(count: Int) -> List<Int> { List.filled_by(count, i => i + 1) }

test "a trip has 2 to 20 different stops, and a rider who can ride" {
  play(() => {
    (ama, _, _) = two_stars_and_a_lion()
    for count in [0, 1, 21] {
      expect_refused(ama, first_stops(count), "A trip has 2 to 20 stops.")
    }

    expect_refused(
      ama,
      ids_of(ama, ["Circle", "Nima", "Circle"]),
      "A trip can't have a stop twice.",
    )
    expect_refused(ama, [1, 1], "A trip can't have a stop twice.")
    expect_refused(signed_in("admin"), [1, 2], "Coordinators don't compete.")
    expect_refused(joined("yaw"), [1, 2], "Join a team first.")
  })
}
