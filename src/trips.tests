import calls { Seen }
import sim
import tasks
import server/scenarios { TestClient, kill, start }
import ./account { joined, signed_in }
import ./links
import ./main { play }
import ./rides { log_ride, two_stars_and_a_lion }
import ./standings { map_route }
import ./stops { stop_named }
import ./strikes { striking }
import ./struck_before { parted_by_a_strike }
import ./teams { team_id }
import ./waiting_limit { too_many }
import ./tips

with scenarios

pub const long_trip: List<Str> = [
  "Circle", "Nima", "37 Station", "Accra Mall", "Legon", "Madina", "Adenta Barrier",
]

pub fn ids_of(rider: TestClient, names: [Str]) -> List<Int> {
  names.map(name => stop_named(rider, name).id)
}

fn edge_named(rider: TestClient, from: Str, to: Str) -> Edge {
  Edge { from: stop_named(rider, from).id, to: stop_named(rider, to).id }
}

fn choice(rider: TestClient, from: Str, to: Str, is_ticked: Bool) -> Choice {
  Choice { edge: edge_named(rider, from, to), is_ticked }
}

fn preview_of(rider: TestClient, names: [Str], choices: [Choice] = []) -> Preview {
  rider.send(Server.trips.preview(ids_of(rider, names), choices))
}

pub fn waiting_names(client: TestClient) -> List<Text> {
  client.send(Server.links.waiting()).map(link => "{link.from} – {link.to}")
}

fn offers(shown: Preview) -> List<Text> {
  shown.lines.map(line => {
    offer: Text = match line.offer {
      :log(none) => "Log"
      :log(some(reason)) => "Log, struck before: {reason}"
      :confirm(_) => "Confirm"
      :skip(reason) => "Skip: {reason}"
    }

    if line.is_ticked or line.offer is :skip(_) { offer } else { "({offer})" }
  })
}

const ours = "Skip: Your team has already logged that link."

test "a trip offers to confirm the links along it, the oldest first, and no others" {
  play(() => {
    (ama, _, esi) = two_stars_and_a_lion()
    map_route(ama, esi, ["Circle", "Nima"])
    (across, leg) = (log_ride(esi, "Madina", "37 Station"), log_ride(esi, "Legon", "Accra Mall"))
    _ = log_ride(esi, "Madina", "Haatso")
    shown = preview_of(ama, long_trip)
    expect offers(shown) == [ours, "Log", "Log", "Confirm", "Log", "Log", "Confirm"]
    expect shown.plan.confirms == [leg, across] and (shown.score, shown.score_then) == (2, 4)

    newer = log_ride(esi, "Circle", "Legon")
    expect preview_of(ama, long_trip).plan.confirms == [leg, across, newer]
  })
}

// Logs links at no stop of the long trip.
pub fn log_elsewhere(rider: TestClient, count: Int) {
  others = rider.send(Server.stops.list()).filter(stop => not long_trip.has(stop.name))
  for i in 0..count {
    _ = rider.send(Server.rides.log(others[i].id, others[i + 1].id, ""))
  }
}

test "the earlier Log lines that are ticked count toward the 30 that may wait" {
  play(() => {
    ((ama, _, esi), full) = (two_stars_and_a_lion(), "Skip: {too_many}")
    log_elsewhere(ama, 28)
    _ = log_ride(esi, "Madina", "Adenta Barrier")
    expect offers(preview_of(ama, long_trip)) == ["Log", "Log", full, full, full, "Confirm"]
    expect offers(preview_of(ama, long_trip, [choice(ama, "Nima", "Circle", false)]))
      == ["(Log)", "Log", "Log", full, full, "Confirm"]
  })
}

test "a leg that was struck before isn't ticked until the rider ticks it" {
  play(() => {
    (ama, _) = parted_by_a_strike()
    shown = preview_of(ama, ["Nima", "Osu", "Tudu"])
    expect offers(shown) == ["(Log, struck before: No trotro runs there)", "Log"]
    expect (shown.score, shown.score_then) == (2, 3)
    ticked = preview_of(ama, ["Nima", "Osu", "Tudu"], [choice(ama, "Nima", "Osu", true)])
    expect (ticked.score, ticked.score_then) == (2, 5)
  })
}

const to_teshie: List<Str> = ["Circle", "Nima", "Osu", "La", "Teshie"]

// Kofi has left Stars, and La is retired. Returns him, and the id of Stars' Circle – Osu.
fn kofi_of_the_comets() -> (TestClient, Text) {
  (ama, kofi, esi) = two_stars_and_a_lion()
  kofi.send(Server.teams.leave(team_id(kofi)))
  _ = kofi.send(Server.teams.start("Comets"))
  _ = log_ride(ama, "Circle", "Nima")
  across = log_ride(ama, "Circle", "Osu")
  _ = log_ride(esi, "Osu", "La")
  signed_in("admin").send(Server.stops.set_retired(stop_named(ama, "La").id, true))
  (kofi, across)
}

test "a trip offers no link of an old team, and logs none at a retired stop" {
  play(() => {
    (kofi, _) = kofi_of_the_comets()
    expect offers(preview_of(kofi, to_teshie)) == [
      "Skip: Stars logged that link first.",
      "Log",
      "Confirm",
      "Skip: La has been retired, and takes no new links.",
    ]
  })
}

// Both the preview and the save are refused with this message.
fn expect_refused(client: TestClient, stop_ids: List<Int>, message: Str) {
  expect client.send(Server.trips.preview(stop_ids, [])) fails e and e.message == message
  plan = Plan { logs: [Edge { from: stop_ids.first() else 1, to: 2 }], confirms: [] }
  expect client.send(Server.trips.save(stop_ids, plan, "")) fails e and e.message == message
  expect waiting_names(client).is_empty()
}

fn first_stops(count: Int) -> List<Int> { List.filled_by(count, i => i + 1) }

test "a trip has 2 to 20 different stops, and a rider who can ride" {
  play(() => {
    (ama, _, _) = two_stars_and_a_lion()
    for count in [0, 1, 21] {
      expect_refused(ama, first_stops(count), "A trip has 2 to 20 stops.")
    }

    expect_refused(
      ama,
      ids_of(ama, ["Circle", "Nima", "Circle"]),
      "A trip can't have a stop twice.",
    )
    expect_refused(ama, [1, 1], "A trip can't have a stop twice.")
    expect_refused(signed_in("admin"), [1, 2], "Coordinators don't compete.")
    expect_refused(joined("yaw"), [1, 2], "Join a team first.")
  })
}

// ## Saving

pub const has_changed = "This trip has changed. Check it again."

// The call that saves a trip as it's previewed now.
pub fn saving(rider: TestClient, names: [Str], choices: [Choice] = []) -> calls.ExportCall<()> {
  Server.trips.save(ids_of(rider, names), preview_of(rider, names, choices).plan, "")
}

test "a save that's been altered to do more than its trip could saves nothing" {
  play(() => {
    (kofi, old_teams) = kofi_of_the_comets()
    elsewhere = log_ride(signed_in("esi"), "Osu", "Tudu")
    (stop_ids, before) = (ids_of(kofi, to_teshie), waiting_names(kofi))
    Plan { logs, confirms } = preview_of(kofi, to_teshie).plan
    for altered in [
      Plan { logs, confirms: confirms + [old_teams] },
      Plan { logs, confirms: confirms + [elsewhere] },
      Plan { logs, confirms: confirms + confirms },
      Plan { logs: logs + [edge_named(kofi, "Circle", "Teshie")], confirms },
      Plan { logs: logs + [edge_named(kofi, "La", "Teshie")], confirms },
      Plan { logs: logs + logs, confirms },
    ] {
      expect kofi.send(Server.trips.save(stop_ids, altered, "")) fails e
        and e.message == has_changed
      expect waiting_names(kofi) == before
    }

    kofi.send(saving(kofi, to_teshie))
    expect waiting_names(kofi) == ["Circle – Nima", "Circle – Osu", "Osu – Tudu", "Nima – Osu"]
  })
}

test "a trip saves nothing if any of its ticked lines can no longer be done" {
  play(() => {
    ((ama, kofi, esi), admin) = (two_stars_and_a_lion(), signed_in("admin"))
    log_elsewhere(ama, 28)
    esis = log_ride(esi, "Circle", "Nima")
    (call, madina) = (saving(ama, ["Circle", "Nima", "Legon", "Madina"]), stop_named(ama, "Madina"))
    match each(0..7) {
      0 => kofi.send(Server.rides.confirm(esis))
      1 => esi.send(Server.rides.take_back(esis))
      2 => admin.send(striking(esis))
      3 => _ = log_ride(kofi, "Madina", "Legon")
      4 => _ = log_ride(ama, "Circle", "Osu")  // This leaves her room for just one of the two.
      5 => admin.send(Server.stops.set_retired(madina.id, true))
      else => admin.send(Server.stops.delete(Seen.of(madina)))
    }

    before = waiting_names(ama)
    expect ama.send(call) fails e and e.message == has_changed
    expect waiting_names(ama) == before
  })
}

test "a change to a skipped or unticked line doesn't stop a save, or add to it" {
  play(() => {
    ((ama, kofi, esi), admin) = (two_stars_and_a_lion(), signed_in("admin"))
    skipped = log_ride(kofi, "Circle", "Nima")
    call = saving(ama, ["Circle", "Nima", "Osu", "La"], [choice(ama, "Osu", "La", false)])
    kofi.send(Server.rides.take_back(skipped))
    admin.send(Server.stops.delete(Seen.of(stop_named(ama, "La"))))
    _ = log_ride(esi, "Circle", "Osu")
    ama.send(call)
    expect waiting_names(ama) == ["Circle – Osu", "Nima – Osu"]
  })
}

test "a trip's links are confirmed, reported, struck and taken back singly" {
  play(() => {
    ((ama, _, esi), admin) = (two_stars_and_a_lion(), signed_in("admin"))
    ama.send(saving(ama, to_teshie))
    ids = ama.send(Server.links.waiting()).map(link => copy link.id)
    esi.send(Server.rides.confirm(ids[0]))
    admin.send(striking(ids[1]))
    ama.send(Server.rides.take_back(ids[2]))
    esi.send(Server.tips.send(ids[3], "Doubtful"))
    expect waiting_names(ama) == ["La – Teshie"]
    expect admin.send(Server.tips.list()).map(tip => tip.link?.id else "") == [ids[3]]
  })
}

test "a trip is saved whole and once, even if the server crashes or its disk fails" {
  play(() => {
    (ama, _, esi) = two_stars_and_a_lion()
    _ = log_ride(esi, "Nima", "Osu")
    (call, same_call) = (saving(ama, to_teshie), ama.with_header("idempotency-key", "k1"))
    saved: List<Text> = ["Circle – Nima", "Osu – La", "La – Teshie"]
    _ = simulate(() => same_call.post_call(call))
    expect [saved, ["Nima – Osu"]].has(waiting_names(esi))
    same_call.send(call)
    expect ama.send(call) fails e and e.message == has_changed
    kill()
    start([])
    expect waiting_names(esi) == saved
  })
}

test "when two of a rider's trips race for their last three places, just one is saved" (
  _order: sim.Seed,
) {
  play(() => {
    (ama, _, _) = two_stars_and_a_lion()
    log_elsewhere(ama, 27)
    saves = [saving(ama, long_trip[..3]), saving(ama, long_trip[4..])]
    statuses = simulate(only: [], () => tasks.map_index(2, i => ama.post_call(saves[i]).status()))
    expect statuses.sorted() == [200, 400] and waiting_names(ama).size == 29
  })
}
