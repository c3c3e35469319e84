// A rider may have 30 links waiting.
import calls
import sim
import tasks
import test_tabs { css }
import server/scenarios { TestClient, kill, start }
import ./account { signed_in }
import ./main { play }
import ./rides { log_ride, logging, preview, two_stars_and_a_lion }
import ./stops { stop_named }
import ./strikes { striking }
import ./links

with scenarios

pub const too_many =
  "You have too many links waiting. Wait for a rival to confirm one, or take one back."

// Logs links from 37 Station, which is the first stop, to each of the next 30. Returns their ids.
fn log_thirty(rider: TestClient) -> List<Text> {
  List.filled_by(30, i => rider.send(Server.rides.log(1, i + 2, "")))
}

fn own_waiting(rider: TestClient) -> Int {
  rider.send(Server.links.waiting()).count(link => link.may_take_back)
}

test "a rider with 30 links waiting can't log another, and their teammate can" {
  play(() => {
    (ama, kofi, _) = two_stars_and_a_lion()
    _ = log_thirty(ama)
    expect preview(ama, "Circle", "Osu") == :refused(too_many)
    expect log_ride(ama, "Circle", "Osu") fails e and e.message == too_many
    expect preview(kofi, "Circle", "Osu") is :free(_, _)
    _ = log_ride(kofi, "Circle", "Osu")
  })
}

test "a rider at the limit is given any other reason first" {
  play(() => {
    (ama, _, esi) = two_stars_and_a_lion()
    _ = log_thirty(ama)
    ama.send(Server.rides.confirm(log_ride(esi, "Nima", "La")))
    signed_in("admin").send(Server.stops.set_retired(stop_named(ama, "Tudu").id, true))
    for (from, to, reason) in [
      ("Circle", "37 Station", "Your team has already logged that link."),
      ("La", "Nima", "Lions logged that link first."),
      ("La", "La", "Choose two different stops."),
      ("La", "Tudu", "Tudu has been retired, and takes no new links."),
    ] {
      expect preview(ama, from, to) == :refused(reason)
      expect log_ride(ama, from, to) fails e and e.message == reason
    }
  })
}

test "a rider at the limit still confirms, and two logs that race for one place get one" (
  _order: sim.Seed,
) {
  play(() => {
    (ama, _, esi) = two_stars_and_a_lion()
    (amas, esis) = (log_thirty(ama), log_ride(esi, "Nima", "La"))
    expect preview(ama, "La", "Nima") is :confirmable(link) and link.id == esis
    ama.send(Server.rides.confirm(esis))
    expect own_waiting(ama) == 30

    esi.send(Server.rides.confirm(amas[0]))
    logs = [logging(ama, "Circle", "Osu"), logging(ama, "Circle", "Nima")]
    statuses = simulate(only: [], () => tasks.map_index(2, i => ama.post_call(logs[i]).status()))
    expect statuses.sorted() == [200, 400] and own_waiting(ama) == 30
  })
}

test "a restored link can take a rider over the limit, and they log nothing until they're below it" {
  play(() => {
    ((ama, _, _), admin) = (two_stars_and_a_lion(), signed_in("admin"))
    ids = log_thirty(ama)
    admin.send(striking(ids[0]))
    _ = log_ride(ama, "Circle", "Osu")
    admin.send(Server.strikes.restore(ids[0]))
    kill()
    start([])
    expect own_waiting(ama) == 31

    ama.send(Server.rides.take_back(ids[1]))
    expect log_ride(ama, "Circle", "Nima") fails e and e.message == too_many
    ama.send(Server.rides.take_back(ids[2]))
    _ = log_ride(ama, "Circle", "Nima")
  })
}

test "the Ride screen counts the rider's own waiting links, and says when there are too many"
    with test_tabs {
  play(() => {
    ((ama, kofi, esi), admin) = (two_stars_and_a_lion(), signed_in("admin"))
    expect ama.open_tab("/ride").is_visible("0 of your 30 are waiting")
    ids = log_thirty(ama)
    _ = (log_ride(kofi, "Nima", "La"), log_ride(kofi, "La", "Osu"), log_ride(esi, "La", "Tudu"))
    expect kofi.open_tab("/ride").is_visible("2 of your 30 are waiting")
    expect esi.open_tab("/ride").is_visible("1 of your 30 is waiting")

    tab = ama.open_tab("/ride")
    expect tab.is_visible("30 of your 30 are waiting")
    tab.type("Got on at", "Circle")
    tab.type("Got off at", "Osu")
    expect tab.texts(css(".outlook p")) == [too_many]

    esi.send(Server.rides.confirm(ids[0]))
    admin.send(striking(ids[1]))
    tab.reload()
    expect tab.is_visible("28 of your 30 are waiting")
  })
}
