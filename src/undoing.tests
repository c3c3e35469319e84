import calls { ExportCall }
import server/scenarios { TestClient, kill, move_clock, start }
import ./account { joined, signed_in }
import ./main { play }
import ./rides { log_ride, two_stars_and_a_lion }
import ./strikes { striking }
import ./tips
import ./trips { Plan, has_changed, ids_of, long_trip, saving, waiting_names }
import ./standings

with scenarios

pub const to_la: List<Str> = ["Circle", "Nima", "Osu", "La"]

fn name_of(link: links.Link) -> Text { "{link.from} – {link.to}" }

pub fn waiting_id(client: TestClient, name: Str) -> Text {
  waiting = client.send(Server.links.waiting())
  waiting.first_where(link => name_of(link) == name)?.id else panic("that link isn't waiting")
}

fn question_on(rider: TestClient, name: Str) -> Question {
  rider.send(Server.undoing.question(waiting_id(rider, name)))
}

fn named_ids(rider: TestClient, name: Str) -> List<Text> {
  question_on(rider, name).going.map(link => copy link.id)
}

// The call that undoes this link's trip as it is now.
pub fn undoing_on(rider: TestClient, name: Str) -> ExportCall<Undone> {
  Server.undoing.undo(named_ids(rider, name))
}

test "an undo takes back its trip's links in riding order, however the save listed them" {
  play(() => {
    (ama, _, esi) = two_stars_and_a_lion()
    stops = ids_of(ama, ["La", "Circle", "Osu", "Nima"])
    logs = ama.send(Server.trips.preview(stops, [])).plan.logs.reversed()
    ama.send(Server.trips.save(stops, Plan { logs, confirms: [] }, "5 cedis"))
    expect question_on(ama, "Osu – Nima").going.map(name_of)
      == ["La – Circle", "Circle – Osu", "Osu – Nima"]
    expect ama.send(undoing_on(ama, "Osu – Nima")) == Undone { stops, note: "5 cedis" }
    expect waiting_names(ama).is_empty()
    _ = log_ride(esi, "Circle", "La")
  })
}

test "only its rider can undo a trip, or be asked about it" {
  play(() => {
    (ama, kofi, esi) = two_stars_and_a_lion()
    ama.send(saving(ama, to_la))
    (ids, not_theirs) =
      (named_ids(ama, "Nima – Osu"), "Only the rider who saved a trip can undo it.")
    for (other, reason) in [
      (kofi, not_theirs),
      (esi, not_theirs),
      (signed_in("admin"), "Coordinators don't compete."),
      (joined("yaw"), "Join a team first."),
    ] {
      expect other.send(Server.undoing.question(ids[0])) fails e and e.message == reason
      expect other.send(Server.undoing.undo(ids)) fails e and e.message == reason
    }

    expect waiting_names(ama).size == 3
  })
}

test "an undo that's been altered to name anything else takes back nothing" {
  play(() => {
    (ama, kofi, _) = two_stars_and_a_lion()
    (single, kofis) = (log_ride(ama, "Circle", "Nima"), log_ride(kofi, "Legon", "Madina"))
    ama.send(saving(ama, long_trip))
    ama.send(saving(ama, ["Osu", "La"]))
    (ids, before) = (named_ids(ama, "Nima – 37 Station"), waiting_names(ama))
    for extra in [single, kofis, waiting_id(ama, "Osu – La"), ids[0], "no such link"] {
      expect ama.send(Server.undoing.undo(ids + [extra])) fails e and e.message == has_changed
    }

    for altered in [[single] + ids, [single]] {
      expect ama.send(Server.undoing.undo(altered)) fails e
        and e.message == "That link isn't part of a trip."
    }

    expect ama.send(Server.undoing.undo([])) fails e
      and e.message == "There's nothing to take back."
    expect ids.size == 4 and waiting_names(ama) == before
  })
}

test "two saves of the same stops in the same millisecond are two trips" {
  play(() => {
    (ama, _, _) = two_stars_and_a_lion()
    stops = ids_of(ama, to_la)
    for leg in ama.send(Server.trips.preview(stops, [])).plan.logs[..2] {
      ama.send(Server.trips.save(stops, Plan { logs: [leg], confirms: [] }, ""))
      move_clock(-10s)  // The store's clock stands still until this has caught up.
    }

    waiting = ama.send(Server.links.waiting())
    expect waiting[0].logged == waiting[1].logged
    expect ama.send(Server.undoing.undo(waiting.map(link => copy link.id))) fails e
      and e.message == has_changed
    _ = ama.send(undoing_on(ama, "Circle – Nima"))
    expect waiting_names(ama) == ["Nima – Osu"]
  })
}

// Each link's status, the newest first.
fn statuses(client: TestClient) -> List<links.Status> {
  client.send(Server.standings.overview()).latest.map(link => link.status)
}

test "an undo leaves its trip's confirmed and struck links, and what the trip confirmed" {
  play(() => {
    (ama, _, esi) = two_stars_and_a_lion()
    _ = log_ride(esi, "Circle", "La")
    ama.send(saving(ama, to_la))
    ids = named_ids(ama, "Osu – La")
    esi.send(Server.rides.confirm(ids[0]))
    signed_in("admin").send(striking(ids[2]))
    Question { going, staying } = question_on(ama, "Nima – Osu")
    expect going.map(name_of) == ["Nima – Osu"]
    expect staying.map(name_of) == ["Circle – Nima", "Osu – La"]

    _ = ama.send(undoing_on(ama, "Nima – Osu"))
    expect statuses(ama) == [:struck, :confirmed, :confirmed]
    expect ama.send(Server.undoing.question(ids[0])) fails e
      and e.message == "None of this trip's links is still waiting."
  })
}

test "an undo takes back nothing if any link that it names is no longer waiting" {
  play(() => {
    (ama, _, esi) = two_stars_and_a_lion()
    ama.send(saving(ama, to_la))
    ids = named_ids(ama, "Osu – La")
    at = each(0, 2)
    match each(0..4) {
      0 => esi.send(Server.rides.confirm(ids[at]))
      1 => signed_in("admin").send(striking(ids[at]))
      2 => ama.send(Server.rides.take_back(ids[at]))
      else => {
        ama.send(Server.rides.take_back(ids[at]))
        ama.send(saving(ama, to_la))
      }
    }

    before = statuses(ama)
    expect ama.send(Server.undoing.undo(ids)) fails e and e.message == has_changed
    expect statuses(ama) == before
  })
}

test "a link that's restored after the question wasn't named, and stays" {
  play(() => {
    ((ama, _, _), admin) = (two_stars_and_a_lion(), signed_in("admin"))
    ama.send(saving(ama, to_la))
    struck = waiting_id(ama, "Nima – Osu")
    admin.send(striking(struck))
    call = undoing_on(ama, "Osu – La")
    admin.send(Server.strikes.restore(struck))
    _ = ama.send(call)
    expect waiting_names(ama) == ["Nima – Osu"]
  })
}

test "the reports on an undone trip's links stay on the Desk" {
  play(() => {
    (ama, _, esi) = two_stars_and_a_lion()
    ama.send(saving(ama, to_la))
    for name in ["Circle – Nima", "Osu – La"] {
      esi.send(Server.tips.send(waiting_id(esi, name), "Doubtful"))
    }

    _ = ama.send(undoing_on(ama, "Nima – Osu"))
    expect signed_in("admin").send(Server.tips.list()).map(tip => tip.taken_back?.to else "")
      == ["Nima", "La"]
  })
}

test "a trip is undone whole and once, even if the server crashes or its disk fails" {
  play(() => {
    (ama, _, _) = two_stars_and_a_lion()
    ama.send(saving(ama, to_la))
    (call, same_call) = (undoing_on(ama, "Osu – La"), ama.with_header("idempotency-key", "k1"))
    _ = simulate(() => same_call.post_call(call))
    expect [0, 3].has(waiting_names(ama).size)
    expect same_call.send(call).stops == ids_of(ama, to_la)
    kill()
    start([])
    expect waiting_names(ama).is_empty()

    ama.send(saving(ama, to_la))
    _ = same_call.send(call)
    expect ama.send(call) fails e and e.message == has_changed
    expect waiting_names(ama).size == 3
  })
}
