import calls { Seen }
import sim
import tasks
import test_tabs { BrowserTab, css }
import server/scenarios { TestClient, becomes_true, kill, start, wait }
import ./account { joined, signed_in }
import ./links
import ./main { play }
import ./people { invited }
import ./standings { contest_under_way }
import ./stops { details, stop_named }
import ./teams { founder, team_id, teammate }

with scenarios

// Loads the stops. Returns Ama of the Stars, and Kofi of the Lions.
pub fn two_rivals() -> (TestClient, TestClient) {
  signed_in("admin").send(Server.stops.add_well_known())
  (founder("ama", "Stars"), founder("kofi", "Lions"))
}

// Loads the stops. Returns Ama and Kofi of the Stars, and Esi of the Lions.
pub fn two_stars_and_a_lion() -> (TestClient, TestClient, TestClient) {
  signed_in("admin").send(Server.stops.add_well_known())
  ama = founder("ama", "Stars")
  (ama, teammate("kofi", ama), founder("esi", "Lions"))
}

pub fn logging(rider: TestClient, from: Str, to: Str) -> calls.ExportCall<Text> {
  Server.rides.log(stop_named(rider, from).id, stop_named(rider, to).id, "")
}

// Returns the link's id.
pub fn log_ride(rider: TestClient, from: Str, to: Str) -> Text {
  rider.send(logging(rider, from, to))
}

pub fn preview(rider: TestClient, from: Str, to: Str) -> Outlook {
  rider.send(Server.rides.outlook(stop_named(rider, from).id, stop_named(rider, to).id))
}

test "a link belongs to the first team to log it, in either direction" {
  play(() => {
    (ama, kofi) = two_rivals()
    id = log_ride(ama, "Circle", "Osu")
    for (from, to) in [("Circle", "Osu"), ("Osu", "Circle")] {
      expect log_ride(kofi, from, to) fails e
        and e.message == "Stars logged that link first. You can confirm it instead."
      expect log_ride(ama, from, to) fails e
        and e.message == "Your team has already logged that link."
    }

    kofi.send(Server.rides.confirm(id))
    expect log_ride(kofi, "Osu", "Circle") fails e and e.message == "Stars logged that link first."
  })
}

test "only a rider from another team confirms a link, and only once" {
  play(() => {
    (ama, kofi) = two_rivals()
    confirming = Server.rides.confirm(log_ride(ama, "Circle", "Osu"))
    for rider in [teammate("abena", ama), ama] {
      expect rider.send(confirming) fails e
        and e.message.starts_with("That's your own team's link.")
    }

    expect joined("yaw").send(confirming) fails e and e.message == "Join a team first."
    expect signed_in("admin").send(confirming) fails e
      and e.message == "Coordinators don't compete."
    kofi.send(confirming)
    expect founder("esi", "Eagles").send(confirming) fails e
      and e.message == "That link has already been confirmed."
  })
}

test "nobody changes teams after a ride, as they might to confirm their own link" {
  play(() => {
    (ama, kofi) = two_rivals()
    kofi.send(Server.rides.confirm(log_ride(ama, "Circle", "Osu")))
    for rider in [ama, kofi] {
      expect rider.send(Server.teams.leave(team_id(rider))) fails e
        and e.message == "You've ridden for this team, so you stay on it."
    }
  })
}

test "a rider who is made a coordinator stops competing" {
  play(() => {
    (ama, _) = two_rivals()
    (esi, esi_id) = invited("esi")
    _ = esi.send(Server.teams.start("Eagles"))
    signed_in("admin").send(Server.people.set_role(esi_id, :coordinator))
    expect log_ride(esi, "La", "Osu") fails e and e.message == "Coordinators don't compete."
    expect esi.send(Server.rides.confirm(log_ride(ama, "Circle", "Osu"))) fails e
      and e.kind is :forbidden
  })
}

test "a link needs two different stops that are in play, and keeps them on the list" {
  play(() => {
    ((ama, kofi), admin) = (two_rivals(), signed_in("admin"))
    (id, osu) = (log_ride(ama, "Circle", "Osu"), stop_named(ama, "Osu"))
    expect log_ride(ama, "La", "La") fails e and e.message == "Choose two different stops."
    expect ama.send(Server.rides.log(osu.id, 999, "")) fails e
      and e.message == "That stop is no longer on the list."
    expect admin.send(Server.stops.delete(Seen.of(osu))) fails e and e.message.contains("retire it")

    admin.send(Server.stops.set_retired(osu.id, true))
    expect log_ride(ama, "La", "Osu") fails e and e.message.starts_with("Osu has been retired")
    kofi.send(Server.rides.confirm(id))
  })
}

test "a rider takes back their own waiting link, which frees it" {
  play(() => {
    (ama, kofi) = two_rivals()
    id = log_ride(ama, "Circle", "Osu")
    expect teammate("abena", ama).send(Server.rides.take_back(id)) fails e and e.kind is :forbidden
    ama.send(Server.rides.take_back(id))
    expect kofi.send(Server.rides.confirm(id)) fails e
      and e.message == "That link has been taken back."

    kofis = log_ride(kofi, "Osu", "Circle")
    ama.send(Server.rides.confirm(kofis))
    expect kofi.send(Server.rides.take_back(kofis)) fails e
      and e.message.contains("has been confirmed")
  })
}

test "when four teams race to log a link and then to confirm it, one wins each race" (
  _order: sim.Seed,
) {
  play(() => {
    simulate(only: [], () => {
      (ama, kofi) = two_rivals()
      riders = [ama, kofi, founder("esi", "Eagles"), founder("yaw", "Hawks")]
      ways = [logging(riders[0], "Circle", "Osu"), logging(riders[0], "Osu", "Circle")]
      logged = tasks.map_index(4, i => riders[i].post_call(ways[i % 2]).status() == 200)
      expect logged.count(it => it) == 1

      id = riders[0].send(Server.links.waiting())[0].id
      confirmed =
        tasks.map_index(4, i => riders[i].post_call(Server.rides.confirm(id)).status() == 200)
      expect confirmed.count(it => it) == 1 and confirmed != logged
    })
  })
}

test "a link is logged once, even if the server crashes or its disk fails" {
  play(() => {
    (ama, kofi) = two_rivals()
    (call, same_call) = (logging(ama, "Circle", "Osu"), ama.with_header("idempotency-key", "k1"))
    _ = simulate(() => same_call.post_call(call))
    id = same_call.send(call)
    kill()
    start([])
    expect kofi.send(Server.links.waiting()).map(link => link.id) == [id]
  })
}

// ## Through the page

const ride_fields: List<Text> = ["Got on at", "Got off at", "Note (optional)"]

pub fn fill_in(tab: BrowserTab, from: Str, to: Str) {
  tab.type("Got on at", from)
  tab.type("Got off at", to)
}

test "a rider logs a link, and a rival finds it and confirms it" with test_tabs {
  play(() => {
    (ama, kofi) = two_rivals()
    (amas, kofis) = (ama.open_tab("/ride"), kofi.open_tab("/ride"))
    amas.type("Got on at", "circle")
    amas.type("Got off at", "La")
    expect amas.texts(css("[role=option]"))[..2] == ["La", "Lapaz"]
    amas.click(css("[role=option]", text: "Lapaz"))
    amas.type("Note (optional)", "6 cedis")
    amas.click("Log the link")
    expect amas.value("Got on at") == "Lapaz" and amas.value("Got off at") == ""
    _ = log_ride(ama, "Osu", "Tudu")

    both: List<Text> = ["Circle – Lapaz", "Osu – Tudu"]
    expect becomes_true(15s, () => kofis.texts(css("#to-confirm strong")) == both)
    expect becomes_true(15s, () => amas.texts(css("#ours-waiting strong")) == both)
    expect amas.count(css("#to-confirm li")) == 0 and kofis.count(css("#ours-waiting li")) == 0

    kofis.type("Near which stop?", "lapaz")
    expect kofis.texts(css(".note")) == ["“6 cedis”"] and kofis.count(css("#to-confirm li")) == 1
    kofis.click("Confirm Circle – Lapaz")
    kofis.click("Yes, I rode it")
    expect kofis.is_visible("Confirmed. You've earned a bonus point.")

    amas.click("Take back Osu – Tudu")
    amas.click("Take it back")
    expect amas.count(css("#ours-waiting li")) == 0
  })
}

test "a stop that isn't listed is explained, and what was typed stays" with test_tabs {
  play(() => {
    tab = two_rivals().0.open_tab("/ride")
    fill_in(tab, "Circle", "Kumasi")
    tab.click("Log the link")
    expect tab.is_visible("Choose both stops from the list.")
      and tab.value("Got off at") == "Kumasi"
  })
}

test "a stop whose name was pasted from elsewhere can be typed as it looks" with test_tabs {
  play(() => {
    tab = two_rivals().0.open_tab("/ride")
    pasted: records.Name = each("Old\u{a0}Barrier", "Old  Barrier", "\u{200e}Old Barrier")
    signed_in("admin").send(Server.stops.add(details(pasted)))
    tab.reload()
    fill_in(tab, "Circle", "Old Barrier")
    tab.click("Log the link")
    expect tab.texts(css("#ours-waiting strong")) == ["Circle – Old Barrier"]
  })
}

test "a rider whose request is overtaken is told who logged the link first" with test_tabs {
  play(() => {
    (ama, kofi) = two_rivals()
    tab = kofi.open_tab("/ride")
    fill_in(tab, "Osu", "Circle")
    tab.set_network(:late_request(2s))
    tab.click("Log the link")
    _ = log_ride(ama, "Circle", "Osu")
    wait(10s)
    expect tab.is_visible("Stars logged that link first. You can confirm it instead.")
  })
}

test "a link is logged once, whatever the network does" with test_tabs {
  play(() => {
    tab = two_rivals().0.open_tab("/ride")
    fill_in(tab, "Osu", "Circle")
    tab.set_network(each(:lost_request(1), :lost_reply(1), :repeat(5s)), only: "/_calls/rides/log")
    tab.click("Log the link")
    wait(45s)
    expect tab.texts(css("#ours-waiting strong")) == ["Osu – Circle"]
      and tab.value("Got off at") == ""
  })
}

test "someone with no team is told to join one" with test_tabs {
  play(() => {
    tab = joined("yaw").open_tab("/ride")
    expect tab.is_visible("Join a team first.") and not tab.is_visible("Log the link")
  })
}

test "the form says what a link would do for the team's score" with test_tabs {
  play(() => {
    tab = contest_under_way().ama.open_tab("/ride")
    merges = "It's unclaimed, and it would merge two of your clusters."
    for (from, to, outlook) in [
      ("Circle", "Tudu", "It's unclaimed. Once it's confirmed, your score goes from 4 to 5 stops."),
      ("Circle", "Osu", "It's unclaimed. Your score would stay at 4 stops for now."),
      ("Legon", "Osu", "{merges} Once it's confirmed, your score goes from 4 to 7 stops."),
      ("Lapaz", "Haatso", "{merges} Once it's confirmed, your score goes from 4 to 5 stops."),
      ("La", "Osu", "Your team has already logged that link."),
      ("Kaneshie", "Circle", "Lions logged that link first."),
      ("Osu", "Osu", "Choose two different stops."),
    ] {
      fill_in(tab, from, to)
      expect tab.texts(css(".outlook p")) == [outlook]
    }
  })
}

test "a rider who enters a rival's waiting link can confirm it from the form" with test_tabs {
  play(() => {
    (ama, kofi) = two_rivals()
    _ = log_ride(ama, "Circle", "Osu")
    tab = kofi.open_tab("/ride")
    fill_in(tab, "Osu", "Circle")
    tab.press("escape")
    tab.click("Confirm their link")
    tab.click("Yes, I rode it")
    expect kofi.send(Server.links.waiting()).is_empty() and tab.value("Got on at") == "Circle"
  })
}

// Returns the tab of a rider who has just confirmed Circle – La from the form, on a slow network.
fn confirming_from_form() -> BrowserTab {
  (ama, kofi) = two_rivals()
  _ = log_ride(ama, "Circle", "La")
  tab = kofi.open_tab("/ride")
  fill_in(tab, "Circle", "La")
  tab.press("escape")
  tab.click("Confirm their link")
  tab.set_network(:late_request(5s), only: "/_calls/rides/confirm")
  tab.click("Yes, I rode it")
  tab
}

test "the next leg isn't lost if it's typed while a slow confirmation is being sent"
    with test_tabs {
  play(() => {
    tab = confirming_from_form()
    fill_in(tab, "La", "Teshie")
    tab.type("Note (optional)", "5 cedis")
    wait(20s)
    expect tab.is_visible("No other team has a link waiting.")
    expect ride_fields.map(field => tab.value(field)) == ["La", "Teshie", "5 cedis"]
  })
}

test "a late reply changes none of the form once the rider has changed any of it" with test_tabs {
  play(() => {
    tab = confirming_from_form()
    tab.type(ride_fields[each(0..3)], "Osu")
    typed = ride_fields.map(field => tab.value(field))
    wait(20s)
    expect tab.is_visible("No other team has a link waiting.")
    expect ride_fields.map(field => tab.value(field)) == typed
  })
}

test "a long queue shows the oldest links, and a search finds the rest" with test_tabs {
  play(() => {
    (ama, kofi) = two_rivals()
    for to in 2..=18 { _ = ama.send(Server.rides.log(1, to, "")) }
    tab = kofi.open_tab("/ride")
    expect tab.texts(css("#to-confirm h2 .badge")) == ["17"]
      and tab.count(css("#to-confirm li")) == 15
    expect tab.is_visible("There are 2 more. Search for a stop to find them.")
    tab.type("Near which stop?", "korle")
    expect tab.texts(css("#to-confirm strong")) == ["37 Station – Korle Bu"]
  })
}

test "a retired stop isn't offered" with test_tabs {
  play(() => {
    (ama, _) = two_rivals()
    signed_in("admin").send(Server.stops.set_retired(stop_named(ama, "Accra Mall").id, true))
    tab = ama.open_tab("/ride")
    tab.type("Got on at", "mall")
    expect tab.texts(css("[role=option]")) == ["Mallam Junction"]
  })
}
