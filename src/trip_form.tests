// Trips, through the page.
import calls { Edit, Seen }
import test_tabs { BrowserTab, css, role }
import time
import server/scenarios { TestClient, becomes_true, kill, move_clock, start, wait }
import ./account { signed_in }
import ./contest { Dates }
import ./main { play }
import ./networks { map_pairs }
import ./rides { log_ride, preview, two_stars_and_a_lion }
import ./standings { map_route }
import ./stops { details, stop_named }
import ./struck_before { parted_by_a_strike }
import ./trips { has_changed, log_elsewhere, long_trip, saving, waiting_names }
import ./waiting_limit { too_many }

with scenarios

pub const note_field = "Note for each new link (optional)"

pub fn add_stop(tab: BrowserTab, name: Str) {
  tab.type(css("#next-stop"), name)
  tab.press("enter")
}

pub fn entering(rider: TestClient, names: [Str]) -> BrowserTab {
  tab = rider.open_tab("/ride")
  for name in names { add_stop(tab, name) }
  tab
}

pub fn toggle(tab: BrowserTab, line: Str) { tab.click(role(:checkbox, line)) }

pub fn listed(tab: BrowserTab) -> List<Text> { tab.texts(css(".trip-stops .row > span")) }
pub fn lines(tab: BrowserTab) -> List<Text> { tab.texts(css(".trip-lines li")) }
pub fn ticked(tab: BrowserTab) -> List<Text> { tab.texts(css(".trip-lines label:has(:checked)")) }
fn summary(tab: BrowserTab) -> Text { tab.texts(css("#trip form > [role=status]")).join(" ") }

fn rise(from: Int, to: Int) -> Text {
  "Once your new links are confirmed, your score goes from {from} to {to} stops."
}

// Each team's stops and bonus points, the best first.
fn tallies(client: TestClient) -> List<Text> {
  client.send(Server.standings.overview()).standings
    .map(row => "{row.team.name}: {row.stops} + {row.bonus}")
}

test "a rider inserts and removes stops anywhere, and reverses them" with test_tabs {
  play(() => {
    (ama, _, _) = two_stars_and_a_lion()
    signed_in("admin").send(Server.stops.set_retired(stop_named(ama, "La").id, true))
    tab = entering(ama, ["Nima", "La", "Teshie"])
    tab.click("Insert a stop before Nima")
    expect tab.is_focused("Stop before Nima")
    add_stop(tab, "Circle")
    tab.click("Insert a stop before La")
    add_stop(tab, "Osu")
    add_stop(tab, "Spintex")
    expect listed(tab) == ["Circle", "Nima", "Osu", "La", "Teshie", "Spintex"]

    tab.click("Remove Spintex")
    tab.click("Remove Nima")
    tab.click("Reverse")
    tab.reload()
    retired = "La has been retired, and takes no new links."
    expect lines(tab)
      == ["Skip Teshie – La {retired}", "Skip La – Osu {retired}", "Log Osu – Circle"]
  })
}

test "a trip logs its free legs, and confirms a rival's links along it after one question"
    with test_tabs {
  play(() => {
    (ama, _, esi) = two_stars_and_a_lion()
    map_route(ama, esi, ["Circle", "Nima"])
    for (from, to) in [("Madina", "37 Station"), ("Legon", "Accra Mall"), ("Madina", "Haatso")] {
      _ = log_ride(esi, from, to)
    }

    tab = entering(ama, long_trip)
    expect tab.count(css("#to-confirm li")) == 3 and not tab.is_visible("Ride this trip")
    expect lines(tab) == [
      "Skip Circle – Nima Your team has already logged that link.",
      "Log Nima – 37 Station",
      "Log 37 Station – Accra Mall",
      "Confirm Accra Mall – Legon",
      "Log Legon – Madina",
      "Log Madina – Adenta Barrier",
      "Confirm Madina – 37 Station",
    ]

    expect summary(tab) == "You'd earn 2 bonus points. {rise(2, 4)}"
    tab.click("Save the trip")
    expect tab.has_text(css("dialog"), "Accra Mall – Legon; Madina – 37 Station.")
    tab.click("Cancel")
    expect waiting_names(ama).size == 3

    tab.click("Save the trip")
    tab.click("Yes, I rode them")
    expect tab.is_visible("Logged 4, confirmed 2.") and listed(tab).is_empty()
    expect tallies(ama) == ["Stars: 2 + 2", "Lions: 2 + 1"]
  })
}

test "unticking a leg makes room for a later one" with test_tabs {
  play(() => {
    (ama, _, esi) = two_stars_and_a_lion()
    log_elsewhere(ama, 28)
    _ = log_ride(esi, "Madina", "Adenta Barrier")
    tab = entering(ama, long_trip)
    expect tab.count(css(".trip-lines li"), showing: too_many) == 3
    toggle(tab, "Log Circle – Nima")
    expect ticked(tab)
      == ["Log Nima – 37 Station", "Log 37 Station – Accra Mall", "Confirm Madina – Adenta Barrier"]
    tab.click("Save the trip")
    tab.click("Yes, I rode it")
    expect tab.is_visible("Logged 2, confirmed 1.") and tab.is_visible("30 of your 30 are waiting")
    expect preview(esi, "Circle", "Nima") is :free(_, _)
  })
}

test "a leg that was struck before starts unticked, with the reason" with test_tabs {
  play(() => {
    tab = entering(parted_by_a_strike().0, ["Nima", "Osu", "Tudu"])
    expect lines(tab) == ["Log Nima – Osu Struck before: No trotro runs there", "Log Osu – Tudu"]
    expect ticked(tab) == ["Log Osu – Tudu"]
    expect summary(tab) == "You'd earn no bonus points. {rise(2, 3)}"
    toggle(tab, "Log Nima – Osu")
    expect summary(tab) == "You'd earn no bonus points. {rise(2, 5)}"

    toggle(tab, "Log Osu – Tudu")
    tab.click("Reverse")
    expect ticked(tab) == ["Log Osu – Nima"]
  })
}

test "a trip's first stop gets a quiet prompt and no warning, and can't be saved" with test_tabs {
  play(() => {
    (tab, warning) = (entering(two_stars_and_a_lion().0, ["Circle"]), css("#trip .warning"))
    expect summary(tab) == "Add the next stop." and tab.count(warning) == 0
    expect tab.is_disabled("Save the trip")

    tab.set_network(:late_reply(1s), only: "/_calls/trips/preview")
    add_stop(tab, "Nima")
    expect tab.count(warning) == 0
    wait(3s)
    expect lines(tab) == ["Log Circle – Nima"] and not tab.is_visible("Add the next stop.")
    add_stop(tab, "Circle")
    expect tab.texts(warning) == ["A trip can't have a stop twice."]

    tab.click("Remove Nima")
    tab.click(css(".trip-stops li:last-child [aria-label='Remove Circle']"))
    expect summary(tab) == "Add the next stop." and tab.is_disabled("Save the trip")
  })
}

test "a trip that isn't one, or has nothing ticked, is refused" with test_tabs {
  play(() => {
    (ama, _, _) = two_stars_and_a_lion()
    tab = entering(ama, ["Circle", "Nima", "Circle"])
    expect summary(tab) == "A trip can't have a stop twice." and tab.is_disabled("Save the trip")

    tab.click(css(".trip-stops li:last-child [aria-label='Remove Circle']"))
    tab.type("Next stop", "Kumasi")
    tab.press("enter")
    tab.press("escape")
    tab.click("Save the trip")
    expect tab.is_visible("Choose “Kumasi” from the list of stops, or clear it.")

    for name in long_trip[2..] { add_stop(tab, name) }
    for line in ticked(tab) { toggle(tab, line) }
    expect summary(tab) == "You'd earn no bonus points. Your score would stay at 0 stops for now."
    tab.click("Save the trip")
    expect tab.is_visible("There's nothing to log or confirm.") and waiting_names(ama).is_empty()
  })
}

// ## While a save is on its way

const save_path = "/_calls/trips/save"

test "a save that's overtaken is refused, and one whose reply is lost is saved once"
    with test_tabs {
  play(() => {
    (ama, _, esi) = two_stars_and_a_lion()
    tab = entering(ama, ["Circle", "Nima", "Osu", "La"])
    tab.type(note_field, "5 cedis")
    expect ticked(tab) == ["Log Circle – Nima", "Log Nima – Osu", "Log Osu – La"]
    tab.set_network(:late_request(1s), only: save_path)
    tab.click("Save the trip")
    first = log_ride(esi, "Osu", "Nima")
    wait(10s)
    expect tab.is_visible(has_changed) and waiting_names(ama) == ["Osu – Nima"]
    expect ticked(tab) == ["Log Circle – Nima", "Confirm Nima – Osu", "Log Osu – La"]

    tab.set_network(:late_request(1s), only: save_path)
    tab.click("Save the trip")
    tab.click("Yes, I rode it")
    esi.send(Server.rides.take_back(first))
    second = log_ride(esi, "Osu", "Nima")
    wait(10s)
    expect tab.is_visible(has_changed) and waiting_names(ama) == ["Osu – Nima"]

    // The first try is held up until after the second, whose reply is lost.
    toggle(tab, "Confirm Nima – Osu")
    tab.set_network(:late_request(20s), only: save_path)
    tab.click("Save the trip")
    esi.send(Server.rides.take_back(second))
    tab.set_network(:lost_reply(1), only: save_path)
    expect becomes_true(30s, () => tab.is_visible("Logged 2, confirmed 0."))
    wait(30s)
    expect waiting_names(ama) == ["Circle – Nima", "Osu – La"]
    expect tab.texts(css("#ours-waiting .note")) == ["“5 cedis”", "“5 cedis”"]
  })
}

test "the rider's answer is about the links that were named, whatever the screen shows by then"
    with test_tabs {
  play(() => {
    (ama, _, esi) = two_stars_and_a_lion()
    (named, unticked) = (log_ride(esi, "Circle", "Nima"), log_ride(esi, "Nima", "Osu"))
    tab = entering(ama, ["Circle", "Nima", "Osu", "La"])
    toggle(tab, "Confirm Nima – Osu")
    tab.click("Save the trip")
    for id in [named, unticked] { esi.send(Server.rides.take_back(id)) }
    _ = log_ride(esi, "Circle", "Nima")
    expect becomes_true(5s, () => lines(tab)[1] == "Log Nima – Osu")
    wait(5s)
    tab.click("Yes, I rode it")
    expect tab.is_visible(has_changed) and waiting_names(ama) == ["Circle – Nima"]
    expect ticked(tab) == ["Confirm Circle – Nima", "Log Osu – La"]
  })
}

test "a trip can't be saved until the preview of its latest ticks has come" with test_tabs {
  play(() => {
    tab = entering(two_stars_and_a_lion().0, ["Circle", "Nima", "Osu"])
    tab.set_network(:late_reply(1s), only: "/_calls/trips/preview")
    toggle(tab, "Log Circle – Nima")
    expect ticked(tab) == ["Log Nima – Osu"] and tab.is_disabled("Save the trip")
    wait(3s)
    tab.click("Save the trip")
    expect tab.is_visible("Logged 1, confirmed 0.")
  })
}

test "a stop that's deleted stays in the form, and the rest of the trip can be saved"
    with test_tabs {
  play(() => {
    (ama, _, _) = two_stars_and_a_lion()
    tab = entering(ama, ["Circle", "Nima", "Osu", "La"])
    signed_in("admin").send(Server.stops.delete(Seen.of(stop_named(ama, "Osu"))))
    wait(5s)
    expect lines(tab)[1] == "Skip Nima – A deleted stop That stop is no longer on the list."
    tab.click("Save the trip")
    expect waiting_names(ama) == ["Circle – Nima"]
  })
}

test "a trip of 20 stops logs 19 links, and a save that arrives after the end confirms none"
    with test_tabs {
  play(() => {
    ((ama, _, esi), admin) = (two_stars_and_a_lion(), signed_in("admin"))
    names = ama.send(Server.stops.list())[..21].map(stop => Text(stop.name))
    amas = entering(ama, names.map(name => name[..]))
    expect summary(amas) == "A trip has 2 to 20 stops." and amas.is_disabled("Save the trip")
    amas.click("Remove {names[20]}")
    amas.click("Save the trip")
    expect amas.is_visible("Logged 19, confirmed 0.")
    amas.close()

    now = Moment.from_ms(scenarios.checkpoint().at)
    today = time.date(now)
    _ = admin.send(
      Server.contest.set_dates(Edit.of(Dates { last_day: none }, Dates { last_day: today }))
    )
    move_clock(today.start_of_day() + 24h - 1m - now)
    esis = esi.open_tab("/ride")
    esis.click("Ride this trip: {names[0]} – {names[1]}")
    expect ticked(esis).size == 19
    same_save = saving(esi, names[..20].map(name => name[..]))
    esis.set_network(:late_request(1s), only: save_path)
    esis.click("Save the trip")
    esis.click("Yes, I rode them")
    move_clock(1m)
    wait(10s)
    expect esi.send(same_save) fails e and e.message == "The contest has ended."
    expect esis.is_visible("The contest has ended.") and waiting_names(ama).size == 19
  })
}

// ## Following a trip

test "a rival follows a trip the other way, and confirms all of its links" with test_tabs {
  play(() => {
    (ama, _, esi) = two_stars_and_a_lion()
    map_route(ama, esi, ["Circle", "Nima"])
    amas = entering(ama, long_trip)
    amas.type(note_field, "12 cedis")
    expect lines(amas)[0] == "Skip Circle – Nima Your team has already logged that link."
    expect lines(amas)[1..] == ticked(amas) and ticked(amas).size == 5
    expect summary(amas) == "You'd earn no bonus points. {rise(2, 7)}"
    amas.click("Save the trip")
    expect amas.is_visible("Logged 5, confirmed 0.") and not amas.is_visible("Ride this trip")
    expect amas.texts(css("#ours-waiting .note")) == List.filled(5, Text("“12 cedis”"))
    expect tallies(ama) == ["Stars: 2 + 0", "Lions: 0 + 1"]

    esis = esi.open_tab("/ride")
    esis.click("Ride this trip: Legon – Madina")
    expect listed(esis) == long_trip.map(name => Text(name)) and waiting_names(esi).size == 5
    esis.click("Reverse")
    expect lines(esis) == [
      "Confirm Adenta Barrier – Madina",
      "Confirm Madina – Legon",
      "Confirm Legon – Accra Mall",
      "Confirm Accra Mall – 37 Station",
      "Confirm 37 Station – Nima",
      "Skip Nima – Circle Stars logged that link first.",
    ]

    esis.click("Save the trip")
    esis.click("Yes, I rode them")
    expect esis.is_visible("Logged 0, confirmed 5.")
    expect tallies(ama) == ["Stars: 7 + 0", "Lions: 0 + 6"]
  })
}

test "a trip's stop can be deleted, and is then left out, even if it's added again" with test_tabs {
  play(() => {
    ((ama, _, esi), admin) = (two_stars_and_a_lion(), signed_in("admin"))
    map_pairs(ama, esi, 8)
    admin.send(Server.stops.add(details("Test Corner")))
    amas = entering(ama, ["Circle", "Nima", "Test Corner", "Osu"])
    toggle(amas, "Log Nima – Test Corner")
    toggle(amas, "Log Test Corner – Osu")
    amas.click("Save the trip")
    expect amas.is_visible("Logged 1, confirmed 0.")
    amas.close()

    admin.send(Server.stops.delete(Seen.of(stop_named(admin, "Test Corner"))))
    admin.send(Server.stops.add(details("Test Corner")))
    kill()
    start([])
    esis = esi.open_tab("/ride")
    esis.click("Ride this trip: Circle – Nima")
    expect listed(esis) == ["Circle", "Nima", "Osu"]
    expect ticked(esis) == ["Confirm Circle – Nima", "Log Nima – Osu"]
  })
}

test "following a trip replaces the one in the form, and brings that into view on a phone"
    with test_tabs {
  play(() => {
    (ama, _, esi) = two_stars_and_a_lion()
    ama.send(saving(ama, long_trip))
    tab = entering(esi, ["Nima", "Circle", "Tudu"])
    tab.resize(320, 640)
    toggle(tab, "Confirm Nima – Circle")
    tab.type(note_field, "For Tudu")
    tab.click("Ride this trip: Madina – Adenta Barrier")
    expect listed(tab).size == 7 and ticked(tab).size == 6 and tab.value(note_field) == ""
    expect 0.0 < tab.bounding_box(css("#trip h2")).y < 320.0
    expect not tab.overflows_horizontally(css("html"))
  })
}
