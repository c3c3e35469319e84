// Undoing a trip, through the page.
import calls { Edit, Seen }
import test_tabs { BrowserTab, css }
import time
import server/scenarios { becomes_true, kill, move_clock, start, wait }
import ./account { signed_in }
import ./contest { Dates }
import ./main { play }
import ./rides { log_ride, two_stars_and_a_lion }
import ./stops { details, stop_named }
import ./strikes { striking }
import ./trip_form { entering, lines, listed, note_field, ticked, toggle }
import ./trips { has_changed, long_trip, saving, waiting_names }
import ./undoing { to_la, waiting_id }

with scenarios

// Returns the links that the question names.
fn press_undo(tab: BrowserTab, link: Str) -> List<Text> {
  tab.click("Undo this trip: {link}")
  tab.texts(css("dialog li"))
}

fn accept(tab: BrowserTab) { tab.click("Undo the trip") }

pub fn undo_on(tab: BrowserTab, link: Str) {
  _ = press_undo(tab, link)
  accept(tab)
}

// The links that offer an undo.
fn undoable(tab: BrowserTab) -> List<Text> {
  tab.texts(css("li:has([aria-label^='Undo this trip']) strong"))
}

const long_legs: List<Text> = [
  "Circle – Nima", "Nima – 37 Station", "37 Station – Accra Mall", "Accra Mall – Legon",
  "Legon – Madina", "Madina – Adenta Barrier",
]

test "a rider undoes a trip after one question, and puts it right in the form" with test_tabs {
  play(() => {
    (ama, _, esi) = two_stars_and_a_lion()
    tab = entering(ama, long_trip)
    tab.type(note_field, "12 cedis")
    tab.click("Save the trip")
    expect press_undo(tab, "Legon – Madina") == long_legs
    tab.click("Cancel")
    expect tab.is_visible("6 of your 30 are waiting") and listed(tab).is_empty()

    undo_on(tab, "Legon – Madina")
    expect tab.is_visible("Took back 6 links.") and waiting_names(ama).is_empty()
    expect esi.open_tab("/ride").is_visible("No other team has a link waiting.")
    expect listed(tab) == long_trip.map(name => Text(name)) and tab.value(note_field) == "12 cedis"
    expect ticked(tab) == long_legs.map(leg => "Log {leg}")

    tab.click("Remove Accra Mall")
    tab.click("Save the trip")
    expect tab.is_visible("Logged 5, confirmed 0.")
    expect tab.texts(css("#ours-waiting .note")) == List.filled(5, Text("“12 cedis”"))
  })
}

test "only the links that a trip logged offer an undo, and only to its rider" with test_tabs {
  play(() => {
    (ama, kofi, esi) = two_stars_and_a_lion()
    _ = (log_ride(ama, "Circle", "Nima"), log_ride(kofi, "Legon", "Madina"))
    ama.send(saving(ama, long_trip))
    tab = ama.open_tab("/ride")
    expect undoable(tab) == long_legs[1..4] + ["Madina – Adenta Barrier"]
    for other in [kofi, esi] { expect undoable(other.open_tab("/ride")).is_empty() }

    undo_on(tab, "Accra Mall – Legon")
    expect tab.is_visible("Took back 4 links.")
    expect waiting_names(ama) == ["Circle – Nima", "Legon – Madina"]
  })
}

test "each save is a trip of its own, even with the same stops" with test_tabs {
  play(() => {
    (ama, _, _) = two_stars_and_a_lion()
    first = entering(ama, long_trip)
    for leg in long_legs[3..] { toggle(first, "Log {leg}") }
    first.click("Save the trip")
    wait(1m)
    tab = entering(ama, long_trip)
    tab.click("Save the trip")

    undo_on(tab, "Circle – Nima")
    expect tab.is_visible("Took back 3 links.") and waiting_names(ama) == long_legs[3..]
    expect tab.texts(css(".trip-lines b")) == ["Log", "Log", "Log", "Skip", "Skip", "Skip"]
  })
}

test "a link that was taken back singly is left out, even if it's been logged again"
    with test_tabs {
  play(() => {
    (ama, _, _) = two_stars_and_a_lion()
    ama.send(saving(ama, to_la))
    tab = ama.open_tab("/ride")
    for name in ["Osu – La", "Nima – Osu"] {
      tab.click("Take back {name}")
      tab.click("Take it back")
    }

    _ = log_ride(ama, "Nima", "Osu")
    expect listed(tab).is_empty()
    expect press_undo(tab, "Circle – Nima") == ["Circle – Nima"]
    accept(tab)
    expect tab.is_visible("Took back 1 link.") and tab.is_visible("1 of your 30 is waiting")
    expect waiting_names(ama) == ["Nima – Osu"]
  })
}

test "an undo is refused if a named link goes while its question is open" with test_tabs {
  play(() => {
    (ama, _, _) = two_stars_and_a_lion()
    ama.send(saving(ama, to_la))
    tab = ama.open_tab("/ride")
    _ = press_undo(tab, each("Circle – Nima", "Nima – Osu"))
    ama.send(Server.rides.take_back(waiting_id(ama, "Nima – Osu")))
    wait(5s)
    accept(tab)
    expect tab.is_visible(has_changed) and listed(tab).is_empty()
    expect waiting_names(ama) == ["Circle – Nima", "Osu – La"]

    expect press_undo(tab, "Osu – La") == ["Circle – Nima", "Osu – La"]
    accept(tab)
    expect tab.is_visible("Took back 2 links.") and waiting_names(ama).is_empty()
  })
}

test "an undone trip comes back without its deleted stop, after a restart" with test_tabs {
  play(() => {
    ((ama, _, _), admin) = (two_stars_and_a_lion(), signed_in("admin"))
    admin.send(Server.stops.add(details("Test Corner")))
    first = entering(ama, ["Circle", "Nima", "Test Corner", "Osu", "La"])
    toggle(first, "Log Nima – Test Corner")
    toggle(first, "Log Test Corner – Osu")
    first.click("Save the trip")
    first.close()
    admin.send(Server.stops.delete(Seen.of(stop_named(admin, "Test Corner"))))
    kill()
    start([])

    tab = ama.open_tab("/ride")
    undo_on(tab, "Osu – La")
    expect tab.is_visible("Took back 2 links.") and listed(tab) == ["Circle", "Nima", "Osu", "La"]
    expect ticked(tab) == ["Log Circle – Nima", "Log Nima – Osu", "Log Osu – La"]
  })
}

test "the question says which links stay, because they're confirmed or struck" with test_tabs {
  play(() => {
    (ama, _, esi) = two_stars_and_a_lion()
    ama.send(saving(ama, to_la))
    esi.send(Server.rides.confirm(waiting_id(esi, "Circle – Nima")))
    signed_in("admin").send(striking(waiting_id(esi, "Osu – La")))
    tab = ama.open_tab("/ride")
    expect press_undo(tab, "Nima – Osu") == ["Nima – Osu"]
    expect tab.texts(css("dialog p")) == [
      "This link will be taken back, and any team can then log it.",
      "Circle – Nima has been confirmed, so it stays.",
      "Osu – La has been struck, so it stays.",
    ]

    accept(tab)
    expect tab.is_visible("Took back 1 link.")
      and lines(tab) == [
        "Skip Circle – Nima Your team has already logged that link.",
        "Log Nima – Osu",
        "Log Osu – La Struck before: No trotro runs there",
      ]
  })
}

test "an undo replaces all that's in the form, and brings that into view on a phone"
    with test_tabs {
  play(() => {
    (ama, _, esi) = two_stars_and_a_lion()
    esi.send(saving(esi, ["Tudu", "Teshie"]))
    first = entering(ama, to_la)
    first.type(note_field, "5 cedis")
    first.click("Save the trip")
    first.close()
    tab = entering(ama, ["Nima", "Tudu", "Osu", "Circle"])
    tab.resize(320, 640)
    toggle(tab, "Log Osu – Circle")
    tab.type(note_field, "For Tudu")
    tab.type("Next stop", "Kumasi")
    tab.press("escape")
    undo_on(tab, "Osu – La")
    expect ticked(tab).size == 3 and tab.value(note_field) == "5 cedis"
    expect tab.value("Next stop") == "" and 0.0 < tab.bounding_box(css("#trip h2")).y < 320.0
    expect not tab.overflows_horizontally(css("html"))

    tab.click("Ride this trip: Tudu – Teshie")
    expect listed(tab) == ["Tudu", "Teshie"] and tab.value(note_field) == ""
  })
}

// ## While a call is on its way

const undo_path = "/_calls/undoing/undo"

test "an undo whose reply is lost is done once, and spares the same trip saved again"
    with test_tabs {
  play(() => {
    (ama, _, _) = two_stars_and_a_lion()
    ama.send(saving(ama, to_la[..3]))
    tab = ama.open_tab("/ride")
    tab.set_network(:lost_reply(1), only: undo_path)
    undo_on(tab, "Circle – Nima")
    expect waiting_names(ama).is_empty() and not tab.is_visible("Took back 2 links.")
    ama.send(saving(ama, to_la[..3]))
    expect becomes_true(30s, () => tab.is_visible("Took back 2 links."))
    wait(30s)
    expect waiting_names(ama) == ["Circle – Nima", "Nima – Osu"]
    expect listed(tab) == ["Circle", "Nima", "Osu"]
  })
}

test "a save's late reply doesn't clear the form that its undo has filled" with test_tabs {
  play(() => {
    (ama, _, _) = two_stars_and_a_lion()
    first = entering(ama, to_la)
    toggle(first, "Log Osu – La")
    first.type(note_field, "5 cedis")
    first.click("Save the trip")
    tab = entering(ama, to_la)
    tab.set_network(:lost_reply(3), only: "/_calls/trips/save")
    tab.click("Save the trip")
    undo_on(tab, "Circle – Nima")
    wait(1m)
    expect waiting_names(ama) == ["Osu – La"]
    expect ticked(tab) == ["Log Circle – Nima", "Log Nima – Osu"]
    expect tab.value(note_field) == "5 cedis"
  })
}

test "a late question doesn't take the place of the one that's open" with test_tabs {
  play(() => {
    (ama, _, _) = two_stars_and_a_lion()
    for trip in [to_la[..2], to_la[2..]] { ama.send(saving(ama, trip)) }
    tab = ama.open_tab("/ride")
    tab.set_network(:late_reply(1s), only: "/_calls/undoing/question")
    expect press_undo(tab, "Circle – Nima").is_empty()
    expect press_undo(tab, "Osu – La") == ["Osu – La"]
    wait(5s)
    accept(tab)
    expect waiting_names(ama) == ["Circle – Nima"]
  })
}

test "an undo that's accepted after the last day says why it's refused" with test_tabs {
  play(() => {
    ((ama, _, _), admin) = (two_stars_and_a_lion(), signed_in("admin"))
    ama.send(saving(ama, to_la))
    now = Moment.from_ms(scenarios.checkpoint().at)
    dates = Edit.of(Dates { last_day: none }, Dates { last_day: time.date(now) })
    _ = admin.send(Server.contest.set_dates(dates))
    move_clock(time.date(now).start_of_day() + 24h - 1m - now)
    tab = ama.open_tab("/ride")
    _ = press_undo(tab, "Osu – La")
    move_clock(1m)
    accept(tab)
    expect tab.is_visible("The contest has ended.") and waiting_names(ama).size == 3
  })
}
