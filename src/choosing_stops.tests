// Choosing a stop by typing, in the form for a link and in the form for a trip.
import test_tabs { BrowserTab, css }
import unicode
import server/scenarios
import ./account { signed_in }
import ./main { play }
import ./rides { log_ride, two_stars_and_a_lion }
import ./stops { details, stop_named }
import ./teams { founder }
import ./trip_form { listed }
import ./trips { waiting_names }
import ./records

with scenarios, test_tabs

// Types in each form and presses the keys, and returns the stop that each form then has.
pub fn chosen(tab: BrowserTab, typed: Str, keys: [Str] = ["enter"]) -> List<Text> {
  for field in ["Got on at", "First stop"] {
    tab.type(field, typed)
    for key in keys { tab.press(key) }
  }

  found = [tab.value("Got on at")] + listed(tab)
  if found.size > 1 { tab.click(css(".trip-stops [aria-label^='Remove']")) }
  found
}

test "a retired stop's whole name is kept by Enter, so that its link can be confirmed" {
  play(() => {
    (ama, _, esi) = two_stars_and_a_lion()
    _ = log_ride(esi, "Osu", "La")
    signed_in("admin").send(Server.stops.set_retired(stop_named(ama, "La").id, true))
    tab = ama.open_tab("/ride")
    tab.type("Got on at", "Osu")
    tab.type("Got off at", "La")
    for _ in 0..2 { tab.press("enter") }
    expect tab.value("Got off at") == "La" and tab.is_visible("Confirm their link")
    expect waiting_names(ama) == ["Osu – La"]

    tab.type("Got off at", "Lap")
    tab.press("enter")
    expect tab.value("Got off at") == "Lapaz"
  })
}

test "Enter tells apart names that differ by a letter or an accent, unless the rider has moved on" {
  play(() => {
    (ama, _, _) = two_stars_and_a_lion()
    for stop in [details("Ɔsu"), details("Lá")] { signed_in("admin").send(Server.stops.add(stop)) }
    tab = ama.open_tab("/ride")
    for (typed, name) in [("Ɔsu", "Ɔsu"), ("osu", "Osu"), ("Lá", "Lá"), ("la", "La")] {
      expect chosen(tab, typed) == [name, name]
    }

    expect chosen(tab, "la", ["down", "down", "enter"]) == ["Lapaz", "Lapaz"]
  })
}

// These are easily taken for each other. site/src/ride_form.tests draws more such lists.
const look_alikes: List<records.Name> = [
  "La",
  "La\u{301}",
  "Là",
  "La.",
  "La la",
  "La-La",
  "Ɫa",
  "Osu",
  "Ɔsu",
  "Ɔ\u{303}su",
  "Oßu",
  "Ossu.",
  ".",
]

test "each stop's whole name reaches it, in any case, whichever stops are retired" {
  set_time_limit(2m)
  play(() => {
    (admin, ama, retired) = (signed_in("admin"), founder("ama", "Stars"), each(0, 1))
    for i, name in look_alikes {
      admin.send(Server.stops.add(details(name)))
      admin.send(Server.stops.set_retired(i + 1, i % 2 == retired))
    }

    tab = ama.open_tab("/ride")
    for stop in ama.send(Server.stops.list()) {
      name = Text(stop.name)
      for typed in [unicode.nfc(unicode.lower(name)), "{unicode.nfd(unicode.upper(name))} "] {
        expect chosen(tab, typed) == [name, name]
      }

      // Escape closes the list of suggestions.
      tab.type("First stop", name)
      for key in ["escape", "enter"] { tab.press(key) }
      expect listed(tab) == [name]
      tab.click("Remove {name}")
    }
  })
}
