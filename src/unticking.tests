// What a rider unticks in a trip stays unticked, until the trip is saved or the form starts over.
import test_tabs { BrowserTab, css }
import server/scenarios
import ./main { play }
import ./rides { log_ride, two_stars_and_a_lion }
import ./trip_form { add_stop, entering, ticked, toggle }
import ./trips { waiting_names }
import ./undoing { to_la }

with scenarios, test_tabs

fn remove_stop(tab: BrowserTab, at: Int) {
  tab.click(css(".trip-stops li:nth-child({at + 1}) [aria-label^='Remove']"))
}

test "unticked lines stay so through a doubled stop, a stop that's put back, Back and a reload" {
  play(() => {
    (ama, _, esi) = two_stars_and_a_lion()
    _ = log_ride(esi, "Osu", "La")
    tab = entering(ama, to_la)
    for line in ["Log Circle – Nima", "Confirm Osu – La"] { toggle(tab, line) }

    add_stop(tab, "Circle")
    remove_stop(tab, 4)
    expect ticked(tab) == ["Log Nima – Osu"]
    tab.click("Remove La")
    add_stop(tab, "La")
    expect ticked(tab) == ["Log Nima – Osu"]
    tab.click("Links")
    tab.back()
    expect ticked(tab) == ["Log Nima – Osu"]
    tab.reload()
    expect ticked(tab) == ["Log Nima – Osu"]

    tab.click("Save the trip")
    expect tab.is_visible("Logged 1, confirmed 0.")
    expect waiting_names(ama) == ["Osu – La", "Nima – Osu"]
    for name in ["Circle", "Nima"] { add_stop(tab, name) }
    expect ticked(tab) == ["Log Circle – Nima"]
  })
}
