// What a rider unticks in a trip stays unticked, until the trip is saved or the form starts over.
import test_tabs { BrowserTab, css }
import server/scenarios { wait }
import ./main { play }
import ./rides { log_ride, two_stars_and_a_lion }
import ./trip_form { add_stop, entering, listed, note_field, ticked, toggle }
import ./trips { saving, waiting_names }
import ./undo_button { undo_on }
import ./undoing { to_la }

with scenarios, test_tabs

fn remove_stop(tab: BrowserTab, at: Int) {
  tab.click(css(".trip-stops li:nth-child({at + 1}) [aria-label^='Remove']"))
}

fn look_away(tab: BrowserTab) {
  tab.click("Links")
  tab.back()
}

test "unticked lines stay so through a doubled stop, a stop that's put back, Back and a reload" {
  play(() => {
    (ama, _, esi) = two_stars_and_a_lion()
    _ = log_ride(esi, "Osu", "La")
    tab = entering(ama, to_la)
    for line in ["Log Circle – Nima", "Confirm Osu – La"] { toggle(tab, line) }

    add_stop(tab, "Circle")
    remove_stop(tab, 4)
    expect ticked(tab) == ["Log Nima – Osu"]
    tab.click("Remove La")
    add_stop(tab, "La")
    expect ticked(tab) == ["Log Nima – Osu"]
    look_away(tab)
    expect ticked(tab) == ["Log Nima – Osu"]
    tab.reload()
    expect ticked(tab) == ["Log Nima – Osu"]

    tab.click("Save the trip")
    expect tab.is_visible("Logged 1, confirmed 0.")
    expect waiting_names(ama) == ["Osu – La", "Nima – Osu"]
    for name in ["Circle", "Nima"] { add_stop(tab, name) }
    expect ticked(tab) == ["Log Circle – Nima"]
  })
}

// The page puts back what was entered in its fields, which mustn't bring back an older tick.
test "a line that was ticked one way round, and then unticked the other, stays unticked" {
  play(() => {
    tab = entering(two_stars_and_a_lion().0, to_la[..3])
    tab.type(note_field, "5 cedis")
    for _ in 0..2 { toggle(tab, "Log Circle – Nima") }
    tab.click("Reverse")
    toggle(tab, "Log Nima – Circle")
    tab.click("Reverse")
    if each(false, true) { tab.reload() } else { look_away(tab) }
    wait(5s)
    expect ticked(tab) == ["Log Nima – Osu"]
  })
}

test "an undo starts the form over, with every line ticked" {
  play(() => {
    (ama, _, _) = two_stars_and_a_lion()
    ama.send(saving(ama, to_la[..2]))
    tab = entering(ama, to_la[..3])
    toggle(tab, "Log Nima – Osu")
    undo_on(tab, "Circle – Nima")
    add_stop(tab, "Osu")
    tab.reload()
    expect ticked(tab) == ["Log Circle – Nima", "Log Nima – Osu"]
  })
}

// ## Drawn sessions

type Place = Int where 0 <= it < 4

type Step =
  | toggle(line: Place)
  | add(stop: Place)
  | insert(stop: Place, before: Place)
  | remove(at: Place)
  | put_back(at: Place)
  | reverse
  | look_away
  | reload
  | start_over(StartOver)

type StartOver = save | follow | undo

// The two stops of "Log Osu – La" or "Confirm La – Osu", in either direction.
fn stops_of(line: Str) -> List<Text> {
  words = line.split(' ').list()
  [Text(words[words.size - 3]), Text(words[words.size - 1])].sorted()
}

fn offered(tab: BrowserTab) -> List<Text> { tab.texts(css(".trip-lines label")) }

// Returns whether the form has started over.
fn start_over(tab: BrowserTab, how: StartOver) -> Bool {
  match how {
    :save if not ticked(tab).is_empty() => {
      is_asked = ticked(tab).any(line => line.starts_with("Confirm"))
      tab.click("Save the trip")
      if is_asked { tab.click(css("dialog button.primary")) }
      for name in to_la { add_stop(tab, name) }
    }
    :follow if tab.is_visible("Ride this trip: Osu – La") => tab.click("Ride this trip: Osu – La")
    :undo if tab.is_visible("Undo this trip: Circle – La") => undo_on(tab, "Circle – La")
    else => return false
  }

  true
}

test "whatever else a rider does, the unticked lines are just those that they left unticked" (
  steps: [Step; 10],
) {
  set_time_limit(2m)
  play(() => {
    (ama, _, esi) = two_stars_and_a_lion()
    esi.send(saving(esi, ["Osu", "La", "Nima"]))
    ama.send(saving(ama, ["Circle", "La"]))
    tab = entering(ama, to_la)
    toggle(tab, "Log Circle – Nima")
    var unticked: List<List<Text>> = [["Circle", "Nima"]]

    for step in steps {
      (names, lines) = (listed(tab), offered(tab))
      match step {
        :toggle(at) if at < lines.size => {
          toggle(tab, lines[at])
          pair = stops_of(lines[at])
          if unticked.has(pair) { unticked.retain(it => it != pair) } else { unticked.push(pair) }
        }
        :add(stop) => add_stop(tab, to_la[stop])
        :insert(stop, at) if at < names.size => {
          tab.click(css(".trip-stops li:nth-child({at + 1}) [aria-label^='Insert']"))
          add_stop(tab, to_la[stop])
        }
        :remove(at) if at < names.size => remove_stop(tab, at)
        :put_back(at) if at < names.size => {
          remove_stop(tab, at)
          add_stop(tab, names[at])
        }
        :reverse if names.size > 1 => tab.click("Reverse")
        :look_away => look_away(tab)
        :reload => tab.reload()
        :start_over(how) => if start_over(tab, how) { unticked.clear() }
        else => {}
      }

      wait(1s)
      expect ticked(tab) == offered(tab).filter(line => not unticked.has(stops_of(line)))
    }
  })
}
