// Pressing again, after the page couldn't tell whether the first press was saved.
import test_tabs { BrowserTab, css }
import server/scenarios { checkpoint, wait }
import ./account { joined, signed_in }
import ./main { play }
import ./rides { fill_in, log_ride, two_stars_and_a_lion }
import ./teams { code_of, team_id }
import ./trip_form { entering, listed }
import ./trips { waiting_names }
import ./undo_button { undo_on }
import ./undoing { to_la }
import ./tips

with scenarios, test_tabs

const success = css("[data-kind=success]")

// A press is a button's label, and then the answer to any question that it asks.
pub fn press(tab: BrowserTab, buttons: [Str]) {
  for button in buttons { tab.click(button) }
}

fn press_unanswered(tab: BrowserTab, buttons: [Str], path: Str) {
  tab.set_network(:lost_reply(1000), only: "/_calls/{path}")
  press(tab, buttons)
  wait(1m)
  tab.set_network(:ok)
  expect tab.screen().contains("This may or may not have been saved.")
}

// The press is carried out, or else the page says that it wasn't, and the next one is.
pub fn press_later(tab: BrowserTab, buttons: [Str], is_done: fn() -> Bool) {
  expect not is_done()
  press(tab, buttons)
  wait(1s)
  if is_done() { return }
  expect tab.screen().contains("this one wasn't sent") and tab.count(success) == 0
  press(tab, buttons)
  wait(1s)
  expect is_done()
}

test "a trip that's undone after its replies were lost can be saved again" {
  play(() => {
    (ama, _, _) = two_stars_and_a_lion()
    tab = entering(ama, to_la)
    press_unanswered(tab, ["Save the trip"], "trips/save")
    expect waiting_names(ama).size == 3
    undo_on(tab, "Circle – Nima")
    expect tab.is_visible("Took back 3 links.")
    wait(each(1m, 3h))

    press_later(tab, ["Save the trip"], () => waiting_names(ama).size == 3)
    expect tab.has_text(success, "Logged 3, confirmed 0.") and listed(tab).is_empty()
  })
}

test "a link whose replies were lost is logged once, and can be taken back and logged again" {
  play(() => {
    (ama, _, _) = two_stars_and_a_lion()
    tab = ama.open_tab("/ride")
    fill_in(tab, "Circle", "Nima")
    tab.press("escape")
    press_unanswered(tab, ["Log the link"], "rides/log")
    if each(false, true) {
      press(tab, ["Take back Circle – Nima", "Take it back"])
      wait(1s)
      press_later(tab, ["Log the link"], () => not waiting_names(ama).is_empty())
    } else {
      tab.click("Log the link")
    }

    expect waiting_names(ama) == ["Circle – Nima"]
  })
}

test "a link that's restored after its strike's replies were lost can be struck again" {
  play(() => {
    (_, _, esi) = two_stars_and_a_lion()
    _ = log_ride(esi, "Osu", "La")
    tab = signed_in("admin").open_tab("/links")
    tab.click("Strike Osu – La")
    tab.type("Reason, which everyone can read", "No trotro runs there")
    press_unanswered(tab, ["Strike the link"], "strikes/strike")
    press(tab, ["Cancel", "Restore Osu – La"])
    wait(1s)

    tab.click("Strike Osu – La")
    tab.type("Reason, which everyone can read", "No trotro runs there")
    press_later(tab, ["Strike the link"], () => waiting_names(esi).is_empty())
  })
}

const new_code: List<Str> = ["New code", "Change it"]

test "a join code that came of a press whose replies were lost can be changed again" {
  play(() => {
    (ama, _, _) = two_stars_and_a_lion()
    tab = ama.open_tab("/teams/{team_id(ama)}")
    press_unanswered(tab, new_code, "teams/change_code")
    wait(1h)
    shown = copy tab.texts(css(".join-code"))[0]

    press_later(tab, new_code, () => code_of(ama) != shown)
    expect joined("yaw").send(Server.teams.join(shown)) fails e
      and e.message.starts_with("No team has that code.")
  })
}

test "trying again to change the code that's still shown changes it once" {
  play(() => {
    (ama, _, _) = two_stars_and_a_lion()
    (first, tab) = (code_of(ama), ama.open_tab("/teams/{team_id(ama)}"))
    tab.set_network(:lost_reply(1000), only: "/_calls/")
    wait(1m)
    var codes = Set.of([first])
    for _ in 0..3 {
      press(tab, new_code)
      wait(1m)
      _ = codes.add(code_of(ama))
    }

    expect codes.size == 2
  })
}

fn write_report(tab: BrowserTab) {
  tab.click("Report Osu – La")
  tab.type("What's wrong with it?", "Too far")
}

test "a tip that's tried again after a reload is saved once, and one that's meant twice is kept" {
  play(() => {
    ((ama, _, esi), admin) = (two_stars_and_a_lion(), signed_in("admin"))
    _ = log_ride(esi, "Osu", "La")
    tab = ama.open_tab("/links")
    write_report(tab)
    press_unanswered(tab, ["Send"], "tips/send")
    tab.reload()
    for count in [1, 2] {
      write_report(tab)
      tab.click("Send")
      wait(1s)
      expect admin.send(Server.tips.list()).size == count
    }
  })
}

test "an invitation whose link has ended since, as disabling does, can be sent again" {
  play(() => {
    (tab, since) = (signed_in("admin").open_tab("/people"), checkpoint())
    tab.type("Their name", "Bo")
    tab.type("Their email", "bo@example.com")
    press_unanswered(tab, ["Invite"], "people/invite")
    for verb in ["Disable", "Enable"] {
      tab.click("{verb} bo@example.com")
      wait(1s)
    }

    press_later(tab, ["Invite"], () => {
      wait(5s)
      since.outgoing_calls("MAIL bo@example.com").size == 2
    })
  })
}

test "a strike's dialog still stops a press if the link is confirmed while it's open" {
  play(() => {
    (ama, _, esi) = two_stars_and_a_lion()
    id = log_ride(esi, "Osu", "La")
    tab = signed_in("admin").open_tab("/links")
    tab.click("Strike Osu – La")
    tab.type("Reason, which everyone can read", "No trotro runs there")
    ama.send(Server.rides.confirm(id))
    wait(5s)
    tab.click("Strike the link")
    expect tab.screen().contains("That wasn't saved, because this has changed")
  })
}
