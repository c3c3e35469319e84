// Each change that the page can make, and that can be undone and made again, after a minute of a
// bad network. The rest can't come twice, such as a confirmation, or are in later_presses.tests.
import calls { Edit, Seen }
import test_tabs { BrowserTab }
import extra/data_table { Query }
import server/scenarios { Checkpoint, TestClient, checkpoint, wait }
import ./account { joined, signed_in }
import ./contest { Dates }
import ./later_presses { press, press_later }
import ./main { play }
import ./people { Person }
import ./rides { log_ride }
import ./stops { details, stop_named }
import ./strikes { striking }
import ./teams { code_of, founder, team_id }
import ./trip_form { entering }
import ./trips { waiting_names }
import ./tips
import ./links
import ./standings

with scenarios, test_tabs

// `opener` is the button that brings up its form, and `answer` accepts its question.
table Deed   | path: Str              | opener: Str              | button: Str                  | answer: Str {
  log        | "rides/log"            | ""                       | "Log the link"               | ""
  save_trip  | "trips/save"           | ""                       | "Save the trip"              | ""
  strike     | "strikes/strike"       | "Strike Osu – La"        | "Strike the link"            | ""
  restore    | "strikes/restore"      | ""                       | "Restore Osu – La"           | ""
  send_tip   | "tips/send"            | "Ask for a missing stop" | "Send"                       | ""
  start_team | "teams/start"          | ""                       | "Start the team"             | ""
  join_team  | "teams/join"           | ""                       | "Join the team"              | ""
  leave_team | "teams/leave"          | ""                       | "Leave the team"             | "Leave"
  rename     | "teams/rename"         | "Rename"                 | "Save"                       | ""
  load_stops | "stops/add_well_known" | ""                       | "Load Accra's main stops"    | ""
  add_stop   | "stops/add"            | "Add a stop"             | "Save"                       | ""
  edit_stop  | "stops/update"         | "Edit La"                | "Save"                       | ""
  retire     | "stops/set_retired"    | ""                       | "Retire La"                  | ""
  set_end    | "contest/set_dates"    | ""                       | "Save"                       | ""
  invite     | "people/invite"        | ""                       | "Invite"                     | ""
  promote    | "people/set_role"      | ""                       | "Make yaw@example.com admin" | ""
  disable    | "people/set_disabled"  | ""                       | "Disable yaw@example.com"    | ""
}

fn Deed.buttons(self) -> List<Str> {
  if @answer == "" { [@button] } else { [@button, @answer] }
}

// Ama is on Stars, and Yaw is on no team.
data Cast { admin: TestClient, ama: TestClient, yaw: TestClient, since: Checkpoint }

fn set_up(deed: Deed) -> Cast {
  (admin, ama, yaw) = (signed_in("admin"), founder("ama", "Stars"), joined("yaw"))
  if deed is not :load_stops {
    for name in ["Osu", "La"] { admin.send(Server.stops.add(details(name))) }
  }

  if deed is :strike { _ = log_ride(ama, "Osu", "La") }
  if deed is :restore { admin.send(striking(log_ride(ama, "Osu", "La"))) }
  if deed is :leave_team { _ = yaw.send(Server.teams.join(code_of(ama))) }
  Cast { admin, ama, yaw, since: checkpoint() }
}

fn Cast.open(self, deed: Deed) -> BrowserTab {
  match deed {
    :log => @ama.open_tab("/ride")
    :save_trip => entering(@ama, ["Osu", "La"])
    :strike | :restore => @admin.open_tab("/links")
    :send_tip => @ama.open_tab("/stops")
    :start_team | :join_team => @yaw.open_tab("/join")
    :leave_team => @yaw.open_tab("/teams/{team_id(@ama)}")
    :rename => @ama.open_tab("/teams/{team_id(@ama)}")
    :load_stops | :add_stop | :edit_stop | :retire => @admin.open_tab("/stops")
    :set_end => @admin.open_tab("/desk")
    :invite | :promote | :disable => @admin.open_tab("/people")
  }
}

// Returns whether the screen has the deed's button.
fn Cast.fill_in(self, tab: BrowserTab, deed: Deed) -> Bool {
  if not tab.is_visible(deed.button) {
    if deed.opener == "" or not tab.is_visible(deed.opener) { return false }
    tab.click(deed.opener)
  }

  entries: List<(Str, Text)> = match deed {
    :log => [("Got on at", "Osu"), ("Got off at", "La"), ("Note (optional)", "5 cedis")]
    :strike => [("Reason, which everyone can read", "No trotro runs there")]
    :send_tip => [("What's it called, and where is it?", "Kasoa")]
    :start_team => [("Team name", "Eagles")]
    :join_team => [("Join code", code_of(@ama))]
    :rename => [("Team name", "Comets")]
    :add_stop => [("Name", "Kasoa"), ("Latitude", "5.53"), ("Longitude", "-0.42")]
    :edit_stop => [("Name", "Labadi")]
    :set_end => [("Last day", "2027-04-01")]
    :invite => [("Their name", "Bo"), ("Their email", "bo@example.com")]
    :save_trip | :restore | :leave_team | :load_stops | :retire | :promote | :disable => []
  }

  for (field, text) in entries { tab.type(field, text) }
  true
}

fn Cast.stops(self) -> List<stops.Stop> { @admin.send(Server.stops.list()) }

fn Cast.person(self, name: Str) -> Person? {
  everyone = @admin.send(Server.people.list())
  copy try everyone.first_where(person => person.email == "{name}@example.com")
}

fn Cast.stands(self, deed: Deed) -> Bool {
  match deed {
    :log | :save_trip | :restore => waiting_names(@ama) == ["Osu – La"]
    :strike => waiting_names(@ama).is_empty()
    :send_tip => not @admin.send(Server.tips.list()).is_empty()
    :start_team | :join_team => @yaw.send(Server.teams.mine()) is not none
    :leave_team => @yaw.send(Server.teams.mine()) is none
    :rename => @ama.send(Server.teams.mine())?.name == "Comets"
    :load_stops => not @stops().is_empty()
    :add_stop => @stops().any(stop => stop.name == "Kasoa")
    :edit_stop => @stops().any(stop => stop.name == "Labadi")
    :retire => stop_named(@admin, "La").is_retired
    :set_end => @admin.send(Server.contest.dates()).last_day is not none
    :invite => @person("bo") is not none
    :promote => @person("yaw")?.role == :admin
    :disable => @person("yaw")?.is_disabled == true
  }
}

// The tab has no part in this, since someone else may do it, or the same person on another device.
fn Cast.undo(self, deed: Deed) {
  link_id = @admin.send(Server.links.search(Query {})).rows.first()?.id else ""
  match deed {
    :log | :save_trip => @ama.send(Server.rides.take_back(link_id))
    :strike => @admin.send(Server.strikes.restore(link_id))
    :restore => @admin.send(striking(link_id))
    :send_tip => @admin.send(Server.tips.dismiss(@admin.send(Server.tips.list())[0].id))
    :start_team | :join_team => @yaw.send(Server.teams.leave(team_id(@yaw)))
    :leave_team => _ = @yaw.send(Server.teams.join(code_of(@ama)))
    :rename => _ = @ama.send(Server.teams.rename(team_id(@ama), Edit.of("Comets", "Stars")))
    :load_stops => for stop in @stops() { @admin.send(Server.stops.delete(Seen.of(stop))) }
    :add_stop => @admin.send(Server.stops.delete(Seen.of(stop_named(@admin, "Kasoa"))))
    :edit_stop => _ = @admin.send(Server.stops.update(2, Edit.of(details("Labadi"), details("La"))))
    :retire => @admin.send(Server.stops.set_retired(2, false))
    :set_end => {
      clearing = Edit.of(@admin.send(Server.contest.dates()), Dates { last_day: none })
      _ = @admin.send(Server.contest.set_dates(clearing))
    }
    :invite => @admin.send(Server.people.withdraw(@person("bo")?.id else ""))
    :promote => @admin.send(Server.people.set_role(@person("yaw")?.id else "", :rider))
    :disable => @admin.send(Server.people.set_disabled(@person("yaw")?.id else "", false))
  }
}

// How many there are of each thing that doing a deed twice could add.
fn Cast.counts(self) -> List<Int> {
  [
    @admin.send(Server.links.search(Query {})).total,
    @admin.send(Server.tips.list()).size,
    @admin.send(Server.standings.overview()).standings.size,
    @stops().size,
    @since.outgoing_calls("MAIL bo@example.com").size,
  ]
}

fn Cast.try_once(self, deed: Deed, is_received: Bool) -> BrowserTab {
  tab = @open(deed)
  expect @fill_in(tab, deed)
  only: Text = "/_calls/{deed.path}"
  tab.set_network(if is_received { :lost_reply(1000) } else { :lost_request(1000) }, only: only)
  press(tab, deed.buttons())
  wait(1m)
  tab.set_network(:ok)
  expect @stands(deed) == is_received
  tab
}

fn leave_and_come_back(tab: BrowserTab) {
  if tab.is_visible("Cancel") { tab.click("Cancel") }
  tab.click("Standings")
  tab.back()
  wait(1s)
}

test "a later press is carried out, whether the first try was undone or never arrived" {
  set_time_limit(5m)
  play(() => {
    (deed, is_received) = (Deed.all[each(0..Deed.all.size)], each(true, false))
    cast = set_up(deed)
    tab = cast.try_once(deed, is_received)
    if is_received { cast.undo(deed) }
    wait(5s)
    if each(false, true) { leave_and_come_back(tab) }

    expect cast.fill_in(tab, deed)
    press_later(tab, deed.buttons(), () => cast.stands(deed))
  })
}

test "trying again does nothing twice while the first try's result stands" {
  set_time_limit(5m)
  play(() => {
    deed = Deed.all[each(0..Deed.all.size)]
    cast = set_up(deed)
    tab = cast.try_once(deed, true)
    after_once = cast.counts()
    if each(false, true) { leave_and_come_back(tab) }

    // The page may stop the first of these presses. It's done once it takes the form away.
    if cast.fill_in(tab, deed) {
      for _ in 0..2 {
        if tab.is_visible(deed.button) { press(tab, deed.buttons()) }
        wait(5s)
      }
    }

    expect cast.stands(deed) and cast.counts() == after_once
  })
}
