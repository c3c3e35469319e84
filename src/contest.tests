import test_tabs { css }
import server/scenarios { TestClient, wait }
import ./account { joined, signed_in }
import ./main { play }
import ./rides { log_ride, two_rivals }
import ./standings { map_route }
import ./strikes { striking }
import ./links

with scenarios

// A scene starts on March 1, 2027, just after 09:00.
fn set_last_day(client: TestClient, day: Str) {
  change =
    Edit.of(client.send(Server.contest.schedule()).dates, Dates { last_day: time.Date.parse(day) })
  _ = client.send(Server.contest.set_dates(change))
}

test "the first screen counts down to the last day, and then names the winner" with test_tabs {
  play(() => {
    (ama, kofi) = two_rivals()
    map_route(ama, kofi, ["Circle", "Osu", "La"])
    desk = signed_in("admin").open_tab("/desk")
    desk.type("Last day", "2027-02-28")
    desk.click("Save")
    expect desk.is_visible("That day has already passed.")
    desk.type("Last day", "2027-03-02")
    desk.click("Save")
    desk.close()

    expect banner(kofi)[1].starts_with("2 days left, until Mar 2, 2027.")
    wait(24h)
    expect banner(kofi)[1].starts_with("Today is the last day.")
    wait(15h)
    expect banner(kofi) == [
      "The winner: Stars, with 3 stops",
      "The contest ended on Mar 2, 2027. Thank you for riding.",
    ]
    expect kofi.open_tab("/ride").is_visible("The contest has ended.")
  })
}

fn banner(rider: TestClient) -> List<Text> {
  tab = rider.open_tab("/")
  lines = tab.texts(css(".banner h1, .banner p, .banner a"))
  tab.close()
  lines
}

test "rides count until midnight, and after that only a coordinator changes anything" {
  play(() => {
    ((ama, kofi), admin) = (two_rivals(), signed_in("admin"))
    set_last_day(admin, "2027-03-01")
    wait(14h + 55m)
    id = log_ride(ama, "Circle", "Osu")
    wait(5m)
    expect log_ride(ama, "La", "Osu") fails e and e.message == "The contest has ended."
    expect kofi.send(Server.rides.confirm(id)) fails e and e.message == "The contest has ended."
    expect ama.send(Server.rides.take_back(id)) fails e and e.message == "The contest has ended."
    expect not kofi.send(Server.links.waiting())[0].may_confirm
    admin.send(striking(id))

    set_last_day(admin, each("", "2027-03-02", "9999-12-31"))
    _ = log_ride(ama, "La", "Osu")
  })
}

test "a rider can't open the desk, or move the last day" with test_tabs {
  play(() => {
    yaw = joined("yaw")
    expect not yaw.open_tab("/desk").is_visible("Last day")
    expect set_last_day(yaw, "2027-04-01") fails e and e.kind is :forbidden
  })
}

test "level teams share the win, and nobody wins with no stops" with test_tabs {
  play(() => {
    ((ama, kofi), admin) = (two_rivals(), signed_in("admin"))
    set_last_day(admin, "2027-03-01")
    wait(15h)
    expect banner(ama)[0] == "No link was confirmed, so nobody won"

    set_last_day(admin, "2027-03-02")
    map_route(ama, kofi, ["Osu", "La"])
    map_route(kofi, ama, ["La", "Teshie"])
    wait(24h)
    expect banner(ama)[0] == "Joint winners: Stars and Lions, with 2 stops"
  })
}
