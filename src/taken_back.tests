// A link's reports stay on the Desk when it's taken back.
import calls { Edit, Seen }
import test_tabs { BrowserTab, css }
import server/scenarios { becomes_true, kill, start }
import ./account { signed_in }
import ./main { play }
import ./rides { log_ride, two_stars_and_a_lion }
import ./stops { details, stop_named }
import ./teams { founder, team_id }
import ./tips
import ./standings

with scenarios

fn strike_buttons(desk: BrowserTab) -> Int { desk.count(css("#tips button", text: "Strike")) }

test "a report outlasts its link, shows the one that's logged in its place, and waits to be dismissed"
    with test_tabs {
  play(() => {
    (ama, _, esi) = two_stars_and_a_lion()
    id = log_ride(ama, "Circle", "Osu")
    esi.send(Server.tips.send(id, "No trotro runs there"))
    ama.send(Server.rides.take_back(id))
    desk = signed_in("admin").open_tab("/desk")
    expect desk.texts(css("#tips q")) == ["No trotro runs there"] and strike_buttons(desk) == 0
    for shown in ["Circle – Osu", "Stars", "Logged by ama", "Taken back"] {
      expect desk.has_text(css("#tips"), shown)
    }

    _ = log_ride(ama, "Osu", "Circle")
    desk.reload()
    expect desk.texts(css("#tips strong")) == ["Circle – Osu", "Osu – Circle"]
    expect desk.texts(css("#tips .badge")) == ["Taken back", "Waiting"]
    expect desk.texts(css(".logged-again button")) == ["Strike"] and strike_buttons(desk) == 1
    desk.click("Strike Osu – Circle")
    desk.type("Reason, which everyone can read", "There's no direct trotro")
    desk.click("Strike the link")
    expect ama.send(Server.standings.overview()).latest.map(link => link.status) == [:struck]
    expect desk.texts(css("#tips strong")) == ["Circle – Osu"]
    expect desk.texts(css("#tips button")) == ["Dismiss"]

    desk.click("Dismiss the tip: No trotro runs there")
    expect desk.is_visible("No tips are waiting.")
  })
}

test "such a report holds on to no stop, rider or team, and names them as they were"
    with test_tabs {
  play(() => {
    ((_, _, esi), admin) = (two_stars_and_a_lion(), signed_in("admin"))
    admin.send(Server.stops.add(details("Test Corner")))
    yaw = founder("yaw", "Solo")
    id = log_ride(yaw, "Test Corner", "Osu")
    esi.send(Server.tips.send(id, "There's no such place"))
    yaw.send(Server.rides.take_back(id))
    yaw.send(Server.teams.leave(team_id(yaw)))
    admin.send(Server.stops.delete(Seen.of(stop_named(admin, "Test Corner"))))
    osu = stop_named(admin, "Osu")
    was = stops.Details { name: osu.name, position: osu.position }
    _ = admin.send(Server.stops.update(osu.id, Edit.of(was, details("Oxford Street"))))
    kill()
    start([])

    desk = admin.open_tab("/desk")
    for shown in ["Test Corner – Osu", "Solo", "Logged by yaw", "Taken back"] {
      expect desk.has_text(css("#tips"), shown)
    }
  })
}

test "such a report counts toward its sender's ten until it's dismissed" {
  play(() => {
    ((ama, _, esi), admin) = (two_stars_and_a_lion(), signed_in("admin"))
    (id, asking) = (log_ride(ama, "Circle", "Osu"), Server.tips.send(none, "Kasoa"))
    for i in 0..10 { esi.send(Server.tips.send(id, "Tip {i}")) }
    ama.send(Server.rides.take_back(id))
    expect esi.send(asking) fails e and e.message.starts_with("You have 10 tips waiting.")

    admin.send(Server.tips.dismiss(admin.send(Server.tips.list())[0].id))
    esi.send(asking)
    expect admin.send(Server.tips.list()).size == 10
  })
}

test "a strike that's being written isn't aimed at a link that's logged meanwhile" with test_tabs {
  play(() => {
    (ama, _, esi) = two_stars_and_a_lion()
    var id = log_ride(ama, "Circle", "Osu")
    esi.send(Server.tips.send(id, "No trotro runs there"))
    if each(false, true) {
      ama.send(Server.rides.take_back(id))
      id = log_ride(ama, "Circle", "Osu")
    }

    desk = signed_in("admin").open_tab("/desk")
    desk.click("Strike Circle – Osu")
    desk.set_network(:offline)
    ama.send(Server.rides.take_back(id))
    _ = log_ride(esi, "Circle", "Osu")
    desk.set_network(:ok)
    expect becomes_true(1m, () => desk.has_text(css("#tips"), "Lions"))
    expect desk.count(css("dialog")) == 0
  })
}
