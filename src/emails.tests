// A coordinator can tell whose account logged or confirmed a link, and a rider can't.
import calls { Seen }
import test_tabs { BrowserTab, css }
import extra/data_table { Query }
import server/scenarios { TestClient }
import ./account { signed_in }
import ./links
import ./main { play }
import ./people { invited }
import ./rides { log_ride, two_stars_and_a_lion }
import ./stops { details, stop_named }
import ./teams { code_of, team_id }
import ./tips

with scenarios

// Returns a rider who is called Yaw, and whose address begins with `mailbox`.
fn yaw_at(mailbox: Str) -> TestClient { invited(mailbox, shown_name: "Yaw").0 }

fn yaw_beside(mailbox: Str, teammate: TestClient) -> TestClient {
  yaw = yaw_at(mailbox)
  _ = yaw.send(Server.teams.join(code_of(teammate)))
  yaw
}

fn addresses(tab: BrowserTab) -> List<Text> { tab.texts(css(".email")) }

test "a coordinator sees which Yaw logged a link, and a rider is sent neither address"
    with test_tabs {
  play(() => {
    (ama, _, esi) = two_stars_and_a_lion()
    (_, second) = (yaw_beside("yaw1", ama), yaw_beside("yaw2", ama))
    id = log_ride(second, "Circle", "Osu")
    office = signed_in("admin").open_tab("/links")
    expect addresses(office) == ["yaw2@example.com"]
    esi.send(Server.rides.confirm(id))
    office.reload()
    expect addresses(office) == ["yaw2@example.com", "esi@example.com"]

    for address in ["/", "/links", "/ride", "/teams/{team_id(ama)}", "/people", "/desk"] {
      received = esi.open_tab("{address}").received_text()
      expect not received.contains("yaw1") and not received.contains("yaw2")
    }

    expect ["yaw", "yaw2"].map(search => esi.send(Server.links.search(Query { search })).total)
      == [1, 0]
    expect not signed_in("admin").get("/links.csv").body.contains("@")
  })
}

test "People shows each person's team" with test_tabs {
  play(() => {
    (ama, kofi, _) = two_stars_and_a_lion()
    _ = (yaw_beside("yaw1", ama), yaw_beside("yaw2", ama))
    kofi.send(Server.teams.leave(team_id(kofi)))
    office = signed_in("admin").open_tab("/people")
    expect office.texts(css(".people li > div")).map(row => row.words().list().join(" ")) == [
      "Admin (admin@example.com) admin",
      "ama (ama@example.com) rider · Stars",
      "kofi (kofi@example.com) rider",
      "esi (esi@example.com) rider · Lions",
      "Yaw (yaw1@example.com) rider · Stars",
      "Yaw (yaw2@example.com) rider · Stars",
    ]
  })
}

test "the Desk shows whose account logged each link, and whose confirmed it" with test_tabs {
  play(() => {
    (ama, _, esi) = two_stars_and_a_lion()
    (first, second) = (yaw_beside("yaw1", ama), yaw_beside("yaw2", ama))
    id = log_ride(first, "Circle", "Osu")
    esi.send(Server.tips.send(id, "No trotro runs there"))
    desk = signed_in("admin").open_tab("/desk")
    expect addresses(desk) == ["yaw1@example.com"]

    first.send(Server.rides.take_back(id))
    esi.send(Server.rides.confirm(log_ride(second, "Osu", "Circle")))
    desk.reload()
    expect addresses(desk) == ["yaw1@example.com", "yaw2@example.com", "esi@example.com"]
    expect desk.has_text(css("#tips"), "Confirmed by esi (Lions)")
  })
}

test "a report still has its rider's address once their team and the stop are gone" with test_tabs {
  play(() => {
    ((_, _, esi), admin, yaw) = (two_stars_and_a_lion(), signed_in("admin"), yaw_at("yaw1"))
    admin.send(Server.stops.add(details("Test Corner")))
    solo = yaw.send(Server.teams.start("Solo"))
    id = log_ride(yaw, "Test Corner", "Osu")
    esi.send(Server.tips.send(id, "There's no such place"))
    yaw.send(Server.rides.take_back(id))
    yaw.send(Server.teams.leave(solo))
    admin.send(Server.stops.delete(Seen.of(stop_named(admin, "Test Corner"))))
    expect addresses(admin.open_tab("/desk")) == ["yaw1@example.com"]
  })
}
