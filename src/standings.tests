import test_tabs { css }
import server/scenarios { TestClient, becomes_true }
import ./account { joined, signed_in }
import ./main { play }
import ./rides { log_ride, two_rivals }
import ./stops { stop_named }
import ./teams { founder, teammate }

with scenarios

pub data Cast { ama: TestClient, abena: TestClient, kofi: TestClient, esi: TestClient }

// Has `rider` log each leg of a route, and `rival` confirm it.
pub fn map_route(rider: TestClient, rival: TestClient, route: [Str]) {
  for i in 1..route.size {
    rival.send(Server.rides.confirm(log_ride(rider, route[i - 1], route[i])))
  }
}

// The Stars have clusters of 4, 3 and 2 stops, and the largest has a loop. The Lions and the Eagles
// have 3 stops each, and the Lions' cluster shares Circle with the Stars'. Two links are waiting.
pub fn contest_under_way() -> Cast {
  (ama, kofi) = two_rivals()
  (abena, esi) = (teammate("abena", ama), founder("esi", "Eagles"))
  map_route(ama, kofi, ["Lapaz", "Achimota"])
  map_route(ama, kofi, ["Circle", "Nima", "37 Station", "Osu", "Nima"])
  map_route(abena, kofi, ["Legon", "Madina", "Haatso"])
  map_route(kofi, esi, ["Circle", "Kaneshie", "Odorkor"])
  map_route(esi, abena, ["Tudu", "Korle Bu", "Dansoman"])
  _ = log_ride(kofi, "Odorkor", "Awoshie")
  _ = log_ride(ama, "Osu", "La")
  Cast { ama, abena, kofi, esi }
}

test "teams rank by their largest cluster of confirmed links, and then by bonus" with test_tabs {
  play(() => {
    tab = contest_under_way().esi.open_tab("/")
    expect tab.texts(css("h1")) == ["In the lead: Stars, with 4 stops"]
    expect tab.texts(css(".leaderboard a")) == ["Stars", "Lions", "Eagles"]
    expect tab.texts(css(".leaderboard .place")) == ["1", "2", "3"]
    expect tab.texts(css(".leaderboard .score b")) == ["4", "3", "3"]
    expect tab.texts(css(".leaderboard div > small"))
      == ["2 bonus · 1 waiting", "7 bonus · 1 waiting", "2 bonus · 0 waiting"]
    expect tab.count(css(".bar > div[style*='100%']")) == 1
    expect tab.count(css(".bar > div[style*='75%']")) == 2
    expect tab.texts(css(".leaderboard .own a")) == ["Eagles"]

    expect tab.texts(css("#confirmers strong")) == ["kofi", "esi", "abena"]
    expect tab.texts(css("#confirmers .badge")) == ["+7", "+2", "+2"]
    expect tab.texts(css("#latest strong"))[..3]
      == ["Osu – La", "Odorkor – Awoshie", "Korle Bu – Dansoman"]

    expect tab.is_visible("11 confirmed links, reaching 14 of 36 stops")
    expect [0, 1, 2].map(color => tab.count(css(".map line.color-{color}"))) == [7, 2, 2]
    expect tab.count(css(".map circle:not(.faint)")) == 14
  })
}

test "the standings follow a confirmation that's made elsewhere" with test_tabs {
  play(() => {
    cast = contest_under_way()
    (watching, riding) = (cast.ama.open_tab("/"), cast.esi.open_tab("/"))
    riding.click("Confirm Odorkor – Awoshie")
    riding.click("Yes, I rode it")
    expect becomes_true(15s, () => watching.is_visible("In the lead: Lions, with 4 stops"))
  })
}

test "nobody leads until a link is confirmed, and level teams share the lead" with test_tabs {
  play(() => {
    tab = joined("yaw").open_tab("/")
    expect tab.is_visible("No team has signed up yet.")
    (ama, kofi) = two_rivals()
    tab.reload()
    expect tab.is_visible("Accra is waiting to be connected")

    map_route(ama, kofi, ["Osu", "La"])
    map_route(kofi, ama, ["La", "Teshie"])
    tab.reload()
    expect tab.is_visible("Sharing the lead: Stars and Lions, with 2 stops")
    expect tab.texts(css(".leaderboard .place")) == ["1", "1"]
  })
}

test "a retired stop stays on the map and in the score only if a link reaches it" with test_tabs {
  play(() => {
    (ama, kofi) = two_rivals()
    map_route(ama, kofi, ["Osu", "La"])
    admin = signed_in("admin")
    for name in ["La", "Dome"] {
      admin.send(Server.stops.set_retired(stop_named(ama, name).id, true))
    }

    tab = ama.open_tab("/")
    expect tab.is_visible("1 confirmed link, reaching 2 of 35 stops")
    expect tab.is_visible("In the lead: Stars, with 2 stops")
  })
}
