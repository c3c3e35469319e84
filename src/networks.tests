import test_tabs { BrowserTab, css }
import server/scenarios { TestClient }
import ./account { signed_in }
import ./main { play }
import ./rides { log_ride, two_rivals }
import ./standings { contest_under_way, map_route }
import ./stops { stop_named }
import ./teams { team_id }
import ./links

with scenarios

fn count_lines(tab: BrowserTab, classes: [Str]) -> List<Int> {
  classes.map(class => tab.count(css(".map line.{class}")))
}

test "a team's screen draws its clusters, and says what merging each would give" with test_tabs {
  play(() => {
    tab = contest_under_way().ama.open_tab("/")
    tab.click("My team")
    expect tab.texts(css(".stats dd")) == ["4 stops", "No. 1", "3", "2"]
    expect tab.texts(css(".riders small")) == ["6 logged · 0 bonus", "2 logged · 2 bonus"]
    expect not tab.is_visible("Leave the team")
    expect tab.texts(css(".cluster > p"))
      == ["37 Station, Circle, Nima, Osu", "Haatso, Legon, Madina", "Achimota, Lapaz"]
    expect tab.texts(css(".hint p")) == [
      "Joining it to cluster 1 would merge them into 7 stops.",
      "The nearest unclaimed link is 37 Station – Legon, 6.9 km.",
      "Joining it to cluster 1 would merge them into 6 stops.",
      "The nearest unclaimed link is Nima – Achimota, 5.4 km.",
    ]

    expect count_lines(tab, ["color-0", "color-1", "color-2", "waiting", "suggested"])
      == [4, 2, 1, 1, 2]
    expect [0, 1, 2].map(color => tab.count(css(".map circle.color-{color}"))) == [4, 3, 2]
    expect tab.attribute(css(".map line.waiting"), "aria-label") == "Osu – La"
    lapaz = css(".map circle[aria-label=Lapaz]")
    expect tab.attribute(css(".map line.color-2"), "x1") == tab.attribute(lapaz, "cx")
    expect tab.attribute(css(".map line.color-2"), "y1") == tab.attribute(lapaz, "cy")
  })
}

test "riding the suggested link merges two clusters, but only once it's confirmed" with test_tabs {
  play(() => {
    cast = contest_under_way()
    tab = cast.ama.open_tab("/teams/{team_id(cast.ama)}")
    tab.click("Log 37 Station – Legon")
    tab.click("Log the link")
    tab.click("My team")
    expect tab.is_visible("37 Station – Legon will do it, once another team confirms it.")
    expect tab.texts(css(".stats dd")) == ["4 stops", "No. 1", "3", "2"]

    cast.kofi.send(Server.rides.confirm(cast.kofi.send(Server.links.waiting())[2].id))
    tab.reload()
    expect tab.texts(css(".stats dd")) == ["7 stops", "No. 1", "2", "2"]
  })
}

test "a hint skips retired stops, and links that another team holds" with test_tabs {
  play(() => {
    (ama, kofi) = two_rivals()
    map_route(ama, kofi, ["Tudu", "Circle"])
    map_route(ama, kofi, ["Osu", "La"])
    _ = log_ride(kofi, "Osu", "Tudu")
    tab = kofi.open_tab("/teams/{team_id(ama)}")
    expect tab.is_visible("The nearest unclaimed link is Circle – Osu, 3.8 km.")
    expect not tab.is_visible("Log Circle – Osu")

    _ = log_ride(kofi, "Circle", "Osu")
    signed_in("admin").send(Server.stops.set_retired(stop_named(ama, "La").id, true))
    tab.reload()
    expect tab.is_visible("No direct link can be claimed, so look for a way through another stop.")

    _ = log_ride(ama, "Nima", "Circle")
    tab.reload()
    expect count_lines(tab, ["confirmed", "waiting", "suggested"]) == [2, 1, 0]
  })
}

test "a team isn't sent looking for a way into a cluster whose stops are all retired"
    with test_tabs {
  play(() => {
    ((ama, kofi), admin) = (two_rivals(), signed_in("admin"))
    map_route(ama, kofi, ["Tudu", "Circle", "Nima"])
    map_route(ama, kofi, ["Osu", "La"])
    for name in ["Osu", "La"] {
      admin.send(Server.stops.set_retired(stop_named(ama, name).id, true))
    }

    expect ama.open_tab("/teams/{team_id(ama)}").texts(css(".hint p"))[1]
      == "But all the stops in one of the two are retired, and take no new links."
  })
}

test "a waiting link is the bridge, whichever way it was ridden" {
  play(() => {
    (ama, kofi) = two_rivals()
    map_route(ama, kofi, ["Tudu", "Circle"])
    map_route(ama, kofi, ["Osu", "La"])
    _ = log_ride(ama, "La", "Circle")
    bridge = Edge { from: stop_named(ama, "Circle").id, to: stop_named(ama, "La").id }
    expect ama.send(Server.networks.of_team(team_id(ama))).clusters[1].bridge
      == Bridge.waiting(bridge)
  })
}

test "a rival's screen has that team's own figures" with test_tabs {
  play(() => {
    cast = contest_under_way()
    tab = cast.ama.open_tab("/teams/{team_id(cast.kofi)}")
    expect tab.texts(css(".stats dd")) == ["3 stops", "No. 2", "1", "7"]
    expect tab.texts(css(".cluster p")) == ["Circle, Kaneshie, Odorkor"]
  })
}

// Gives the rider's team this many clusters of two stops, none of them at Circle, Nima or Osu.
pub fn map_pairs(rider: TestClient, rival: TestClient, count: Int) {
  others = rider.send(Server.stops.list())
    .filter(stop => stop.name != "Circle" and stop.name != "Nima" and stop.name != "Osu")
  for i in 0..count {
    map_route(rider, rival, [others[2 * i].name, others[2 * i + 1].name])
  }
}

// The numbers of confirmed links, stops in a cluster, cards and dotted lines.
fn count_drawn(tab: BrowserTab) -> List<Int> {
  parts: [Str] = [
    ".map line.confirmed",
    ".map circle:not(.faint)",
    ".cluster",
    ".map line.suggested",
  ]
  parts.map(part => tab.count(css(part)))
}

test "every cluster is drawn, but only six have cards and hints until all are asked for"
    with test_tabs {
  play(() => {
    (ama, kofi) = two_rivals()
    map_pairs(ama, kofi, 8)
    tab = ama.open_tab("/teams/{team_id(ama)}")
    expect count_drawn(tab) == [8, 16, 6, 5] and tab.texts(css(".stats dd"))[2] == "8"
    expect tab.is_visible("These are 6 of 8 clusters.")
    tab.click("Show all clusters")
    expect count_drawn(tab) == [8, 16, 8, 7] and not tab.is_visible("Show all clusters")
  })
}

test "six clusters are all shown at once" with test_tabs {
  play(() => {
    (ama, kofi) = two_rivals()
    map_pairs(ama, kofi, 6)
    tab = ama.open_tab("/teams/{team_id(ama)}")
    expect count_drawn(tab) == [6, 12, 6, 5] and not tab.is_visible("Show all clusters")
  })
}

fn expect_buttons_clear(tab: BrowserTab, map: Str) {
  for width in [320, 390, 1280] {
    tab.resize(width, 800)
    (whole, picture) =
      (tab.bounding_box(css(map)), tab.bounding_box(css("{map} svg[role=presentation]")))
    buttons = tab.bounding_boxes(css("{map} button"))
    expect buttons.size == 3 and not buttons.any(it => it.overlaps(picture))
    expect buttons.all(it => it.y + it.height <= whole.y + whole.height)
  }
}

test "the zoom buttons cover no part of a map, and so no stop" with test_tabs {
  play(() => {
    tab = contest_under_way().ama.open_tab("/")
    for screen in ["My team", "Standings", "Stops"] {
      tab.click(screen)
      expect_buttons_clear(tab, ".map")
    }

    desk = signed_in("admin").open_tab("/stops")
    desk.click("Add a stop")
    expect_buttons_clear(desk, "dialog .map")
  })
}
