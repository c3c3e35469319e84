import test_tabs { css }
import server/scenarios { wait }
import ./account { joined }
import ./main { play }
import ./rides { log_ride, two_rivals }
import ./standings { contest_under_way }

with scenarios

test "the table lists links newest first, and searches, filters, sorts and pages them"
    with test_tabs {
  play(() => {
    tab = contest_under_way().esi.open_tab("/links")
    names = css("td strong")
    expect tab.count(names) == 13 and tab.texts(names)[..2] == ["Osu – La", "Odorkor – Awoshie"]

    tab.type(css("input[type=search]"), "circle lions")
    wait(2s)
    expect tab.texts(names) == ["Circle – Kaneshie"] and tab.is_visible("esi (Eagles)")

    tab.visit("/links?filter=status:waiting&sort=from")
    expect tab.texts(names) == ["Odorkor – Awoshie", "Osu – La"]

    tab.visit("/links?sort=logged.team.name")
    expect tab.texts(css("td .team"))[1..6] == ["Eagles", "Lions", "Lions", "Lions", "Stars"]

    tab.visit("/links?page=2&page_size=10")
    expect tab.texts(names) == ["Nima – 37 Station", "Circle – Nima", "Lapaz – Achimota"]
  })
}

test "a link is found by its name as it's shown, and by the way that a rider went" with test_tabs {
  play(() => {
    tab = contest_under_way().esi.open_tab("/links")
    tab.type(css("input[type=search]"), "Osu – La")
    wait(2s)
    on_links = tab.texts(css("td strong"))

    tab.visit("/ride")
    tab.type("Near which stop?", "La – Osu")
    expect (on_links, tab.texts(css("#to-confirm strong"))) == (["Osu – La"], ["Osu – La"])
  })
}

test "both searches find a link from either end, whatever is typed between its stops"
    with test_tabs {
  play(() => {
    (ama, kofi) = two_rivals()
    pairs = [("37 Station", "Korle Bu"), ("Korle Bu", "Nima"), ("Nima", "37 Station")]
    for (from, to) in pairs { _ = log_ride(ama, from, to) }
    tab = kofi.open_tab("/ride")
    for (from, to) in pairs {
      for between in [" ", " – ", "–", " — ", " - ", "-", ", ", "/", "\u{a0}"] {
        for search in ["{from}{between}{to}", "{to.upper_ascii()}{between}{from} "] {
          found = kofi.send(Server.links.search(Query { search })).rows
          expect found.map(link => (link.from[..], link.to[..])) == [(from, to)]
          tab.type("Near which stop?", search)
          expect tab.texts(css("#to-confirm strong")) == ["{from} – {to}"]
        }
      }
    }
  })
}

// Reading a filter takes time by the square of its length.
test "a search that's far too long to have been typed is refused unread" {
  play(() => {
    filter = List.filled_by(6000, i => "status:{i}").join(",")
    expect joined("yaw").post_call(Server.links.search(Query { filter })).status() == 413
  })
}
