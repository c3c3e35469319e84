import test_tabs { css }
import server/scenarios { wait }
import ./main { play }
import ./standings { contest_under_way }

with scenarios

test "the table lists links newest first, and searches, filters, sorts and pages them"
    with test_tabs {
  play(() => {
    tab = contest_under_way().esi.open_tab("/links")
    names = css("td strong")
    expect tab.count(names) == 13 and tab.texts(names)[..2] == ["Osu – La", "Odorkor – Awoshie"]

    tab.type(css("input[type=search]"), "circle lions")
    wait(2s)
    expect tab.texts(names) == ["Circle – Kaneshie"] and tab.is_visible("esi (Eagles)")

    tab.visit("/links?filter=status:waiting&sort=from")
    expect tab.texts(names) == ["Odorkor – Awoshie", "Osu – La"]

    tab.visit("/links?sort=logged.team.name")
    expect tab.texts(css("td .team"))[1..6] == ["Eagles", "Lions", "Lions", "Lions", "Stars"]

    tab.visit("/links?page=2&page_size=10")
    expect tab.texts(names) == ["Nima – 37 Station", "Circle – Nima", "Lapaz – Achimota"]
  })
}

test "a link is found by its name as it's shown, and by the way that a rider went" with test_tabs {
  play(() => {
    tab = contest_under_way().esi.open_tab("/links")
    tab.type(css("input[type=search]"), "Osu – La")
    wait(2s)
    on_links = tab.texts(css("td strong"))

    tab.visit("/ride")
    tab.type("Near which stop?", "La – Osu")
    expect (on_links, tab.texts(css("#to-confirm strong"))) == (["Osu – La"], ["Osu – La"])
  })
}
