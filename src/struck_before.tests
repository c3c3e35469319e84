// A rider is warned before they log two stops whose link was struck.
import calls { Seen }
import test_tabs { css }
import server/scenarios { TestClient, wait }
import ./account { signed_in }
import ./main { play }
import ./rides { log_ride, preview, two_stars_and_a_lion }
import ./standings { map_route }
import ./strikes { Doubt, striking }
import ./teams { team_id }

with scenarios

// Stars has Circle – Nima and Osu – La, and Esi's Nima – Osu is struck. Returns Ama and Esi.
pub fn parted_by_a_strike() -> (TestClient, TestClient) {
  (ama, _, esi) = two_stars_and_a_lion()
  map_route(ama, esi, ["Circle", "Nima"])
  map_route(ama, esi, ["Osu", "La"])
  signed_in("admin").send(striking(log_ride(esi, "Nima", "Osu")))
  (ama, esi)
}

test "a merge hint and one link's preview both give the reason for an earlier strike"
    with test_tabs {
  play(() => {
    (ama, _) = parted_by_a_strike()
    tab = ama.open_tab("/teams/{team_id(ama)}")
    expect tab.texts(css(".hint .note")) == ["Struck before: No trotro runs there"]
    tab.click("Log Nima – Osu")
    expect tab.texts(css(".outlook .note")) == ["Struck before: No trotro runs there"]
    tab.type("Got off at", "Tudu")
    expect tab.count(css(".outlook p")) == 1 and tab.count(css(".outlook .note")) == 0
  })
}

fn strike_later(admin: TestClient, id: Str, reason: strikes.Reason) {
  wait(1s)
  admin.send(Server.strikes.strike(Seen.of(Doubt { id, status: :waiting }), reason))
}

test "the warning is from the latest strike, even if that was of the older link" {
  play(() => {
    ((ama, _, esi), admin) = (two_stars_and_a_lion(), signed_in("admin"))
    older = log_ride(ama, "Nima", "Osu")
    strike_later(admin, older, "First")
    strike_later(admin, log_ride(esi, "Osu", "Nima"), "Second")
    expect preview(ama, "Nima", "Osu") is :free(_, warning) and warning == "Second"

    admin.send(Server.strikes.restore(older))
    strike_later(admin, older, "Third")
    expect preview(esi, "Osu", "Nima") is :free(_, latest) and latest == "Third"
    expect preview(esi, "Osu", "La") is :free(_, none)
  })
}
