import calls { ExportCall }
import test_tabs { css }
import server/scenarios
import ./account { signed_in }
import ./links
import ./main { play }
import ./rides { log_ride, two_rivals }
import ./standings { contest_under_way }

with scenarios

pub fn striking(id: Str, seen: records.Status = :waiting) -> ExportCall<()> {
  Server.strikes.strike(Seen.of(Doubt { id, status: seen }), "No trotro runs there")
}

test "a strike splits the cluster and takes the bonus, until it's restored" with test_tabs {
  play(() => {
    home = contest_under_way().ama.open_tab("/")
    desk = signed_in("admin").open_tab("/links")
    desk.click("Strike Circle – Nima")
    desk.type("Reason, which everyone can read", "No trotro runs there")
    desk.click("Strike the link")
    expect desk.is_visible("Struck: No trotro runs there") and desk.count(css("dialog")) == 0

    home.reload()
    expect home.texts(css(".leaderboard .score b")) == ["3", "3", "3"]
    expect home.texts(css("h1")) == ["In the lead: Lions, with 3 stops"]
    expect home.texts(css("#confirmers .badge")) == ["+6", "+2", "+2"]
    expect home.is_visible("6 bonus · 1 waiting") and home.count(css(".map line")) == 10

    desk.click("Restore Circle – Nima")
    home.reload()
    expect home.texts(css(".leaderboard .score b")) == ["4", "3", "3"]
  })
}

test "a struck link is free to log again, and isn't restored over the newer one" {
  play(() => {
    ((ama, kofi), admin) = (two_rivals(), signed_in("admin"))
    id = log_ride(ama, "Circle", "Osu")
    admin.send(striking(id))
    expect admin.send(striking(id)) fails e and e.message == "That link has already been struck."
    expect kofi.send(Server.rides.confirm(id)) fails e
      and e.message == "A coordinator has struck that link."
    expect ama.send(Server.rides.take_back(id)) fails e
      and e.message == "A coordinator has struck that link."

    newer = log_ride(kofi, "Osu", "Circle")
    expect admin.send(Server.strikes.restore(id)) fails e and e.message.contains("logged again")
    admin.send(striking(newer))
    admin.send(Server.strikes.restore(id))
    expect kofi.send(Server.links.waiting()).map(link => link.id) == [id]
  })
}

test "a link isn't struck unawares if it has been confirmed since the coordinator looked" {
  play(() => {
    (ama, kofi) = two_rivals()
    id = log_ride(ama, "Circle", "Osu")
    kofi.send(Server.rides.confirm(id))
    expect signed_in("admin").send(striking(id, :waiting)) fails e and e.code == "changed_elsewhere"
  })
}

test "a rider can't strike or restore a link" with test_tabs {
  play(() => {
    (ama, kofi) = two_rivals()
    id = log_ride(ama, "Circle", "Osu")
    expect not kofi.open_tab("/links").is_visible("Strike Circle – Osu")
    expect kofi.send(striking(id)) fails e and e.kind is :forbidden
    signed_in("admin").send(striking(id))
    expect ama.send(Server.strikes.restore(id)) fails e and e.kind is :forbidden
  })
}
