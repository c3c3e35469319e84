// Nobody confirms a link of a team that they've ever been on.
import test_tabs { css }
import server/scenarios { TestClient, kill, start }
import ./main { play }
import ./networks
import ./rides { log_ride, preview, two_stars_and_a_lion }
import ./teams { code_of, team_id }

with scenarios

const old_team = "That's your old team's link. A rider from another team has to confirm it."

fn leave(rider: TestClient) { rider.send(Server.teams.leave(team_id(rider))) }

fn score_of(rider: TestClient) -> Int {
  rider.send(Server.networks.of_team(team_id(rider))).standing.stops
}

test "a rider who leaves can't confirm that team's links, whenever they were logged"
    with test_tabs {
  play(() => {
    (ama, kofi, esi) = two_stars_and_a_lion()
    earlier = log_ride(ama, "Circle", "Osu")
    leave(kofi)
    _ = kofi.send(Server.teams.start("Comets"))
    later = log_ride(ama, "Circle", "Nima")
    kill()
    start([])

    for (id, to) in [(earlier, "Osu"), (later, "Nima")] {
      expect kofi.send(Server.rides.confirm(id)) fails e and e.message == old_team
      expect preview(kofi, "Circle", to) == :refused("Stars logged that link first.")
      expect log_ride(kofi, "Circle", to) fails e and e.message == "Stars logged that link first."
    }

    for address in ["/", "/links", "/ride"] {
      expect kofi.open_tab("{address}").count(css("button", text: "Confirm")) == 0
      expect esi.open_tab("{address}").count(css("button", text: "Confirm")) == 2
    }

    expect score_of(ama) == 0
    for id in [earlier, later] { esi.send(Server.rides.confirm(id)) }
    expect score_of(ama) == 3
  })
}

test "every team that a rider has left is barred to them, and their own links aren't barred" {
  play(() => {
    (ama, kofi, esi) = two_stars_and_a_lion()
    leave(kofi)
    _ = kofi.send(Server.teams.join(code_of(esi)))
    leave(kofi)
    _ = kofi.send(Server.teams.start("Comets"))
    for id in [log_ride(ama, "Circle", "Osu"), log_ride(esi, "Nima", "La")] {
      expect kofi.send(Server.rides.confirm(id)) fails e and e.message == old_team
    }

    ama.send(Server.rides.confirm(log_ride(kofi, "Osu", "La")))
  })
}

test "a rider can go back to a team and leave again, and it's their own team meanwhile" {
  play(() => {
    (ama, kofi, esi) = two_stars_and_a_lion()
    confirming = Server.rides.confirm(log_ride(ama, "Circle", "Osu"))
    leave(kofi)
    _ = kofi.send(Server.teams.join(code_of(ama)))
    expect kofi.send(confirming) fails e and e.message.starts_with("That's your own team's link.")
    leave(kofi)
    _ = kofi.send(Server.teams.join(code_of(esi)))
    expect kofi.send(confirming) fails e and e.message == old_team
  })
}

test "a rider is warned before they leave, and is told later why they have nothing to confirm"
    with test_tabs {
  play(() => {
    (ama, kofi, esi) = two_stars_and_a_lion()
    _ = log_ride(ama, "Circle", "Osu")
    tab = kofi.open_tab("/teams/{team_id(kofi)}")
    tab.click("Leave the team")
    expect tab.is_visible(
      "You'll never be able to confirm this team's links, even those that it logs later."
    )
    tab.click("Leave")
    tab.type("Team name", "Comets")
    tab.click("Start the team")
    tab.visit("/ride")
    expect tab.is_visible("You can't confirm an old team's links, and no others are waiting.")

    _ = log_ride(esi, "Nima", "La")
    tab.reload()
    expect tab.texts(css("#to-confirm strong")) == ["Nima – La"]
  })
}
