import test_tabs { css }
import server/scenarios { TestClient }
import ./account { joined, signed_in }
import ./main { play }

with scenarios

// Returns a new rider who has started a team.
pub fn founder(name: Str, team: TeamName) -> TestClient {
  rider = joined(name)
  _ = rider.send(Server.teams.start(team))
  rider
}

// Returns a new rider who is on the same team as `rider`.
pub fn teammate(name: Str, rider: TestClient) -> TestClient {
  newcomer = joined(name)
  _ = newcomer.send(Server.teams.join(code_of(rider)))
  newcomer
}

pub fn team_id(rider: TestClient) -> Text {
  rider.send(Server.teams.mine())?.id else panic("they have no team")
}

pub fn code_of(rider: TestClient) -> Text {
  rider.send(Server.teams.membership(team_id(rider)))?.join_code else panic("they have no code")
}

test "one rider starts a team, and another joins with its code" with test_tabs {
  play(() => {
    ama = joined("ama").open_tab("/join")
    ama.type("Team name", "Circle Stars")
    ama.click("Start the team")
    ama.click("Copy the code")
    code = ama.copied() else ""
    expect ama.texts(css(".join-code")) == [code]

    abena = joined("abena").open_tab("/join")
    abena.type("Join code", "AAAA-AAAA")
    abena.click("Join the team")
    expect abena.is_visible("No team has that code. Check it with a teammate.")
    abena.type("Join code", code.lower_ascii())
    abena.click("Join the team")
    expect abena.texts(css(".riders strong")).sorted() == ["abena", "ama"]

    abena.click("Rename")
    abena.type("Team name", "Black Stars")
    abena.click("Save")
    expect abena.texts(css("h1")) == ["Black Stars"]
    abena.click("Leave the team")
    abena.click("Leave")
    expect abena.address() == "/join"
  })
}

test "an outsider can't see a team's code, rename it or leave it" with test_tabs {
  play(() => {
    (ama, kofi) = (founder("ama", "Stars"), founder("kofi", "Lions"))
    id = team_id(ama)
    tab = kofi.open_tab("/teams/{id}")
    expect tab.is_visible("ama") and not tab.is_visible("Rename")
    expect not tab.received_text().contains(code_of(ama))
    expect signed_in("admin").send(Server.teams.membership(id)) is none
    expect kofi.send(Server.teams.rename(id, Edit.of("Stars", "Losers"))) fails e
      and e.message == "That isn't your team."
    expect kofi.send(Server.teams.leave(id)) fails e and e.message == "You aren't on that team."
  })
}

test "nobody is on two teams, a coordinator is on none, and no two teams share a name" {
  play(() => {
    (ama, kofi, admin) = (founder("ama", "Stars"), founder("kofi", "Lions"), signed_in("admin"))
    for call in [Server.teams.start("Others"), Server.teams.join(code_of(ama))] {
      expect kofi.send(call) fails e and e.message == "You're already on a team."
      expect admin.send(call) fails e and e.message == "Coordinators don't compete."
    }

    taken = "Another team has that name."
    yaw = joined("yaw")
    for name in ["STARS ", "Sta\u{a0}rs", "Sta\u{200b}rs"] {
      expect yaw.send(Server.teams.start(name)) fails e and e.message == taken
    }

    expect admin.send(Server.teams.rename(team_id(kofi), Edit.of("Lions", "stars"))) fails e
      and e.message == taken
  })
}

test "a team goes when its last rider leaves, and its code stops working" {
  play(() => {
    ama = founder("ama", "Stars")
    (abena, id, code) = (teammate("abena", ama), team_id(ama), code_of(ama))
    ama.send(Server.teams.leave(id))
    expect ama.send(Server.teams.roster(id)).riders.size == 1
    abena.send(Server.teams.leave(id))
    expect ama.send(Server.teams.roster(id)) fails e and e.kind is :not_found
    expect ama.send(Server.teams.join(code)) fails e and e.message.contains("No team has that code")
  })
}

test "a team changes its code, and the old one stops working" with test_tabs {
  play(() => {
    (ama, yaw) = (founder("ama", "Stars"), joined("yaw"))
    (id, old_code) = (team_id(ama), code_of(ama))
    expect yaw.send(Server.teams.change_code(id)) fails e and e.message == "That isn't your team."
    tab = ama.open_tab("/teams/{id}")
    tab.click("New code")
    tab.click("Change it")
    expect yaw.send(Server.teams.join(old_code)) fails e and e.kind is :invalid
    expect yaw.send(Server.teams.join(tab.texts(css(".join-code"))[0])) == id
  })
}

test "a name that would be shown as another team's isn't saved as it is" {
  play(() => {
    (ama, yaw) = (founder("ama", "Stars"), joined("yaw"))
    for name in ["Stars\u{2800}", "Stars\u{fffc}"] {
      expect yaw.send(Server.teams.start(name)) fails e
        and e.message == "Another team has that name."
    }

    // This mark would have the name, and the rest of its line, shown from right to left.
    id = yaw.send(Server.teams.start("\u{202e}sratS"))
    expect ama.send(Server.teams.roster(id)).team.name == "sratS"
  })
}

test "a team needs a name that can be seen" {
  play(() => {
    expect joined("yaw").send(Server.teams.start("\u{3164}")) fails e
      and e.message == "Enter a name that can be seen."
  })
}
