import test_tabs { css, open_tab }
import server/scenarios { TestClient, anonymous, wait }
import ./account { join_by_form, joined, signed_in }
import ./main { play }

with scenarios

pub fn stop_named(client: TestClient, name: Str) -> Stop {
  all_stops = client.send(Server.stops.list())
  copy (all_stops.first_where(stop => stop.name == name) else panic("{name} isn't listed"))
}

pub fn details(name: Name) -> Details {
  Details { name, position: Position { latitude: 5.6, longitude: -0.2 } }
}

test "a new contest has no stops, and a visitor can't ask for them" with test_tabs {
  play(() => {
    tab = open_tab("/stops")
    join_by_form(tab, "ama")
    expect tab.is_visible("There are no stops yet.")
    expect anonymous().send(Server.stops.list()) fails e and e.kind is :signed_out
  })
}

test "signing out clears every tab" with test_tabs {
  play(() => {
    tab = open_tab("/")
    join_by_form(tab, "ama")
    open_tab("/").click("Sign out")
    expect tab.is_visible("Sign in")
  })
}

test "a coordinator adds, corrects, retires and deletes a stop" with test_tabs {
  play(() => {
    tab = signed_in("admin").open_tab("/stops")
    tab.click("Add a stop")
    tab.type("Name", "Cirle ")
    tab.type("Latitude", "-0.215")
    tab.type("Longitude", "-0.215")
    tab.click("Save")
    expect tab.is_visible("Enter a latitude near Accra, from 5.2 to 6.3.")
    tab.type("Latitude", "5.57")
    tab.click("Save")
    expect tab.is_visible("1 stop in play")

    tab.click("Edit Cirle")
    tab.type("Name", "Circle")
    tab.click("Save")
    tab.click("Retire Circle")
    expect tab.is_visible("Retired") and tab.is_visible("0 stops in play")
    tab.click("Reopen Circle")
    tab.click("Delete Circle")
    tab.click(css("dialog button", text: "Delete"))
    expect tab.is_visible("There are no stops yet.")
  })
}

test "no two stops share a name, however it's typed" {
  play(() => {
    admin = signed_in("admin")
    for name in ["Korle Bu", "Tudu"] { admin.send(Server.stops.add(details(name))) }
    taken = "There's already a stop with that name."
    for name in [" korle  BU", "Korle\u{a0}Bu"] {
      expect admin.send(Server.stops.add(details(name))) fails e and e.message == taken
    }

    id = stop_named(admin, "Tudu").id
    renaming = Server.stops.update(id, Edit.of(details("Tudu"), details("KORLE BU")))
    expect admin.send(renaming) fails e and e.message == taken
    _ = admin.send(Server.stops.update(id, Edit.of(details("Tudu"), details("TUDU"))))
  })
}

test "loading the main stops keeps those that are there, and adds none twice" {
  play(() => {
    admin = signed_in("admin")
    admin.send(Server.stops.add(details("circle")))
    for _ in 0..2 { admin.send(Server.stops.add_well_known()) }
    expect admin.send(Server.stops.list()).size == 36
    expect stop_named(admin, "circle").position.latitude == 5.6
  })
}

test "a screen that's behind can't overwrite or delete a stop that has changed" {
  play(() => {
    admin = signed_in("admin")
    admin.send(Server.stops.add(details("Tudu")))
    seen = stop_named(admin, "Tudu")
    _ = admin.send(Server.stops.update(seen.id, Edit.of(details("Tudu"), details("Makola"))))
    late_edit = Server.stops.update(seen.id, Edit.of(details("Tudu"), details("CMB")))
    expect admin.send(late_edit) fails e and e.code == "changed_elsewhere"
    expect admin.send(Server.stops.delete(Seen.of(seen))) fails e and e.code == "changed_elsewhere"
  })
}

test "a rider reads the stop list, but can't change it" with test_tabs {
  play(() => {
    (admin, ama) = (signed_in("admin"), joined("ama"))
    for name in ["Tudu", "circle", "Osu"] { admin.send(Server.stops.add(details(name))) }
    tab = ama.open_tab("/stops")
    expect tab.texts(css("td strong")) == ["circle", "Osu", "Tudu"]
    expect tab.count(css(".map circle")) == 3
    tab.hover(css(".map circle[aria-label=Tudu]"))
    wait(1s)
    expect tab.texts(css("[role=tooltip]")) == ["Tudu"]
    expect not tab.is_visible("Add a stop") and not tab.is_visible("Edit Osu")

    osu = stop_named(ama, "Osu")
    renaming = Server.stops.update(osu.id, Edit.of(details("Osu"), details("La")))
    expect ama.send(renaming) fails e and e.kind is :forbidden
    for call in [
      Server.stops.add(details("La")),
      Server.stops.add_well_known(),
      Server.stops.set_retired(osu.id, true),
      Server.stops.delete(Seen.of(osu)),
    ] {
      expect ama.send(call) fails e and e.kind is :forbidden
    }
  })
}

test "pressing the map fills in a stop's position" with test_tabs {
  play(() => {
    tab = signed_in("admin").open_tab("/stops")
    tab.click("Add a stop")
    tab.click(css("dialog svg:has(.sea)"))

    // That's the middle of the map, which is of central Accra while there are no stops.
    expect ((tab.value("Latitude").to_float() else 0.0) - 5.615).abs() < 0.002
    expect ((tab.value("Longitude").to_float() else 0.0) + 0.19).abs() < 0.002
  })
}
