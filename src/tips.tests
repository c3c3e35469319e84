import test_tabs { css }
import server/scenarios
import ./account { joined, signed_in }
import ./main { play }
import ./rides { log_ride, two_rivals }
import ./strikes { striking }

with scenarios

test "a rider reports a link and asks for a stop, and a coordinator deals with both"
    with test_tabs {
  play(() => {
    (ama, kofi) = two_rivals()
    _ = log_ride(ama, "Circle", "Osu")
    tab = kofi.open_tab("/links")
    tab.click("Report Circle – Osu")
    tab.type("What's wrong with it?", "You have to change at Tudu")
    tab.click("Send")
    tab.click("Stops")
    tab.click("Ask for a missing stop")
    tab.type("What's it called, and where is it?", "Kasoa, past Weija")
    tab.click("Send")

    desk = signed_in("admin").open_tab("/desk")
    expect desk.texts(css("#tips strong")) == ["Circle – Osu", "A missing stop"]
    expect desk.texts(css("#tips q")) == ["You have to change at Tudu", "Kasoa, past Weija"]
    expect desk.has_text(css("#tips"), "From kofi")
    desk.click("Strike Circle – Osu")
    desk.type("Reason, which everyone can read", "There's no direct trotro")
    desk.click("Strike the link")
    desk.click("Dismiss the tip: Kasoa, past Weija")
    expect desk.is_visible("No tips are waiting.")
  })
}

test "a link's tips go when it's struck, and other tips stay" {
  play(() => {
    ((ama, kofi), admin) = (two_rivals(), signed_in("admin"))
    ids = ["Osu", "La", "Nima"].map(stop => log_ride(ama, "Circle", stop))
    for i, id in ids { kofi.send(Server.tips.send(id, "Tip {i}")) }
    ama.send(Server.rides.take_back(ids[0]))
    admin.send(striking(ids[1]))
    expect admin.send(Server.tips.list()).map(tip => tip.text) == ["Tip 0", "Tip 2"]
    expect kofi.send(Server.tips.send(ids[0], "Late")) fails e
      and e.message == "That link has been taken back."
    expect kofi.send(Server.tips.send(ids[1], "Late")) fails e
      and e.message == "That link has already been struck."
  })
}

test "a rider can have ten tips waiting, and can't read or dismiss any" {
  play(() => {
    (yaw, admin, asking) = (joined("yaw"), signed_in("admin"), Server.tips.send(none, "Kasoa"))
    for _ in 0..10 { yaw.send(asking) }
    expect yaw.send(asking) fails e and e.message.starts_with("You have 10 tips waiting.")
    joined("esi").send(asking)

    dismissing = Server.tips.dismiss(admin.send(Server.tips.list())[0].id)
    expect yaw.send(Server.tips.list()) fails e and e.kind is :forbidden
    expect yaw.send(dismissing) fails e and e.kind is :forbidden
    admin.send(dismissing)
    yaw.send(asking)
  })
}

test "a retry is only left out if its sender has that very tip waiting, even as their tenth" {
  play(() => {
    ((ama, kofi), admin) = (two_rivals(), signed_in("admin"))
    id = log_ride(ama, "Circle", "Osu")
    ama.send(Server.tips.send(id, "Far"))
    for _ in 0..7 { kofi.send(Server.tips.send(none, "Kasoa")) }
    for _ in 0..2 {
      kofi.send(Server.tips.send(id, "Far", is_retry: true))
      kofi.send(Server.tips.send(id, "Near", is_retry: true))
      kofi.send(Server.tips.send(none, "Far", is_retry: true))
      expect admin.send(Server.tips.list()).size == 11
    }
  })
}

test "Take back, Strike and Dismiss look like buttons, and not like plain text" with test_tabs {
  play(() => {
    ((ama, kofi), filled) = (two_rivals(), css("li button:not(.ghost, .link, .plain)"))
    kofi.send(Server.tips.send(log_ride(ama, "Circle", "Osu"), "Doubtful"))
    expect ama.open_tab("/ride").texts(filled) == ["Take back"]
    expect signed_in("admin").open_tab("/desk").texts(filled) == ["Strike", "Dismiss"]
  })
}
