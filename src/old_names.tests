// Data in which names have hidden characters. The server of commit 95d358b saved old_data/, with
// these stops, and a link from Kasoa to Osu that "Ya\u{200c}w" logged for "Eag\u{200d}les".
import calls { Edit }
import test_tabs { css }
import extra/data_table { Query }
import server/scenarios { anonymous, checkpoint, wait }
import ./account { mailed_code, signed_in }
import ./choosing_stops { chosen }
import ./main { play_on }
import ./punctuation { searched, suggested }
import ./rides { fill_in }
import ./stops { Details, details, stop_named }
import ./teams { founder }
import ./links
import ./reset

with scenarios, test_tabs

const old_stops: List<(Str, Text)> = [
  ("Kasoa", "Ka\u{200c}soa"),
  ("Weija", "Wei\u{34f}ja"),
  ("Dome", "Do\u{200d}me"),
  ("Tema", "Te\u{fe0f}ma"),
  ("Nima", "Ni\u{e0041}ma"),
  ("Tudu", "Tu\u{600}du"),
]

const first_log: [u8] = embed "old_data/state.0"
const second_log: [u8] = embed "old_data/state.1"
const log_end: [u8] = embed "old_data/state.end"

fn play_on_old_data(scene: fn()) {
  files: [(Str, [u8])] = [
    ("data/state.0", first_log),
    ("data/state.1", second_log),
    ("data/state.end", log_end),
  ]
  play_on(files, scene)
}

test "typing an old name as it looks finds it in both forms, and on Stops" {
  play_on_old_data(() => {
    ama = founder("ama", "Stars")
    (ride, list) = (ama.open_tab("/ride"), ama.open_tab("/stops"))
    for (plain, saved) in old_stops {
      expect suggested(ride, plain[..3]) == [[saved], [saved]]
      expect chosen(ride, plain) == [saved, saved]
      list.type(css("input[type=search]"), plain)
      wait(2s)
      expect list.texts(css("td strong")) == [saved]
    }

    fill_in(ride, "Kasoa", "Tudu")
    expect ride.has_text(css(".outlook"), "It's unclaimed.")
  })
}

test "both searches find the link of an old stop, and Links finds its team and rider" {
  play_on_old_data(() => {
    ama = founder("ama", "Stars")
    link: Text = "Ka\u{200c}soa – Osu"
    expect searched(ama.open_tab("/ride"), ama.open_tab("/links"), "Kasoa") == [[link], [link]]
    expect ama.send(Server.links.search(Query { search: "Eagles Yaw" })).total == 1
  })
}

test "an old stop can still be retired, and an edit makes its name plain" {
  play_on_old_data(() => {
    // A scene can't check a password that was saved outside it.
    since = checkpoint()
    anonymous().send(Server.reset.send_link("admin@example.com"))
    anonymous().send(Server.reset.set_password(mailed_code("admin", since), "a-password"))
    admin = signed_in("admin")

    stop = stop_named(admin, "Ka\u{200c}soa")
    admin.send(Server.stops.set_retired(stop.id, true))
    shown = Details { name: stop.name, position: stop.position }
    _ = admin.send(Server.stops.update(stop.id, Edit.of(shown, details(stop.name))))
    expect stop_named(admin, "Kasoa").id == stop.id
  })
}
