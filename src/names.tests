import calls { Edit }
import server/scenarios { anonymous, checkpoint }
import ./account { mailed_code, signed_in }
import ./main { play }
import ./people
import ./stops { details }
import ./teams { founder, team_id }

// One of each kind: a control, a direction mark, a filler, a blank, and so on.
type Hidden = Int where 0 <= it < 13

const hidden: List<Text> = [
  "\u{1}", "\u{7f}", "\u{ad}", "\u{61c}", "\u{200b}", "\u{200e}", "\u{202e}", "\u{2067}",
  "\u{3164}", "\u{feff}", "\u{fff9}", "\u{fffc}", "\u{e0001}",
]

type Gap = Int where 0 <= it < 7

const gaps: List<Text> = [" ", "  ", "\t", "\r\n", "\u{a0}", "\u{2028}", "\u{2800}"]

test "wherever a name is entered, what's saved is just what could be seen of it" (
  first: Hidden,
  second: Hidden,
  third: Hidden,
  edge: Gap,
  gap: Gap,
) with scenarios {
  typed: Text =
    "{hidden[first]}{gaps[edge]}Bla{hidden[second]}ck{gaps[gap]}Stars{hidden[third]}{gaps[edge]}"
  play(() => {
    (admin, since) = (signed_in("admin"), checkpoint())
    joining = Server.account.join(typed, "bo@example.com", "a-password", none)
    anonymous().send(joining)
    code = mailed_code("bo", since)
    anonymous().send(Server.account.join(typed, "bo@example.com", "a-password", code))
    admin.send(Server.people.invite(typed, "cy@example.com", :rider))
    expect admin.send(Server.people.list()).count(person => person.name == "Black Stars") == 2

    ama = founder("ama", typed)
    expect ama.send(Server.teams.mine())?.name == "Black Stars"
    _ = ama.send(Server.teams.rename(team_id(ama), Edit.of("Black Stars", "Old {typed}")))
    expect ama.send(Server.teams.mine())?.name == "Old Black Stars"

    admin.send(Server.stops.add(details(typed)))
    expect admin.send(Server.stops.list())[0].name == "Black Stars"
    renaming = Edit.of(details("Black Stars"), details("Old {typed}"))
    _ = admin.send(Server.stops.update(1, renaming))
    expect admin.send(Server.stops.list())[0].name == "Old Black Stars"
  })
}
