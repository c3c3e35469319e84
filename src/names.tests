import calls { Edit }
import server/scenarios { anonymous, checkpoint }
import ./account { mailed_code, signed_in }
import ./main { play }
import ./people
import ./stops { details }
import ./teams { founder, team_id }

// One of each kind: a control, a direction mark, a filler, a blank, and so on.
type Hidden = Int where 0 <= it < 13

const hidden: List<Text> = [
  "\u{1}", "\u{7f}", "\u{ad}", "\u{61c}", "\u{200b}", "\u{200e}", "\u{202e}", "\u{2067}",
  "\u{3164}", "\u{feff}", "\u{fff9}", "\u{fffc}", "\u{e0001}",
]

type Gap = Int where 0 <= it < 7

const gaps: List<Text> = [" ", "  ", "\t", "\r\n", "\u{a0}", "\u{2028}", "\u{2800}"]

test "wherever a name is entered, what's saved is just what could be seen of it" (
  first: Hidden,
  second: Hidden,
  third: Hidden,
  edge: Gap,
  gap: Gap,
) with scenarios {
  typed: Text =
    "{hidden[first]}{gaps[edge]}Bla{hidden[second]}ck{gaps[gap]}Stars{hidden[third]}{gaps[edge]}"
  play(() => {
    (admin, since) = (signed_in("admin"), checkpoint())
    anonymous().send(Server.account.join(typed, "bo@example.com", "a-password", none))
    code = mailed_code("bo", since)
    anonymous().send(Server.account.join(typed, "bo@example.com", "a-password", code))
    admin.send(Server.people.invite(typed, "cy@example.com", :rider))
    expect admin.send(Server.people.list()).count(person => person.name == "Black Stars") == 2

    ama = founder("ama", typed)
    expect ama.send(Server.teams.mine())?.name == "Black Stars"
    _ = ama.send(Server.teams.rename(team_id(ama), Edit.of("Black Stars", "Old {typed}")))
    expect ama.send(Server.teams.mine())?.name == "Old Black Stars"

    admin.send(Server.stops.add(details(typed)))
    expect admin.send(Server.stops.list())[0].name == "Black Stars"
    renaming = Edit.of(details("Black Stars"), details("Old {typed}"))
    _ = admin.send(Server.stops.update(1, renaming))
    expect admin.send(Server.stops.list())[0].name == "Old Black Stars"
  })
}

test "a hidden character after a letter is dropped, and an emoji's own are kept" with scenarios {
  play(() => {
    (admin, yaw) = (signed_in("admin"), founder("yaw", "Eag\u{200d}les"))
    admin.send(Server.stops.add(details("Ka\u{200c}soa")))
    expect admin.send(Server.stops.list())[0].name == "Kasoa"
    expect yaw.send(Server.teams.mine())?.name == "Eagles"

    decorated: Name = "Eagles \u{2764}\u{fe0f} \u{1f468}\u{200d}\u{1f469}\u{200d}\u{1f467}"
    _ = yaw.send(Server.teams.rename(team_id(yaw), Edit.of("Eagles", decorated)))
    expect yaw.send(Server.teams.mine())?.name == decorated
  })
}

test "a name that's all there to be seen is kept as it is" {
  name: Name = each(
    "37 Station",
    "Ɔdɔ Nnipa",
    "Kwame\u{301}",
    "نجوم نيما",
    "Black \u{2b50}\u{fe0f}",
    "\u{1f1ec}\u{1f1ed} \u{1f469}\u{1f3ff}\u{200d}\u{1f527}",
  )
  expect tidy(name) == name
}

// Otherwise a fair name could be refused, or break the store's rule and get a 500.
test "what's left of any text is nothing, or a name that can be saved" (
  pieces: List<(Char, Hidden, Gap, Bool)>,
) {
  typed = pieces
    .map(((c, mark, gap, has_gap)) => "{hidden[mark]}{c}{if has_gap { gaps[gap][..] } else { "" }}")
    .join("")
  name = seen_part(typed)
  if name.is_empty() {
    expect not typed.bytes.any(byte => byte.is_digit())
    return
  }

  expect is_plain(name) and not name.is_blank() and name.char_count() <= typed.char_count()
  expect seen_part(name) == name
}
