import calls { Edit }
import unicode
import server/scenarios { anonymous, checkpoint }
import ./account { mailed_code, signed_in }
import ./main { play }
import ./people
import ./stops { details }
import ./teams { founder, team_id }

// One of each kind: a control, a direction mark, a filler, a blank, and so on.
type Hidden = Int where 0 <= it < 13

const hidden: List<Text> = [
  "\u{1}", "\u{7f}", "\u{ad}", "\u{61c}", "\u{200b}", "\u{200e}", "\u{202e}", "\u{2067}",
  "\u{3164}", "\u{feff}", "\u{fff9}", "\u{fffc}", "\u{e0001}",
]

type Gap = Int where 0 <= it < 7

const gaps: List<Text> = [" ", "  ", "\t", "\r\n", "\u{a0}", "\u{2028}", "\u{2800}"]

test "wherever a name is entered, what's saved is just what could be seen of it" (
  first: Hidden,
  second: Hidden,
  third: Hidden,
  edge: Gap,
  gap: Gap,
) with scenarios {
  typed: Text =
    "{hidden[first]}{gaps[edge]}Bla{hidden[second]}ck{gaps[gap]}Stars{hidden[third]}{gaps[edge]}"
  play(() => {
    (admin, since) = (signed_in("admin"), checkpoint())
    anonymous().send(Server.account.join(typed, "bo@example.com", "a-password", none))
    code = mailed_code("bo", since)
    anonymous().send(Server.account.join(typed, "bo@example.com", "a-password", code))
    admin.send(Server.people.invite(typed, "cy@example.com", :rider))
    expect admin.send(Server.people.list()).count(person => person.name == "Black Stars") == 2

    ama = founder("ama", typed)
    expect ama.send(Server.teams.mine())?.name == "Black Stars"
    _ = ama.send(Server.teams.rename(team_id(ama), Edit.of("Black Stars", "Old {typed}")))
    expect ama.send(Server.teams.mine())?.name == "Old Black Stars"

    admin.send(Server.stops.add(details(typed)))
    expect admin.send(Server.stops.list())[0].name == "Black Stars"
    renaming = Edit.of(details("Black Stars"), details("Old {typed}"))
    _ = admin.send(Server.stops.update(1, renaming))
    expect admin.send(Server.stops.list())[0].name == "Old Black Stars"
  })
}

test "a hidden character after a letter is dropped, and an emoji's own are kept" with scenarios {
  play(() => {
    (admin, yaw) = (signed_in("admin"), founder("yaw", "Eag\u{200d}les"))
    admin.send(Server.stops.add(details("Ka\u{200c}soa")))
    expect admin.send(Server.stops.list())[0].name == "Kasoa"
    expect yaw.send(Server.teams.mine())?.name == "Eagles"

    decorated: Name = "Eagles \u{2764}\u{fe0f} \u{1f468}\u{200d}\u{1f469}\u{200d}\u{1f467}"
    _ = yaw.send(Server.teams.rename(team_id(yaw), Edit.of("Eagles", decorated)))
    expect yaw.send(Server.teams.mine())?.name == decorated
  })
}

test "a name that's all there to be seen is kept as it is" {
  name: Name = each(
    "37 Station",
    "Ɔdɔ Nnipa",
    "Kwame\u{301}",
    "نجوم نيما",
    "Black \u{2b50}\u{fe0f}",
    "\u{1f1ec}\u{1f1ed} \u{1f469}\u{1f3ff}\u{200d}\u{1f527}",
  )
  expect tidy(name) == name
}

// Unicode's own lists, and not the code's. A control that's a space counts as a gap.
fn every_hidden_character() -> List<Char> {
  var found = List<Char>()
  for property in ["Default_Ignorable_Code_Point", "Cf", "Cc"] {
    for range in (unicode.property_ranges(property) else panic("it's a property")).chunks(2) {
      for code in range[0]..=range[1] { found.push(Char.of(code) else panic("it's a character")) }
    }
  }

  found.filter(c => not c.is_space())
}

test "no hidden character is kept beside a letter of any script, or passes the store's rule" {
  letter = each("a", "ɔ\u{303}", "7", "#", "\u{645}", "\u{915}\u{94d}", "\u{845b}", "\u{1100}")
  for c in every_hidden_character() {
    for typed in ["{c}{letter}{letter}", "{letter}{c}{letter}", "{letter}{letter}{c}"] {
      expect seen_part(typed) == "{letter}{letter}" and not is_plain(typed)
    }
  }
}

// One of each way that an emoji is put together.
const emoji: List<Str> = [
  "\u{2764}\u{fe0f}",
  "\u{2764}\u{fe0e}",
  "7\u{fe0f}\u{20e3}",
  "\u{1f1ec}\u{1f1ed}",
  "\u{1f468}\u{200d}\u{1f469}\u{200d}\u{1f467}",
  "\u{1f3c3}\u{1f3ff}\u{200d}\u{2640}\u{fe0f}\u{200d}\u{27a1}\u{fe0f}",
  "\u{1f3f3}\u{fe0f}\u{200d}\u{1f308}",
  "\u{1f3f4}\u{200d}\u{2620}\u{fe0f}",
  "\u{1f3f4}\u{e0067}\u{e0062}\u{e0077}\u{e006c}\u{e0073}\u{e007f}",
]

test "an emoji is kept whole, and can't carry a hidden character that isn't its own" {
  whole = emoji[each(0..emoji.size)]
  expect seen_part("a{whole}{whole}b") == "a{whole}{whole}b" and is_plain("a{whole}{whole}b")
  for c in every_hidden_character() {
    // A picture that has neither yet may be told to be drawn in color, or not to be.
    is_its_own = c is '\u{fe0e}' | '\u{fe0f}'
      and (whole.ends_with("\u{1f467}") or whole.ends_with("\u{1f308}"))
    expect seen_part("a{c}{whole}{c}b") == if is_its_own { "a{whole}{c}b" } else { "a{whole}b" }
  }
}

test "tags that spell no flag are dropped" {
  expect seen_part("\u{1f3f4}\u{e0068}\u{e0069}\u{e0064}\u{e0065}\u{e007f}") == "\u{1f3f4}"
}

// Otherwise a fair name could be refused, or break the store's rule and get a 500.
test "what's left of any text is nothing, or a name that can be saved" (
  pieces: List<(Char, Hidden, Gap, Bool)>,
) {
  typed = pieces
    .map(((c, mark, gap, has_gap)) => "{hidden[mark]}{c}{if has_gap { gaps[gap][..] } else { "" }}")
    .join("")
  name = seen_part(typed)
  if name.is_empty() {
    expect not typed.bytes.any(byte => byte.is_digit())
    return
  }

  expect is_plain(name) and not name.is_blank() and name.char_count() <= typed.char_count()
  expect seen_part(name) == name
}

const emoji_parts: List<Str> = [
  "\u{2764}", "\u{1f3f4}", "\u{1f3ff}", "7", "\u{20e3}", "\u{fe0f}", "\u{200d}", "\u{200b}",
  "\u{e0067}\u{e0062}", "\u{e0077}\u{e006c}\u{e0073}", "\u{e007f}", " ",
]

type EmojiPart = Int where 0 <= it < 12

test "so is what's left of the parts of emoji, in any order" (parts: List<EmojiPart>) {
  name = seen_part(parts.map(i => emoji_parts[i]).join(""))
  expect name.is_empty() or (is_plain(name) and seen_part(name) == name)
}
