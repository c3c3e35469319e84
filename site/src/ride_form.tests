import unicode
import ../../share/position { Position }
import ../../src/records

// Names that are made of these are easily taken for each other.
const syllables: List<Str> = [
  "La",
  "Lá",
  "La\u{301}",
  "Là",
  "Ɔ",
  "O",
  "Ɔ\u{303}",
  "su",
  "ß",
  "ss",
  " la",
  "-La",
  ".",
  "Ɫa",
]

type Syllable = Int where 0 <= it < 14

// As in the store, a name that's listed already is left out.
fn listing(names: [Text]) -> List<Stop> {
  var listed = List<Stop>()
  for typed in names {
    name = records.Name.of(Text(typed.trim())) else continue
    if listed.any(stop => name_key(stop.name) == name_key(name)) { continue }
    position = Position { latitude: 5.6, longitude: -0.2 }
    listed.push(Stop { id: listed.size + 1, name, position, is_retired: false })
  }

  listed
}

fn offered_for(all_stops: [Stop], typed: Str) -> List<Stop> {
  suggestions(all_stops, typed, stop_named(all_stops, typed))
}

test "on any list, a stop is offered first, and once, for its whole name in any case" (
  drawn: List<(Syllable, Syllable?)>,
) {
  all_stops = listing(drawn.map(((a, b)) => "{syllables[a]}{b.map(i => syllables[i]) else ""}"))
  for stop in all_stops {
    for typed in [
      unicode.nfc(unicode.lower(stop.name)),
      "{unicode.nfd(unicode.upper(stop.name))} ",
    ] {
      offered = offered_for(all_stops, typed)
      expect offered[0] == stop and offered.count(it => it == stop) == 1
    }
  }
}
