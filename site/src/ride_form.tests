import unicode
import ../../share/position { Position }
import ../../share/searching
import ../../src/records

// Names that are made of these are easily taken for each other.
const syllables: List<Str> = [
  "La",
  "Lá",
  "La\u{301}",
  "Là",
  "Ɔ",
  "O",
  "Ɔ\u{303}",
  "su",
  "ß",
  "ss",
  " la",
  "-La",
  ".",
  "Ɫa",
]

type Syllable = Int where 0 <= it < 14

// As in the store, a name that's listed already is left out.
fn listing(names: [Text]) -> List<Stop> {
  var listed = List<Stop>()
  for typed in names {
    name = records.Name.of(Text(typed.trim())) else continue
    if listed.any(stop => name_key(stop.name) == name_key(name)) { continue }
    position = Position { latitude: 5.6, longitude: -0.2 }
    listed.push(Stop { id: listed.size + 1, name, position, is_retired: false })
  }

  listed
}

fn offered_for(all_stops: [Stop], typed: Str) -> List<Stop> {
  suggestions(all_stops, typed, stop_named(all_stops, typed))
}

test "on any list, a stop is offered first, and once, for its whole name in any case" (
  drawn: List<(Syllable, Syllable?)>,
) {
  all_stops = listing(drawn.map(((a, b)) => "{syllables[a]}{b.map(i => syllables[i]) else ""}"))
  for stop in all_stops {
    for typed in [
      unicode.nfc(unicode.lower(stop.name)),
      "{unicode.nfd(unicode.upper(stop.name))} ",
    ] {
      offered = offered_for(all_stops, typed)
      expect offered[0] == stop and offered.count(it => it == stop) == 1
    }
  }
}

// ## Punctuation

const marks: List<Str> = [
  "", ".", "'", "’", "´", "&", "-", "–", "/", "(", ",", "…", "·", "«", "¿", "、", "،",
]

type Mark = Int where 0 <= it < 17
type PieceCount = Int where 1 <= it <= 4

// A syllable, with the punctuation that follows it in the name and in what's typed.
data Piece { syllable: Syllable, in_name: Mark, in_typed: Mark, ends_word: Bool }

fn spelled(pieces: [Piece], mark_of: fn(Piece) -> Mark) -> Text {
  pieces
    .map(it => "{syllables[it.syllable]}{marks[mark_of(it)]}{if it.ends_word { " " } else { "" }}")
    .join("")
}

// Whether the forms offer a stop of this name, and whether the searches find it.
fn finds(name: Text, typed: Str) -> (Bool, Bool) {
  (
    not offered_for(listing([name]), typed).is_empty(),
    searching.has_all([name], searching.words_in(typed)),
  )
}

test "a stop is found by its letters, whatever punctuation either side has" (
  pieces: [Piece; 4],
  count: PieceCount,
) {
  name: Text = "Ka{spelled(pieces, it => it.in_name)}"
  typed: Text = "ka{spelled(pieces[..count], it => it.in_typed)}"
  expect finds(name, typed) == (true, true)
  expect finds(name, "{typed}z") == (false, false)
}

test "any stretch of a name finds it, even one that's all punctuation" (pieces: [Piece; 3]) {
  name = Text("Ka{spelled(pieces, it => it.in_name)}".trim())
  chars = name.chars.map(c => "{c}")
  for start in 0..chars.size {
    for end in start..=chars.size {
      expect finds(name, chars[start..end].join("")) == (true, true)
    }
  }
}

test "a name that's typed in full comes first, then exact matches, and then looser ones" {
  names: List<Text> = ["Old St. John", "St. John's", "St Johns Annex", "West Johnson", "John St"]
  offered = offered_for(listing(names), "St Johns").map(stop => Text(stop.name))
  expect offered == ["St. John's", "St Johns Annex", "West Johnson"]
  expect offered_for(listing(["Accra Mall", "A&C Mall"]), each("&", "A&")).first()?.name
    == "A&C Mall"
}

test "an old name and a new one that look the same are each reached by their own spelling" {
  all_stops = listing(["Tu\u{600}du", "Tudu"])
  for stop in all_stops { expect stop_named(all_stops, stop.name) == stop }
}
