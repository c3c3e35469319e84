// How what's typed is matched with names, both on the server and in the page.
import text_search
import unicode
import ./spelling

// Punctuation only parts the words, so "Osu – La" and "la-osu" are the same search.
pub fn words_in(typed: Str) -> List<Text> {
  folded = text_search.fold(typed)
  words = unicode.split_where(folded, c => c == ' ' or is_ignored(c))
  Set.of(words.filter(word => not word.is_empty()).map(word => Text(word))).keys()
}

// Whether each word is somewhere in one of the names, whatever their case, accents and punctuation.
pub fn has_all(names: [Str], words: [Text]) -> Bool {
  if words.is_empty() { return true }
  searched = simplified(names.join(" "))
  words.all(word => searched.contains(word))
}

// "St. John's" gives "stjohns".
pub fn run_together(text: Str) -> Text { simplified(text).replace(" ", "") }

fn simplified(text: Str) -> Text {
  var kept = ""
  for c in text_search.fold(text).chars {
    if not is_ignored(c) { kept.push_char(c) }
  }

  kept
}

// That's punctuation and hidden characters. Some keyboards give an acute accent for an apostrophe.
fn is_ignored(c: Char) -> Bool {
  if c <= '\u{7f}' { return c is not ('a'..='z' | '0'..='9' | ' ') }
  c == '´' or unicode.category(c).label.starts_with("P") or spelling.is_hidden(c)
}
