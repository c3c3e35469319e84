// How a search for a link works, both on the server and in the page's queue.
import text_search

// Punctuation only parts the words, so "Osu – La" and "la-osu" are the same search.
pub fn words_in(typed: Str) -> List<Text> {
  var words = Set<Text>(), word = ""
  for c in "{text_search.fold(typed)} ".chars {
    if c > '\u{7f}' or c is 'a'..='z' | '0'..='9' {
      word.push_char(c)
    } else if not word.is_empty() {
      _ = words.add(replace(edit word, ""))
    }
  }

  words.keys()
}

// Whether each word is somewhere in one of the names, whatever their case and accents.
pub fn has_all(names: [Str], words: [Text]) -> Bool {
  if words.is_empty() { return true }
  folded = text_search.fold(names.join(" "))
  words.all(word => folded.contains(word))
}
