// The names of people, teams and stops are saved with nothing hidden in them. A hidden character
// could make one name pass for another, turn its line around, or keep anyone from typing it.
import calls
import unicode
import ./records { Name, UserName }

// For a team or a stop.
pub fn tidy(typed: Name) -> Name { Name.of(seen_part(typed)) else fail nothing_seen() }

pub fn tidy_person(typed: UserName) -> UserName {
  UserName.of(seen_part(typed)) else fail nothing_seen()
}

fn nothing_seen() -> calls.CallError {
  calls.invalid("Enter a name that can be seen.", field: "name")
}

// It's never longer than what was typed, but may be empty.
fn seen_part(typed: Str) -> Text {
  unicode.split_where(typed, is_gap)
    .map(word => shown_characters(word).filter(is_seen).join(""))
    .filter(word => not word.is_empty())
    .join(" ")
}

// It's words with one space between them, and every character of theirs can be seen. An emoji may
// still have the joiners that it's made with.
pub fn is_plain(name: Str) -> Bool {
  name.split(' ').list().all(word => not word.is_empty() and shown_characters(word).all(is_seen))
}

fn shown_characters(word: Str) -> List<Str> { unicode.graphemes(word).list() }

fn is_seen(character: Str) -> Bool {
  for c in character.chars {
    if not is_gap(c) and not is_hidden(c) { return true }
  }

  false
}

// Braille's and music's blanks aren't called spaces, but they're drawn as one.
fn is_gap(c: Char) -> Bool { c.is_space() or c is '\u{2800}' | '\u{1d159}' }

// U+FFFC is what's left of a picture in pasted text.
fn is_hidden(c: Char) -> Bool {
  unicode.is_default_ignorable(c) or unicode.category(c) is :control | :format or c == '\u{fffc}'
}
