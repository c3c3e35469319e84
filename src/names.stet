// The names of people, teams and stops are saved with nothing hidden in them, outside an emoji. A
// hidden character could make one name pass for another, turn its line around, or keep anyone from
// typing it.
import calls
import unicode
import ../share/spelling { is_hidden }
import ./records { Name, UserName }

// For a team or a stop.
pub fn tidy(typed: Name) -> Name { Name.of(seen_part(typed)) else fail nothing_seen() }

pub fn tidy_person(typed: UserName) -> UserName {
  UserName.of(seen_part(typed)) else fail nothing_seen()
}

fn nothing_seen() -> calls.CallError {
  calls.invalid("Enter a name that can be seen.", field: "name")
}

// It's never longer than what was typed, but may be empty.
fn seen_part(typed: Str) -> Text {
  unicode.split_where(typed, is_gap).map(seen_word).filter(word => not word.is_empty()).join(" ")
}

fn seen_word(word: Str) -> Text {
  var kept = ""
  for (at, c) in unicode.char_indices(word) {
    if not is_hidden(c) or is_emoji_part(kept, word[at..]) { kept.push_char(c) }
  }

  kept
}

// It's words with one space between them, and no hidden character that isn't part of an emoji.
pub fn is_plain(name: Str) -> Bool {
  for (at, c) in unicode.char_indices(name) {
    if c != ' ' and is_gap(c) { return false }
    if is_hidden(c) and not is_emoji_part(name[..at], name[at..]) { return false }
  }

  name.split(' ').list().all(word => not word.is_empty())
}

// Braille's and music's blanks aren't called spaces, but they're drawn as one.
fn is_gap(c: Char) -> Bool { c.is_space() or c is '\u{2800}' | '\u{1d159}' }

// ## Emoji

// Whether the hidden character that begins `rest` is part of an emoji, when it follows `before`.
fn is_emoji_part(before: Str, rest: Str) -> Bool {
  previous = before.chars.list().last() else return false
  match rest.chars.list()[..] {
    // A keycap, and then the two that say whether a picture is drawn in color.
    ['\u{fe0f}', '\u{20e3}', ..] if previous is '0'..='9' | '#' | '*' => true
    ['\u{fe0e}' | '\u{fe0f}', ..] => is_picture(previous)
    ['\u{200d}', next, ..] => ends_with_picture(before) and is_picture(next)
    else => is_inside_flag(before, rest)
  }
}

const picture_ranges =
  unicode.property_ranges("Extended_Pictographic") else panic("it's a property")

fn is_picture(c: Char) -> Bool {
  picture_ranges.chunks(2).any(range => range[0] <= Int(c) <= range[1])
}

// The picture may be in color, or have a skin tone.
fn ends_with_picture(text: Str) -> Bool {
  (bare, _) = unicode.split_suffix_where(text, c => c is '\u{fe0f}' | '\u{1f3fb}'..='\u{1f3ff}')
  bare.chars.list().last() is some(last) and is_picture(last)
}

// England's, Scotland's and Wales's are each a black flag, and then a code in hidden letters.
const tagged_flags: List<Str> = [
  "\u{1f3f4}\u{e0067}\u{e0062}\u{e0065}\u{e006e}\u{e0067}\u{e007f}",
  "\u{1f3f4}\u{e0067}\u{e0062}\u{e0073}\u{e0063}\u{e0074}\u{e007f}",
  "\u{1f3f4}\u{e0067}\u{e0062}\u{e0077}\u{e006c}\u{e0073}\u{e007f}",
]

fn is_inside_flag(before: Str, rest: Str) -> Bool {
  for flag in tagged_flags {
    for (at, _) in unicode.char_indices(flag) {
      if before.ends_with(flag[..at]) and rest.starts_with(flag[at..]) { return true }
    }
  }

  false
}
