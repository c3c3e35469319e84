// When two names count as the same, both in the store and in the page's forms.
import unicode

// Names that differ only in case or spacing, as "Korle Bu" and "korlebu" do, have the same key.
// Spacing includes a no-break space, and characters that can't be seen.
pub fn name_key(name: Str) -> Text {
  var bare = ""
  for c in name.chars {
    if not c.is_space() and not unicode.is_default_ignorable(c) { bare.push_char(c) }
  }

  unicode.name_key(bare)
}

test "case and spacing don't make a name different" {
  gap = each(
    "",
    " ",
    "  ",
    "\t",
    "\u{a0}",
    "\u{2003}",
    "\u{202f}",
    "\u{3000}",
    "\u{200b}",
    "\u{ad}",
  )
  expect name_key("{gap}KORLE{gap}bu{gap}") == name_key("Korle Bu")
}

expect name_key("ƆSU") == name_key("ɔsu") and name_key("Ɔsu") != name_key("Osu")

// U+FFFC is what's left of a picture in pasted text.
pub fn is_hidden(c: Char) -> Bool {
  unicode.is_default_ignorable(c) or unicode.category(c) is :control | :format or c == '\u{fffc}'
}

// For matching what's typed with a name, which may have been saved before these were left out.
pub fn without_hidden(text: Str) -> Text { unicode.split_where(text, is_hidden).join("") }
