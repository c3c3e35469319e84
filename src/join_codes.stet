// The codes that let a rider join a team, such as K7QM-2X9D.

// It has no I, O, 0 or 1, which are easy to misread. Its 32 characters divide a byte evenly.
const alphabet = "ABCDEFGHJKLMNPQRSTUVWXYZ23456789"

pub fn random_code() -> Text {
  characters = Random.bytes(8).map(byte => "{Char(alphabet[Int(byte) % 32])}")
  "{characters[..4].join("")}-{characters[4..].join("")}"
}

// Writes a code as it's saved, whatever case, spaces and hyphens it was typed with.
pub fn respelled(typed: Str) -> Text {
  bare = typed.upper_ascii().replace("-", "").words().list().join("")
  start = bare.first_bytes(4)
  "{start}-{bare[start.size..]}"
}

expect respelled(each("K7QM-2X9D", " k7qm 2x9d ", "k7qm2x9d")) == "K7QM-2X9D"

test "every character of a code is drawn from the whole alphabet, and the code can be typed back" {
  codes = List.filled_by(2000, _ => random_code())
  expect Set.of(codes).size == 2000 and codes.all(code => respelled(code) == code)
  for at in [0, 1, 2, 3, 5, 6, 7, 8] { expect Set.of(codes.map(code => code[at])).size == 32 }
}
