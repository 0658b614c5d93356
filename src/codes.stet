// The codes by which people join a race. They're meant to be read aloud, so they leave out I, O, 0
// and 1. There are over a trillion, which is too many to try.
const alphabet = "ABCDEFGHJKLMNPQRSTUVWXYZ23456789"
const length = 8

pub fn draw() -> Text {
  var code = ""
  for _ in 0..length { code.push_char(Char(alphabet[Random.below(alphabet.size)])) }
  code
}

// Forgives the case, and any spaces or dashes.
pub fn tidy(typed: Str) -> Text { typed.upper_ascii().replace(" ", "").replace("-", "") }

expect tidy(" ab2c-D3ef ") == "AB2CD3EF"
