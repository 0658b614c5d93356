// The number that tells namesakes apart, as in "Ann (2)". An account's own name can end in the same
// way, and nothing records which is which. So the number is read back out of the name, in two ways
// that differ on purpose.

pub fn numbered(stem: Str, number: Int) -> Text { "{stem} ({number})" }

fn number_in(word: Str) -> Int? { word.strip_prefix("(")?.strip_suffix(")")?.parse_digits(10) }

// This is for a tag on the pond, which is squeezed to fit. So it takes any digits, and goes by
// their value.
pub fn first_word_and_number(name: Str) -> (Str, Int?) {
  (first, rest) = name.trim().cut(' ')
  (first, number_in((rest else "").words().list().last() else ""))
}

test first_word_and_number {
  "Ann Lee"        => ("Ann", none)
  "Ann Lee (2)"    => ("Ann", some(2))
  "Ann Lee\t(2)"   => ("Ann", some(2))
  "(2)"            => ("(2)", none)
  "Bo Peep (12)"   => ("Bo", some(12))
  "Cy Young (007)" => ("Cy", some(7))
}

// This is for a list, which never shortens the number. So it takes only one digit, as a race's own
// numbers have, since a longer one could fill any row.
pub fn stem_and_number(name: Str) -> (Text, Text?) {
  (stem, last) = name.trim().cut_last(' ')
  if last is some(word) and word.size == "(2)".size and number_in(word) is not none {
    return (stem, word)
  }

  (name.trim(), none)
}

test stem_and_number {
  "Ann Lee"         => ("Ann Lee", none)
  "Ann Lee (2)"     => ("Ann Lee", some("(2)"))
  "Ann Lee\t(2)"    => ("Ann Lee\t(2)", none)
  "Ann (2) (3)"     => ("Ann (2)", some("(3)"))
  " Ann (2) "       => ("Ann", some("(2)"))
  "(2)"             => ("(2)", none)
  "Ann (x)"         => ("Ann (x)", none)
  "Ann (12)"        => ("Ann (12)", none)
  "Ann (123456789)" => ("Ann (123456789)", none)
}
