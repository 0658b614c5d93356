// A skater's name, for a place that may have no room for all of it. The styles only ever shorten
// its stem, since the number after that may be all that tells two skaters apart.

// The list of skaters has room for a name of this many characters, and its number.
const longest_whole_name = 20

pub view SkaterName(name: Str, is_viewer: Bool = false) {
  live parts = stem_and_number(name)

  <strong class="name" class.long={@parts.0.char_count() > longest_whole_name} title={name}>
    <span class="stem">{@parts.0}</span>
    if @parts.1 is some(number) { " " <span>{number}</span> }
    if is_viewer { " " <small class="muted">"(you)"</small> }
  </strong>
}

// A race's numbers have one digit. A longer one is someone's own, and could fill any row.
fn stem_and_number(name: Str) -> (Text, Text?) {
  (stem, last) = name.trim().cut_last(' ')
  if last is some(word) and word.bytes is ['(', '0'..='9', ')'] { return (stem, word) }
  (name.trim(), none)
}

test stem_and_number {
  "Ann Lee"         => ("Ann Lee", none)
  "Ann Lee (2)"     => ("Ann Lee", some("(2)"))
  "Ann (2) (3)"     => ("Ann (2)", some("(3)"))
  " Ann (2) "       => ("Ann", some("(2)"))
  "(2)"             => ("(2)", none)
  "Ann (123456789)" => ("Ann (123456789)", none)
}
