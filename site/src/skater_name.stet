// A skater's name, for a place that may have no room for all of it. The styles only ever shorten
// its stem, since the number after that may be all that tells two skaters apart.
import ../../share/namesakes { stem_and_number }

// The list of skaters has room for a name of this many characters, and its number.
const longest_whole_name = 20

pub view SkaterName(name: Str, is_viewer: Bool = false) {
  live parts = stem_and_number(name)

  <strong class="name" class.long={@parts.0.char_count() > longest_whole_name} title={name}>
    <span class="stem">{@parts.0}</span>
    if @parts.1 is some(number) { " " <span>{number}</span> }
    if is_viewer { " " <small class="muted">"(you)"</small> }
  </strong>
}
