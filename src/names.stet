// What a race calls its skaters, so that no two of them are shown under one name.
import unicode
import ../share/namesakes { first_word_and_number, numbered }

// A browser shows a run of spaces as one, so those can't tell two names apart either.
fn key_of(name: Str) -> Text { unicode.name_key(name.words().list().join(" ")) }

spec fn is_same(a: Str, b: Str) -> Bool { key_of(a) == key_of(b) }

pub spec fn all_differ(names: [Text]) -> Bool {
  every i in 0..names.size {
    every j in 0..names.size { i == j or not is_same(names[i], names[j]) }
  }
}

// Takes the skaters' own names, by seat, and returns the ones to show.
pub fn told_apart(own: [Text], host_seat: Int) -> List<Text> {
  require 0 <= host_seat < own.size
  claim result.size == own.size and all_differ(result)

  // A name only changes if the host, or someone in an earlier seat, is shown under it.
  claim result[host_seat] == own[host_seat]
  claim every seat in 0..own.size {
    result[seat] == own[seat]
      or is_same(own[seat], own[host_seat])
      or any earlier in 0..seat { is_same(own[seat], result[earlier]) }
  }

  var shown = List<Text>(), taken: List<Text> = [key_of(own[host_seat])]
  for seat, name in own {
    invariant shown.size == seat and all_differ(shown)
    invariant taken == [key_of(own[host_seat])] + shown.map(it => key_of(it))
    invariant every i in 0..seat {
      if i == host_seat { shown[i] == own[i] } else { not is_same(shown[i], own[host_seat]) }
    }

    invariant every i in 0..seat {
      shown[i] == own[i]
        or is_same(own[i], own[host_seat])
        or any earlier in 0..i { is_same(own[i], shown[earlier]) }
    }

    given = if seat == host_seat { name } else { first_free(name, taken) }
    taken.push(key_of(given))
    shown.push(given)
  }

  shown
}

fn first_free(name: Str, taken_keys: [Text]) -> Text {
  claim not taken_keys.has(key_of(result))
  claim result == name or taken_keys.has(key_of(name))

  var candidate = Text(name), number = 1
  while taken_keys.has(key_of(candidate)) {
    number += 1
    candidate = numbered(unicode.trim(name), number)
  }

  candidate
}

// Returns the tag to draw under each skater on the pond, given the names that they're shown under.
pub fn tags(shown: [Text]) -> List<Text> {
  claim result.size == shown.size
  claim if all_differ(shown) { all_differ(result) }

  short = shown.map(name => shortened(name))
  (short_keys, whole_keys) = (short.map(tag => key_of(tag)), shown.map(name => key_of(name)))
  List.filled_by(shown.size, seat => {
    if could_be_another(seat, short_keys, whole_keys) { shown[seat] } else { short[seat] }
  })
}

fn could_be_another(seat: Int, short_keys: [Text], whole_keys: [Text]) -> Bool {
  for other in 0..whole_keys.size {
    if other == seat { continue }
    if short_keys[seat] == short_keys[other] or short_keys[seat] == whole_keys[other] {
      return true
    }
  }

  false
}

// The start of the first word, and the number at the end if there is one.
fn shortened(name: Str) -> Text {
  (word, number) = first_word_and_number(name)
  start = word.first_bytes(10)
  if number is some(it) { numbered(start, it) } else { start }
}
