// In these the host is last, as in a race.
fn shown(own: [Text]) -> List<Text> { told_apart(own, own.size - 1) }

test shown {
  ["Ann"]                             => ["Ann"]
  ["Bo", "ann", "Ann"]                => ["Bo", "ann (2)", "Ann"]
  ["Ann (2)", "Ann", "Ann"]           => ["Ann (2)", "Ann (3)", "Ann"]
  ["Ann", "Ann (2)", "Ann"]           => ["Ann (2)", "Ann (2) (2)", "Ann"]
  ["Ann (3)", "Ann", "Ann", "Ann"]    => ["Ann (3)", "Ann (2)", "Ann (4)", "Ann"]
  ["Ann", "Ann", "ANN (2)"]           => ["Ann", "Ann (3)", "ANN (2)"]
  [" Ann ", "Ann\u{a0}", "Ann"]       => ["Ann (2)", "Ann (3)", "Ann"]
  ["Ann", "Ann  (2)", "Ann"]          => ["Ann (2)", "Ann  (2) (2)", "Ann"]
  ["ÉVA", "E\u{301}va", "Eva", "éva"] => ["ÉVA (2)", "E\u{301}va (3)", "Eva", "éva"]
  ["A", "A", "A", "A", "A", "A"]      => ["A (2)", "A (3)", "A (4)", "A (5)", "A (6)", "A"]
}

// There are few of these, so that they often clash.
table Sample | text: Str {
  ann        | "Ann"
  padded     | " ANN "
  second     | "ann (2)"
  third      | "Ann (3)"
  twice      | "Ann (2) (2)"
  bo         | "Bo"
}

type Guests = List<Sample> where it.size <= 5

// This follows the words in NOTES.md, with the host first.
fn model(in_order: [Text]) -> List<Text> {
  var given = List<Text>()
  for name in in_order {
    choices = [name] + [2, 3, 4, 5, 6].map(number => "{name.trim()} ({number})")
    taken = given.map(other => other.trim().lower_ascii())
    given.push(choices.filter(choice => not taken.has(choice.trim().lower_ascii()))[0])
  }

  given
}

test "names are numbered as a plain model does it" (host: Sample, guests: Guests) {
  (host_name, guest_names) = (Text(host.text), guests.map(guest => Text(guest.text)))
  expected = model([host_name] + guest_names)
  expect shown(guest_names + [host_name]) == expected[1..] + [expected[0]]
}

test tags {
  ["Bo Peep", "Bartholomew"]                 => ["Bo", "Bartholome"]
  ["Bartholomew Lee (2)", "Bartholomew Lee"] => ["Bartholome (2)", "Bartholome"]
  ["Ann (2)", "Ann (3)", "Ann"]              => ["Ann (2)", "Ann (3)", "Ann"]
  ["Ann (2)", "Ann (2) (2)", "Ann"]          => ["Ann (2)", "Ann (2) (2)", "Ann"]
  ["Ann Lee", "Bo Peep", "ann Wu"]           => ["Ann Lee", "Bo", "ann Wu"]
  ["Ann (you)", "(2)", "(2) (2)"]            => ["Ann", "(2)", "(2) (2)"]
}
