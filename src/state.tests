// These tests break each rule in `State.rules` on purpose. The mutations never do, so nothing else
// would notice if a rule were weakened or removed.
import ./lobby { duck_pond }

// Returns the name of the first rule that this edit would break, or "" if it's allowed.
fn broken_by(user_id: Str, role: Int = 0, make_edit: fn(edit State)) -> Text {
  before = State {}
  var after = copy before, tx = saved_state.fake_tx(user_id, Moment.epoch(), role)
  make_edit(edit after)
  saved_state.run_rules(before, after, edit tx)
  if tx.broken_rule is some(rule) { "{rule.text()}" } else { "" }
}

test "only staff can set someone else's name" {
  expect broken_by("ann", db => db.names.put("ann", "Ann")) == ""
  expect broken_by("bo", db => db.names.put("ann", "Ann")).contains("only staff")
  expect broken_by("bo", Role.staff.rank(), db => db.names.put("ann", "Ann")) == ""
}

test "nobody hosts a race in someone else's name" {
  anns = Race("Cup", "CODE", "ann", duck_pond("D4"))
  expect broken_by("ann", db => db.races.put("1", anns)) == ""
  expect broken_by("bo", db => db.races.put("1", anns)).contains("nobody hosts")
}
