// Who may see and do what. Queries and mutations get their races from these functions, and don't
// test the user themselves.
import calls
import server/backend { User }
import server/private_rows
import ../share/course { Seat }
import ./codes
import ./race { Race }
import ./state { Message, State }

// Returns a race that the user is in, and their seat. Anyone else can't tell that it exists.
pub fn as_player(db: State, user: User, id: Str) -> (Race, Seat) {
  claim if succeeds { result.0.players.get(result.1) == :person(user.id) }

  if db.races.get(id) is some(race) and race.seat_of(user.id) is some(seat) { return (race, seat) }
  fail no_such_race()
}

pub fn no_such_race() -> calls.CallError {
  calls.not_found("You aren't in this race, or it has been called off.")
}

pub fn as_host(db: State, user: User, id: Str) -> Race {
  (race, _) = as_player(db, user, id)
  if race.host_id != user.id { fail calls.forbidden("Only the host can do that.") }
  race
}

pub fn open_race_ids(db: State, user: User) -> List<Text> {
  db.races.all_with_key(it => it.open, user.id).reversed().keys()
}

pub fn finished_race_ids(db: State, user: User, limit: Size) -> List<Text> {
  db.races.all_by(it => it.finished).under(user.id).reversed().limit(limit).keys()
}

// A rematch that its host has called off doesn't count.
pub fn has_rematch(db: State, race: Race) -> Bool {
  race.rematch_code is some(code) and db.races.count_by(it => it.code, code) > 0
}

// Knowing a race's code is the invitation. Returns the race's id too.
pub fn by_code(db: State, code: Str) -> (Text, Race) {
  claim if succeeds {
    db.races.row(result.0) == result.1 and result.1.code == codes.tidy(code)
  }

  db.races.find(it => it.code, codes.tidy(code))
    else fail calls.not_found("No race has that code. Check it with your host.")
}

// Returns a race's chat, with each message's id.
pub fn messages(db: State, user: User, id: Str) -> List<(Text, Message)> {
  claim if succeeds {
    db.races.row(id) is some(race) and race.players.has(:person(user.id))
  }

  claim before private_rows.read_as(owner) {
    owner == id and db.races.row(id) is some(race) and race.players.has(:person(user.id))
  }

  _ = as_player(db, user, id)
  reader = private_rows.read_as(id)
  db.messages.all().under(id).map(row => {
    stored = row.value()
    (row.key().1, copy (stored.read(reader) else panic("a message is kept under its own race")))
  })
}
