// Getting a race together: hosting it, joining it, setting its flags and starting it.
import calls
import server/backend { After, Tx, User }
import ../share/course { Course, max_skaters }
import ../share/game { Game }
import ./access
import ./codes
import ./race { Player, Race, Title }
import ./state { State }

// This keeps one person's home screen, and the work of drawing it, to a sensible size.
const max_open_races = 20

export mutation host(_user: User, title: Title) -> After<NewRace, Text> {
  course = Course.scattered(:mill_pond, Random.below(1_000_000))
  After(NewRace { title, code: codes.draw(), course })
}

data NewRace { title: Title, code: Text, course: Course }

NewRace is backend.Change {
  fn save(self, user: User, edit db: State, edit tx: Tx) -> Text {
    check_can_enter(db, user)
    id = tx.new_id()
    db.races.insert(id, Race(@title, @code, user.id, @course))
    id
  }
}

// Returns the race's id, even to someone who had already joined.
export mutation join(user: User, edit db: State, code: Text) -> Text {
  var (id, race) = access.by_code(db, code)
  if race.seat_of(user.id) is none {
    check_can_enter(db, user)
    seat_player(edit race, :person(user.id))
    db.races.put(id, race)
  }

  id
}

export mutation leave(user: User, edit db: State, id: Text) {
  var race = access.as_guest(db, user, id)
  check_not_started(race)
  race.remove_player(:person(user.id))
  db.races.put(id, race)
}

export mutation remove_player(user: User, edit db: State, id: Text, player: Player) {
  var race = access.as_host(db, user, id)
  check_not_started(race)
  if player == :person(race.host_id) { fail calls.invalid("A race needs its host.") }
  race.remove_player(player)
  db.races.put(id, race)
}

export mutation set_course(user: User, edit db: State, id: Text, course: Course) {
  race = access.as_host(db, user, id)
  check_not_started(race)
  if not course.has_room_for_flags() {
    fail calls.invalid("Each flag needs its own square of ice, where nobody starts.")
  }

  db.races.put(id, Race { ..race, stage: :lobby(course) })
}

export mutation start(user: User, edit db: State, id: Text) {
  race = access.as_host(db, user, id)
  :lobby(course) = race.stage else fail already_started()
  if race.players.size < 2 { fail calls.invalid("A race needs at least two skaters.") }
  if course.problem() is some(problem) { fail calls.invalid(problem) }
  db.races.put(id, Race { ..race, stage: :started(Game(course, race.players.size)) })
}

export mutation cancel(user: User, edit db: State, id: Text) {
  check_not_started(access.as_host(db, user, id))
  db.races.remove(id)
}

fn seat_player(edit race: Race, player: Player) {
  check_not_started(race)
  if race.players.size == max_skaters { fail calls.invalid("This race is full.") }
  race.add_player(player)
}

fn check_can_enter(db: State, user: User) {
  if db.races.count_by(it => it.open, user.id) >= max_open_races {
    fail calls.invalid("You're in {max_open_races} races already. Finish or leave one first.")
  }
}

fn check_not_started(race: Race) {
  if race.stage is :started(_) { fail already_started() }
}

fn already_started() -> calls.CallError { calls.invalid("This race has already started.") }
