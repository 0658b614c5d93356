// Getting a race together: hosting it, joining it, setting its flags and starting it.
import calls
import server/backend { After, Tx, User }
import ../share/course { Course, max_skaters, no_room_message }
import ../share/cup { Cup, CupLength }
import ../share/pace { Pace }
import ../share/referee
import ./access
import ./account
import ./codes
import ./penguins
import ./race { Player, Race, Title }
import ./starts { Start }
import ./state { State }

// This keeps one person's home screen, and the work of drawing it, to a sensible size.
const max_open_races = 20

export mutation host(_user: User, title: Title) -> After<NewRace, Text> {
  course = Course.scattered(:mill_pond, Random.below(1_000_000))
  After(NewRace { title, code: codes.draw(), course })
}

data NewRace { title: Title, code: Text, course: Course }

NewRace is backend.Change {
  fn save(self, user: User, edit db: State, edit tx: Tx) -> Text {
    add_race(edit db, edit tx, user, Race(@title, @code, user.id, @course))
  }
}

// Whoever asks first hosts the rematch, and the others join theirs. Returns its id.
export mutation rematch(_user: User, id: Text) -> After<Rematch, Text> {
  After(Rematch { id, code: codes.draw() })
}

pub data Rematch { id: Text, code: Text }

pub Rematch is backend.Change {
  fn save(self, user: User, edit db: State, edit tx: Tx) -> Text {
    (race, _) = access.as_player(db, user, @id)
    if race.rematch_code is some(code) and access.has_rematch(db, race) {
      return join(user, edit db, code)
    }

    next = race.rematch(@code, user.id)
    db.races.put(@id, Race { ..race, rematch_code: @code })
    add_race(edit db, edit tx, user, next)
  }
}

// All that someone can see of a race by knowing its code. `refusal` says why they can't join.
pub data Invitation {
  title: Text,
  host_name: Text,
  skater_count: Int,
  has_joined: Bool,
  refusal: Text? = none,
}

// It tells nothing of the race's pond, deals or chat, or of who the other guests are.
spec fn invitation_to(race: Race, db: State, user: User) -> Invitation {
  has_joined = race.players.has(:person(user.id))
  Invitation {
    title: race.title,
    host_name: db.names.row(race.host_id) else "",
    skater_count: race.players.size,
    has_joined,
    refusal: match race.stage {
      _ if race.removed_ids.has(user.id) => "The host has removed you from this race."
      :started(_) if not has_joined => "This race has already started."
      :lobby(_) if not has_joined and race.players.size == 6 => "This race is full."
      else => none
    },
  }
}

export query invitation(user: User, db: State, code: Text) -> Invitation {
  claim if succeeds {
    access.by_code(db, code) returns found and result == invitation_to(found.1, db, user)
  }

  (_, race) = access.by_code(db, code)
  var shown = Invitation {
    title: race.title,
    host_name: account.name_of(db, race.host_id),
    skater_count: race.players.size,
    has_joined: race.seat_of(user.id) is not none,
  }

  if not shown.has_joined {
    {
      race.check_not_removed(user.id)
      race.check_has_room()
    } catch refusal {
      shown.refusal = refusal.message
    }
  }

  shown
}

// Returns the race's id, even to someone who had already joined.
export mutation join(user: User, edit db: State, code: Text) -> Text {
  // A code gets someone a seat in its own race, and in no other.
  claim if succeeds {
    db.races.row(result) is some(joined)
      and joined.code == codes.tidy(code)
      and joined.players.has(:person(user.id))
  }

  claim if succeeds {
    every other: Text {
      other == result or db.races.row(other) == (old db).races.row(other)
    }
  }

  var (id, race) = access.by_code(db, code)
  if race.seat_of(user.id) is none {
    race.check_not_removed(user.id)  // Making room for another race wouldn't help them.
    check_can_enter(db, user)
    race.add_player(:person(user.id))
    db.races.put(id, race)
  }

  id
}

export mutation leave(user: User, edit db: State, id: Text) {
  var (race, _) = access.as_player(db, user, id)
  race.remove_player(:person(user.id))
  db.races.put(id, race)
}

export mutation add_penguin(user: User, edit db: State, id: Text) {
  var race = access.as_host(db, user, id)
  race.add_player(penguins.newcomer(race))
  db.races.put(id, race)
}

export mutation remove_player(user: User, edit db: State, id: Text, player: Player) {
  var race = access.as_host(db, user, id)
  race.expel(player)
  db.races.put(id, race)
}

export mutation set_course(user: User, edit db: State, id: Text, course: Course) {
  race = access.as_host(db, user, id)
  race.check_not_started()
  if not course.has_room_for_flags() { fail calls.invalid(no_room_message) }

  db.races.put(id, Race { ..race, stage: :lobby(course) })
}

export mutation set_pace(user: User, edit db: State, id: Text, pace: Pace) {
  race = access.as_host(db, user, id)
  race.check_not_started()
  db.races.put(id, Race { ..race, pace })
}

// With no length, it's a single race.
export mutation set_cup(user: User, edit db: State, id: Text, length: CupLength?) {
  race = access.as_host(db, user, id)
  race.check_not_started()
  db.races.put(id, Race { ..race, cup: length.map(it => Cup { length: it }) })
}

export mutation start(user: User, edit db: State, edit tx: Tx, id: Text) {
  // Nothing but going past 100 starts of their own in 24 hours stops the host of a race that's
  // ready.
  claim if (old db).races.row(id) is some(ready)
      and ready.host_id == user.id
      and ready.players.has(:person(user.id))
      and ready.players.size >= 2
      and ready.stage is :lobby(course)
      and referee.is_fit_course(course) {
    succeeds
      == (((old db).starts.row(user.id) else []).count(it => tx.now < it.at + 24h)
          + (ready.cup?.length else 1)
        <= 100)
  }

  var race = access.as_host(db, user, id)
  race.start(tx.now)
  earlier = db.starts.get(user.id) else []
  first = Start { race_id: id, at: tx.now }
  db.starts.put(user.id, starts.with_another(earlier, first, heats: race.heat_count()))
  db.races.put(id, race)
}

export mutation cancel(user: User, edit db: State, id: Text) {
  access.as_host(db, user, id).check_not_started()
  db.races.remove(id)
  _ = db.messages.remove_range(:under(id))
}

fn add_race(edit db: State, edit tx: Tx, user: User, take race: Race) -> Text {
  check_can_enter(db, user)
  id = tx.new_id()
  db.races.insert(id, race)
  id
}

fn check_can_enter(db: State, user: User) {
  if db.races.count_by(it => it.open, user.id) >= max_open_races {
    fail calls.invalid("You're in {max_open_races} races already. Finish or leave one first.")
  }
}
