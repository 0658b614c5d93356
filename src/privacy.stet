// Proves that a race is hidden from anyone who isn't in it, whatever their role. Nothing calls this
// code. When you add an export that takes a race's id, add it to `Call`.
import calls { CallError }
import server/backend { Tx, User }
import ../share/course { Course }
import ../share/cup { CupLength }
import ../share/game { Move, Turn }
import ../share/pace { Pace }
import ./access
import ./chat { MessageText }
import ./lobby
import ./race { Player, Race }
import ./races
import ./racing
import ./state { State }

pub type Call =
  | view
  | recent_events
  | lines
  | say(MessageText)
  | make_move(seen_turn: Turn, move: Move, seen_heat: Int)
  | ready(seen_heat: Int)
  | rematch(code: Text)
  | leave
  | add_penguin
  | remove_player(Player)
  | set_course(Course)
  | set_pace(Pace)
  | set_cup(CupLength?)
  | start
  | cancel

type Outcome<T, E> = replied(T) | refused(E)

fn make_call(user: User, edit db: State, edit tx: Tx, id: Text, call: Call) {
  match call {
    :view => { _ = races.one(user, db, id) }
    :recent_events => { _ = races.recent_events(user, db, id) }
    :lines => { _ = chat.lines(user, db, id) }
    :say(text) => chat.say(user, edit db, edit tx, id, text)
    :make_move(seen_turn, move, seen_heat) =>
      racing.make_move(user, edit db, edit tx, id, seen_turn, move, seen_heat: seen_heat)
    :ready(seen_heat) => racing.ready(user, edit db, edit tx, id, seen_heat)
    :rematch(code) => { _ = lobby.Rematch { id, code }.save(user, edit db, edit tx) }
    :leave => lobby.leave(user, edit db, id)
    :add_penguin => lobby.add_penguin(user, edit db, id)
    :remove_player(player) => lobby.remove_player(user, edit db, id, player)
    :set_course(course) => lobby.set_course(user, edit db, id, course)
    :set_pace(pace) => lobby.set_pace(user, edit db, id, pace)
    :set_cup(length) => lobby.set_cup(user, edit db, id, length)
    :start => lobby.start(user, edit db, edit tx, id)
    :cancel => lobby.cancel(user, edit db, id)
  }
}

fn outcome<T, E>(call: fn() -> T fails E) -> Outcome<T, E> {
  :replied(call() catch refusal { return :refused(refusal) })
}

// This doesn't ask access.stet, or a mistake there would change the rule along with the code.
fn is_in(race: Race?, user: User) -> Bool {
  race is some(found) and found.players.has(:person(user.id))
}

// Whatever an outsider asks of a race, and whether or not it exists, they get one fixed refusal.
pub fn outsider_is_refused(
  edit db: State,
  edit tx: Tx,
  user: User,
  id: Text,
  call: Call,
) -> ProofOnly<Bool> fails nothing {
  claim result

  if is_in(db.races.get(id), user) { return proof_only(true) }
  make_call(user, edit db, edit tx, id, call) catch refusal {
    return proof_only(refusal is CallError(shown) and identical(shown, access.no_such_race()))
  }

  proof_only(false)
}

// Someone whom the host has removed is such an outsider, and the race's code doesn't let them in.
pub fn removed_guest_is_refused(edit db: State, user: User, id: Text, code: Text) -> ProofOnly<Bool>
    fails nothing {
  claim result

  race = db.races.get(id) else return proof_only(true)
  if not race.removed_ids.has(user.id) { return proof_only(true) }
  if is_in(race, user) { return proof_only(false) }
  joined_id = lobby.join(user, edit db, code) catch _ { return proof_only(true) }
  proof_only(joined_id != id)
}

// The lists and the chat walk tables, so they have claims of their own about what they show. These
// two prove that nothing in someone else's race changes what a user is shown of theirs.
pub fn hidden_race_changes_no_view(
  edit db: State,
  user: User,
  id: Text,
  hidden_id: Text,
  changed: Race,
) -> ProofOnly<Bool> fails nothing {
  claim result

  if not is_hidden_change(db.races.get(hidden_id), changed, user) { return proof_only(true) }
  before = outcome(() => races.one(user, db, id))
  db.races.put(hidden_id, changed)
  after = outcome(() => races.one(user, db, id))
  proof_only(identical(before, after))
}

pub fn hidden_race_changes_no_events(
  edit db: State,
  user: User,
  id: Text,
  hidden_id: Text,
  changed: Race,
) -> ProofOnly<Bool> fails nothing {
  claim result

  if not is_hidden_change(db.races.get(hidden_id), changed, user) { return proof_only(true) }
  before = outcome(() => races.recent_events(user, db, id))
  db.races.put(hidden_id, changed)
  after = outcome(() => races.recent_events(user, db, id))
  proof_only(identical(before, after))
}

// The code has to stay, since a race's players are told whether its rematch exists.
fn is_hidden_change(before: Race?, after: Race, user: User) -> Bool {
  not is_in(before, user) and not is_in(after, user) and before?.code == after.code
}
