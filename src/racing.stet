// What players do once a race has started.
import calls
import server/backend { Now, Tx, User }
import ../share/game { Move, Turn }
import ./access
import ./state { State }

// `seen_turn` is the turn that the player's screen was showing. Without it, a slide from a screen
// that's behind could be made in a later round, and end somewhere that it hadn't previewed.
export mutation make_move(
  user: User,
  edit db: State,
  edit tx: Tx,
  id: Text,
  seen_turn: Turn,
  move: Move,
) {
  var (race, seat) = access.as_player(db, user, id)
  is_in_time = race.is_turn_open(seen_turn, tx.now)

  // The game's own refusals say more, so they come first. Failing afterward saves nothing.
  race.play(seat, move, tx.now)
  if not is_in_time and move is :slide(_) | :stand | :offer(_, _) {
    fail calls.invalid("That turn has already ended. Have another look at the pond.")
  }

  db.races.put(id, race)
}

export query time(_user: User, now: Now) -> Moment { now }
