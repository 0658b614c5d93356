// What players do once a race has started.
import calls
import server/backend { User }
import ../share/game { Move, Turn }
import ./access
import ./race { Race }
import ./state { State }

// `seen_turn` is the turn that the player's screen was showing. Without it, a slide from a screen
// that's behind could be made in a later round, and end somewhere that it hadn't previewed.
export mutation make_move(user: User, edit db: State, id: Text, seen_turn: Turn, move: Move) {
  (race, seat) = access.as_player(db, user, id)
  var game = race.game() else fail calls.invalid("This race hasn't started yet.")
  if move is :slide(_) | :stand | :offer(_, _) and seen_turn != game.turn {
    fail calls.invalid("That turn has already ended. Have another look at the pond.")
  }

  game.play(seat, move) catch refusal { fail calls.invalid(refusal.message) }
  db.races.put(id, Race { ..race, stage: :started(game) })
}
