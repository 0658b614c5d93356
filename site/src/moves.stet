// How the page sends a move.
import ../../share/game { Move }
import ../../src/races { RaceView }
import ../../src/racing

// The server is told which turn and heat the screen shows, so that it can refuse a stale move.
pub fn send_move(race: RaceView, move: Move) {
  await Server.racing.make_move(race.id, race.game.turn, move, seen_heat: race.heat)
}

pub view MoveButton(race: RaceView, move: Move, children: view(), ...button) {
  <button on.click={await send_move(race, move)} ...>children()</button>
}
