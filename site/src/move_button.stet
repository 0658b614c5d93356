import ../../share/game { Move }
import ../../src/races { RaceView }
import ../../src/racing

pub view MoveButton(race: RaceView, move: Move, children: view(), ...button) {
  <button
    on.click={await Server.racing.make_move(race.id, race.game.turn, move, seen_heat: race.heat)}
    ...
  >
    children()
  </button>
}
