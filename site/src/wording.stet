// Phrases that several screens use.
import ../../src/races { RaceView }

pub fn list(names: [Text]) -> Text {
  if names.size < 2 { return names.join("") }
  last = names.size - 1
  "{names[..last].join(", ")} and {names[last]}"
}

expect list(["Ann"]) == "Ann"
expect list(["Ann", "Bo", "Cy"]) == "Ann, Bo and Cy"

pub fn status(race: RaceView) -> Text {
  if not race.has_started { return "Waiting to start" }
  if race.game.is_over() { return "Finished" }

  seat = race.game.turn.seat
  match (seat == race.my_seat, race.game.skaters[seat].is_frozen) {
    (true, false) => "Your turn"
    (true, true) => "You stand still, as agreed"
    (false, false) => "{race.racers[seat].name}'s turn"
    (false, true) => "{race.racers[seat].name} stands still, as agreed"
  }
}
