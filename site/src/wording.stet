// Phrases that several screens use.
import ../../share/cup { Cup }
import ../../src/races { RaceView, Racer }
import ./progress

pub fn coins(count: Int) -> Text { count.with_noun("coin", "coins") }

pub fn list(names: [Text]) -> Text {
  if names.size < 2 { return names.join("") }
  last = names.size - 1
  "{names[..last].join(", ")} and {names[last]}"
}

expect list(["Ann"]) == "Ann"
expect list(["Ann", "Bo", "Cy"]) == "Ann, Bo and Cy"

pub fn kind(race: RaceView) -> Str {
  if race.cup is none { "race" } else { "cup" }
}

pub fn cup_length(cup: Cup) -> Text { "Cup of {cup.length} heats" }

pub fn heat(cup: Cup) -> Text { "Heat {cup.heat()} of {cup.length}" }

pub fn status(race: RaceView) -> Text {
  if not race.has_started { return "Waiting to start" }
  if progress.is_over(race) {
    prize = if race.cup is not none { "the cup" } else { none }
    return outcome(race, progress.winners(race), prize)
  }

  if progress.awaits_my_ready(race) { return "Ready for heat {race.heat + 1}?" }
  if progress.is_on_break(race) { return "Waiting for heat {race.heat + 1}" }
  if progress.has_offer_to_answer(race) { "An offer for you" } else { turn(race) }
}

// A single race's prize goes without saying.
pub fn outcome(race: RaceView, first: [Racer], prize: Str?) -> Text {
  [winner] =
    first else return "{list(first.map(racer => racer.name))} share {prize else "the win"}!"
  wins = if winner.seat == race.my_seat { "You win" } else { "{winner.name} wins" }
  if prize is some(won) { "{wins} {won}!" } else { "{wins}!" }
}

pub table place(number: Int) -> Text {
  1    => "1st"
  2    => "2nd"
  3    => "3rd"
  else => "{number}th"
}

pub fn turn(race: RaceView) -> Text {
  seat = race.game.turn.seat
  match (seat == race.my_seat, race.game.skaters[seat].is_frozen) {
    (true, false) => "Your turn"
    (true, true) => "You stand still, as agreed"
    (false, false) => "{race.racers[seat].name}'s turn"
    (false, true) => "{race.racers[seat].name} stands still, as agreed"
  }
}

pub fn time_left(seconds: Int) -> Text {
  minutes = seconds / 60
  if minutes >= 60 {
    "{minutes / 60} h {minutes % 60} min"
  } else {
    "{minutes}:{(seconds % 60).zero_pad(2)}"
  }
}

expect [0, 65, 3599, 86_340].map(time_left) == ["0:00", "1:05", "59:59", "23 h 59 min"]
