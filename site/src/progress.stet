// How far a race has got. A cup's game is only its latest heat, so that can't say.
import ../../share/course { Seat }
import ../../share/standings { place_of }
import ../../src/races { RaceView, Racer }

pub fn is_over(race: RaceView) -> Bool {
  race.has_started
    and if race.cup is some(cup) { cup.is_over(race.game) } else { race.game.is_over() }
}

pub fn is_on_break(race: RaceView) -> Bool {
  race.has_started and race.cup is some(cup) and cup.is_on_break(race.game)
}

pub fn has_left(race: RaceView, seat: Seat) -> Bool {
  if race.cup is some(cup) {
    cup.has_left(race.game, seat)
  } else {
    race.game.skaters[seat].has_left
  }
}

pub fn coins(race: RaceView, seat: Seat) -> Int {
  if race.cup is some(cup) { cup.coins(race.game, seat) } else { race.game.skaters[seat].coins }
}

pub fn may_tip(race: RaceView, rival: Seat) -> Bool {
  rival != race.my_seat
    and not (is_over(race) or has_left(race, race.my_seat) or has_left(race, rival))
}

pub fn is_ready(race: RaceView, racer: Racer) -> Bool {
  racer.player is :penguin(_) or race.cup?.ready.has(racer.seat) == true
}

pub fn awaits_my_ready(race: RaceView) -> Bool {
  is_on_break(race)
    and not (has_left(race, race.my_seat) or is_ready(race, race.racers[race.my_seat]))
}

// In a cup, this is over all its heats.
pub fn place(race: RaceView, seat: Seat) -> Int {
  if race.cup is some(cup) { cup.places(race.game)[seat] } else { place_of(race.game, seat) }
}

pub fn in_skating_order(race: RaceView) -> List<Racer> {
  race.racers.sorted_by(racer => race.game.position(racer.seat))
}
