// How far a race has got, who is winning it, and what it's waiting for the viewer to do.
import ../../share/contest
import ../../share/course { Seat }
import ../../share/standings { place_of }
import ../../src/races { RaceView, Racer }

// A lobby has a game too, which would be a walkover while the host is alone.
pub fn is_over(race: RaceView) -> Bool { race.has_started and contest.is_over(race.game, race.cup) }

pub fn is_on_break(race: RaceView) -> Bool {
  race.has_started and contest.is_on_break(race.game, race.cup)
}

pub fn has_left(race: RaceView, seat: Seat) -> Bool { contest.has_left(race.game, race.cup, seat) }

// This differs from `has_left` only for someone who has left in a cup's break. The heat that has
// ended stays as it was, so they aren't drawn as a snowman until the next.
pub fn is_snowman(race: RaceView, seat: Seat) -> Bool { race.game.skaters[seat].has_left }

pub fn coins(race: RaceView, seat: Seat) -> Int { contest.coins(race.game, race.cup, seat) }

pub fn place(race: RaceView, seat: Seat) -> Int { contest.place(race.game, race.cup, seat) }

pub fn winners(race: RaceView) -> List<Racer> {
  race.racers.filter(racer => place(race, racer.seat) == 1)
}

pub fn heat_winners(race: RaceView) -> List<Racer> {
  race.racers.filter(racer => place_of(race.game, racer.seat) == 1)
}

pub fn in_skating_order(race: RaceView) -> List<Racer> {
  race.racers.sorted_by(racer => race.game.position(racer.seat))
}

pub fn may_tip(race: RaceView, rival: Seat) -> Bool {
  rival != race.my_seat
    and not (is_over(race) or has_left(race, race.my_seat) or has_left(race, rival))
}

pub fn has_offer_to_answer(race: RaceView) -> Bool {
  not race.game.is_over() and race.game.offers.any(offer => offer.awaits() == race.my_seat)
}

pub fn is_ready(race: RaceView, racer: Racer) -> Bool {
  racer.player is :penguin(_) or race.cup?.ready.has(racer.seat) == true
}

pub fn awaits_my_ready(race: RaceView) -> Bool {
  is_on_break(race)
    and not (has_left(race, race.my_seat) or is_ready(race, race.racers[race.my_seat]))
}
