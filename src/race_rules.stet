// The tests that `State.rules` makes of each race that changes. A race is none before it's added,
// and after it's removed. The rules of the ice itself are in share/referee.stet.
part cup_rules

import ../share/cup { Cup }
import ../share/game { Game }
import ../share/lookahead
import ../share/pace { Pace }
import ../share/referee
import ./race { Player, Race }
import ./starts { Start }

// Whether `rule` holds for the game of a race that's under way, even as a cup's next heat begins.
pub fn across_heats(before: Race?, after: Race?, rule: fn(Game, Game) -> Bool) -> Bool {
  :started(was) = before?.stage else return true
  after?.stage is :started(now) and rule(was, now)
}

// The same, but it lets off the change that begins a heat, which has rules of its own.
pub fn within_heat(before: Race?, after: Race?, rule: fn(Game, Game) -> Bool) -> Bool {
  begins_heat(before, after) or across_heats(before, after, rule)
}

// Whether `rule` holds for a race's game, if it has one.
pub fn if_started(race: Race?, rule: fn(Game) -> Bool) -> Bool {
  :started(game) = race?.stage else return true
  rule(game)
}

pub fn has_player(race: Race?, user_id: Str) -> Bool {
  race is some(found) and found.players.has(:person(user_id))
}

pub fn only_host_runs_lobby(before: Race?, after: Race?, user_id: Str) -> Bool {
  was = before else return after is none or after?.host_id == user_id
  if was.stage is :started(_) or was.host_id == user_id { return true }

  now = after else return false
  now.removed_ids == was.removed_ids and now == Race { ..was, players: now.players }
}

// A guest leaves everyone else in their order, and doesn't take a second seat.
pub fn guests_seat_only_themselves(before: Race?, after: Race?, user_id: Str) -> Bool {
  (some(was), some(now)) = (before, after) else return true
  if was.host_id == user_id or now.players == was.players { return true }

  guest = Player.person(user_id)
  now.players.filter(it => it != guest) == was.players.filter(it => it != guest)
    and now.players.size == was.players.size + (if was.players.has(guest) { -1 } else { 1 })
}

// Or a host could fill up a stranger's 20 races, and show them any chat.
pub fn people_seat_themselves(before: Race?, after: Race?, user_id: Str) -> Bool {
  now = after else return true
  now.players.all(player => {
    player is :penguin(_) or player == :person(user_id) or before?.players.has(player) == true
  })
}

// A race's type keeps whoever is in `removed_ids` out of its seats. This says who is in that list.
pub fn bars_just_the_removed(before: Race?, after: Race?, user_id: Str) -> Bool {
  now = after else return true
  was = before else return now.removed_ids.is_empty()
  earlier = was.removed_ids.size
  now.removed_ids.size >= earlier
    and now.removed_ids[..earlier] == was.removed_ids
    and now.removed_ids[earlier..].all(id => was.players.has(:person(id)) and id != user_id)
    and was.players.all(player => {
      :person(id) = player else return true
      now.players.has(player) or id == user_id or now.removed_ids.has(id)
    })
}

// The other rules cover only its game and its clock, and not its story or where its rematch is.
pub fn outsiders_leave_alone(before: Race?, after: Race?, user_id: Str) -> Bool {
  before?.stage is not :started(_)
    or after == before
    or user_id == ""
    or has_player(before, user_id)
}

pub fn starts_level(before: Race?, after: Race?) -> Bool {
  now = after else return true
  :started(game) = now.stage else return true
  match before?.stage {
    :lobby(course) => game.course == course
      and now.cup == before?.cup
      and referee.is_fit_course(course)
      and referee.is_level_start(game)
    :started(_) => true
    none => false
  }
}

// Returns the race's host, if this is the change that starts it.
pub fn starter(before: Race?, after: Race?) -> Text? {
  if before?.stage is not :started(_) and after?.stage is :started(_) {
    before?.host_id
  } else {
    none
  }
}

pub fn heats_in(race: Race?) -> Int {
  if race is some(found) and found.cup is some(cup) { cup.length } else { 1 }
}

pub fn counts_each_heat(starts: [Start], race_id: Str, race: Race?, time: Moment) -> Bool {
  for heat in 1..=heats_in(race) {
    if not starts.has(Start { race_id, at: time, heat }) { return false }
  }

  true
}

// This is of one account's starts. Its numbers are from NOTES.md, and not from starts.stet.
pub fn starts_are_limited(before: [Start], after: [Start], time: Moment) -> Bool {
  after.size <= 100 and before.all(start => time >= start.at + 24h or after.has(start))
}

pub fn keeps_lineup(before: Race?, after: Race?) -> Bool {
  within_heat(before, after, referee.is_same_race)
    and (before?.stage is not :started(_) or after?.players == before?.players)
}

pub fn keeps_settings(before: Race?, after: Race?) -> Bool {
  (some(was), some(now)) = (before, after) else return true
  was.stage is :lobby(_)
    or (now.host_id == was.host_id
      and now.pace == was.pace
      and now.cup?.length == was.cup?.length
      and now.title == was.title
      and now.code == was.code)
}

pub fn acts_only_for_self(before: Race?, after: Race?, user_id: Str) -> Bool {
  race = before else return true
  for seat in 0..race.players.size {
    if speaks_for(race, user_id, seat) { continue }
    if not within_heat(before, after, (was, now) => referee.leaves_alone(was, now, seat)) {
      return false
    }
  }

  true
}

// This goes by the account, so the server's jobs can't tip, even for a penguin.
pub fn only_people_tip(before: Race?, after: Race?, user_id: Str) -> Bool {
  race = before else return true
  within_heat(before, after, (was, now) => {
    referee.is_tipless(was, now) or is_tip_by(race, user_id, was, now)
  })
}

fn is_tip_by(race: Race, user_id: Str, was: Game, now: Game) -> Bool {
  race.players.find(:person(user_id)) is some(seat) and referee.is_tip_from(was, now, seat)
}

// This goes by the pond as the deal is made, whoever named its price and whenever they did.
pub fn no_penguin_sells_a_win(before: Race?, after: Race?) -> Bool {
  race = before else return true
  within_heat(before, after, (was, now) => was.offers.all(offer => {
    race.players.get(offer.paid) is not :penguin(_)
      or not referee.is_carried_out(was, now, offer)
      or lookahead.win_braked_by(was, offer.payer, offer.paid, 2) is none
  }))
}

pub fn only_its_sides_end_an_offer(before: Race?, after: Race?, user_id: Str) -> Bool {
  race = before else return true
  within_heat(before, after, (was, now) => was.offers.all(offer => {
    speaks_for(race, user_id, offer.payer)
      or speaks_for(race, user_id, offer.paid)
      or referee.leaves_offer_alone(was, now, offer)
  }))
}

pub fn turn_is_not_cut_short(before: Race?, after: Race?, user_id: Str, time: Moment) -> Bool {
  race = before else return true
  within_heat(before, after, (was, now) => {
    now.turn == was.turn or time >= race.turn_ends or speaks_for(race, user_id, was.turn.seat)
  })
}

// The clock starts when a turn does, and again when its skater makes a deal. Nothing else moves the
// deadline, in either direction. A break lasts as long as a turn.
pub fn deadline_is_fair(before: Race?, after: Race?, time: Moment) -> Bool {
  race = after else return true
  :started(now) = race.stage else return true
  if begins_heat(before, after) or (is_on_break(after) and not is_on_break(before)) {
    return race.turn_ends == time + promised_time(race.pace, false)
  }

  skater = now.skaters[now.turn.seat]
  if before?.stage is :started(was) and was.turn == now.turn and not referee.has_dealt(was, now) {
    return before?.turn_ends == race.turn_ends
  }

  race.turn_ends == time + promised_time(race.pace, skater.is_frozen)
}

// These are from NOTES.md, and not from the constants that set the clock.
table promised_time(pace: Pace, is_frozen: Bool) -> Duration {
  _       | true  => 2s
  :quick  | false => 45s
  :steady | false => 2m
  :daily  | false => 24h
}

// A change that's made by a job has no user, and may only play a penguin.
fn speaks_for(race: Race, user_id: Str, seat: Int) -> Bool {
  race.players.find(:person(user_id)) == seat
    or (user_id == "" and race.players.get(seat) is :penguin(_))
}
