// The tests of a cup's breaks, and of the change that begins its next heat.
part of race_rules

fn begins_heat(before: Race?, after: Race?) -> Bool {
  before?.stage is :started(_) and after?.cup?.earlier.size != before?.cup?.earlier.size
}

fn is_on_break(race: Race?) -> Bool {
  race?.cup is some(cup) and race?.stage is :started(game) and referee.is_break(cup, game)
}

// Whether `rule` holds for a change to a cup that's under way. It's given the cup and its latest
// heat as they were, and then as they are.
fn in_cup(before: Race?, after: Race?, rule: fn(Cup, Game, Cup, Game) -> Bool) -> Bool {
  old_cup = before?.cup else return true
  new_cup = after?.cup else return before?.stage is :lobby(_)
  across_heats(before, after, (was, now) => rule(old_cup, was, new_cup, now))
}

// Whoever makes this change may be the last to press "Ready".
pub fn heat_waits_for_everyone(before: Race?, after: Race?, user_id: Str, time: Moment) -> Bool {
  race = before else return true
  not begins_heat(before, after)
    or (is_on_break(before) and in_cup(before, after, (cup, was, _, _) => {
      time >= race.turn_ends or each_seat(race, seat => {
        is_ready(cup, seat)
          or race.players[seat] is :penguin(_)
          or referee.is_out(cup, was, seat)
          or speaks_for(race, user_id, seat)
      })
    }))
}

pub fn heat_begins_afresh(before: Race?, after: Race?) -> Bool {
  not begins_heat(before, after) or in_cup(before, after, (old_cup, was, cup, now) => {
    referee.is_next_heat(referee.as_it_stands(old_cup, was), now)
      and not referee.is_finished(now)
      and cup.ready.is_empty()
      and cup.leavers.is_empty()
      and cup.purses is none
  })
}

// Until the next heat begins, a heat's points are read from its game, whose result stands.
pub fn scores_each_heat_once(before: Race?, after: Race?) -> Bool {
  in_cup(before, after, (old_cup, was, new_cup, _) => {
    if not begins_heat(before, after) { return new_cup.earlier == old_cup.earlier }
    referee.adds_heat(old_cup.earlier, was, new_cup.earlier)
  })
}

// Both only happen in a break, and neither is undone, except that a new heat has nobody ready.
pub fn people_ready_and_leave_for_themselves(before: Race?, after: Race?, user_id: Str) -> Bool {
  race = before else return true
  in_cup(before, after, (old_cup, was, new_cup, now) => {
    (is_on_break(before) or new_cup == old_cup) and each_seat(race, seat => {
      is_own = speaks_for(race, user_id, seat)
      is_kept(referee.is_out(old_cup, was, seat), referee.is_out(new_cup, now, seat), is_own)
        and (begins_heat(before, after)
          or is_kept(is_ready(old_cup, seat), is_ready(new_cup, seat), is_own))
    })
  })
}

// A cup only has purses of its own in a break. Its game's are covered by the rules of the ice.
pub fn only_tips_move_coins_in_break(before: Race?, after: Race?, user_id: Str) -> Bool {
  race = before else return true
  begins_heat(before, after) or in_cup(before, after, (old_cup, was, new_cup, now) => {
    new_cup.purses == old_cup.purses
      or (is_on_break(before)
        and new_cup.ready == old_cup.ready
        and is_tip_by(
          race,
          user_id,
          referee.as_it_stands(old_cup, was),
          referee.as_it_stands(new_cup, now),
        ))
  })
}

fn each_seat(race: Race, holds: fn(Int) -> Bool) -> Bool {
  for seat in 0..race.players.size {
    if not holds(seat) { return false }
  }

  true
}

fn is_kept(was: Bool, now: Bool, may_be_set: Bool) -> Bool { now == was or (now and may_be_set) }

fn is_ready(cup: Cup, seat: Int) -> Bool { cup.ready.any(it => it == seat) }
