// The rules that `State.rules` puts every change through, by subject.
//
// Each `keeps_rule` checks a rule as a change is saved, and the `proved require` after it proves
// that no mutation or job can break it. The prover needs that pair of lines for each rule, and a
// helper for them would hide from `stet review` which rule had been edited or removed.
part of state

// A race is none before it's added, and after it's removed.
fn each_race(before: State, after: State, holds: fn(Race?, Race?) -> Bool) -> Bool {
  after.races.all_changes(before.races, (_, was, now) => holds(was, now))
}

fn chat_rules(before: State, after: State, edit tx: saved_state.Tx) {
  State { races, messages, .. } = after

  var kept = tx.keeps_rule(
    "only a race's players chat in it, each in their own name",
    messages.all_changes(before.messages, (key, old_row, new_row) => {
      stored = new_row else return true
      old_row is none
        and stored.owner == key.0
        and is_written_by(stored, tx.user_id)
        and race_rules.has_player(races.get(key.0), tx.user_id)
    }),
  )
  proved require kept

  kept = tx.keeps_rule(
    "no outsider removes a message",
    messages.all_changes(before.messages, (key, _, new_row) => {
      new_row is not none or race_rules.has_player(before.races.get(key.0), tx.user_id)
    }),
  )
  proved require kept

  // This one is checked, and not proved.
  tx.guard_rule(
    "a message only goes to make way for 100 newer ones",
    messages.all_changes(before.messages, (key, _, new_row) => {
      new_row is not none
        or not races.has(key.0)
        or (messages.count_under(key.0) >= 100
          and messages.all().under(key.0).before(key).count() == 0)
    }),
  )

  kept = tx.keeps_rule(
    "calling a race off deletes its chat",
    races.all_changes(before.races, (id, _, now) => {
      now is not none or messages.count_under(id) == 0
    }),
  )
  proved require kept
}

fn lobby_rules(before: State, after: State, edit tx: saved_state.Tx) {
  var kept = tx.keeps_rule(
    "only the host runs the lobby",
    each_race(before, after, (was, now) => race_rules.only_host_runs_lobby(was, now, tx.user_id)),
  )
  proved require kept

  kept = tx.keeps_rule(
    "only the host adds or removes someone else",
    each_race(before, after, (was, now) => {
      race_rules.guests_seat_only_themselves(was, now, tx.user_id)
    }),
  )
  proved require kept

  kept = tx.keeps_rule(
    "everyone starts level, on a fit course",
    each_race(before, after, (was, now) => race_rules.starts_level(was, now)),
  )
  proved require kept
}

fn lineup_rules(before: State, after: State, edit tx: saved_state.Tx) {
  var kept = tx.keeps_rule(
    "a started race keeps its players and flags",
    each_race(before, after, (was, now) => race_rules.keeps_lineup(was, now)),
  )
  proved require kept

  kept = tx.keeps_rule(
    "a started race keeps its name, code, heats, host and pace",
    each_race(before, after, (was, now) => race_rules.keeps_settings(was, now)),
  )
  proved require kept
}

fn turn_rules(before: State, after: State, edit tx: saved_state.Tx) {
  var kept = tx.keeps_rule(
    "nobody acts for another player",
    each_race(before, after, (was, now) => race_rules.acts_only_for_self(was, now, tx.user_id)),
  )
  proved require kept

  kept = tx.keeps_rule(
    "nobody loses a turn before its time is up",
    each_race(before, after, (was, now) => {
      race_rules.turn_is_not_cut_short(was, now, tx.user_id, tx.now)
    }),
  )
  proved require kept

  kept = tx.keeps_rule(
    "turns go round in order",
    each_race(before, after, (was, now) => within_heat(was, now, referee.turns_go_round)),
  )
  proved require kept
}

fn ice_rules(before: State, after: State, edit tx: saved_state.Tx) {
  var kept = tx.keeps_rule(
    "skaters stay apart, on the ice",
    each_race(before, after, (was, now) => across_heats(was, now, referee.skaters_stay_apart)),
  )
  proved require kept

  kept = tx.keeps_rule(
    "a slide is made in turn, to the last free square",
    each_race(before, after, (was, now) => within_heat(was, now, referee.slides_are_fair)),
  )
  proved require kept

  kept = tx.keeps_rule(
    "a flag is collected by stopping on it",
    each_race(before, after, (was, now) => within_heat(was, now, referee.flags_are_earned)),
  )
  proved require kept

  kept = tx.keeps_rule(
    "a result stands",
    each_race(before, after, (was, now) => within_heat(was, now, referee.result_stands)),
  )
  proved require kept

  kept = tx.keeps_rule(
    "whoever has left stays out",
    each_race(before, after, (was, now) => within_heat(was, now, referee.leavers_stay_out)),
  )
  proved require kept
}

fn deal_and_tip_rules(before: State, after: State, edit tx: saved_state.Tx) {
  var kept = tx.keeps_rule(
    "no coin is made or lost",
    each_race(before, after, (was, now) => across_heats(was, now, referee.coins_are_kept)),
  )
  proved require kept

  kept = tx.keeps_rule(
    "a deal pays and freezes together",
    each_race(before, after, (was, now) => within_heat(was, now, referee.deals_are_whole)),
  )
  proved require kept

  kept = tx.keeps_rule(
    "no deal buys a penguin's help to win in two",
    each_race(before, after, (was, now) => race_rules.no_penguin_sells_a_win(was, now)),
  )
  proved require kept

  kept = tx.keeps_rule(
    "a tip is given by the person whose coins they are",
    each_race(before, after, (was, now) => race_rules.only_people_tip(was, now, tx.user_id)),
  )
  proved require kept

  kept = tx.keeps_rule(
    "a frozen skater sits out one turn",
    each_race(before, after, (was, now) => within_heat(was, now, referee.frozen_skaters_stay)),
  )
  proved require kept
}

fn offer_rules(before: State, after: State, edit tx: saved_state.Tx) {
  var kept = tx.keeps_rule(
    "offers lapse when either skater moves",
    each_race(before, after, (was, now) => across_heats(was, now, referee.offers_lapse)),
  )
  proved require kept

  kept = tx.keeps_rule(
    "a game stays playable, with no offer that can't be carried out",
    each_race(before, after, (was, now) => across_heats(was, now, referee.stays_playable)),
  )
  proved require kept

  kept = tx.keeps_rule(
    "an offer is made in its payer's turn, and countered once",
    each_race(before, after, (was, now) => within_heat(was, now, referee.offers_are_made_in_turn)),
  )
  proved require kept

  kept = tx.keeps_rule(
    "an offer lasts just until it lapses",
    each_race(before, after, (was, now) => {
      within_heat(was, now, referee.offers_last_until_they_lapse)
    }),
  )
  proved require kept

  kept = tx.keeps_rule(
    "only its two sides can call an offer off",
    each_race(before, after, (was, now) => {
      race_rules.only_its_sides_end_an_offer(was, now, tx.user_id)
    }),
  )
  proved require kept
}

fn heat_and_break_rules(before: State, after: State, edit tx: saved_state.Tx) {
  var kept = tx.keeps_rule(
    "no heat begins until all are ready, or the break is up",
    each_race(before, after, (was, now) => {
      race_rules.heat_waits_for_everyone(was, now, tx.user_id, tx.now)
    }),
  )
  proved require kept

  kept = tx.keeps_rule(
    "a heat begins afresh, with only the purses carried on",
    each_race(before, after, (was, now) => race_rules.heat_begins_afresh(was, now)),
  )
  proved require kept

  kept = tx.keeps_rule(
    "each heat is scored once, and its points never change",
    each_race(before, after, (was, now) => race_rules.scores_each_heat_once(was, now)),
  )
  proved require kept

  kept = tx.keeps_rule(
    "nobody is made ready or put out of a cup by another",
    each_race(before, after, (was, now) => {
      race_rules.people_ready_and_leave_for_themselves(was, now, tx.user_id)
    }),
  )
  proved require kept

  kept = tx.keeps_rule(
    "in a break, coins leave a purse only by its owner's tip",
    each_race(before, after, (was, now) => {
      race_rules.only_tips_move_coins_in_break(was, now, tx.user_id)
    }),
  )
  proved require kept
}

fn deadline_rule(before: State, after: State, edit tx: saved_state.Tx) {
  kept = tx.keeps_rule(
    "a deadline gives a turn its full time",
    each_race(before, after, (was, now) => race_rules.deadline_is_fair(was, now, tx.now)),
  )
  proved require kept
}

fn outsider_rules(before: State, after: State, edit tx: saved_state.Tx) {
  var kept = tx.keeps_rule(
    "nobody is put in a race by someone else",
    each_race(before, after, (was, now) => race_rules.people_seat_themselves(was, now, tx.user_id)),
  )
  proved require kept

  kept = tx.keeps_rule(
    "no outsider changes a started race",
    each_race(before, after, (was, now) => race_rules.outsiders_leave_alone(was, now, tx.user_id)),
  )
  proved require kept

  kept = tx.keeps_rule(
    "just those whom the host removes are barred, for good",
    each_race(before, after, (was, now) => race_rules.bars_just_the_removed(was, now, tx.user_id)),
  )
  proved require kept
}

fn start_limit_rules(before: State, after: State, edit tx: saved_state.Tx) {
  State { races, starts, .. } = after

  var kept = tx.keeps_rule(
    "each start is counted against its host",
    races.all_changes(before.races, (id, was, now) => {
      host_id = race_rules.starter(was, now) else return true
      race_rules.counts_each_heat(starts.get(host_id) else [], id, now, tx.now)
    }),
  )
  proved require kept

  kept = tx.keeps_rule(
    "nobody is charged for a start that they didn't make",
    starts.all_changes(before.starts, (host_id, was, now) => {
      (now else []).all(start => {
        was?.has(start) == true
          or (start.at == tx.now
            and 1 <= start.heat <= race_rules.heats_in(races.get(start.race_id))
            and race_rules.starter(before.races.get(start.race_id), races.get(start.race_id))
              == host_id)
      })
    }),
  )
  proved require kept

  kept = tx.keeps_rule(
    "a start counts for 24 hours, toward at most 100",
    starts.all_changes(before.starts, (_, was, now) => {
      race_rules.starts_are_limited(was else [], now else [], tx.now)
    }),
  )
  proved require kept
}
