// What the server saves, and the rules that it follows. Rows are held in memory, and each change is
// synced to a log on disk before the reply is sent.
import server/members
import server/private_rows { Private }
import server/saved_state
import server/store
import ../share/game { Game }
import ../share/referee
import ./race { Race }
import ./race_rules
import ./roles { Role }
import ./starts { Start }
import ./timekeeper

// A form shows the message that follows each `where`.
pub type UserName = Text
  where not it.is_blank() and it.char_count() <= 100, "Enter a name of up to 100 characters."

pub type MessageText = Text
  where not it.is_blank() and it.char_count() <= 300, "Say something, in up to 300 characters."

pub data Message { author_id: Text, text: MessageText }

// `Private` doesn't claim that it holds what it was given, which the proof of the chat rule needs.
pub fn sealed(race_id: Str, message: Message) -> Private<Message> {
  claim result.owner == race_id and is_written_by(result, message.author_id)

  Private(race_id, message)
}

fn is_written_by(stored: Private<Message>, user_id: Str) -> Bool {
  stored.read(private_rows.read_as(stored.owner))?.author_id == user_id
}

pub type State {
  // By user id. Show these to others, and not email addresses.
  pub names: store.Table<Text, UserName> = store.Table(),
  pub races: store.Table<Text, Race, store.InMemory, RaceIndexes> = store.Table(),  // by id

  // By the race's id and then their own. Each one's owner is its race.
  pub messages: store.Table<(Text, Text), Private<Message>> = store.Table(),

  // By the host's user id. Those that no longer count stay until their next start.
  pub starts: store.Table<Text, List<Start>> = store.Table(),
}

pub State is store.Tables

// `open` and `finished` are by each player's user id, and `finished` then by when the race ended.
pub data RaceIndexes {
  code: store.Index<Text>,
  open: store.Index<Text>,
  finished: store.Index<(Text, Moment)>,
  due: store.Due,
}

pub RaceIndexes is store.Indexes<Text, Race> {
  fn add_keys(edit self, _id: Text, race: Race) {
    claim every code: Text {
      @code.has(code) == ((old @code).has(code) or code == race.code)
    }

    @code.add_unique(race.code)
    @due.add(timekeeper.next_step_at(race))
    for seat, player in race.players {
      :person(id) = player else continue
      if race.is_over() {
        @finished.add((id, race.last_move_at))
      } else if not race.has_left(seat) {
        @open.add(id)
      }
    }
  }
}

pub const database = saved_state.Database<State>.new()

// Users sign in with an email address that they've shown is theirs. Their session is in a cookie.
pub const store_options: saved_state.Options = saved_state.Options {
  members: members.Options {
    token_transport: :cookie,
    names: :confirmed_emails,
    // So that an admin who leaves can be removed by another. Any admin can then demote or disable
    // the rest, so say that in your README.
    top_role: Role.admin.rank(),
  },
}

pub State is saved_state.Stored {
  keeps_members = true
  keeps_jobs = true
  staff_role = Role.staff.rank()  // The lowest rank for an export that takes `Staff`.

  // This runs after every change, whichever mutation, job or sign-up made it. If a rule is broken,
  // nothing is saved.
  fn rules(before: State, after: State, edit tx: saved_state.Tx) {
    State { names, races, messages, starts } = after

    only_own_name = names.all_changes(before.names, (member_id, _, _) => member_id == tx.user_id)
    tx.guard_rule(
      "only staff can set someone else's name",
      only_own_name or tx.role >= Role.staff.rank(),
    )

    // ## Chat
    only_own_words = messages.all_changes(before.messages, (key, old_row, new_row) => {
      stored = new_row else return true
      old_row is none
        and stored.owner == key.0
        and is_written_by(stored, tx.user_id)
        and race_rules.has_player(races.get(key.0), tx.user_id)
    })

    kept_words =
      tx.keeps_rule("only a race's players chat in it, each in their own name", only_own_words)
    proved require kept_words

    only_players_clear = messages.all_changes(before.messages, (key, _, new_row) => {
      new_row is not none or race_rules.has_player(before.races.get(key.0), tx.user_id)
    })

    kept_chat = tx.keeps_rule("no outsider removes a message", only_players_clear)
    proved require kept_chat

    only_oldest_go = messages.all_changes(before.messages, (key, _, new_row) => {
      new_row is not none
        or not races.has(key.0)
        or (messages.count_under(key.0) >= 100
          and messages.all().under(key.0).before(key).count() == 0)
    })

    tx.guard_rule("a message only goes to make way for 100 newer ones", only_oldest_go)

    none_left = races.all_changes(
      before.races,
      (id, _, now) => now is not none or messages.count_under(id) == 0,
    )
    kept_none = tx.keeps_rule("calling a race off deletes its chat", none_left)
    proved require kept_none

    // ## Who may do what
    lobby_holds = races.all_changes(
      before.races,
      (_, was, now) => race_rules.only_host_runs_lobby(was, now, tx.user_id),
    )
    kept_lobby = tx.keeps_rule("only the host runs the lobby", lobby_holds)
    proved require kept_lobby

    seating_holds = races.all_changes(
      before.races,
      (_, was, now) => race_rules.guests_seat_only_themselves(was, now, tx.user_id),
    )
    kept_seating = tx.keeps_rule("only the host adds or removes someone else", seating_holds)
    proved require kept_seating

    start_holds =
      races.all_changes(before.races, (_, was, now) => race_rules.starts_level(was, now))
    kept_start = tx.keeps_rule("everyone starts level, on a fit course", start_holds)
    proved require kept_start

    lineup_holds =
      races.all_changes(before.races, (_, was, now) => race_rules.keeps_lineup(was, now))
    kept_lineup = tx.keeps_rule("a started race keeps its players and flags", lineup_holds)
    proved require kept_lineup

    settings_hold =
      races.all_changes(before.races, (_, was, now) => race_rules.keeps_settings(was, now))
    kept_settings =
      tx.keeps_rule("a started race keeps its name, code, heats, host and pace", settings_hold)
    proved require kept_settings

    consent_holds = races.all_changes(
      before.races,
      (_, was, now) => race_rules.acts_only_for_self(was, now, tx.user_id),
    )
    kept_consent = tx.keeps_rule("nobody acts for another player", consent_holds)
    proved require kept_consent

    time_holds = races.all_changes(
      before.races,
      (_, was, now) => race_rules.turn_is_not_cut_short(was, now, tx.user_id, tx.now),
    )
    kept_time = tx.keeps_rule("nobody loses a turn before its time is up", time_holds)
    proved require kept_time

    // ## The rules of the ice
    kept_order =
      tx.keeps_rule("turns go round in order", in_each_heat(before, after, referee.turns_go_round))
    proved require kept_order

    kept_apart = tx.keeps_rule(
      "skaters stay apart, on the ice",
      in_each_game(before, after, referee.skaters_stay_apart),
    )
    proved require kept_apart

    kept_slides = tx.keeps_rule(
      "a slide is made in turn, to the last free square",
      in_each_heat(before, after, referee.slides_are_fair),
    )
    proved require kept_slides

    kept_flags = tx.keeps_rule(
      "a flag is collected by stopping on it",
      in_each_heat(before, after, referee.flags_are_earned),
    )
    proved require kept_flags

    kept_coins =
      tx.keeps_rule("no coin is made or lost", in_each_game(before, after, referee.coins_are_kept))
    proved require kept_coins

    kept_deals = tx.keeps_rule(
      "a deal pays and freezes together",
      in_each_heat(before, after, referee.deals_are_whole),
    )
    proved require kept_deals

    penguins_hold =
      races.all_changes(before.races, (_, was, now) => race_rules.no_penguin_sells_a_win(was, now))
    kept_penguins = tx.keeps_rule("no deal buys a penguin's help to win in two", penguins_hold)
    proved require kept_penguins

    tips_hold = races.all_changes(
      before.races,
      (_, was, now) => race_rules.only_people_tip(was, now, tx.user_id),
    )
    kept_tips = tx.keeps_rule("a tip is given by the person whose coins they are", tips_hold)
    proved require kept_tips

    kept_frozen = tx.keeps_rule(
      "a frozen skater sits out one turn",
      in_each_heat(before, after, referee.frozen_skaters_stay),
    )
    proved require kept_frozen

    kept_offers = tx.keeps_rule(
      "offers lapse when either skater moves",
      in_each_game(before, after, referee.offers_lapse),
    )
    proved require kept_offers

    kept_result =
      tx.keeps_rule("a result stands", in_each_heat(before, after, referee.result_stands))
    proved require kept_result

    kept_out = tx.keeps_rule(
      "whoever has left stays out",
      in_each_heat(before, after, referee.leavers_stay_out),
    )
    proved require kept_out

    // ## Open offers
    kept_playable = tx.keeps_rule(
      "a game stays playable, with no offer that can't be carried out",
      in_each_game(before, after, referee.stays_playable),
    )
    proved require kept_playable

    kept_offering = tx.keeps_rule(
      "an offer is made in its payer's turn, and countered once",
      in_each_heat(before, after, referee.offers_are_made_in_turn),
    )
    proved require kept_offering

    kept_open = tx.keeps_rule(
      "an offer lasts just until it lapses",
      in_each_heat(before, after, referee.offers_last_until_they_lapse),
    )
    proved require kept_open

    sides_hold = races.all_changes(
      before.races,
      (_, was, now) => race_rules.only_its_sides_end_an_offer(was, now, tx.user_id),
    )
    kept_sides = tx.keeps_rule("only its two sides can call an offer off", sides_hold)
    proved require kept_sides

    // ## Cups
    wait_holds = races.all_changes(
      before.races,
      (_, was, now) => race_rules.heat_waits_for_everyone(was, now, tx.user_id, tx.now),
    )
    kept_wait = tx.keeps_rule("no heat begins until all are ready, or the break is up", wait_holds)
    proved require kept_wait

    are_fresh =
      races.all_changes(before.races, (_, was, now) => race_rules.heat_begins_afresh(was, now))
    kept_fresh = tx.keeps_rule("a heat begins afresh, with only the purses carried on", are_fresh)
    proved require kept_fresh

    scores_hold =
      races.all_changes(before.races, (_, was, now) => race_rules.scores_each_heat_once(was, now))
    kept_scores =
      tx.keeps_rule("each heat is scored once, and its points never change", scores_hold)
    proved require kept_scores

    choices_hold = races.all_changes(
      before.races,
      (_, was, now) => race_rules.people_ready_and_leave_for_themselves(was, now, tx.user_id),
    )
    kept_choices =
      tx.keeps_rule("nobody is made ready or put out of a cup by another", choices_hold)
    proved require kept_choices

    purses_hold = races.all_changes(
      before.races,
      (_, was, now) => race_rules.only_tips_move_coins_in_break(was, now, tx.user_id),
    )
    kept_purses =
      tx.keeps_rule("in a break, coins leave a purse only by its owner's tip", purses_hold)
    proved require kept_purses

    // ## The clock
    deadline_holds = races.all_changes(
      before.races,
      (_, was, now) => race_rules.deadline_is_fair(was, now, tx.now),
    )
    kept_deadline = tx.keeps_rule("a deadline gives a turn its full time", deadline_holds)
    proved require kept_deadline

    // ## Outsiders
    seats_are_chosen = races.all_changes(
      before.races,
      (_, was, now) => race_rules.people_seat_themselves(was, now, tx.user_id),
    )
    kept_choice = tx.keeps_rule("nobody is put in a race by someone else", seats_are_chosen)
    proved require kept_choice

    is_left_alone = races.all_changes(
      before.races,
      (_, was, now) => race_rules.outsiders_leave_alone(was, now, tx.user_id),
    )
    kept_alone = tx.keeps_rule("no outsider changes a started race", is_left_alone)
    proved require kept_alone

    bars_hold = races.all_changes(
      before.races,
      (_, was, now) => race_rules.bars_just_the_removed(was, now, tx.user_id),
    )
    kept_bars = tx.keeps_rule("just those whom the host removes are barred, for good", bars_hold)
    proved require kept_bars

    // ## The limit on starts
    all_counted = races.all_changes(before.races, (id, was, now) => {
      host_id = race_rules.starter(was, now) else return true
      race_rules.counts_each_heat(starts.get(host_id) else [], id, now, tx.now)
    })

    kept_counted = tx.keeps_rule("each start is counted against its host", all_counted)
    proved require kept_counted

    all_real = starts.all_changes(before.starts, (host_id, was, now) => {
      (now else []).all(start => {
        was?.has(start) == true
          or (start.at == tx.now
            and 1 <= start.heat <= race_rules.heats_in(races.get(start.race_id))
            and race_rules.starter(before.races.get(start.race_id), races.get(start.race_id))
              == host_id)
      })
    })

    kept_real = tx.keeps_rule("nobody is charged for a start that they didn't make", all_real)
    proved require kept_real

    limit_holds = starts.all_changes(
      before.starts,
      (_, was, now) => race_rules.starts_are_limited(was else [], now else [], tx.now),
    )
    kept_limit = tx.keeps_rule("a start counts for 24 hours, toward at most 100", limit_holds)
    proved require kept_limit
  }

  // The rules show that a game starts out like this, and stays so. A start of the server tests this
  // on the games that another release has saved, which no proof covers.
  fn invariants(before: State, after: State, edit checks: saved_state.Checks) {
    are_playable = after.races.all_changes(
      before.races,
      (_, _, race) => race_rules.if_started(race, referee.is_playable),
    )
    checks.guard_rule("every saved game is playable", are_playable)
  }
}

fn in_each_game(before: State, after: State, rule: fn(Game, Game) -> Bool) -> Bool {
  after.races.all_changes(before.races, (_, was, now) => race_rules.on_ice(was, now, rule))
}

// This leaves out the change that begins a cup's next heat.
fn in_each_heat(before: State, after: State, rule: fn(Game, Game) -> Bool) -> Bool {
  after.races.all_changes(before.races, (_, was, now) => race_rules.within_heat(was, now, rule))
}
