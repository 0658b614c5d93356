// What the server saves, and the rules that it follows. Rows are held in memory, and each change is
// synced to a log on disk before the reply is sent.
part state_rules

import server/members
import server/private_rows { Private }
import server/saved_state
import server/store
import ../share/referee
import ./race { Race }
import ./race_rules { across_heats, within_heat }
import ./roles { Role }
import ./starts { Start }
import ./timekeeper

// A form shows the message that follows each `where`.
pub type UserName = Text
  where not it.is_blank() and it.char_count() <= 100, "Enter a name of up to 100 characters."

pub type MessageText = Text
  where not it.is_blank() and it.char_count() <= 300, "Say something, in up to 300 characters."

pub data Message { author_id: Text, text: MessageText }

// `Private` doesn't claim that it holds what it was given, which the proof of the chat rule needs.
pub fn sealed(race_id: Str, message: Message) -> Private<Message> {
  claim result.owner == race_id and is_written_by(result, message.author_id)

  Private(race_id, message)
}

fn is_written_by(stored: Private<Message>, user_id: Str) -> Bool {
  stored.read(private_rows.read_as(stored.owner))?.author_id == user_id
}

pub type State {
  // By user id. Show these to others, and not email addresses.
  pub names: store.Table<Text, UserName> = store.Table(),
  pub races: store.Table<Text, Race, store.InMemory, RaceIndexes> = store.Table(),  // by id

  // By the race's id and then their own. Each one's owner is its race.
  pub messages: store.Table<(Text, Text), Private<Message>> = store.Table(),

  // By the host's user id. Those that no longer count stay until their next start.
  pub starts: store.Table<Text, List<Start>> = store.Table(),
}

pub State is store.Tables

// `open` and `finished` are by each player's user id, and `finished` then by when the race ended.
pub data RaceIndexes {
  code: store.Index<Text>,
  open: store.Index<Text>,
  finished: store.Index<(Text, Moment)>,
  due: store.Due,
}

pub RaceIndexes is store.Indexes<Text, Race> {
  fn add_keys(edit self, _id: Text, race: Race) {
    claim every code: Text {
      @code.has(code) == ((old @code).has(code) or code == race.code)
    }

    @code.add_unique(race.code)
    @due.add(timekeeper.next_step_at(race))
    for seat, player in race.players {
      :person(id) = player else continue
      if race.is_over() {
        @finished.add((id, race.last_move_at))
      } else if not race.has_left(seat) {
        @open.add(id)
      }
    }
  }
}

pub const database = saved_state.Database<State>.new()

// Users sign in with an email address that they've shown is theirs. Their session is in a cookie.
pub const store_options: saved_state.Options = saved_state.Options {
  members: members.Options {
    token_transport: :cookie,
    names: :confirmed_emails,
    // So that an admin who leaves can be removed by another. Any admin can then demote or disable
    // the rest, so say that in your README.
    top_role: Role.admin.rank(),
  },
}

pub State is saved_state.Stored {
  keeps_members = true
  keeps_jobs = true
  staff_role = Role.staff.rank()  // The lowest rank for an export that takes `Staff`.

  // This runs after every change, whichever mutation, job or sign-up made it. If a rule is broken,
  // nothing is saved.
  fn rules(before: State, after: State, edit tx: saved_state.Tx) {
    // A new table won't compile until it's listed here, so give it rules too.
    State { names, races: _, messages: _, starts: _ } = after

    only_own_name = names.all_changes(before.names, (member_id, _, _) => member_id == tx.user_id)
    tx.guard_rule(
      "only staff can set someone else's name",
      only_own_name or tx.role >= Role.staff.rank(),
    )

    // These are in state_rules.stet. The log names only the first rule that a change breaks.
    chat_rules(before, after, edit tx)
    lobby_rules(before, after, edit tx)
    lineup_rules(before, after, edit tx)
    turn_rules(before, after, edit tx)
    ice_rules(before, after, edit tx)
    deal_and_tip_rules(before, after, edit tx)
    offer_rules(before, after, edit tx)
    heat_and_break_rules(before, after, edit tx)
    deadline_rule(before, after, edit tx)
    outsider_rules(before, after, edit tx)
    start_limit_rules(before, after, edit tx)

    // The prover needs this line. A function passes its helpers' `proved require` lines on to its
    // callers, here every mutation and job, only if it has one of its own.
    proved require true
  }

  // The rules show that a game starts out like this, and stays so. A start of the server tests this
  // on the games that another release has saved, which no proof covers.
  fn invariants(before: State, after: State, edit checks: saved_state.Checks) {
    are_playable = after.races.all_changes(
      before.races,
      (_, _, race) => race_rules.if_started(race, referee.is_playable),
    )
    checks.guard_rule("every saved game is playable", are_playable)
  }
}
