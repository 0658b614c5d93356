// What the server saves, and the rules that it follows. Rows are held in memory, and each change is
// synced to a log on disk before the reply is sent.
import server/members
import server/saved_state
import server/store
import ./race { Race }
import ./roles { Role }

// A form shows the message that follows each `where`.
pub type UserName = Text
  where not it.is_blank() and it.char_count() <= 100, "Enter a name of up to 100 characters."

pub type State {
  // By user id. Show these to others, and not email addresses.
  pub names: store.Table<Text, UserName> = store.Table(),
  pub races: store.Table<Text, Race, store.InMemory, RaceIndexes> = store.Table(),  // by id
}

pub State is store.Tables

// `open` and `finished` are by each player's user id.
pub data RaceIndexes {
  code: store.Index<Text>,
  open: store.Index<Text>,
  finished: store.Index<Text>,
}

pub RaceIndexes is store.Indexes<Text, Race> {
  fn add_keys(edit self, _id: Text, race: Race) {
    @code.add_unique(race.code)
    for player in race.players {
      :person(id) = player
      if race.is_over() { @finished.add(id) } else { @open.add(id) }
    }
  }
}

pub const database = saved_state.Database<State>.new()

// Users sign in with an email address that they've shown is theirs. Their session is in a cookie.
pub const store_options: saved_state.Options = saved_state.Options {
  members: members.Options {
    token_transport: :cookie,
    names: :confirmed_emails,
    // So that an admin who leaves can be removed by another. Any admin can then demote or disable
    // the rest, so say that in your README.
    top_role: Role.admin.rank(),
  },
}

pub State is saved_state.Stored {
  keeps_members = true
  keeps_jobs = true
  staff_role = Role.staff.rank()  // The lowest rank for an export that takes `Staff`.

  // This runs after every change, whichever mutation, job or sign-up made it. If a rule is broken,
  // nothing is saved.
  fn rules(before: State, after: State, edit tx: saved_state.Tx) {
    State { names, races } = after

    only_own_name = names.all_changes(before.names, (member_id, _, _) => member_id == tx.user_id)
    tx.guard_rule(
      "only staff can set someone else's name",
      only_own_name or tx.role >= Role.staff.rank(),
    )

    only_hosts = races.all_new_values(before.races, race => race.host_id, id => id == tx.user_id)
    tx.guard_rule("nobody hosts a race in someone else's name", only_hosts)
  }
}
