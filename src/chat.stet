// What a race's players say to one another.
import server/backend { Tx, User }
import server/private_rows
import ./access
import ./account
import ./races
import ./state { Message, State }

pub type MessageText = state.MessageText

const messages_kept = 100

pub data Line { key id: Text, author: Text, is_former_guest: Bool, is_mine: Bool, text: Text }

// Oldest first.
export query lines(user: User, db: State, id: Text) -> List<Line> {
  // Even for a player, it can't look inside another race's messages.
  claim before private_rows.read_as(owner) { owner == id }

  (race, _) = access.as_player(db, user, id)
  shown = races.shown_names(db, race)
  access.messages(db, user, id).map(((message_id, message)) => {
    seat = race.seat_of(message.author_id)
    Line {
      id: message_id,
      author: if seat is some(taken) {
        shown[taken]
      } else {
        account.name_of(db, message.author_id)
      },
      is_former_guest: seat is none,
      is_mine: message.author_id == user.id,
      text: message.text,
    }
  })
}

export mutation say(user: User, edit db: State, edit tx: Tx, id: Text, text: MessageText) {
  _ = access.as_player(db, user, id)
  db.messages.insert((id, tx.new_id()), state.sealed(id, Message { author_id: tx.user_id, text }))
  forget_oldest(edit db, id)
}

fn forget_oldest(edit db: State, race_id: Str) {
  for age, key in db.messages.all().under(race_id).reversed().keys() {
    if age >= messages_kept { db.messages.remove(key) }
  }
}
