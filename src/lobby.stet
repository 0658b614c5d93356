// Getting a race together.
import server/backend { Tx, User }
import ./race { Race, Title }
import ./state { State }

export mutation host(user: User, edit db: State, edit tx: Tx, title: Title) -> Text {
  id = tx.new_id()
  db.races.insert(id, Race { title, host_id: user.id })
  id
}
