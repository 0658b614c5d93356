// Keeps races moving when nobody is at the keyboard.
import server/backend
import server/jobs
import server/saved_state { Tx }
import ./state { State, database }

pub fn add_job(edit router: backend.Router) {
  router.background(() => jobs.when_due(database, db => db.races.times(it => it.due), step))
}

// The next turn is timed from now, so however long the server has been down, a race loses at most
// one turn.
fn step(edit db: State, edit tx: Tx, id: Str) {
  var race = db.races.get(id) else panic("a race that's due is there")
  game = race.game() else panic("only a race that has started is due")
  if tx.now >= race.turn_ends {
    race.play(game.turn.seat, :stand, tx.now) catch _ { panic("a skater can always stand still") }
  }

  db.races.put(id, race)
}
