// Keeps races moving by ending turns and breaks whose time is up, and making the penguins' moves.
import server/backend
import server/jobs
import server/saved_state { Tx }
import ../share/referee
import ./penguins
import ./race { Race }
import ./state { State, database }

pub fn add_job(edit router: backend.Router) {
  router.background(() => jobs.when_due(database, db => db.races.times(it => it.due), step))
}

pub fn next_step_at(race: Race) -> Moment? {
  // A race that's under way is never left waiting past its deadline.
  claim if race.stage is :started(game) and not referee.is_finished(game) {
    result is some(due) and due <= race.turn_ends
  }

  claim if race.stage is :started(game) and race.cup is some(cup) and referee.is_break(cup, game) {
    result is some(due) and due <= race.turn_ends
  }

  // With only penguins left, there's nobody to wait for. A step has to move its row's time on.
  if race.is_on_break() {
    return if race.is_everyone_ready() {
      min(race.last_move_at + 1ms, race.turn_ends)
    } else {
      race.turn_ends
    }
  }

  game = try race.game()
  if game.is_over() { return none }
  if penguins.next_cue(race, game) is some(cue) and cue.at < race.turn_ends {
    cue.at
  } else {
    race.turn_ends
  }
}

// The next turn is timed from now, so however long the server has been down, a race loses at most
// one turn.
fn step(edit db: State, edit tx: Tx, id: Str) {
  // A skater who has run out of time stands still.
  claim if (old db).races.row(id) is some(race)
      and race.stage is :started(before)
      and not referee.is_finished(before)
      and tx.now >= race.turn_ends {
    db.races.row(id)?.stage is :started(after)
      and referee.is_made(before, after, before.turn.seat, :stand)
  }

  // A break whose time is up gives way to the next heat.
  claim if (old db).races.row(id) is some(race)
      and race.stage is :started(before)
      and race.cup is some(cup)
      and referee.is_break(cup, before)
      and tx.now >= race.turn_ends {
    db.races.row(id)?.stage is :started(after)
      and referee.is_next_heat(referee.as_it_stands(cup, before), after)
  }

  var race = db.races.get(id) else panic("a race that's due is there")
  game = race.game() else panic("only a race that has started is due")
  if race.is_on_break() {
    race.end_break_if_due(tx.now)
  } else if tx.now >= race.turn_ends {
    race.play(game.turn.seat, :stand, tx.now) catch _ { panic("a skater can always stand still") }
  } else if penguins.next_cue(race, game) is some(cue) {
    move = penguins.choose_move(race, game, cue.seat)
    race.play(cue.seat, move, tx.now) catch _ {
      panic("a penguin only chooses moves that it can make")
    }
  }

  db.races.put(id, race)
}
